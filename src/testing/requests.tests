// The requests that tests send to change the records, as the admin.
import json
import server/scenarios { Reply, TestClient }
import ../access { Role }
import ../money { Aud }
import ../types { Type }
import ./replies { statement_of }
import ./scene { admin, with_token }

pub fn new_fund(name: Str) -> Int {
  admin().post("/funds", json.object().put("name", name).finish()).int_at("id")
}

pub fn new_employee(name: Str, fund_id: Int) -> Int {
  body = json.object().put("payroll_number", name).put("name", name).put("fund_id", fund_id)
  admin().post("/employees", body.finish()).int_at("id")
}

pub fn change_fund(employee_id: Int, fund_id: Int) {
  was = statement_of(employee_id).employee
  body = json.object().put("payroll_number", was.payroll_number).put("name", was.name)
  reply = admin().put("/employees/{employee_id}", body.put("fund_id", fund_id).finish())
  expect reply.status() == 204
}

pub fn new_account(name: Str, role: Role, employee_id: Int? = none) -> TestClient {
  body = json.object().put("name", name).put("role", role).put("employee_id", employee_id)
  id = admin().post("/accounts", body.finish()).int_at("id")
  with_token(name, admin().post("/accounts/{id}/token", "").text_at("token"))
}

// ## Pay runs and receipts

// Returns the JSON for one of a pay run's payslips. Whatever is none is left out.
pub fn payslip(
  employee_id: Int,
  amount: Aud,
  kind: Str = "ordinary",
  sacrifice: Aud? = none,
  after_tax: Aud? = none,
  fund_id: Int? = none,
) -> Text {
  earning = json.object().put("kind", kind).raw("amount", as_typed(amount)).finish()
  var fields = json.object().put("employee_id", employee_id).raw_list("earnings", [earning])
  if sacrifice is some(given) { fields = fields.raw("sacrifice", as_typed(given)) }
  if after_tax is some(given) { fields = fields.raw("after_tax", as_typed(given)) }
  if fund_id is some(id) { fields = fields.put("fund_id", id) }
  fields.finish()
}

pub fn pay_run(reference: Str, day: Str, payslips: [Text], corrects: Int? = none) -> Reply {
  body = json.object().put("reference", reference).put("paid_on", day)
  enter("/pay-runs", body.raw_list("payslips", payslips), corrects)
}

// Returns the JSON for one of a receipt's lines. Whatever is none is left out.
pub fn line(
  employee_id: Int,
  amount: Aud,
  type: Type? = none,
  for_pay_days: (Str, Str)? = none,
) -> Text {
  var fields = json.object().put("employee_id", employee_id).raw("amount", as_typed(amount))
  if type is not none { fields = fields.put("type", type) }
  if for_pay_days is some((from, to)) {
    fields = fields.object("for_pay_days", json.object().put("from", from).put("to", to))
  }

  fields.finish()
}

pub fn receipt(
  reference: Str,
  day: Str,
  lines: [Text],
  fund_id: Int = 1,
  corrects: Int? = none,
) -> Reply {
  body = json.object().put("fund_id", fund_id).put("reference", reference).put("received_on", day)
  enter("/receipts", body.raw_list("lines", lines), corrects)
}

// Sends a new record, or a correction of the one with that id.
fn enter(path: Str, take body: json.Writer, corrects: Int?) -> Reply {
  id = corrects else return admin().post(path, body.finish())
  admin().post("{path}/{id}/correction", body.put("reason", "a typo").finish())
}

// ## Returns

// With no amount, it's the whole line.
pub fn send_back(
  receipt_id: Int,
  line_number: Int,
  amount: Aud? = none,
  day: Str = "2026-07-13",
  reason: Str = "account closed",
) -> Reply {
  var body = json.object().put("returned_on", day).put("reason", reason)
  if amount is some(given) { body = body.raw("amount", as_typed(given)) }
  admin().put("/receipts/{receipt_id}/lines/{line_number}/return", body.finish())
}

pub fn send_all_back(receipt_id: Int, day: Str = "2026-07-13", reason: Str = "bounced") -> Reply {
  body = json.object().put("returned_on", day).put("reason", reason)
  admin().put("/receipts/{receipt_id}/return", body.finish())
}

// A clerk writes 360, and not 360.00.
fn as_typed(amount: Aud) -> Text { amount.text().without_trailing_zeros() }
