// Helpers for the tests that run the real server beside an empty database, on a simulated network
// and clock. Each scene begins on Monday 2027-03-01, at 8 pm in Sydney.
import json
import keys { FakeKeys }
import server/db { Schema }
import server/scenarios { Reply, TestClient, as_user }
import server/test_db
import ../access { Role }
import ../database
import ../main

const admin_token: Str = "the admin's token for tests"

// The test database accepts any client, so its password is empty.
pub fn test_keys() -> FakeKeys {
  FakeKeys.with_keys([("DATABASE_URL", "".bytes), ("ADMIN_TOKEN", admin_token.bytes)])
}

pub fn with_server(settings: [Str] = [], scene: fn()) {
  test_db.run(main.main, database.Migrations.steps, settings: settings, scene)
}

pub fn with_token(name: Str, token: Str) -> TestClient {
  as_user(name).with_header("authorization", "Bearer {token}")
}

pub fn admin() -> TestClient { with_token("admin", admin_token) }

pub fn new_fund(name: Str) -> Int {
  admin().post("/funds", json.object().put("name", name).finish()).int_at("id")
}

pub fn new_employee(name: Str, fund_id: Int) -> Int {
  body = json.object().put("payroll_number", name).put("name", name).put("fund_id", fund_id)
  admin().post("/employees", body.finish()).int_at("id")
}

pub fn new_account(name: Str, role: Role, employee_id: Int? = none) -> TestClient {
  body = json.object().put("name", name).put("role", role).put("employee_id", employee_id)
  id = admin().post("/accounts", body.finish()).int_at("id")
  with_token(name, admin().post("/accounts/{id}/token", "").text_at("token"))
}

pub const usual_rules: Str = """
  \{"rate_percent": 12, "eligible_kinds": ["ordinary", "bonus"], "excluded_kinds": ["overtime"],
   "cap": \{"amount": 10000, "per": "financial_year"},
   "deadline": \{"days": 7, "counting": "business_days", "after": "pay_day"}}
  """

// Runs a scene with the usual rules, funds 1 and 2, and two employees who are both in fund 1.
pub fn with_two_workers(scene: fn(Int, Int)) {
  with_server(() => {
    (wattle, _) = (new_fund("Wattle Super"), new_fund("Gum Super"))
    expect admin().put("/rules/2026-07-01", usual_rules).status() == 204
    scene(new_employee("ann", wattle), new_employee("bo", wattle))
  })
}

// Each payslip is an employee's id and an amount.
pub fn pay_run(
  reference: Str,
  day: Str,
  payslips: [(Int, Str)],
  kind: Str = "ordinary",
  corrects: Int? = none,
) -> Reply {
  lines = payslips.map(((id, amount)) => {
    earning = json.object().put("kind", kind).raw("amount", amount).finish()
    json.object().put("employee_id", id).raw("earnings", "[{earning}]").finish()
  })

  body = json.object().put("reference", reference).put("paid_on", day)
  enter("/pay-runs", body.raw("payslips", "[{lines.join(",")}]"), corrects)
}

// Each line is an employee's id and an amount.
pub fn receipt(
  reference: Str,
  day: Str,
  lines: [(Int, Str)],
  fund_id: Int = 1,
  for_pay_days: (Str, Str)? = none,
  corrects: Int? = none,
) -> Reply {
  days = for_pay_days.map(((from, to)) => json.object().put("from", from).put("to", to).finish())
  written = lines.map(((id, amount)) => {
    line = json.object().put("employee_id", id).raw("amount", amount)
    line.raw("for_pay_days", days else "null").finish()
  })

  body = json.object().put("fund_id", fund_id).put("reference", reference).put("received_on", day)
  enter("/receipts", body.raw("lines", "[{written.join(",")}]"), corrects)
}

// Sends a new record, or a correction of the one with that id.
pub fn enter(path: Str, take body: json.Writer, corrects: Int?) -> Reply {
  id = corrects else return admin().post(path, body.finish())
  admin().post("{path}/{id}/correction", body.put("reason", "a typo").finish())
}
