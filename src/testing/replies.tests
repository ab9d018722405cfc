// What tests read back from the server, as the admin.
import json
import server/scenarios { Reply }
import ../money { Aud }
import ../reports { Ranked, TotalsReport }
import ../statements { Statement }
import ./scene { admin }

// The day that tests of July's pay ask about.
pub const august: Str = "as_of=2026-08-01"

// Its status and code, such as "409 void".
pub fn refusal_of(reply: Reply) -> Text { "{reply.status()} {reply.text_at("code")}" }

// What has come back of each of a receipt's lines.
pub fn returned(receipt_id: Int) -> List<Text> {
  shown = admin().get("/receipts/{receipt_id}")
  List.filled_by(shown.int_at("lines.size"), at => shown.json_at("lines.{at}.returned"))
}

pub fn statement_of(employee_id: Int, query: Str = "") -> Statement {
  json.decode<Statement>(admin().get("/employees/{employee_id}/statement?{query}").body)
}

pub fn totals_for(query: Str = "") -> TotalsReport {
  json.decode<TotalsReport>(admin().get("/totals?{query}").body)
}

// What the funds had received by August, and what was left to pay them.
pub fn balance() -> (Aud, Aud) {
  report = totals_for(august)
  (report.received else panic("it has `received`"), report.to_pay else panic("it has `to_pay`"))
}

// A page of shortfalls or late payments.
pub fn ranked(path: Str) -> Ranked { json.decode<Ranked>(admin().get(path).body) }

// Each item's worker, type, amount and days overdue.
pub fn summary(page: Ranked) -> List<Text> {
  page.items.map(item => "{item.employee} {item.payslip.type} {item.amount} {item.days_overdue}")
}
