// Tests of fixing a pay run or a receipt that was entered wrongly.
import json
import keys
import server/scenarios
import ./scene { admin, new_employee, new_fund, pay_run, receipt }

with scenarios, Keys, keys.KeyChecks = scene.test_keys()

const ann = 1
const bob = 2

const monthly_cap: Str = """
  \{"rate_percent": 12, "eligible_kinds": ["ordinary"], "excluded_kinds": [],
   "cap": \{"amount": 5000, "per": "month"},
   "deadline": \{"days": 7, "counting": "calendar_days", "after": "pay_day"}}
  """

const in_full: Str = `{"returned_on":"2026-07-13","reason":"account closed"}`

// Ann and Bob are at fund A. Pay run 1 owes them $360 and $240. Receipt 1 has $360 for Ann, which
// came back, and $204 for Bob.
fn with_july(run_scene: fn()) {
  scene.with_server(() => {
    expect (new_fund("A"), new_fund("B")) == (1, 2)
    expect admin().put("/rules/2026-07-01", monthly_cap).status() == 204
    expect (new_employee("Ann", 1), new_employee("Bob", 1)) == (ann, bob)
    expect pay_run("July", "2026-07-08", [(ann, "3000"), (bob, "2000")]).int_at("id") == 1
    expect receipt("W-1", "2026-07-10", [(ann, "360"), (bob, "204")]).int_at("id") == 1
    expect admin().put("/receipts/1/lines/1/return", in_full).status() == 204
    run_scene()
  })
}

fn shortfalls() -> List<Text> {
  report = admin().get("/shortfalls?as_of=2026-08-01")
  List.filled_by(report.int_at("items.size"), at => {
    (who, fund) = (report.text_at("items.{at}.employee"), report.text_at("items.{at}.fund"))
    "{who} {report.json_at("items.{at}.amount")} at {fund}"
  })
}

// ## Receipts

test "voiding a receipt and entering it again doesn't make a returned payment count as paid" {
  with_july(() => {
    _ = admin().post("/receipts/1/void", `{"reason":"a typo"}`)
    _ = receipt("W-1", "2026-07-10", [(ann, "360"), (bob, "240")])
    expect shortfalls().has("Ann 360.00 at A")
  })
}
