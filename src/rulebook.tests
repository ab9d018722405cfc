import keys
import server/scenarios
import ./testing/replies { august, balance, refusal_of, totals_for }
import ./testing/requests { line, pay_run, payslip, receipt }
import ./testing/scene { admin, with_server }
import ./testing/starts { ann, cy, no_cap, with_july, yearly_cap }

with scenarios, Keys, keys.KeyChecks = scene.test_keys()

test "rules are kept by their first day, and can be replaced or removed" {
  with_server(() => {
    expect admin().put("/rules/2026-07-01", yearly_cap).status() == 204
    expect admin().put("/rules/2025-07-01", yearly_cap).status() == 204
    expect admin().put("/rules/2025-07-01", yearly_cap.replace("12", "11.5")).status() == 204
    listed = admin().get("/rules")
    expect listed.int_at("items.size") == 2 and listed.text_at("items.0.starts_on") == "2025-07-01"
    expect listed.json_at("items.0.rules.rate_percent") == "11.5000"
    expect json.decode<Rules>(listed.json_at("items.1.rules")) == json.decode<Rules>(yearly_cap)
    expect admin().delete("/rules/2025-07-01").status() == 204
    expect admin().delete("/rules/2025-07-01").status() == 404
  })
}

test "a deadline for sacrifice or after-tax money is listed only if it was given" {
  with_server(() => {
    (name, other) = each(("sacrifice", "after_tax"), ("after_tax", "sacrifice"))
    deadline =
      `{"days":28,"counting":"calendar_days","after":"month_end","moves_to_business_day":true}`
    given = yearly_cap.replace(`"cap"`, "\"{name}_deadline\": {deadline}, \"cap\"")
    expect admin().put("/rules/2026-07-01", given.replace("28", "367")).status() == 400
    expect admin().put("/rules/2026-07-01", given).status() == 204
    listed = admin().get("/rules")
    expect listed.json_at("items.0.rules.{name}_deadline") == deadline
      and not listed.contains(other)
  })
}

test "rules that make no sense are refused" {
  with_server(() => {
    for (good, bad) in [("12", "101"), ("12", "-1"), ("overtime", "bonus"), ("10000", "0.001")] {
      expect admin().put("/rules/2026-07-01", yearly_cap.replace(good, bad)).status() == 400
    }

    expect admin().put("/rules/0026-07-01", yearly_cap).status() == 404
  })
}

test "a holiday is listed once" {
  with_server(() => {
    for _ in 0..2 {
      expect admin().put("/holidays/2027-01-26", "").status() == 204
    }

    expect admin().get("/holidays").json_at("items") == `["2027-01-26"]`
    expect admin().delete("/holidays/2027-01-26").status() == 204
    expect admin().get("/holidays").int_at("items.size") == 0
  })
}

test "a holiday that was never entered can't be removed" {
  with_july(() => {
    _ = receipt("W-1", "2026-07-10", [line(ann, 360)])
    expect admin().delete("/holidays/2026-07-09").status() == 404 and balance() == (360, 440)
  })
}

test "rules that would leave out pay are refused with the lowest id of those pay runs" {
  with_july(() => {
    for day in ["2026-07-29", "2026-07-15"] {
      _ = pay_run(day, day, [payslip(cy, 100, kind: "bonus")])
    }

    without_bonus = no_cap.replace(`, "bonus"`, "")
    first = admin().put("/rules/2026-07-10", without_bonus)
    expect refusal_of(first) == "409 rules_needed" and first.contains("Pay run 2 ")

    expect admin().put("/rules/2026-07-20", no_cap).status() == 204
    second = admin().put("/rules/2026-07-10", without_bonus)
    expect refusal_of(second) == "409 rules_needed" and second.contains("Pay run 3 ")

    expect admin().post("/pay-runs/3/void", `{"reason":"never paid"}`).status() == 204
    expect admin().put("/rules/2026-07-10", without_bonus).status() == 204
    expect totals_for(august).total.owed == 812
  })
}
