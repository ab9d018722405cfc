import keys
import tasks
import server/scenarios
import ./testing/replies { balance, refusal_of }
import ./testing/requests { change_fund, line, pay_run, payslip, receipt }
import ./testing/scene { admin }
import ./testing/starts { ann, bob, cy, with_july, with_workers, yearly_cap }

with scenarios, Keys, keys.KeyChecks = scene.test_keys()

test "a payslip keeps the fund that its employee had, until it's moved" {
  with_workers(() => {
    id = pay_run("r1", "2027-01-06", [payslip(ann, 1000), payslip(bob, 0.10)]).int_at("id")
    change_fund(ann, 2)
    expect admin().get("/pay-runs/{id}").json_at("payslips.0")
      == `{"employee_id":1,"fund_id":1,"earnings":[{"kind":"ordinary","amount":1000.00}],`
        + `"sacrifice":0.00,"after_tax":0.00}`

    expect admin().put("/pay-runs/{id}/payslips/{ann}/fund", `{"fund_id":3}`).status() == 422
    expect admin().put("/pay-runs/{id}/payslips/{ann}/fund", `{"fund_id":2}`).status() == 204
    shown = admin().get("/pay-runs/{id}")
    expect shown.int_at("payslips.0.fund_id") == 2 and shown.int_at("payslips.1.fund_id") == 1
  })
}

test "a void pay run's payslip can't be moved" {
  with_workers(() => {
    id = pay_run("r1", "2027-01-06", [payslip(ann, 1000)]).int_at("id")
    _ = admin().post("/pay-runs/{id}/void", `{"reason":"wrong hours"}`)
    refusal = admin().put("/pay-runs/{id}/payslips/{ann}/fund", `{"fund_id":2}`)
    expect refusal_of(refusal) == "409 void"
    expect admin().get("/pay-runs/{id}").int_at("payslips.0.fund_id") == 1
  })
}

test "a move that races with voiding its pay run is either made first or refused" {
  with_workers(() => {
    id = pay_run("r1", "2027-01-06", [payslip(ann, 1000)]).int_at("id")
    statuses = simulate(only: [], () => tasks.map_index(2, who => {
      if who == 0 {
        return admin().post("/pay-runs/{id}/void", `{"reason":"no"}`).status()
      }

      admin().put("/pay-runs/{id}/payslips/{ann}/fund", `{"fund_id":2}`).status()
    }))

    fund_id = admin().get("/pay-runs/{id}").int_at("payslips.0.fund_id")
    expect (statuses == [204, 204] and fund_id == 2) or (statuses == [204, 409] and fund_id == 1)
  })
}

test "a pay run with a mistake is refused whole" {
  with_workers(() => {
    expect pay_run("r", "2026-06-30", [payslip(ann, 1)]).text_at("code") == "no_rules"
    expect pay_run("r", "2027-01-06", [payslip(ann, 1), payslip(9, 1)]).text_at("code")
      == "unknown_employee"
    expect pay_run("r", "2027-01-06", [payslip(ann, 1), payslip(ann, 1)]).status() == 400
    expect pay_run("r", "2027-01-06", []).status() == 400
    for amount in ["-1", "1.001", "1000000000.01"] {
      wrong = payslip(bob, 500).replace("500", amount)
      expect pay_run("r", "2027-01-06", [payslip(ann, 1), wrong]).status() == 400
    }

    misspelled = pay_run("r", "2027-01-06", [payslip(ann, 1, kind: "ordnary")])
    expect misspelled.status() == 422
    expect misspelled.text_at("field") == "payslips[0].earnings[0].kind"
    expect admin().get("/pay-runs").int_at("items.size") == 0
  })
}

test "a payslip can have 100 earnings and no more, and can only name a fund that exists" {
  with_workers(() => {
    outcomes = [(101, 1), (1, 3), (100, 2)].map(((count, fund_id)) => {
      earnings = List.filled(count, `{"kind":"ordinary","amount":1}`).join(",")
      payslip = json.object()
        .put("employee_id", 1)
        .put("fund_id", fund_id)
        .raw("earnings", "[{earnings}]")
        .finish()
      body = json.object().put("reference", "r").put("paid_on", "2027-01-06")
      admin().post("/pay-runs", body.raw("payslips", "[{payslip}]").finish()).status()
    })

    expect outcomes == [400, 422, 201]
    expect admin().get("/totals?fund_id=2").json_at("total.owed") == "12.00"
  })
}

test "a reference is used once, even by two clerks at once, until its pay run is voided" {
  with_workers(() => {
    replies = tasks.map_index(2, _ => pay_run("r1", "2027-01-06", [payslip(ann, 1000)]).status())
    expect replies.sorted() == [201, 409]
    id = admin().get("/pay-runs").int_at("items.0.id")
    expect admin().post("/pay-runs/{id}/void", `{"reason":"wrong hours"}`).status() == 204
    expect pay_run("r1", "2027-01-06", [payslip(ann, 900)]).status() == 201
    expect admin().get("/pay-runs").text_at("items.0.void_reason") == "wrong hours"
  })
}

test "the rules can't be changed so that they leave out pay that has been entered" {
  with_workers(() => {
    id = pay_run("r1", "2027-01-06", [payslip(ann, 1000, kind: "bonus")]).int_at("id")
    without_bonus = yearly_cap.replace("bonus", "leave")
    expect admin().delete("/rules/2026-07-01").text_at("code") == "rules_needed"
    expect admin().put("/rules/2027-01-06", without_bonus).text_at("code") == "rules_needed"
    expect admin().put("/rules/2027-01-07", without_bonus).status() == 204

    _ = admin().post("/pay-runs/{id}/void", `{"reason":"not paid"}`)
    expect admin().delete("/rules/2026-07-01").status() == 204
  })
}

test "every kind of pay on every payslip needs a rule, when it's entered and afterward" {
  with_workers(() => {
    body = """
      \{"reference": "r1", "paid_on": "2027-01-06", "payslips": [
        \{"employee_id": 1, "earnings": [\{"kind": "ordinary", "amount": 1}]},
        \{"employee_id": 2, "earnings": [
          \{"kind": "ordinary", "amount": 1}, \{"kind": "bonus", "amount": 1}]}]}
      """
    misspelled = admin().post("/pay-runs", body.replace("bonus", "bonis"))
    expect misspelled.text_at("field") == "payslips[1].earnings[1].kind"
    expect admin().post("/pay-runs", body).status() == 201

    without_bonus = yearly_cap.replace("bonus", "leave")
    expect admin().put("/rules/2026-07-01", without_bonus).text_at("code") == "rules_needed"
  })
}

test "a pay run and the removal of its rules can't both succeed" {
  with_workers(() => {
    statuses = simulate(only: [], () => tasks.map_index(2, who => {
      if who == 0 {
        return pay_run("r1", "2027-01-06", [payslip(ann, 1000)]).status()
      }

      admin().delete("/rules/2026-07-01").status()
    }))

    expect statuses == [201, 409] or statuses == [422, 204]
  })
}

test "a pay run with several mistakes is refused for the one that's checked first" {
  with_july(() => {
    payslips = [
      payslip(ann, 100, fund_id: 99),
      payslip(99, 100),
      payslip(bob, 100, sacrifice: 101),
      payslip(ann, 100),
      payslip(cy, 100, kind: "tips"),
    ]
    expect refusal_of(pay_run("July", "2026-07-08", payslips)) == "422 unknown_kind"
    expect pay_run("July", "2026-07-08", payslips[..4]).status() == 400
    expect [3, 2, 1].map(count => refusal_of(pay_run("July", "2026-07-08", payslips[..count])))
      == ["422 more_than_earned", "422 unknown_employee", "422 unknown_fund"]
    expect refusal_of(pay_run("July", "2026-07-08", [payslip(ann, 100)])) == "409 reference_taken"
    expect admin().get("/pay-runs").int_at("items.size") == 1
  })
}

test "a payslip that isn't in the pay run can't be moved" {
  with_july(() => {
    _ = receipt("W-1", "2026-07-10", [line(ann, 360)])
    expect admin().put("/pay-runs/1/payslips/{cy}/fund", `{"fund_id":1}`).status() == 404
    expect balance() == (360, 440)
  })
}
