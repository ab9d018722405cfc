import json
import keys
import server/scenarios { Reply }
import ./figures { Figures }
import ./ledger { Overpayment }
import ./money { Aud }
import ./testing/replies { august, totals_for }
import ./testing/requests { line, new_fund, pay_run, payslip, receipt, send_all_back, send_back }
import ./testing/scene { admin }
import ./testing/starts { ann, bob, cy, july_payslips, no_cap, with_july }

with scenarios, Keys, keys.KeyChecks = scene.test_keys()

// Pay run 1 owes fund A $360 and $200 of sacrifice for Ann, and $240 for Bob. It owes fund B $120
// for Cy, and fund C nothing. There are no receipts.
fn with_three_funds(scene: fn()) {
  with_july(no_cap, july_payslips() + [payslip(cy, 1000, fund_id: 2)], () => {
    expect new_fund("C") == 3
    scene()
  })
}

// Fund A has all of Ann's money on 10 July, and some of Bob's.
fn pay_fund_a(for_bob: Aud = 140, corrects: Int? = none) -> Reply {
  lines = [line(ann, 360), line(ann, 200, :sacrifice), line(bob, for_bob)]
  receipt("W-1", "2026-07-10", lines, corrects: corrects)
}

// What each fund has received and has to be paid, and then the same for all of them.
fn amounts(query: Str = "", as_of: Str = "2026-08-01") -> List<Text> {
  shown = totals_for("as_of={as_of}&{query}")
  shown.by_fund.map(fund => describe(fund.name, fund.received, fund.to_pay))
    + [describe("all", shown.received, shown.to_pay)]
}

fn describe(name: Str, received: Money?, to_pay: Money?) -> Text {
  "{name} {received else panic("it has `received`")} {to_pay else panic("it has `to_pay`")}"
}

test "all that's owed is to pay from its pay day, whether or not it's due" {
  with_three_funds(() => {
    for as_of in ["2026-08-01", "2026-07-10"] {
      expect amounts(as_of: as_of) == ["A 0.00 800.00", "B 0.00 120.00", "all 0.00 920.00"]
    }

    expect amounts(as_of: "2026-07-07") == ["all 0.00 0.00"]
  })
}

test "a receipt counts from the day that it arrived" {
  with_three_funds(() => {
    _ = pay_fund_a()
    expect amounts() == ["A 700.00 100.00", "B 0.00 120.00", "all 700.00 220.00"]
    expect amounts(as_of: "2026-07-09") == ["A 0.00 800.00", "B 0.00 120.00", "all 0.00 920.00"]
  })
}

test "a type, a worker or a fund narrows both amounts" {
  with_three_funds(() => {
    _ = pay_fund_a()
    expect amounts("type=sacrifice") == ["A 200.00 0.00", "all 200.00 0.00"]
    expect amounts("employee_id={bob}") == ["A 140.00 100.00", "all 140.00 100.00"]
    expect amounts("fund_id=2") == ["B 0.00 120.00", "all 0.00 120.00"]
  })
}

test "money that came back, or is on a void receipt, was never received" {
  with_three_funds(() => {
    _ = pay_fund_a()
    expect send_back(1, 1, amount: 60).status() == 204
    expect amounts()[0] == "A 640.00 160.00"
    expect amounts(as_of: "2026-07-11")[0] == "A 640.00 160.00"

    id = pay_fund_a(for_bob: 240, corrects: 1).int_at("id")
    expect amounts()[0] == "A 740.00 60.00"

    _ = admin().post("/receipts/{id}/void", `{"reason":"never sent","drop_returns":true}`)
    expect amounts()[0] == "A 0.00 800.00"
  })
}

test "a fund that has had more than enough has nothing to pay" {
  with_three_funds(() => {
    _ = receipt("G-1", "2026-07-20", [line(cy, 150)], fund_id: 2)
    expect amounts("fund_id=2") == ["B 150.00 0.00", "all 150.00 0.00"]

    shown = totals_for("{august}&fund_id=2")
    expect shown.by_fund[0].figures == Figures { owed: 120, paid_late: 120 }
    expect shown.overpayments
      == [Overpayment { employee_id: cy, fund_id: 2, type: :employer, amount: 30 }]
  })
}

test "a fund with no row is listed while it holds some money" {
  with_three_funds(() => {
    expect admin().put("/pay-runs/1/payslips/{cy}/fund", `{"fund_id":3}`).status() == 204
    _ = receipt("C-1", "2026-07-06", [line(cy, 120)], fund_id: 3)
    expect amounts(as_of: "2026-07-07") == ["C 120.00 0.00", "all 120.00 0.00"]
    expect totals_for("as_of=2026-07-07").by_fund[0].figures == Figures {}
    expect amounts() == ["A 0.00 800.00", "C 120.00 0.00", "all 120.00 800.00"]
    expect totals_for(august).by_fund[1].figures == Figures { owed: 120, paid_on_time: 120 }

    _ = send_all_back(1, "2026-07-09")
    expect amounts(as_of: "2026-07-07") == ["all 0.00 0.00"]
    expect amounts() == ["A 0.00 800.00", "C 0.00 120.00", "all 0.00 920.00"]
  })
}

test "a range of pay days has neither amount, and no entry for a fund with no row" {
  with_three_funds(() => {
    _ = pay_fund_a()
    _ = receipt("C-1", "2026-07-10", [line(cy, 5)], fund_id: 3)
    for range in ["from=2026-07-01", "to=2026-07-31"] {
      reply = admin().get("/totals?{august}&{range}")
      expect not reply.contains("received") and not reply.contains("to_pay")
      expect reply.int_at("by_fund.size") == 2
      expect json.decode<Figures>(reply.json_at("by_fund.0.figures"))
        == Figures { owed: 800, paid_on_time: 700, short: 100 }
    }
  })
}

test "a range of pay days lists a fund whose only row is owed nothing" {
  with_three_funds(() => {
    _ = pay_run("unpaid leave", "2026-07-15", [payslip(cy, 0, fund_id: 3)])
    expect totals_for("{august}&from=2026-07-15").by_fund.map(fund => (fund.id, fund.figures))
      == [(3, Figures {})]
  })
}

// ## An overpayment never hides what's left to pay

test "too much for one worker, or of one type, leaves the rest to pay" {
  with_three_funds(() => {
    _ = receipt("W-1", "2026-07-10", [line(ann, 900)])
    expect amounts() == ["A 900.00 440.00", "B 0.00 120.00", "all 900.00 560.00"]
    expect amounts("employee_id={ann}") == ["A 900.00 200.00", "all 900.00 200.00"]
    expect amounts("type=employer&fund_id=1") == ["A 900.00 240.00", "all 900.00 240.00"]
    expect amounts("type=sacrifice") == ["A 0.00 200.00", "all 0.00 200.00"]

    _ = receipt("W-2", "2026-07-10", [line(ann, 200, :sacrifice), line(bob, 240)])
    expect amounts()[0] == "A 1340.00 0.00"
  })
}

test "money at the wrong fund is received there, and leaves the right fund to pay" {
  with_three_funds(() => {
    _ = receipt("W-1", "2026-07-10", [line(cy, 120)])
    expect amounts("employee_id={cy}") == ["A 120.00 0.00", "B 0.00 120.00", "all 120.00 120.00"]
  })
}

test "money that's held for a later pay day leaves an older one to pay" {
  with_three_funds(() => {
    _ = pay_run("August", "2026-08-05", [payslip(cy, 1000, fund_id: 2)])
    later = ("2026-08-05", "2026-08-05")
    _ = receipt("G-1", "2026-07-30", [line(cy, 120, for_pay_days: later)], fund_id: 2)
    expect amounts("fund_id=2") == ["B 120.00 120.00", "all 120.00 120.00"]
  })
}
