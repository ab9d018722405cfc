// Tests of salary sacrifice and after-tax contributions, beside the employer's.
import keys
import tasks
import server/scenarios
import ./testing/replies { august, ranked, refusal_of, returned, statement_of, summary, totals_for }
import ./testing/requests { line, new_account, pay_run, payslip, receipt, send_all_back, send_back }
import ./testing/scene { admin }
import ./testing/starts { ann, bob, monthly_cap, with_july }

with scenarios, Keys, keys.KeyChecks = scene.test_keys()

// Ann is owed $360, with $200 of sacrifice and $50 after tax, and Bob is owed $240.
fn with_all_types(scene: fn()) {
  with_july(
    monthly_cap,
    [payslip(ann, 3000, sacrifice: 200, after_tax: 50), payslip(bob, 2000)],
    scene,
  )
}

// Each row's type, with those of its figures that aren't 0, and then each overpayment.
fn standing(id: Int, query: Str = "") -> List<Text> {
  statement = statement_of(id, "{august}&{query}")
  rows = statement.payslips.map(row => {
    var text = "{row.type}"
    for (amount, words) in [
      (row.figures.paid_on_time, "on time"),
      (row.figures.paid_late, "late"),
      (row.figures.short, "short"),
      (row.figures.not_yet_due, "not yet due"),
    ] {
      if amount > 0 { text.add(" {amount} {words}") }
    }

    text
  })

  rows + statement.overpayments.map(each => "{each.type} {each.amount} overpaid")
}

// ## Payslips

fn own_money_in(pay_run_id: Int) -> List<Text> {
  shown = admin().get("/pay-runs/{pay_run_id}")
  List.filled_by(shown.int_at("payslips.size"), at => {
    "{shown.json_at("payslips.{at}.sacrifice")} {shown.json_at("payslips.{at}.after_tax")}"
  })
}

test "a payslip's sacrifice and after-tax amounts are 0 if left out, also in a correction" {
  with_all_types(() => {
    expect own_money_in(1) == ["200.00 50.00", "0.00 0.00"]
    corrected = pay_run("July", "2026-07-08", [payslip(ann, 3000, after_tax: 50)], corrects: 1)
    expect own_money_in(corrected.int_at("id")) == ["0.00 50.00"]
  })
}

test "together they can be all of a payslip's earnings of every kind, and no more" {
  with_all_types(() => {
    all: Text = """
      \{"employee_id": 1, "sacrifice": 100, "after_tax": 50, "earnings": [
        \{"kind": "ordinary", "amount": 100}, \{"kind": "overtime", "amount": 50}]}
      """
    expect pay_run("all", "2026-07-22", [all]).status() == 201

    too_much = all.replace(`"after_tax": 50`, `"after_tax": 50.01`)
    refusal = pay_run("more", "2026-07-22", [payslip(bob, 1), too_much])
    expect refusal_of(refusal) == "422 more_than_earned"
    expect refusal.text_at("field") == "payslips[1]"
    expect refusal_of(pay_run("July", "2026-07-08", [too_much], corrects: 1))
      == "422 more_than_earned"
    expect not admin().get("/pay-runs/1").contains("void_reason")

    for negative in [payslip(ann, 100, sacrifice: -1), payslip(ann, 100, after_tax: -1)] {
      expect pay_run("less", "2026-07-22", [negative]).status() == 400
    }
  })
}

test "a payslip has a row for each of its types, with that type's deadline" {
  with_all_types(() => {
    expect standing(ann)
      == ["employer 360.00 short", "sacrifice 200.00 short", "after_tax 50.00 not yet due"]
    expect standing(bob) == ["employer 240.00 short"]
    expect statement_of(ann, august).payslips.map(row => "{row.due_on}")
      == ["2026-07-15", "2026-07-15", "2026-08-28"]

    path = "/employees/{ann}/statement?{august}"
    (staff, own) = (admin().get(path), new_account("ann", :employee, ann).get(path))
    expect own.body == staff.body.replace(`"pay_run_id":1,`, "")
    expect own.json_at("total.owed") == "610.00" and own.json_at("payslips.0.eligible") == "3000.00"
    for name in ["eligible", "running_eligible", "under_cap", "rate_percent"] {
      expect [0, 1, 2].map(at => own.json_at("payslips.{at}").contains(name))
        == [true, false, false]
    }
  })
}

test "a sacrifice doesn't lower eligible earnings, and is owed in full above the cap" {
  with_all_types(() => {
    _ = pay_run("22", "2026-07-22", [payslip(ann, 4000, sacrifice: 3000)])
    _ = pay_run("23", "2026-07-23", [payslip(ann, 1000, sacrifice: 1000)])
    rows = statement_of(ann, "{august}&from=2026-07-22").payslips
    expect rows.map(row => "{row.type} {row.figures.owed}")
      == ["employer 240.00", "sacrifice 3000.00", "employer 0.00", "sacrifice 1000.00"]
    expect rows[0].eligible == 4000
      and rows[0].running_eligible == 7000
      and rows[0].under_cap == 2000
  })
}

// ## Receipts

test "money pays only its own type, until a correction puts its line right" {
  with_all_types(() => {
    _ = receipt("W-1", "2026-07-10", [line(ann, 560), line(bob, 240, :sacrifice)])
    expect standing(ann) == [
      "employer 360.00 on time",
      "sacrifice 200.00 short",
      "after_tax 50.00 not yet due",
      "employer 200.00 overpaid",
    ]
    expect standing(bob) == ["employer 240.00 short", "sacrifice 240.00 overpaid"]
    expect standing(ann, "type=sacrifice") == ["sacrifice 200.00 short"]
    expect standing(bob, "type=sacrifice") == ["sacrifice 240.00 overpaid"]
    expect [ann, bob].map(id => {
      admin().get("/employees/{id}/statement?type=sacrifice").int_at("received.size")
    }) == [0, 1]

    lines = [line(ann, 360, :employer), line(ann, 200, :sacrifice), line(bob, 240, :employer)]
    _ = receipt("W-1", "2026-07-10", lines, corrects: 1)
    expect standing(ann)
      == ["employer 360.00 on time", "sacrifice 200.00 on time", "after_tax 50.00 not yet due"]
    expect standing(bob) == ["employer 240.00 on time"]
  })
}

// Ann's pay on 22 July has $200 more of sacrifice, and $200 of sacrifice arrives on 24 July.
fn pay_second_sacrifice(for_pay_days: (Str, Str)?) {
  _ = pay_run("22", "2026-07-22", [payslip(ann, 1000, sacrifice: 200)])
  _ = receipt("W-1", "2026-07-24", [line(ann, 200, :sacrifice, for_pay_days)])
}

fn with_sacrifices(first: Str, second: Str) -> List<Text> {
  [
    "employer 360.00 short",
    "sacrifice 200.00 {first}",
    "after_tax 50.00 not yet due",
    "employer 120.00 short",
    "sacrifice 200.00 {second}",
  ]
}

test "a sacrifice pays the pay day that it names" {
  with_all_types(() => {
    pay_second_sacrifice(for_pay_days: ("2026-07-22", "2026-07-22"))
    expect standing(ann) == with_sacrifices("short", "on time")
  })
}

test "a sacrifice that names no day pays the oldest, and is judged by its own deadline" {
  with_all_types(() => {
    pay_second_sacrifice(for_pay_days: none)
    expect standing(ann) == with_sacrifices("late", "short")
    expect summary(ranked("/late-payments?{august}")) == ["Ann sacrifice 200.00 9"]
    expect summary(ranked("/shortfalls?{august}")).has("Ann sacrifice 200.00 3")

    later =
      `"sacrifice_deadline": {"days": 21, "counting": "calendar_days", "after": "pay_day"}, "cap"`
    expect admin().put("/rules/2026-07-01", monthly_cap.replace(`"cap"`, later)).status() == 204
    expect standing(ann) == with_sacrifices("on time", "not yet due")
    expect "{statement_of(ann, august).payslips[4].due_on}" == "2026-08-12"
  })
}

test "a line's type is employer if it's left out, and is shown wherever the line is" {
  with_all_types(() => {
    _ = receipt("W-0", "2026-07-10", [line(ann, 360)])
    _ = receipt("W-1", "2026-07-10", [line(ann, 50, :after_tax)])
    expect [1, 2].map(id => admin().get("/receipts/{id}").text_at("lines.0.type"))
      == ["employer", "after_tax"]
    for caller in [admin(), new_account("ann", :employee, ann)] {
      statement = caller.get("/employees/{ann}/statement")
      expect [0, 1].map(at => statement.text_at("received.{at}.type")) == ["employer", "after_tax"]
    }

    refusal = admin().post(
      "/receipts",
      """
        \{"fund_id": 1, "reference": "W-2", "received_on": "2026-07-10",
         "lines": [\{"employee_id": 1, "type": "bonus", "amount": 1}]}
        """,
    )
    expect refusal.status() == 400 and refusal.text_at("field") == "lines[0].type"
  })
}

test "a return stays with its own type, while lines of other types are split and reordered" {
  with_all_types(() => {
    _ = receipt("W-1", "2026-07-10", [line(ann, 360), line(ann, 200, :sacrifice)])
    _ = send_back(1, 2)
    expect refusal_of(receipt("W-1", "2026-07-10", [line(ann, 360), line(ann, 200)], corrects: 1))
      == "422 return_unmatched"

    split = [line(ann, 200, :sacrifice), line(ann, 300), line(ann, 60)]
    corrected = receipt("W-1", "2026-07-10", split, corrects: 1)
    expect corrected.status() == 201
    expect returned(corrected.int_at("id")) == ["200.00", "0.00", "0.00"]
    expect standing(ann)
      == ["employer 360.00 on time", "sacrifice 200.00 short", "after_tax 50.00 not yet due"]
  })
}

test "a correction can't add a line to a receipt that all came back" {
  with_all_types(() => {
    lines: List<Text> = [line(ann, 360), line(ann, 200, :sacrifice)]
    _ = receipt("W-1", "2026-07-10", lines)
    _ = send_all_back(1)
    added: List<Text> = [line(bob, 240), line(ann, 50, :after_tax)]
    for extra in added {
      expect refusal_of(receipt("W-1", "2026-07-10", lines + [extra], corrects: 1))
        == "422 return_unmatched"
    }

    expect standing(bob) == ["employer 240.00 short"]
    id = receipt("W-2", "2026-07-10", lines, corrects: 1).int_at("id")
    expect standing(ann)
      == ["employer 360.00 short", "sacrifice 200.00 short", "after_tax 50.00 not yet due"]

    // A cent that the fund kept shows that the receipt didn't come back whole.
    _ = admin().delete("/receipts/{id}/lines/2/return")
    _ = send_back(id, 2, amount: 199.99)
    expect returned(receipt("W-1", "2026-07-10", lines + added, corrects: id).int_at("id"))
      == ["360.00", "199.99", "0.00", "0.00"]
  })
}

test "money that came back can't be split off into another type, where it would count as paid" {
  with_all_types(() => {
    _ = receipt("W-1", "2026-07-10", [line(ann, 560), line(bob, 240)])
    _ = send_back(1, 1)
    split = [line(ann, 360), line(ann, 200, :sacrifice), line(bob, 240)]
    expect refusal_of(receipt("W-1", "2026-07-10", split, corrects: 1)) == "422 return_unmatched"

    _ = admin().delete("/receipts/1/lines/1/return")
    expect receipt("W-1", "2026-07-10", split, corrects: 1).status() == 201
  })
}

test "a returned line can't shrink, whatever happens to the worker's other lines" {
  with_all_types(() => {
    _ = receipt("W-1", "2026-07-10", [line(ann, 360), line(ann, 200, :sacrifice)])
    _ = send_back(1, 2)
    others: List<Text> = each(
      [line(ann, 360), line(ann, 50, :after_tax)],
      [line(ann, 300), line(ann, 60)],
      [line(ann, 380)],
    )
    refusal = receipt("W-1", "2026-07-10", others + [line(ann, 180, :sacrifice)], corrects: 1)
    expect refusal_of(refusal) == "422 return_unmatched"
    id = receipt("W-1", "2026-07-10", others + [line(ann, 200, :sacrifice)], corrects: 1)
      .int_at("id")
    expect returned(id) == List<Text>.filled(others.size, "0.00") + ["200.00"]
  })
}

test "a return that races with reordering the types stays with its own type, or is refused" {
  with_all_types(() => {
    _ = receipt("W-1", "2026-07-10", [line(ann, 360), line(ann, 200, :sacrifice)])
    statuses = simulate(only: [], () => tasks.map_index(2, who => {
      if who == 0 { return send_back(1, 2).status() }

      receipt("W-1", "2026-07-10", [line(ann, 200, :sacrifice), line(ann, 360)], corrects: 1)
        .status()
    }))

    expect statuses == [204, 201] or statuses == [409, 201]
    sacrifice = if statuses[0] == 204 { "short" } else { "on time" }
    expect standing(ann)[..2] == ["employer 360.00 on time", "sacrifice 200.00 {sacrifice}"]
  })
}

// ## Reports

test "shortfalls rank all types together, each by its own deadline, and page by row" {
  with_all_types(() => {
    path = "/shortfalls?{august}"
    items: List<Text> = [
      "Ann employer 360.00 17",
      "Ann sacrifice 200.00 17",
      "Bob employer 240.00 17",
    ]
    expect summary(ranked(path)) == items
    var after: Text = ""
    for at, item in items {
      page_path = "{path}&limit=1&after={after}"
      page = admin().get(page_path)
      expect summary(ranked(page_path)) == [item]
      expect page.int_at("count") == 3 and page.json_at("amount") == "800.00"
      if at < 2 { after = page.text_at("next") } else { expect not page.contains(`"next"`) }
    }

    expect summary(ranked("/shortfalls?as_of=2026-08-29"))[3] == "Ann after_tax 50.00 1"

    // A cursor that an older build gave.
    expect summary(ranked("{path}&after=2026-07-15.1.1")) == items[1..]
    expect admin().get("{path}&after=2026-07-15.1.1~bonus").status() == 400
  })
}

// What's owed in all, and then of each type.
fn owed_by_type(query: Str) -> List<Text> {
  report = totals_for("{august}&{query}")
  ["{report.total.owed}"] + report.by_type.map(each => "{each.type} {each.figures.owed}")
}

test "totals cover all types and list each that has a row, and a report can keep just one" {
  with_all_types(() => {
    expect owed_by_type("") == ["850.00", "employer 600.00", "sacrifice 200.00", "after_tax 50.00"]
    expect owed_by_type("employee_id={bob}") == ["240.00", "employer 240.00"]
    expect owed_by_type("type=after_tax") == ["50.00", "after_tax 50.00"]
    expect summary(ranked("/shortfalls?{august}&type=sacrifice")) == ["Ann sacrifice 200.00 17"]
    expect admin().get("/totals?type=bonus").status() == 400
  })
}

test "all of a payslip's types move with it, and stay there through a correction" {
  with_all_types(() => {
    _ = admin().put("/pay-runs/1/payslips/{ann}/fund", `{"fund_id":2}`)
    expect owed_by_type("fund_id=2")[0] == "610.00"
    expect owed_by_type("fund_id=2&type=sacrifice") == ["200.00", "sacrifice 200.00"]

    payslips = [payslip(ann, 3000, after_tax: 50), payslip(bob, 2000)]
    expect pay_run("July", "2026-07-08", payslips, corrects: 1).status() == 201
    expect statement_of(ann, august).payslips.map(row => row.fund_id) == [2, 2]
    expect owed_by_type("employee_id={ann}") == ["410.00", "employer 360.00", "after_tax 50.00"]
  })
}
