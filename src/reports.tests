import keys
import server/scenarios
import ./money { Aud }
import ./testing/replies { august, ranked, summary, totals_for }
import ./testing/requests {
  change_fund, line, new_account, new_employee, pay_run, payslip, receipt, send_all_back,
}
import ./testing/scene { admin }
import ./testing/starts { ann, bob, cy, july_payslips, with_july, with_workers, yearly_cap }

with scenarios, Keys, keys.KeyChecks = scene.test_keys()

test "one worker's overpayment doesn't hide another's shortfall in the same fund" {
  with_workers(() => {
    _ = pay_run("r1", "2027-01-06", [payslip(ann, 1000), payslip(bob, 1000)])
    _ = receipt("a", "2027-01-07", [line(ann, 170), line(bob, 70)])
    report = totals_for()
    expect report.total == Figures { owed: 240, paid_on_time: 190, short: 50 }
    expect report.by_fund
      == [FundTotal { id: 1, name: "A", figures: report.total, received: 240, to_pay: 50 }]
    expect report.by_employee.map(each => each.figures.short) == [0, 50]
    expect report.overpayments
      == [Overpayment { employee_id: ann, fund_id: 1, type: :employer, amount: 50 }]
    expect new_account("ann", :employee, ann).get("/totals").status() == 403
  })
}

test "totals can be grouped by any kind of period, and narrowed" {
  with_workers(() => {
    change_fund(cy, 2)
    for day in ["2026-12-31", "2027-01-01", "2027-02-26"] {
      _ = pay_run(day, day, [payslip(ann, 100.04), payslip(cy, 0.04)])
    }

    periods = totals_for().by_period.map(each => "{each.from} {each.to} {each.figures.owed}")
    expect periods == ["2026-10-01 2026-12-31 12.00", "2027-01-01 2027-03-31 24.00"]
    expect totals_for("period=month").by_period.size == 3
    expect totals_for("period=financial_year").by_period.size == 1
    expect totals_for("from=2027-01-01").total == Figures { owed: 24, short: 12, not_yet_due: 12 }
    expect totals_for("fund_id=2").by_employee.map(each => each.id) == [cy]
    expect totals_for("employee_id={ann}").by_fund.map(each => each.id) == [1]
    expect admin().get("/totals?employee_id=99").status() == 404
    expect admin().get("/totals?fund_id=99").status() == 404
    expect admin().get("/totals?from=2027-01-02&to=2027-01-01").status() == 400
  })
}

test "every worker is counted once, when there are more than a batch of them" {
  with_workers(() => {
    ids = List.filled_by(batch_size + 1, n => new_employee("worker {n}", 1))
    _ = pay_run("r1", "2027-01-06", ids.map(id => payslip(id, 100)))
    report = totals_for()
    expect report.by_employee.map(each => each.id) == ids
      and report.total.short == Aud(12) * ids.size
  })
}

test "shortfalls are ranked by age, and leave out what's paid or not yet due" {
  with_workers(() => {
    _ = pay_run("feb", "2027-02-03", [payslip(ann, 5000), payslip(bob, 100)])
    _ = pay_run("jan", "2027-01-06", [payslip(ann, 1000), payslip(bob, 1000)])
    _ = pay_run("latest", "2027-02-18", [payslip(ann, 1000)])  // It's due today.
    _ = receipt("a", "2027-01-15", [line(ann, 120), line(bob, 119.99)])
    expect summary(ranked("/shortfalls"))
      == ["Bob employer 0.01 45", "Ann employer 600.00 17", "Bob employer 12.00 17"]
    expect ranked("/shortfalls?as_of=2027-03-02").count == 4
    expect ranked("/late-payments").count == 0

    first = ranked("/shortfalls?limit=2")
    expect first.items.size == 2 and first.count == 3 and first.amount == 612.01
    rest = ranked("/shortfalls?limit=2&after={first.next else ""}")
    expect summary(rest) == ["Bob employer 12.00 17"] and rest.next is none
    expect admin().get("/shortfalls?after=soon").status() == 400
  })
}

test "a returned payment leaves its own pay day short, and is late once it's paid again" {
  with_workers(() => {
    for day in ["2027-01-06", "2027-02-03"] {
      _ = pay_run(day, day, [payslip(ann, 1000)])
      _ = receipt(day, day, [line(ann, 120, for_pay_days: (day, day))])
    }

    _ = send_all_back(1, "2027-02-10")
    expect summary(ranked("/shortfalls")) == ["Ann employer 120.00 45"]

    _ = receipt("again", "2027-02-15", [line(ann, 120)])
    expect ranked("/shortfalls").count == 0
    expect summary(ranked("/late-payments")) == ["Ann employer 120.00 31"]
  })
}

test "a row that's paid in parts is overdue until the last of them" {
  with_workers(() => {
    _ = pay_run("r1", "2027-01-06", [payslip(ann, 1000)])
    for day in ["2027-01-25", "2027-01-14", "2027-01-18"] { _ = receipt(day, day, [line(ann, 40)]) }
    _ = receipt("surplus", "2027-02-01", [line(ann, 5)])
    expect summary(ranked("/late-payments")) == ["Ann employer 80.00 10"]
    expect summary(ranked("/late-payments?as_of=2027-01-24")) == ["Ann employer 40.00 3"]
  })
}

test "June's payment stays June's when July's pay falls due before it" {
  with_workers(() => {
    quarterly = yearly_cap
      .replace(`"days": 7`, `"days": 28`)
      .replace("business_days", "calendar_days")
      .replace("pay_day", "quarter_end")
    expect admin().put("/rules/2025-07-01", quarterly).status() == 204

    _ = pay_run("june", "2026-06-17", [payslip(ann, 1000)])  // It's due on 28 July.
    _ = receipt("june", "2026-06-18", [line(ann, 120)])
    _ = pay_run("july", "2026-07-01", [payslip(ann, 1000)])  // It's due on 10 July.
    _ = receipt("july", "2026-07-24", [line(ann, 120)])

    expect summary(ranked("/shortfalls?as_of=2026-07-20")) == ["Ann employer 120.00 10"]
    expect summary(ranked("/late-payments")) == ["Ann employer 120.00 14"]
    in_june = totals_for("as_of=2026-06-30")
    expect in_june.total == Figures { owed: 120, paid_on_time: 120 } and in_june.overpayments == []
  })
}

test "a correction is listed last, but is ranked and paged in the old pay run's place" {
  with_july(() => {
    _ = pay_run("bonus", "2026-07-08", [payslip(ann, 1000, kind: "bonus")])
    expect pay_run("July", "2026-07-08", july_payslips(), corrects: 1).int_at("id") == 3
    expect [0, 1, 2].map(at => admin().get("/pay-runs").int_at("items.{at}.id")) == [1, 2, 3]

    var after: Text? = none
    pages: List<(Text, Text?)> = [
      ("Ann 360.00 of run 3", "2026-07-15.1.1"),
      ("Ann 200.00 of run 3", "2026-07-15.1.1~sacrifice"),
      ("Ann 120.00 of run 2", "2026-07-15.1.2"),
      ("Bob 240.00 of run 3", none),
    ]
    for (item, next) in pages {
      page = ranked("/shortfalls?{august}&limit=1&after={after else ""}")
      shown =
        page.items.map(each => "{each.employee} {each.amount} of run {each.payslip.pay_run_id}")
      expect shown == [item] and page.next == next
      after = page.next
    }
  })
}
