import keys
import server/scenarios
import ./testing/replies { august, statement_of }
import ./testing/requests { line, new_account, pay_run, payslip, receipt, send_all_back }
import ./testing/scene { admin }
import ./testing/starts { ann, bob, with_july, with_workers, yearly_cap }

with scenarios, Keys, keys.KeyChecks = scene.test_keys()

// What's owed on each row of the worker's statement.
fn owed_by_row(id: Int, query: Str = "") -> Text {
  statement_of(id, query).payslips.map(row => "{row.figures.owed}").join(" ")
}

test "an employee sees their own statement, and nobody else's" {
  with_workers(() => {
    _ = pay_run("r1", "2027-01-06", [payslip(ann, 1000), payslip(bob, 2000)])
    _ = receipt("a", "2027-01-18", [line(ann, 100), line(bob, 300)])
    client = new_account("ann", :employee, ann)
    own = client.get("/statement")
    expect own.json_at("total")
      == `{"owed":120.00,"paid_on_time":0.00,"paid_late":100.00,"short":20.00,"not_yet_due":0.00}`
    expect own.text_at("payslips.0.due_on") == "2027-01-15" and own.int_at("received.size") == 1
    expect client.get("/employees/{ann}/statement").body == own.body
    expect client.get("/employees/{bob}/statement").status() == 404

    with_ids = own.body
      .replace(`"pay_day"`, `"pay_run_id":1,"pay_day"`)
      .replace(`"received":[{`, `"received":[{"receipt_id":1,"line":1,`)
    expect new_account("mia", :manager).get("/employees/{ann}/statement").body == with_ids
    expect admin().get("/statement").status() == 404
  })
}

test "a backdated or a voided pay run moves where the cap falls" {
  with_workers(() => {
    _ = pay_run("feb", "2027-02-03", [payslip(ann, 6000)])
    _ = pay_run("extra", "2027-01-20", [payslip(ann, 9000, kind: "overtime")])
    january = pay_run("jan", "2027-01-06", [payslip(ann, 7000)]).int_at("id")
    expect owed_by_row(ann) == "840.00 0.00 360.00"
    expect owed_by_row(ann, "from=2027-02-03") == "360.00"
      and owed_by_row(ann, "to=2027-01-06") == "840.00"
    expect owed_by_row(ann, "as_of=2027-01-19") == "840.00" and owed_by_row(ann, "fund_id=2") == ""

    _ = admin().post("/pay-runs/{january}/void", `{"reason":"never paid"}`)
    expect owed_by_row(ann) == "0.00 720.00"
  })
}

test "payslips on one day reach the cap in the order that they were entered, at any fund" {
  with_workers(() => {
    first = pay_run("z", "2027-01-06", [payslip(ann, 7000)]).int_at("id")
    _ = pay_run("a", "2027-01-06", [payslip(ann, 6000)])
    _ = admin().put("/pay-runs/{first}/payslips/{ann}/fund", `{"fund_id":2}`)
    expect owed_by_row(ann) == "840.00 360.00" and owed_by_row(ann, "fund_id=1") == "360.00"
  })
}

test "new rules and holidays apply to pay that has already been entered" {
  with_workers(() => {
    for day in ["2027-01-06", "2027-01-20"] { _ = pay_run(day, day, [payslip(ann, 1000)]) }
    _ = admin().put("/rules/2027-01-20", yearly_cap.replace("12", "12.5"))
    _ = admin().put("/holidays/2027-01-26", "")
    expect owed_by_row(ann) == "120.00 125.00"
    expect statement_of(ann).payslips.map(row => "{row.due_on}") == ["2027-01-15", "2027-02-01"]
  })
}

test "a returned payment is unpaid, until it's paid again at the fund that the payslip moves to" {
  with_workers(() => {
    run = pay_run("r1", "2027-01-06", [payslip(ann, 1000)]).int_at("id")
    id = receipt("a", "2027-01-07", [line(ann, 120)]).int_at("id")
    expect statement_of(ann).payslips[0].figures == Figures { owed: 120, paid_on_time: 120 }

    _ = send_all_back(id, "2027-01-20")
    _ = receipt("b", "2027-01-22", [line(ann, 120)], fund_id: 2)
    expect statement_of(ann).payslips[0].figures == Figures { owed: 120, short: 120 }
    expect statement_of(ann, "as_of=2027-01-18").payslips[0].figures
      == Figures { owed: 120, short: 120 }

    _ = admin().put("/pay-runs/{run}/payslips/{ann}/fund", `{"fund_id":2}`)
    expect statement_of(ann).payslips[0].figures == Figures { owed: 120, paid_late: 120 }
  })
}

test "a voided receipt pays nothing" {
  with_workers(() => {
    _ = pay_run("r1", "2027-01-06", [payslip(ann, 1000)])
    id = receipt("a", "2027-01-07", [line(ann, 120)]).int_at("id")
    _ = admin().post("/receipts/{id}/void", `{"reason":"another employer's"}`)
    expect statement_of(ann).payslips[0].figures == Figures { owed: 120, short: 120 }
  })
}

test "a statement's payments and overpayments are narrowed by day and fund, but not by pay day" {
  with_workers(() => {
    _ = receipt("a", "2027-01-07", [line(ann, 10)])
    _ = receipt("b", "2027-01-08", [line(ann, 20)], fund_id: 2)
    for (query, amounts) in [
      ("as_of=2027-01-08", "10.00 20.00"),
      ("as_of=2027-01-07", "10.00"),
      ("fund_id=2", "20.00"),
      ("from=2027-02-01", "10.00 20.00"),
    ] {
      shown = statement_of(ann, query)
      expect shown.received.map(each => "{each.amount}").join(" ") == amounts
      expect shown.overpayments.map(each => "{each.amount}").join(" ") == amounts
    }
  })
}

test "a payment goes to an older row until the pay day that it names is entered" {
  with_july(() => {
    named = ("2026-07-22", "2026-07-22")
    _ = receipt("W-1", "2026-07-23", [line(bob, 240, for_pay_days: named)])
    expect statement_of(bob, august).payslips.map(row => row.figures)
      == [Figures { owed: 240, paid_late: 240 }]

    _ = pay_run("22", "2026-07-22", [payslip(bob, 2000)])
    expect statement_of(bob, august).payslips.map(row => row.figures)
      == [Figures { owed: 240, short: 240 }, Figures { owed: 240, paid_on_time: 240 }]
  })
}
