import ./calendar { Days }
import ./money { Amount }
import ./obligation { Cap }
import ./samples { on }

const ann = 1

// It's for $1,000 at 10%, under a cap of $1,500.
fn payslip(pay_day: Str, due_on: Str, fund_id: Int = 1) -> Payslip {
  cap = Cap { amount: 1500, per: :financial_year }
  pay = Pay { paid_on: on(pay_day), eligible: 1000, rate: 10, cap }
  Payslip { pay_run_id: 1, fund_id, due_on: on(due_on), pay }
}

fn paid(day: Str, amount: Amount, employee_id: Int = ann, fund_id: Int = 1) -> Contribution {
  Contribution { employee_id, fund_id, payment: Payment { received_on: on(day), amount } }
}

test "a debt is short from the day after it's due, until the day that it's paid" {
  (payslips, late) = ([payslip("2027-01-01", "2027-01-08")], [paid("2027-01-10", 100)])
  seen = ["2027-01-08", "2027-01-09", "2027-01-10"].map(day => {
    of_worker(ann, payslips, late, on(day)).lines[0].figures
  })

  expect seen == [
    Figures { owed: 100, not_yet_due: 100 },
    Figures { owed: 100, short: 100 },
    Figures { owed: 100, paid_late: 100 },
  ]
}

test "money for another worker or at another fund pays nothing" {
  others = [paid("2027-01-02", 500, employee_id: 2), paid("2027-01-02", 100, fund_id: 2)]
  ledger = of_worker(ann, [payslip("2027-01-01", "2027-01-08")], others, on("2027-02-01"))
  expect ledger.lines[0].figures.short == 100
  expect ledger.overpayments == [Overpayment { employee_id: ann, fund_id: 2, amount: 100 }]
}

test "the cap follows a worker to a new fund" {
  payslips = [payslip("2027-01-01", "2027-01-08"), payslip("2027-02-01", "2027-02-08", fund_id: 2)]
  lines = of_worker(ann, payslips, [], on("2027-03-01")).lines
  expect lines.map(line => (line.fund_id, line.figures.owed)) == [(1, 100), (2, 50)]
}

test "a line has the running earnings, and the part of its own that's under the cap" {
  payslips = ["01", "02", "03"].map(month => payslip("2027-{month}-01", "2027-{month}-08"))
  lines = of_worker(ann, payslips, [], on("2027-03-01")).lines
  expect lines.map(line => (line.eligible, line.running_eligible, line.under_cap))
    == [(1000, 1000, 1000), (1000, 2000, 500), (1000, 3000, 0)]
}

test "the debt that's due first is paid first, even if its pay day is later" {
  payslips = [payslip("2027-01-01", "2027-04-28"), payslip("2027-02-01", "2027-02-08")]
  lines = of_worker(ann, payslips, [paid("2027-02-02", 50)], on("2027-03-01")).lines
  expect lines.map(line => line.figures.paid_on_time) == [0, 50]
}

test "money that's sent ahead of a pay day doesn't hide an older shortfall" {
  payslips = [payslip("2027-01-01", "2027-01-08"), payslip("2027-02-01", "2027-02-08")]
  var ahead = paid("2027-01-30", 50)
  ahead.payment.for_pay_days = Days { from: on("2027-02-01"), to: on("2027-02-01") }
  ledger = of_worker(ann, payslips, [ahead], on("2027-01-31"))
  expect ledger.lines.map(line => line.figures.short) == [100]
  expect ledger.overpayments.map(each => each.amount) == [50]
}
