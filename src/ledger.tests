import ./calendar { Days }
import ./money { Amount }
import ./obligation { Cap }
import ./samples { on }

const ann = 1

// It's for $1,000 at 10%, under a cap of $1,500.
fn payslip(pay_day: Str, due_on: Str, fund_id: Int = 1) -> Payslip {
  cap = Cap { amount: 1500, per: :financial_year }
  pay = Pay { paid_on: on(pay_day), eligible: 1000, rate: 10, cap }
  Payslip { pay_run_id: 1, place: 1, fund_id, due_on: on(due_on), pay }
}

fn paid(day: Str, amount: Amount, employee_id: Int = ann, fund_id: Int = 1) -> Contribution {
  Contribution { employee_id, fund_id, payment: Payment { received_on: on(day), amount } }
}

test "a debt is short from the day after it's due, until the day that it's paid" {
  (payslips, late) = ([payslip("2027-01-01", "2027-01-08")], [paid("2027-01-10", 100)])
  seen = ["2027-01-08", "2027-01-09", "2027-01-10"].map(day => {
    of_worker(ann, payslips, late, on(day)).lines[0].figures
  })

  expect seen == [
    Figures { owed: 100, not_yet_due: 100 },
    Figures { owed: 100, short: 100 },
    Figures { owed: 100, paid_late: 100 },
  ]
}

test "money for another worker or at another fund pays nothing" {
  others = [paid("2027-01-02", 500, employee_id: 2), paid("2027-01-02", 100, fund_id: 2)]
  ledger = of_worker(ann, [payslip("2027-01-01", "2027-01-08")], others, on("2027-02-01"))
  expect ledger.lines[0].figures.short == 100
  expect ledger.overpayments == [Overpayment { employee_id: ann, fund_id: 2, amount: 100 }]
}

test "the cap follows a worker to a new fund" {
  payslips = [payslip("2027-01-01", "2027-01-08"), payslip("2027-02-01", "2027-02-08", fund_id: 2)]
  lines = of_worker(ann, payslips, [], on("2027-03-01")).lines
  expect lines.map(line => (line.fund_id, line.figures.owed)) == [(1, 100), (2, 50)]
}

test "a line has the running earnings, and the part of its own that's under the cap" {
  payslips = ["01", "02", "03"].map(month => payslip("2027-{month}-01", "2027-{month}-08"))
  lines = of_worker(ann, payslips, [], on("2027-03-01")).lines
  expect lines.map(line => (line.eligible, line.running_eligible, line.under_cap))
    == [(1000, 1000, 1000), (1000, 2000, 500), (1000, 3000, 0)]
}

test "the debt that's due first is paid first, even if its pay day is later" {
  payslips = [payslip("2027-01-01", "2027-04-28"), payslip("2027-02-01", "2027-02-08")]
  lines = of_worker(ann, payslips, [paid("2027-02-02", 50)], on("2027-03-01")).lines
  expect lines.map(line => line.figures.paid_on_time) == [0, 50]
}

test "money that's sent ahead of a pay day doesn't hide an older shortfall" {
  payslips = [payslip("2027-01-01", "2027-01-08"), payslip("2027-02-01", "2027-02-08")]
  var ahead = paid("2027-01-30", 50)
  ahead.payment.for_pay_days = Days { from: on("2027-02-01"), to: on("2027-02-01") }
  ledger = of_worker(ann, payslips, [ahead], on("2027-01-31"))
  expect ledger.lines.map(line => line.figures.short) == [100]
  expect ledger.overpayments.map(each => each.amount) == [50]
}

// ## Drawn histories

// These are small, so that days often tie and a deadline often passes a later payslip's.
type Offset = Int where 0 <= it <= 12
type Dollars = Int where 1 <= it <= 150

data DrawnPayslip { day: Offset, days_to_pay: Offset }
data DrawnPayment { day: Offset, dollars: Dollars, names: (Offset, Offset)? }

fn nth_day(n: Int) -> Date { Date.from_day_number(on("2027-01-01").day_number() + n) }

// Each is owed $100.
fn payslips_of(drawn: [DrawnPayslip]) -> List<Payslip> {
  in_order = drawn.sorted_by(each => each.day)
  List.filled_by(in_order.size, at => {
    each = in_order[at]
    pay = Pay { paid_on: nth_day(each.day), eligible: 1000, rate: 10, cap: none }
    Payslip {
      pay_run_id: at,
      place: at,
      fund_id: 1,
      due_on: nth_day(each.day + each.days_to_pay),
      pay,
    }
  })
}

fn DrawnPayment.contribution(self) -> Contribution {
  var made = paid("{nth_day(@day)}", Amount(@dollars))
  made.payment.for_pay_days =
    @names.map(((a, b)) => { Days { from: nth_day(min(a, b)), to: nth_day(max(a, b)) } })

  made
}

test "a later pay run doesn't change how a day stood, unless money names a pay day after it" (
  drawn_payslips: List<DrawnPayslip>,
  drawn_payments: List<DrawnPayment>,
) {
  payslips = payslips_of(drawn_payslips)
  for as_of in nth_day(0).through(nth_day(12)) {
    so_far = payslips.filter(each => each.pay.paid_on <= as_of)
    payments = drawn_payments
      .map(each => each.contribution())
      .filter(each => (each.payment.for_pay_days?.to else as_of) <= as_of)
    expect of_worker(ann, payslips, payments, as_of).lines
      == of_worker(ann, so_far, payments, as_of).lines
  }
}

test "money for a run of pay days pays those that have come before those that haven't" (
  drawn_payslips: List<DrawnPayslip>,
  day: Offset,
  dollars: Dollars,
) {
  payment = DrawnPayment { day, dollars, names: (0, 12) }.contribution()
  lines = of_worker(ann, payslips_of(drawn_payslips), [payment], nth_day(day)).lines
  expect lines.sum(line => line.figures.paid_on_time + line.figures.paid_late)
    == min(payment.payment.amount, lines.sum(line => line.figures.owed))
}
