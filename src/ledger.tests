import ./balances { Balance, Balances }
import ./calendar { Days }
import ./money { Amount }
import ./obligation { Cap }
import ./testing/samples { on }
import ./testing/starts { ann }

fn all_due(day: Date) -> DueDates { DueDates { employer: day, sacrifice: day, after_tax: day } }

// A payslip of $1,000 at 10%, under a cap of $1,500.
fn payslip_on(pay_day: Str, due_on: Str, fund_id: Int = 1) -> Payslip {
  cap = Cap { amount: 1500, per: :financial_year }
  pay = Pay { paid_on: on(pay_day), eligible: 1000, rate: 10, cap }
  Payslip { pay_run_id: 1, place: 1, fund_id, due_on: all_due(on(due_on)), pay }
}

fn arrived(day: Str, amount: Amount, employee_id: Int = ann, fund_id: Int = 1) -> Contribution {
  pot = Pot { fund_id, type: :employer }
  Contribution { employee_id, pot, payment: Payment { received_on: on(day), amount } }
}

test "a debt is short from the day after it's due, until the day that it's paid" {
  (payslips, late) = ([payslip_on("2027-01-01", "2027-01-08")], [arrived("2027-01-10", 100)])
  seen = ["2027-01-08", "2027-01-09", "2027-01-10"].map(day => {
    of_worker(ann, payslips, late, on(day)).rows[0].figures
  })

  expect seen == [
    Figures { owed: 100, not_yet_due: 100 },
    Figures { owed: 100, short: 100 },
    Figures { owed: 100, paid_late: 100 },
  ]
}

test "money for another worker or at another fund pays nothing" {
  others = [arrived("2027-01-02", 500, employee_id: 2), arrived("2027-01-02", 100, fund_id: 2)]
  ledger = of_worker(ann, [payslip_on("2027-01-01", "2027-01-08")], others, on("2027-02-01"))
  expect ledger.rows[0].figures.short == 100
  expect ledger.overpayments
    == [Overpayment { employee_id: ann, fund_id: 2, type: :employer, amount: 100 }]
}

test "the cap follows a worker to a new fund" {
  payslips = [
    payslip_on("2027-01-01", "2027-01-08"),
    payslip_on("2027-02-01", "2027-02-08", fund_id: 2),
  ]
  rows = of_worker(ann, payslips, [], on("2027-03-01")).rows
  expect rows.map(row => (row.fund_id, row.figures.owed)) == [(1, 100), (2, 50)]
}

test "a row has the running earnings, and the part of its own that's under the cap" {
  payslips = ["01", "02", "03"].map(month => payslip_on("2027-{month}-01", "2027-{month}-08"))
  rows = of_worker(ann, payslips, [], on("2027-03-01")).rows
  expect rows.map(row => (row.eligible, row.running_eligible, row.under_cap))
    == [(1000, 1000, 1000), (1000, 2000, 500), (1000, 3000, 0)]
}

test "the debt that's due first is paid first, even if its pay day is later" {
  payslips = [payslip_on("2027-01-01", "2027-04-28"), payslip_on("2027-02-01", "2027-02-08")]
  rows = of_worker(ann, payslips, [arrived("2027-02-02", 50)], on("2027-03-01")).rows
  expect rows.map(row => row.figures.paid_on_time) == [0, 50]
}

test "money that's sent ahead of a pay day doesn't hide an older shortfall" {
  payslips = [payslip_on("2027-01-01", "2027-01-08"), payslip_on("2027-02-01", "2027-02-08")]
  var ahead = arrived("2027-01-30", 50)
  ahead.payment.for_pay_days = Days { from: on("2027-02-01"), to: on("2027-02-01") }
  ledger = of_worker(ann, payslips, [ahead], on("2027-01-31"))
  expect ledger.rows.map(row => row.figures.short) == [100]
  expect ledger.overpayments.map(each => each.amount) == [50]
}

// ## Drawn histories

// These are small, so that days often tie and a deadline often passes a later payslip's.
type Offset = Int where 0 <= it <= 12
type Dollars = Int where 1 <= it <= 150

data DrawnPayslip { day: Offset, days_to_pay: Offset }
data DrawnPayment { day: Offset, dollars: Dollars, names: (Offset, Offset)? }

fn nth_day(n: Int) -> Date { Date.from_day_number(on("2027-01-01").day_number() + n) }

// Each is owed $100.
fn payslips_of(drawn: [DrawnPayslip]) -> List<Payslip> {
  in_order = drawn.sorted_by(each => each.day)
  List.filled_by(in_order.size, at => {
    each = in_order[at]
    pay = Pay { paid_on: nth_day(each.day), eligible: 1000, rate: 10, cap: none }
    Payslip {
      pay_run_id: at,
      place: at,
      fund_id: 1,
      due_on: all_due(nth_day(each.day + each.days_to_pay)),
      pay,
    }
  })
}

fn DrawnPayment.contribution(self) -> Contribution {
  var made = arrived("{nth_day(@day)}", Amount(@dollars))
  made.payment.for_pay_days =
    @names.map(((a, b)) => { Days { from: nth_day(min(a, b)), to: nth_day(max(a, b)) } })

  made
}

test "a later pay run doesn't change how a day stood, unless money names a pay day after it" (
  drawn_payslips: List<DrawnPayslip>,
  drawn_payments: List<DrawnPayment>,
) {
  payslips = payslips_of(drawn_payslips)
  for as_of in nth_day(0).through(nth_day(12)) {
    so_far = payslips.filter(each => each.pay.paid_on <= as_of)
    payments = drawn_payments
      .map(each => each.contribution())
      .filter(each => (each.payment.for_pay_days?.to else as_of) <= as_of)
    expect of_worker(ann, payslips, payments, as_of).rows
      == of_worker(ann, so_far, payments, as_of).rows
  }
}

test "money for a run of pay days pays those that have come before those that haven't" (
  drawn_payslips: List<DrawnPayslip>,
  day: Offset,
  dollars: Dollars,
) {
  payment = DrawnPayment { day, dollars, names: (0, 12) }.contribution()
  rows = of_worker(ann, payslips_of(drawn_payslips), [payment], nth_day(day)).rows
  expect rows.sum(row => row.figures.paid_on_time + row.figures.paid_late)
    == min(payment.payment.amount, rows.sum(row => row.figures.owed))
}

// What one type has in a history: an amount and days to pay for each payslip, and its payments.
data DrawnType { owed: [(Dollars?, Offset); 4], payments: List<DrawnPayment> }

// There's a DrawnType for each type, in order. The employer's amounts are eligible earnings.
fn ledger_of(
  pay_days: [Offset; 4],
  drawn: [DrawnType; 3],
  as_of: Offset,
  more: [Contribution] = [],
) -> Ledger {
  payslips = List.filled_by(4, at => {
    day = pay_days.sorted()[at]
    amounts = drawn.map(each => Amount(each.owed[at].0 else 0))
    due = drawn.map(each => nth_day(day + each.owed[at].1))
    cap = Cap { amount: 300, per: :month }
    Payslip {
      pay_run_id: at,
      place: at,
      fund_id: 1,
      due_on: DueDates { employer: due[0], sacrifice: due[1], after_tax: due[2] },
      pay: Pay { paid_on: nth_day(day), eligible: amounts[0], rate: 50, cap },
      sacrifice: amounts[1],
      after_tax: amounts[2],
    }
  })

  contributions = Type.all.flat_map(type => drawn[Int(type)].payments.map(each => {
    Contribution { ..each.contribution(), pot: Pot { fund_id: 1, type } }
  }))

  of_worker(ann, payslips, contributions + more, nth_day(as_of))
}

test "changing one type's amounts, deadlines and payments changes no other type's figures" (
  pay_days: [Offset; 4],
  drawn: [DrawnType; 3],
  changed: Type,
  instead: DrawnType,
  as_of: Offset,
) {
  var redrawn = drawn
  redrawn[Int(changed)] = instead
  (was, now) = (ledger_of(pay_days, drawn, as_of), ledger_of(pay_days, redrawn, as_of))
  expect now.rows.filter(row => row.type != changed) == was.rows.filter(row => row.type != changed)
  expect now.overpayments.filter(each => each.type != changed)
    == was.overpayments.filter(each => each.type != changed)
}

fn balance_of(worker: Ledger) -> Balance {
  var sums = Balances()
  sums.add(worker)
  sums.all
}

test "sending what's left to pay of each type settles every row, and none of it is overpaid" (
  pay_days: [Offset; 4],
  drawn: [DrawnType; 3],
  as_of: Offset,
) {
  was = ledger_of(pay_days, drawn, as_of)
  sent = Type.all.map(type => {
    left = balance_of(Ledger {
      rows: was.rows.filter(row => row.type == type),
      overpayments: was.overpayments.filter(each => each.type == type),
    })

    Contribution { ..arrived("{nth_day(as_of)}", left.to_pay), pot: Pot { fund_id: 1, type } }
  })

  (before, now) = (balance_of(was), ledger_of(pay_days, drawn, as_of, sent))
  expect balance_of(now) == Balance { received: before.received + before.to_pay, to_pay: 0 }
  expect now.rows.all(row => row.figures.paid_on_time + row.figures.paid_late == row.figures.owed)
  expect now.overpayments == was.overpayments
}
