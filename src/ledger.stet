// One worker's position on a given day. It's worked out afresh from the records for each report, so
// a backdated pay run, a return or a corrected rule can't leave a stale balance.
import json { Json }
import time { Date }
import ./figures { Figures }
import ./money { Money, Percent }
import ./obligation { Obligation, Pay }
import ./settlement { Debt, Payment }

pub data Payslip { pay_run_id: Int, fund_id: Int, due_on: Date, pay: Pay }

// One line of a fund's receipt.
pub data Contribution { employee_id: Int, fund_id: Int, payment: Payment }

// How one payslip stands.
pub data Line is Json {
  employee_id: Int,
  fund_id: Int,
  pay_run_id: Int,
  pay_day: Date,
  eligible: Money,
  running_eligible: Money,
  under_cap: Money,
  rate_percent: Percent,
  due_on: Date,
  figures: Figures,
  last_paid_on: Date?,
}

// What a fund holds for a worker beyond all that they've been owed there so far.
pub data Overpayment is Json { employee_id: Int, fund_id: Int, amount: Money }

pub data Ledger { lines: List<Line> = [], overpayments: List<Overpayment> = [] }

// Takes all of the worker's payslips, in the order that they were paid. Those after `as_of` aren't
// shown, but money that was sent ahead for them stays theirs, and doesn't hide an older shortfall.
pub fn of_worker(
  employee_id: Int,
  payslips: [Payslip],
  contributions: [Contribution],
  as_of: Date,
) -> Ledger {
  obligations = obligation.assess(payslips.map(payslip => payslip.pay))
  fund_ids = payslips.map(each => each.fund_id) + contributions.map(each => each.fund_id)

  var ledger = Ledger {}
  for fund_id in Set.of(fund_ids) {
    positions = positions_by_due_date(payslips, fund_id)
    var debts = positions.map(at => {
      Debt {
        pay_day: payslips[at].pay.paid_on,
        due_on: payslips[at].due_on,
        owed: obligations[at].owed,
      }
    })

    var overpaid = settle_account(edit debts, employee_id, fund_id, contributions, as_of)
    for rank, debt in debts {
      at = positions[rank]
      if debt.pay_day > as_of {
        overpaid += debt.on_time + debt.late
      } else {
        ledger.lines.push(Line.of(employee_id, payslips[at], obligations[at], debt, as_of))
      }
    }

    if overpaid > 0 {
      ledger.overpayments.push(Overpayment { employee_id, fund_id, amount: overpaid })
    }
  }

  ledger.lines.sort_by(line => (line.pay_day, line.pay_run_id))
  ledger
}

fn positions_by_due_date(payslips: [Payslip], fund_id: Int) -> List<Int> {
  var positions = List<Int>()
  for at, payslip in payslips {
    if payslip.fund_id == fund_id { positions.push(at) }
  }

  positions.sort_by(at => payslips[at].due_on)
  positions
}

// Pays one worker's debts at one fund, and returns what's left over.
fn settle_account(
  edit debts: List<Debt>,
  employee_id: Int,
  fund_id: Int,
  contributions: [Contribution],
  as_of: Date,
) -> Money {
  // Only the worker's own money at this fund pays these debts, and all of it that's needed does.
  claim settlement.total_paid(debts) + result.units
    == settlement.total_paid(old debts) + own_money(contributions, employee_id, fund_id, as_of)
  claim settlement.are_same_debts(debts, old debts) and (result == 0 or settlement.are_paid(debts))

  var payments = List<Payment>()
  for each in contributions {
    is_own = each.employee_id == employee_id and each.fund_id == fund_id
    if is_own and each.payment.received_on <= as_of { payments.push(each.payment) }
  }

  payments.sort_by(payment => payment.received_on)
  settlement.settle(edit debts, payments)
}

// The cents that the fund had received for this worker by that day, less any that it has returned.
spec fn own_money(contributions: [Contribution], employee_id: Int, fund_id: Int, day: Date) -> Int {
  contributions.sum(each => {
    if each.employee_id != employee_id
        or each.fund_id != fund_id
        or each.payment.received_on > day {
      0
    } else {
      each.payment.amount.units - each.payment.returned.units
    }
  })
}

fn Line.of(
  employee_id: Int,
  payslip: Payslip,
  obligation: Obligation,
  debt: Debt,
  as_of: Date,
) -> Line {
  Line {
    employee_id,
    fund_id: payslip.fund_id,
    pay_run_id: payslip.pay_run_id,
    pay_day: payslip.pay.paid_on,
    eligible: payslip.pay.eligible,
    running_eligible: obligation.running,
    under_cap: obligation.counted,
    rate_percent: payslip.pay.rate,
    due_on: payslip.due_on,
    figures: Figures.of(debt, as_of),
    last_paid_on: debt.last_paid_on,
  }
}
