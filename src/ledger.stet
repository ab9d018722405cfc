// One worker's position on a given day. It's worked out afresh from the records for each report, so
// a backdated pay run, a return or a corrected rule can't leave a stale balance.
import json { Json }
import time { Date }
import ./figures { Figures }
import ./money { Money, Percent }
import ./obligation { Obligation, Pay }
import ./settlement { Debt, Payment, kept_after, kept_by }

// `place` is where its pay run comes in the order of entry.
pub data Payslip { pay_run_id: Int, place: Int, fund_id: Int, due_on: Date, pay: Pay }

fn Payslip.order(self) -> (Date, Int) { (@pay.paid_on, @place) }

// One line of a fund's receipt.
pub data Contribution { employee_id: Int, fund_id: Int, payment: Payment }

// How one payslip stands.
pub data Line {
  employee_id: Int,
  fund_id: Int,
  pay_run_id: Int,
  place: Int = 0,  // The default is for tests that read a reply, which leaves it out.
  pay_day: Date,
  eligible: Money,
  running_eligible: Money,
  under_cap: Money,
  rate_percent: Percent,
  due_on: Date,
  figures: Figures,
  last_paid_on: Date?,
}

pub Line is Json { skip place }

// What a fund holds for a worker beyond all that they've been owed there so far.
pub data Overpayment is Json { employee_id: Int, fund_id: Int, amount: Money }

pub data Ledger { lines: List<Line> = [], overpayments: List<Overpayment> = [] }

// Takes all of the worker's payslips, in the order that they were paid. Those after `as_of` aren't
// shown, but money that was sent ahead for them stays theirs, and doesn't hide an older shortfall.
pub fn of_worker(
  employee_id: Int,
  payslips: [Payslip],
  contributions: [Contribution],
  as_of: Date,
) -> Ledger {
  // In any other order, the cap would fall on the wrong payslip.
  require every at in 1..payslips.size { payslips[at - 1].order() <= payslips[at].order() }

  // Each payslip up to `as_of` is shown once, with its own obligation and fund, and no other is.
  claim every id: Int {
    result.lines.count(line => line.pay_run_id == id)
      == payslips.count(payslip => payslip.pay_run_id == id and payslip.pay.paid_on <= as_of)
  }

  claim every line in result.lines { is_one_of(line, employee_id, payslips, as_of) }

  // At each fund, what's shown as paid and as overpaid adds up to what it kept for this worker.
  claim every fund_id: Int {
    paid_at(result.lines, fund_id) + overpaid_at(result.overpayments, fund_id)
      == own_money(contributions, employee_id, fund_id, as_of)
  }

  // Nothing is called overpaid while it could pay a line, unless a later payslip may have taken it.
  claim every over in result.overpayments {
    over.employee_id == employee_id
      and over.amount > 0
      and (is_settled_at(result.lines, over.fund_id)
        or has_later_pay(payslips, over.fund_id, as_of))
  }

  // A later payslip only ever takes money from an unpaid line if that money names a later pay day.
  claim every fund_id: Int {
    is_settled_at(result.lines, fund_id)
      or overpaid_at(result.overpayments, fund_id)
        <= settlement.sent_ahead(own_payments(contributions, employee_id, fund_id, as_of), as_of)
  }

  // What's shown as on time, as late and as last paid fits the days that the worker's money came.
  claim every fund_id: Int, day: Date {
    fits_payments(
      result.lines,
      fund_id,
      own_payments(contributions, employee_id, fund_id, as_of),
      day,
    )
  }

  claim every line in result.lines { has_real_last_day(line, contributions, as_of) }

  obligations = obligation.assess(payslips.map(payslip => payslip.pay))
  fund_ids = Set.of(payslips.map(each => each.fund_id) + contributions.map(each => each.fund_id))

  var ledger = Ledger {}
  for fund_id in fund_ids {
    invariant every id: Int {
      ledger.lines.count(line => line.pay_run_id == id) == payslips.count(payslip => {
        payslip.pay_run_id == id and payslip.pay.paid_on <= as_of and not _rest.has(payslip.fund_id)
      })
    }

    invariant every line in ledger.lines { is_one_of(line, employee_id, payslips, as_of) }
    invariant every id: Int {
      paid_at(ledger.lines, id) + overpaid_at(ledger.overpayments, id)
        == if _rest.has(id) { 0 } else { own_money(contributions, employee_id, id, as_of) }
    }

    invariant every over in ledger.overpayments {
      over.employee_id == employee_id
        and over.amount > 0
        and not _rest.has(over.fund_id)
        and (is_settled_at(ledger.lines, over.fund_id)
          or has_later_pay(payslips, over.fund_id, as_of))
    }

    invariant every id: Int {
      is_settled_at(ledger.lines, id)
        or overpaid_at(ledger.overpayments, id)
          <= settlement.sent_ahead(own_payments(contributions, employee_id, id, as_of), as_of)
    }

    invariant every line in ledger.lines { not _rest.has(line.fund_id) }
    invariant every line in ledger.lines { has_real_last_day(line, contributions, as_of) }
    invariant every id: Int, day: Date {
      fits_payments(ledger.lines, id, own_payments(contributions, employee_id, id, as_of), day)
    }

    (lines, overpaid) = at_fund(employee_id, fund_id, payslips, obligations, contributions, as_of)
    prove every day: Date { is_unpaid_at(ledger.lines, fund_id, day) }
    prove every id: Int, day: Date { id == fund_id or is_unpaid_at(lines, id, day) }
    ledger.lines.append(lines)
    if overpaid > 0 {
      ledger.overpayments.push(Overpayment { employee_id, fund_id, amount: overpaid })
    }
  }

  ledger.lines.sort_by(line => (line.pay_day, line.place))
  ledger
}

// Returns the worker's lines at one fund, and what it holds for them beyond those.
fn at_fund(
  employee_id: Int,
  fund_id: Int,
  payslips: [Payslip],
  obligations: [Obligation],
  contributions: [Contribution],
  as_of: Date,
) -> (List<Line>, Money) {
  proved require are_obligations_of(obligations, payslips)

  claim every id: Int {
    result.0.count(line => line.pay_run_id == id) == payslips.count(payslip => {
      payslip.pay_run_id == id and payslip.pay.paid_on <= as_of and payslip.fund_id == fund_id
    })
  }

  claim every line in result.0 {
    line.fund_id == fund_id and is_one_of(line, employee_id, payslips, as_of)
  }

  claim paid_at(result.0, fund_id) + result.1.units
    == own_money(contributions, employee_id, fund_id, as_of)
  claim result.1 == 0 or is_settled_at(result.0, fund_id) or has_later_pay(payslips, fund_id, as_of)
  claim is_settled_at(result.0, fund_id)
    or result.1.units
      <= settlement.sent_ahead(own_payments(contributions, employee_id, fund_id, as_of), as_of)
  claim every line in result.0 { has_real_last_day(line, contributions, as_of) }
  claim every day: Date {
    fits_payments(result.0, fund_id, own_payments(contributions, employee_id, fund_id, as_of), day)
  }

  positions = positions_by_due_date(payslips, fund_id)
  var debts = positions.map(at => {
    Debt {
      pay_day: payslips[at].pay.paid_on,
      due_on: payslips[at].due_on,
      owed: obligations[at].owed,
    }
  })

  prove every debt in debts { debt.on_time == 0 and debt.late == 0 }
  prove settlement.total_paid(debts) == 0
  prove settlement.paid_for_later(debts, as_of) == 0
  prove every day: Date {
    settlement.late_from(debts, day) == 0 and settlement.on_time_by(debts, day) == 0
  }

  var overpaid = settle_account(edit debts, employee_id, fund_id, contributions, as_of)
  var lines = List<Line>()
  for rank, debt in debts {
    invariant every id: Int {
      lines.count(line => line.pay_run_id == id)
        == positions[..rank].count(at => is_run_paid_by(payslips, at, id, as_of))
    }

    invariant every line in lines {
      line.fund_id == fund_id and is_one_of(line, employee_id, payslips, as_of)
    }

    invariant paid_at(lines, fund_id) + overpaid.units + settlement.total_paid(debts[rank..])
      == own_money(contributions, employee_id, fund_id, as_of)
    invariant overpaid == 0
      or (settlement.are_paid(debts) and is_settled_at(lines, fund_id))
      or has_later_pay(payslips, fund_id, as_of)
    invariant if settlement.are_paid_up_to(debts, as_of) { is_settled_at(lines, fund_id) }
    invariant settlement.are_paid(debts)
      or overpaid.units == settlement.paid_for_later(debts[..rank], as_of)
    invariant every line in lines { has_real_last_day(line, contributions, as_of) }
    invariant every day: Date {
      on_time_by(lines, fund_id, day) <= settlement.on_time_by(debts[..rank], day)
        and late_from(lines, fund_id, day) <= settlement.late_from(debts[..rank], day)
        and last_paid_by(lines, fund_id, day) <= settlement.last_paid_by(debts[..rank], day)
    }

    at = positions[rank]
    if debt.pay_day > as_of {
      overpaid += debt.on_time + debt.late
    } else {
      line = Line.of(employee_id, payslips[at], obligations[at], debt, as_of)
      prove shows(line, payslips, at, as_of)
      lines.push(line)
    }
  }

  (lines, overpaid)
}

fn positions_by_due_date(payslips: [Payslip], fund_id: Int) -> List<Int> {
  claim every at in result { 0 <= at < payslips.size and payslips[at].fund_id == fund_id }
  claim every id: Int, as_of: Date {
    result.count(at => is_run_paid_by(payslips, at, id, as_of)) == payslips.count(payslip => {
      payslip.pay_run_id == id and payslip.pay.paid_on <= as_of and payslip.fund_id == fund_id
    })
  }

  var positions = List<Int>()
  for at, payslip in payslips {
    invariant every id: Int, as_of: Date {
      positions.count(each => is_run_paid_by(payslips, each, id, as_of))
        == payslips[..at].count(each => {
          each.pay_run_id == id and each.pay.paid_on <= as_of and each.fund_id == fund_id
        })
    }

    if payslip.fund_id == fund_id { positions.push(at) }
  }

  positions.sort_by(at => payslips[at].due_on)
  positions
}

// Pays one worker's debts at one fund, and returns what's left over.
fn settle_account(
  edit debts: List<Debt>,
  employee_id: Int,
  fund_id: Int,
  contributions: [Contribution],
  as_of: Date,
) -> Money {
  // Only the worker's own money at this fund pays these debts, and all of it that's needed does.
  claim settlement.total_paid(debts) + result.units
    == settlement.total_paid(old debts) + own_money(contributions, employee_id, fund_id, as_of)
  claim settlement.are_same_debts(debts, old debts) and (result == 0 or settlement.are_paid(debts))

  spec own = own_payments(contributions, employee_id, fund_id, as_of)
  claim every day: Date {
    settlement.on_time_by(debts, day) <= settlement.on_time_by(old debts, day) + kept_by(own, day)
      and settlement.late_from(debts, day)
        <= settlement.late_from(old debts, day) + kept_after(own, day)
      and settlement.last_paid_by(debts, day)
        <= settlement.total_paid(old debts) + kept_by(own, day)
  }

  claim settlement.pays_earlier_first(debts, old debts, as_of, settlement.sent_ahead(own, as_of))
  claim every at in 0..debts.size {
    debts[at].last_paid_on == (old debts)[at].last_paid_on
      or settlement.is_day_of_money(debts[at].last_paid_on, own)
  }

  var payments = List<Payment>()
  for each in contributions {
    is_own = each.employee_id == employee_id and each.fund_id == fund_id
    if is_own and each.payment.received_on <= as_of { payments.push(each.payment) }
  }

  prove payments == own
  payments.sort_by(payment => payment.received_on)
  settlement.settle(edit debts, payments)
}

// The cents that the fund had received for this worker by that day, less any that it has returned.
spec fn own_money(contributions: [Contribution], employee_id: Int, fund_id: Int, day: Date) -> Int {
  contributions.sum(each => {
    if each.employee_id != employee_id
        or each.fund_id != fund_id
        or each.payment.received_on > day {
      0
    } else {
      each.payment.amount.units - each.payment.returned.units
    }
  })
}

spec fn own_payments(
  contributions: [Contribution],
  employee_id: Int,
  fund_id: Int,
  as_of: Date,
) -> [Payment] {
  contributions
    .filter(
      each => each.employee_id == employee_id
        and each.fund_id == fund_id
        and each.payment.received_on <= as_of
    )
    .map(each => each.payment)
}

fn Line.of(
  employee_id: Int,
  payslip: Payslip,
  obligation: Obligation,
  debt: Debt,
  as_of: Date,
) -> Line {
  Line {
    employee_id,
    fund_id: payslip.fund_id,
    pay_run_id: payslip.pay_run_id,
    place: payslip.place,
    pay_day: payslip.pay.paid_on,
    eligible: payslip.pay.eligible,
    running_eligible: obligation.running,
    under_cap: obligation.counted,
    rate_percent: payslip.pay.rate,
    due_on: payslip.due_on,
    figures: Figures.of(debt, as_of),
    last_paid_on: debt.last_paid_on,
  }
}

// ## Terms for the claims

spec fn is_run_paid_by(payslips: [Payslip], at: Int, pay_run_id: Int, as_of: Date) -> Bool {
  payslips.get(at) is some(payslip)
    and payslip.pay_run_id == pay_run_id
    and payslip.pay.paid_on <= as_of
}

spec fn pays_of(payslips: [Payslip]) -> [Pay] { payslips.map(payslip => payslip.pay) }

spec fn are_obligations_of(obligations: [Obligation], payslips: [Payslip]) -> Bool {
  obligations.size == payslips.size
    and every at in 0..payslips.size { obligation.is_right(obligations[at], pays_of(payslips), at) }
}

spec fn is_one_of(line: Line, employee_id: Int, payslips: [Payslip], as_of: Date) -> Bool {
  line.employee_id == employee_id
    and any at in 0..payslips.size { shows(line, payslips, at, as_of) }
}

// The line has that payslip's details, and what it's owed after all the earlier ones at any fund.
spec fn shows(line: Line, payslips: [Payslip], at: Int, as_of: Date) -> Bool {
  payslip = payslips.get(at) else return false
  figures = line.figures
  assessed = Obligation {
    running: line.running_eligible,
    counted: line.under_cap,
    owed: figures.owed,
  }

  unpaid = figures.owed.units - figures.paid_on_time.units - figures.paid_late.units

  line.pay_run_id == payslip.pay_run_id
    and line.place == payslip.place
    and line.fund_id == payslip.fund_id
    and line.pay_day == payslip.pay.paid_on
    and line.due_on == payslip.due_on
    and line.eligible == payslip.pay.eligible
    and line.rate_percent == payslip.pay.rate
    and obligation.is_right(assessed, pays_of(payslips), at)
    and figures.short.units == (if as_of > payslip.due_on { unpaid } else { 0 })
    and figures.not_yet_due.units == (if as_of > payslip.due_on { 0 } else { unpaid })
}

pub spec fn paid_at(lines: [Line], fund_id: Int) -> Int {
  lines.sum(line => {
    if line.fund_id == fund_id {
      line.figures.paid_on_time.units + line.figures.paid_late.units
    } else {
      0
    }
  })
}

// Only money that had arrived by this day is on time for the deadlines up to it, and only later
// money is late for those from it on. The lines that were last paid by then hold no later money.
spec fn fits_payments(lines: [Line], fund_id: Int, payments: [Payment], day: Date) -> Bool {
  on_time_by(lines, fund_id, day) <= kept_by(payments, day)
    and late_from(lines, fund_id, day) <= kept_after(payments, day)
    and last_paid_by(lines, fund_id, day) <= kept_by(payments, day)
}

spec fn is_unpaid_at(lines: [Line], fund_id: Int, day: Date) -> Bool {
  on_time_by(lines, fund_id, day) == 0
    and late_from(lines, fund_id, day) == 0
    and last_paid_by(lines, fund_id, day) == 0
}

spec fn on_time_by(lines: [Line], fund_id: Int, day: Date) -> Int {
  lines.sum(line => if line.fund_id == fund_id and line.due_on <= day {
    line.figures.paid_on_time.units
  } else {
    0
  })
}

spec fn late_from(lines: [Line], fund_id: Int, day: Date) -> Int {
  lines.sum(line => if line.fund_id == fund_id and line.due_on >= day {
    line.figures.paid_late.units
  } else {
    0
  })
}

spec fn last_paid_by(lines: [Line], fund_id: Int, day: Date) -> Int {
  lines.sum(line => if line.fund_id == fund_id and (line.last_paid_on else day) <= day {
    line.figures.paid_on_time.units + line.figures.paid_late.units
  } else {
    0
  })
}

spec fn has_real_last_day(line: Line, contributions: [Contribution], as_of: Date) -> Bool {
  payments = own_payments(contributions, line.employee_id, line.fund_id, as_of)
  line.last_paid_on is none or settlement.is_day_of_money(line.last_paid_on, payments)
}

pub spec fn overpaid_at(overpayments: [Overpayment], fund_id: Int) -> Int {
  overpayments.sum(over => if over.fund_id == fund_id { over.amount.units } else { 0 })
}

spec fn is_settled_at(lines: [Line], fund_id: Int) -> Bool {
  every line in lines {
    if line.fund_id == fund_id { line.figures.short == 0 and line.figures.not_yet_due == 0 }
  }
}

spec fn has_later_pay(payslips: [Payslip], fund_id: Int, as_of: Date) -> Bool {
  any payslip in payslips { payslip.fund_id == fund_id and payslip.pay.paid_on > as_of }
}
