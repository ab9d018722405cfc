// One worker's position on a given day. It's worked out afresh from the records for each report, so
// a backdated pay run, a return or a corrected rule can't leave a stale balance.
import json { Json }
import time { Date }
import ./figures { Figures }
import ./money { Amount, Money, Percent }
import ./obligation { Obligation, Pay }
import ./settlement { Debt, Payment, kept_after, kept_by }
import ./types { Type }

// What a fund is owed and holds of one type. Money never passes from one pot to another.
pub data Pot { fund_id: Int, type: Type }

pub data DueDates { employer: Date, sacrifice: Date, after_tax: Date }

fn DueDates.of(self, type: Type) -> Date {
  match type {
    :employer => @employer
    :sacrifice => @sacrifice
    :after_tax => @after_tax
  }
}

// `place` is where its pay run comes in the order of entry.
pub data Payslip {
  pay_run_id: Int,
  place: Int,
  fund_id: Int,
  due_on: DueDates,
  pay: Pay,
  sacrifice: Amount = 0,
  after_tax: Amount = 0,
}

fn Payslip.order(self) -> (Date, Int) { (@pay.paid_on, @place) }

fn Payslip.debt(self, type: Type, obligation: Obligation) -> Debt {
  owed: Money = match type {
    :employer => obligation.owed
    :sacrifice => @sacrifice
    :after_tax => @after_tax
  }

  Debt { pay_day: @pay.paid_on, due_on: @due_on.of(type), owed }
}

fn Payslip.has_row(self, type: Type) -> Bool {
  match type {
    :employer => true
    :sacrifice => @sacrifice > 0
    :after_tax => @after_tax > 0
  }
}

// One line of a fund's receipt.
pub data Contribution { employee_id: Int, pot: Pot, payment: Payment }

// How one type of contribution stands on one payslip. Only the employer's has the earnings and the
// rate that it was worked out from.
pub data Row {
  employee_id: Int,
  fund_id: Int,
  pay_run_id: Int,
  place: Int = 0,  // The default is for tests that read a reply, which leaves it out.
  pay_day: Date,
  type: Type,
  eligible: Money? = none,
  running_eligible: Money? = none,
  under_cap: Money? = none,
  rate_percent: Percent? = none,
  due_on: Date,
  figures: Figures,
  last_paid_on: Date?,
}

pub Row is Json { skip place }

// What a fund holds for a worker beyond all of that type that they've been owed there so far.
pub data Overpayment is Json { employee_id: Int, fund_id: Int, type: Type, amount: Money }

pub data Ledger { rows: List<Row> = [], overpayments: List<Overpayment> = [] }

// Takes all of the worker's payslips, in the order that they were paid. Those after `as_of` aren't
// shown, but money that was sent ahead for them stays theirs, and doesn't hide an older shortfall.
pub fn of_worker(
  employee_id: Int,
  payslips: [Payslip],
  contributions: [Contribution],
  as_of: Date,
) -> Ledger {
  // In any other order, the cap would fall on the wrong payslip.
  require every at in 1..payslips.size { payslips[at - 1].order() <= payslips[at].order() }

  // Each payslip up to `as_of` is shown once for each type that it has, with its own obligation and
  // fund, and no other is.
  claim every id: Int, pot: Pot {
    rows_for(result.rows, id, pot) == payslips_for(payslips, id, pot, as_of)
  }

  claim every row in result.rows { is_one_of(row, employee_id, payslips, as_of) }

  // At each fund, what's shown as paid and as overpaid of a type adds up to what it kept of that
  // type for this worker.
  claim every pot: Pot {
    paid_at(result.rows, pot) + overpaid_at(result.overpayments, pot)
      == own_money(contributions, employee_id, pot, as_of)
  }

  // Nothing is called overpaid while it could pay a row, unless a later payslip may have taken it.
  claim every over in result.overpayments {
    over.employee_id == employee_id
      and over.amount > 0
      and (is_settled_at(result.rows, over.pot()) or has_later_pay(payslips, over.pot(), as_of))
  }

  // A later payslip only ever takes money from an unpaid row if that money names a later pay day.
  claim every pot: Pot {
    is_settled_at(result.rows, pot)
      or overpaid_at(result.overpayments, pot)
        <= settlement.sent_ahead(own_payments(contributions, employee_id, pot, as_of), as_of)
  }

  // What's shown as on time, as late and as last paid fits the days that the worker's money came.
  claim every pot: Pot, day: Date {
    fits_payments(result.rows, pot, own_payments(contributions, employee_id, pot, as_of), day)
  }

  claim every row in result.rows { has_real_last_day(row, contributions, as_of) }

  obligations = obligation.assess(payslips.map(payslip => payslip.pay))
  fund_ids =
    Set.of(payslips.map(each => each.fund_id) + contributions.map(each => each.pot.fund_id))
  pots = pots_at(fund_ids)

  var ledger = Ledger {}
  for pot in pots {
    invariant every id: Int, each: Pot {
      rows_for(ledger.rows, id, each)
        == if _rest.has(each) { 0 } else { payslips_for(payslips, id, each, as_of) }
    }

    invariant every row in ledger.rows { is_one_of(row, employee_id, payslips, as_of) }
    invariant every each: Pot {
      paid_at(ledger.rows, each) + overpaid_at(ledger.overpayments, each)
        == if _rest.has(each) { 0 } else { own_money(contributions, employee_id, each, as_of) }
    }

    invariant every over in ledger.overpayments {
      over.employee_id == employee_id
        and over.amount > 0
        and not _rest.has(over.pot())
        and (is_settled_at(ledger.rows, over.pot()) or has_later_pay(payslips, over.pot(), as_of))
    }

    invariant every each: Pot {
      is_settled_at(ledger.rows, each)
        or overpaid_at(ledger.overpayments, each)
          <= settlement.sent_ahead(own_payments(contributions, employee_id, each, as_of), as_of)
    }

    invariant every row in ledger.rows { not _rest.has(row.pot()) }
    invariant every row in ledger.rows { has_real_last_day(row, contributions, as_of) }
    invariant every each: Pot, day: Date {
      fits_payments(ledger.rows, each, own_payments(contributions, employee_id, each, as_of), day)
    }

    (rows, overpaid) = in_pot(employee_id, pot, payslips, obligations, contributions, as_of)
    prove every day: Date { is_unpaid_at(ledger.rows, pot, day) }
    prove every each: Pot, day: Date { each == pot or is_unpaid_at(rows, each, day) }
    prove every id: Int {
      rows_for(rows, id, pot) == payslips_for(payslips, id, pot, as_of)
    }

    prove every id: Int, each: Pot { each == pot or rows_for(rows, id, each) == 0 }
    ledger.rows.append(rows)
    if overpaid > 0 {
      ledger.overpayments.push(Overpayment {
        employee_id,
        fund_id: pot.fund_id,
        type: pot.type,
        amount: overpaid,
      })
    }
  }

  ledger.rows.sort_by(row => (row.pay_day, row.place, Int(row.type)))
  ledger
}

fn pots_at(fund_ids: Set<Int>) -> Set<Pot> {
  claim every pot: Pot { result.has(pot) == fund_ids.has(pot.fund_id) }

  var pots = Set<Pot>()
  for fund_id in fund_ids {
    for type in Type.all { pots.add(Pot { fund_id, type }) }
  }

  pots
}

// Returns the worker's rows in one pot, and what it holds for them beyond those.
fn in_pot(
  employee_id: Int,
  pot: Pot,
  payslips: [Payslip],
  obligations: [Obligation],
  contributions: [Contribution],
  as_of: Date,
) -> (List<Row>, Money) {
  proved require are_obligations_of(obligations, payslips)

  claim every id: Int {
    result.0.count(row => row.pay_run_id == id) == payslips_for(payslips, id, pot, as_of)
  }

  claim every row in result.0 {
    row.pot() == pot and is_one_of(row, employee_id, payslips, as_of)
  }

  claim paid_at(result.0, pot) + result.1.units == own_money(contributions, employee_id, pot, as_of)
  claim result.1 == 0 or is_settled_at(result.0, pot) or has_later_pay(payslips, pot, as_of)
  claim is_settled_at(result.0, pot)
    or result.1.units
      <= settlement.sent_ahead(own_payments(contributions, employee_id, pot, as_of), as_of)
  claim every row in result.0 { has_real_last_day(row, contributions, as_of) }
  claim every day: Date {
    fits_payments(result.0, pot, own_payments(contributions, employee_id, pot, as_of), day)
  }

  positions = positions_by_due_date(payslips, pot)
  var debts = positions.map(at => payslips[at].debt(pot.type, obligations[at]))

  prove every debt in debts { debt.on_time == 0 and debt.late == 0 }
  prove settlement.total_paid(debts) == 0
  prove settlement.paid_for_later(debts, as_of) == 0
  prove every day: Date {
    settlement.late_from(debts, day) == 0 and settlement.on_time_by(debts, day) == 0
  }

  var overpaid = settle_pot(edit debts, employee_id, pot, contributions, as_of)
  var rows = List<Row>()
  for rank, debt in debts {
    invariant every id: Int {
      rows.count(row => row.pay_run_id == id)
        == positions[..rank].count(at => is_run_paid_by(payslips, at, id, as_of))
    }

    invariant every row in rows {
      row.pot() == pot and is_one_of(row, employee_id, payslips, as_of)
    }

    invariant paid_at(rows, pot) + overpaid.units + settlement.total_paid(debts[rank..])
      == own_money(contributions, employee_id, pot, as_of)
    invariant overpaid == 0
      or (settlement.are_paid(debts) and is_settled_at(rows, pot))
      or has_later_pay(payslips, pot, as_of)
    invariant if settlement.are_paid_up_to(debts, as_of) { is_settled_at(rows, pot) }
    invariant settlement.are_paid(debts)
      or overpaid.units == settlement.paid_for_later(debts[..rank], as_of)
    invariant every row in rows { has_real_last_day(row, contributions, as_of) }
    invariant every day: Date {
      on_time_by(rows, pot, day) <= settlement.on_time_by(debts[..rank], day)
        and late_from(rows, pot, day) <= settlement.late_from(debts[..rank], day)
        and last_paid_by(rows, pot, day) <= settlement.last_paid_by(debts[..rank], day)
    }

    at = positions[rank]
    if debt.pay_day > as_of {
      overpaid += debt.on_time + debt.late
    } else {
      row = Row.of(employee_id, pot.type, payslips[at], obligations[at], debt, as_of)
      prove shows(row, payslips, at, as_of)
      rows.push(row)
    }
  }

  (rows, overpaid)
}

fn positions_by_due_date(payslips: [Payslip], pot: Pot) -> List<Int> {
  claim every at in result { 0 <= at < payslips.size and owes_to(payslips[at], pot) }
  claim every id: Int, as_of: Date {
    result.count(at => is_run_paid_by(payslips, at, id, as_of)) == payslips.count(payslip => {
      payslip.pay_run_id == id and payslip.pay.paid_on <= as_of and owes_to(payslip, pot)
    })
  }

  var positions = List<Int>()
  for at, payslip in payslips {
    invariant every id: Int, as_of: Date {
      positions.count(each => is_run_paid_by(payslips, each, id, as_of))
        == payslips[..at].count(each => {
          each.pay_run_id == id and each.pay.paid_on <= as_of and owes_to(each, pot)
        })
    }

    if payslip.fund_id == pot.fund_id and payslip.has_row(pot.type) { positions.push(at) }
  }

  positions.sort_by(at => payslips[at].due_on.of(pot.type))
  positions
}

// Pays one worker's debts in one pot, and returns what's left over.
fn settle_pot(
  edit debts: List<Debt>,
  employee_id: Int,
  pot: Pot,
  contributions: [Contribution],
  as_of: Date,
) -> Money {
  // Only the worker's own money in this pot pays these debts, and all of it that's needed does.
  claim settlement.total_paid(debts) + result.units
    == settlement.total_paid(old debts) + own_money(contributions, employee_id, pot, as_of)
  claim settlement.are_same_debts(debts, old debts) and (result == 0 or settlement.are_paid(debts))

  spec own = own_payments(contributions, employee_id, pot, as_of)
  claim every day: Date {
    settlement.on_time_by(debts, day) <= settlement.on_time_by(old debts, day) + kept_by(own, day)
      and settlement.late_from(debts, day)
        <= settlement.late_from(old debts, day) + kept_after(own, day)
      and settlement.last_paid_by(debts, day)
        <= settlement.total_paid(old debts) + kept_by(own, day)
  }

  claim settlement.pays_earlier_first(debts, old debts, as_of, settlement.sent_ahead(own, as_of))
  claim every at in 0..debts.size {
    debts[at].last_paid_on == (old debts)[at].last_paid_on
      or settlement.is_day_of_money(debts[at].last_paid_on, own)
  }

  var payments = List<Payment>()
  for each in contributions {
    is_own = each.employee_id == employee_id and each.pot == pot
    if is_own and each.payment.received_on <= as_of { payments.push(each.payment) }
  }

  prove payments == own
  payments.sort_by(payment => payment.received_on)
  settlement.settle(edit debts, payments)
}

// The cents that the pot had received for this worker by that day, less any that it has
// returned.
spec fn own_money(contributions: [Contribution], employee_id: Int, pot: Pot, day: Date) -> Int {
  contributions.sum(each => {
    if each.employee_id != employee_id or each.pot != pot or each.payment.received_on > day {
      0
    } else {
      each.payment.amount.units - each.payment.returned.units
    }
  })
}

spec fn own_payments(
  contributions: [Contribution],
  employee_id: Int,
  pot: Pot,
  as_of: Date,
) -> [Payment] {
  contributions
    .filter(
      each => each.employee_id == employee_id
        and each.pot == pot
        and each.payment.received_on <= as_of
    )
    .map(each => each.payment)
}

fn Row.of(
  employee_id: Int,
  type: Type,
  payslip: Payslip,
  obligation: Obligation,
  debt: Debt,
  as_of: Date,
) -> Row {
  row = Row {
    employee_id,
    fund_id: payslip.fund_id,
    pay_run_id: payslip.pay_run_id,
    place: payslip.place,
    pay_day: payslip.pay.paid_on,
    type,
    due_on: debt.due_on,
    figures: Figures.of(debt, as_of),
    last_paid_on: debt.last_paid_on,
  }

  if type != :employer { return row }
  Row {
    ..row,
    eligible: payslip.pay.eligible,
    running_eligible: obligation.running,
    under_cap: obligation.counted,
    rate_percent: payslip.pay.rate,
  }
}

// ## Terms for the claims

spec fn Row.pot(self) -> Pot { Pot { fund_id: @fund_id, type: @type } }
spec fn Overpayment.pot(self) -> Pot { Pot { fund_id: @fund_id, type: @type } }

spec fn has_type(payslip: Payslip, type: Type) -> Bool {
  not (type == :sacrifice and payslip.sacrifice == 0)
    and not (type == :after_tax and payslip.after_tax == 0)
}

spec fn owes_to(payslip: Payslip, pot: Pot) -> Bool {
  payslip.fund_id == pot.fund_id and has_type(payslip, pot.type)
}

spec fn rows_for(rows: [Row], pay_run_id: Int, pot: Pot) -> Int {
  rows.count(row => row.pay_run_id == pay_run_id and row.pot() == pot)
}

spec fn payslips_for(payslips: [Payslip], pay_run_id: Int, pot: Pot, as_of: Date) -> Int {
  payslips.count(payslip => {
    payslip.pay_run_id == pay_run_id and payslip.pay.paid_on <= as_of and owes_to(payslip, pot)
  })
}

spec fn is_run_paid_by(payslips: [Payslip], at: Int, pay_run_id: Int, as_of: Date) -> Bool {
  payslips.get(at) is some(payslip)
    and payslip.pay_run_id == pay_run_id
    and payslip.pay.paid_on <= as_of
}

spec fn pays_of(payslips: [Payslip]) -> [Pay] { payslips.map(payslip => payslip.pay) }

spec fn are_obligations_of(obligations: [Obligation], payslips: [Payslip]) -> Bool {
  obligations.size == payslips.size
    and every at in 0..payslips.size { obligation.is_right(obligations[at], pays_of(payslips), at) }
}

spec fn is_one_of(row: Row, employee_id: Int, payslips: [Payslip], as_of: Date) -> Bool {
  row.employee_id == employee_id and any at in 0..payslips.size { shows(row, payslips, at, as_of) }
}

// The row has that payslip's details, and what it's owed of the row's type.
spec fn shows(row: Row, payslips: [Payslip], at: Int, as_of: Date) -> Bool {
  payslip = payslips.get(at) else return false
  figures = row.figures
  (due_on, is_owed) = match row.type {
    :employer => (payslip.due_on.employer, shows_obligation(row, payslips, at))
    :sacrifice => (payslip.due_on.sacrifice, shows_in_full(row, payslip.sacrifice))
    :after_tax => (payslip.due_on.after_tax, shows_in_full(row, payslip.after_tax))
  }

  unpaid = figures.owed.units - figures.paid_on_time.units - figures.paid_late.units

  row.pay_run_id == payslip.pay_run_id
    and row.place == payslip.place
    and row.fund_id == payslip.fund_id
    and row.pay_day == payslip.pay.paid_on
    and row.due_on == due_on
    and is_owed
    and figures.short.units == (if as_of > due_on { unpaid } else { 0 })
    and figures.not_yet_due.units == (if as_of > due_on { 0 } else { unpaid })
}

// The employer's row is owed what its payslip is, after all the earlier ones at any fund.
spec fn shows_obligation(row: Row, payslips: [Payslip], at: Int) -> Bool {
  payslip = payslips.get(at) else return false
  running = row.running_eligible else return false
  counted = row.under_cap else return false
  assessed = Obligation { running, counted, owed: row.figures.owed }

  row.eligible == some(payslip.pay.eligible)
    and row.rate_percent == some(payslip.pay.rate)
    and obligation.is_right(assessed, pays_of(payslips), at)
}

spec fn shows_in_full(row: Row, amount: Amount) -> Bool {
  row.figures.owed == amount
    and row.eligible is none
    and row.running_eligible is none
    and row.under_cap is none
    and row.rate_percent is none
}

pub spec fn paid_at(rows: [Row], pot: Pot) -> Int {
  rows.sum(row => {
    if row.pot() == pot { row.figures.paid_on_time.units + row.figures.paid_late.units } else { 0 }
  })
}

// Only money that had arrived by this day is on time for the deadlines up to it, and only later
// money is late for those from it on. The rows that were last paid by then hold no later money.
spec fn fits_payments(rows: [Row], pot: Pot, payments: [Payment], day: Date) -> Bool {
  on_time_by(rows, pot, day) <= kept_by(payments, day)
    and late_from(rows, pot, day) <= kept_after(payments, day)
    and last_paid_by(rows, pot, day) <= kept_by(payments, day)
}

spec fn is_unpaid_at(rows: [Row], pot: Pot, day: Date) -> Bool {
  on_time_by(rows, pot, day) == 0
    and late_from(rows, pot, day) == 0
    and last_paid_by(rows, pot, day) == 0
}

spec fn on_time_by(rows: [Row], pot: Pot, day: Date) -> Int {
  rows.sum(row => if row.pot() == pot and row.due_on <= day {
    row.figures.paid_on_time.units
  } else {
    0
  })
}

spec fn late_from(rows: [Row], pot: Pot, day: Date) -> Int {
  rows.sum(row => if row.pot() == pot and row.due_on >= day {
    row.figures.paid_late.units
  } else {
    0
  })
}

spec fn last_paid_by(rows: [Row], pot: Pot, day: Date) -> Int {
  rows.sum(row => if row.pot() == pot and (row.last_paid_on else day) <= day {
    row.figures.paid_on_time.units + row.figures.paid_late.units
  } else {
    0
  })
}

spec fn has_real_last_day(row: Row, contributions: [Contribution], as_of: Date) -> Bool {
  payments = own_payments(contributions, row.employee_id, row.pot(), as_of)
  row.last_paid_on is none or settlement.is_day_of_money(row.last_paid_on, payments)
}

pub spec fn overpaid_at(overpayments: [Overpayment], pot: Pot) -> Int {
  overpayments.sum(over => if over.pot() == pot { over.amount.units } else { 0 })
}

spec fn is_settled_at(rows: [Row], pot: Pot) -> Bool {
  every row in rows {
    if row.pot() == pot { row.figures.short == 0 and row.figures.not_yet_due == 0 }
  }
}

spec fn has_later_pay(payslips: [Payslip], pot: Pot, as_of: Date) -> Bool {
  any payslip in payslips { owes_to(payslip, pot) and payslip.pay.paid_on > as_of }
}
