// What the employer owes on one worker's pay.
import json { Json }
import time { Date }
import ./calendar { Span }
import ./money { Amount, Aud, Money, Percent }

// A worker's eligible earnings count up to this amount in each period.
pub data Cap { amount: Amount, per: Span }
pub Cap is Json

// A payslip's eligible earnings, with the rules of its pay day.
pub data Pay { paid_on: Date, eligible: Money, rate: Percent, cap: Cap? }

pub data Obligation {
  running: Money,  // The period's eligible earnings so far, with this payslip's.
  counted: Money,  // The part of this payslip's that isn't above the cap.
  owed: Money,
}

// Without a cap, the running total is the financial year's.
fn Pay.span(self) -> Span {
  if @cap is some(cap) { cap.per } else { :financial_year }
}

// Takes all of one worker's payslips, in the order that they were paid.
pub fn assess(pays: [Pay]) -> List<Obligation> {
  claim result.size == pays.size
  claim every at in 0..pays.size { is_right(result[at], pays, at) }

  var totals = RunningTotals(), obligations = List<Obligation>()
  for at, pay in pays {
    invariant are_totals_of(totals, pays[..at])
    invariant obligations.size == at
    invariant every done in 0..at { is_right(obligations[done], pays, done) }

    add_to_totals(edit totals, pay)
    running = totals[(pay.span(), pay.span().period_of(pay.paid_on))]
    proof periods_agree(pays[..at], pay.span(), pay.paid_on)
    counted = under_cap(pay, earlier: running - pay.eligible)
    obligations.push(Obligation { running, counted, owed: money.share(counted, pay.rate) })
  }

  obligations
}

// Eligible earnings by period. There's a total for every span, since the cap may change its span
// partway through a period.
type RunningTotals = Map<(Span, Int), Money>

fn add_to_totals(edit totals: RunningTotals, pay: Pay) {
  claim every span: Span, period: Int {
    total_of(totals, span, period)
      == total_of(old totals, span, period) + part_in(pay, span, period)
  }

  for span in Span.all {
    totals.get_or_insert((span, span.period_of(pay.paid_on)), 0) += pay.eligible
  }
}

fn under_cap(pay: Pay, earlier: Money) -> Money {
  cap = pay.cap else return pay.eligible
  if earlier >= cap.amount { 0 } else { min(pay.eligible, cap.amount - earlier) }
}

spec fn total_of(totals: RunningTotals, span: Span, period: Int) -> Int {
  if totals.get((span, period)) is some(total) { total.units } else { 0 }
}

spec fn part_in(pay: Pay, span: Span, period: Int) -> Int {
  if span.period_of(pay.paid_on) == period { pay.eligible.units } else { 0 }
}

spec fn are_totals_of(totals: RunningTotals, pays: [Pay]) -> Bool {
  every span: Span, period: Int {
    total_of(totals, span, period) == pays.sum(pay => part_in(pay, span, period))
  }
}

proof fn periods_agree(pays: [Pay], span: Span, day: Date) {
  claim pays.sum(pay => part_in(pay, span, span.period_of(day))) == earned(pays, span, day)
}

// The eligible earnings of those payslips that are in the same period as `day`.
pub spec fn earned(pays: [Pay], span: Span, day: Date) -> Int {
  pays.sum(pay => if calendar.in_same_period(span, pay.paid_on, day) {
    pay.eligible.units
  } else {
    0
  })
}

// A payslip counts for as much as it moves the running total, while that's under the cap.
pub spec fn is_right(obligation: Obligation, pays: [Pay], at: Int) -> Bool {
  pay = pays.get(at) else return false
  span = if pay.cap is some(cap) { cap.per } else { Span.financial_year }
  before = earned(pays[..at], span, pay.paid_on)
  after = before + pay.eligible.units
  counted = if pay.cap is some(cap) {
    min(after, cap.amount.units) - min(before, cap.amount.units)
  } else {
    pay.eligible.units
  }

  obligation.running.units == after
    and obligation.counted.units == counted
    and money.is_nearest_cent(obligation.owed, obligation.counted, pay.rate)
}

// However a period's pay is split into payslips, all of it counts up to the cap, and none above.
pub proof fn a_period_counts_up_to_its_cap(
  pays: [Pay],
  obligations: [Obligation],
  cap: Cap,
  day: Date,
) {
  require obligations.size == pays.size
  require every at in 0..pays.size { is_right(obligations[at], pays, at) }
  require every pay in pays {
    if calendar.in_same_period(cap.per, pay.paid_on, day) { pay.cap == some(cap) }
  }

  claim counted_in_period(pays, obligations, pays.size, cap.per, day)
    == min(earned(pays, cap.per, day), cap.amount.units)

  counts_so_far(pays, obligations, pays.size, cap, day)
}

proof fn counts_so_far(pays: [Pay], obligations: [Obligation], done: Int, cap: Cap, day: Date) {
  require 0 <= done <= pays.size and obligations.size == pays.size
  require every at in 0..pays.size { is_right(obligations[at], pays, at) }
  require every pay in pays {
    if calendar.in_same_period(cap.per, pay.paid_on, day) { pay.cap == some(cap) }
  }

  claim counted_in_period(pays, obligations, done, cap.per, day)
    == min(earned(pays[..done], cap.per, day), cap.amount.units)

  if done > 0 {
    counts_so_far(pays, obligations, done - 1, cap, day)
    prove is_right(obligations[done - 1], pays, done - 1)
  }
}

spec fn counted_in_period(
  pays: [Pay],
  obligations: [Obligation],
  done: Int,
  span: Span,
  day: Date,
) -> Int {
  if not (0 < done <= min(pays.size, obligations.size)) { return 0 }
  is_inside = calendar.in_same_period(span, pays[done - 1].paid_on, day)
  counted_in_period(pays, obligations, done - 1, span, day)
    + if is_inside { obligations[done - 1].counted.units } else { 0 }
}
