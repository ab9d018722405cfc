// Matches one worker's payments of one type at one fund against their rows of that type there.
import time { Date }
import ./calendar { Days }
import ./money { Amount, Money }

// What's owed on one row, and how much of that has been paid.
pub data Debt {
  pay_day: Date,
  due_on: Date,
  owed: Money,
  on_time: Money = 0,
  late: Money = 0,
  last_paid_on: Date? = none,
} where on_time <= owed and late <= owed - on_time

pub fn Debt.unpaid(self) -> Money { @owed - @on_time - @late }

pub data Payment {
  received_on: Date,
  amount: Amount,
  returned: Amount = 0,
  for_pay_days: Days? = none,
} where returned <= amount

// Takes the debts in the order that they fall due, and the payments in the order that they arrived.
// Each payment goes first to the pay days that it names, and then to the other debts. Returns
// what's left over.
pub fn settle(edit debts: List<Debt>, payments: [Payment]) -> Money {
  claim are_same_debts(debts, old debts)

  // Every cent that the fund kept either pays a debt or is left over, and none that it returned.
  claim total_paid(debts) + result.units == total_paid(old debts) + total_kept(payments)
  claim result == 0 or are_paid(debts)

  // Only money that had arrived by a deadline is on time for it, and only later money is late.
  claim every day: Date {
    on_time_by(debts, day) <= on_time_by(old debts, day) + kept_by(payments, day)
  }

  claim every day: Date {
    late_from(debts, day) <= late_from(old debts, day) + kept_after(payments, day)
  }

  // A debt's `last_paid_on` is a day that money came, and none of the debt was paid after it.
  claim every at in 0..debts.size {
    debts[at].last_paid_on == (old debts)[at].last_paid_on
      or is_day_of_money(debts[at].last_paid_on, payments)
  }

  claim every day: Date {
    if are_in_order(payments) {
      last_paid_by(debts, day) <= total_paid(old debts) + kept_by(payments, day)
    }
  }

  // Money only passes over an unpaid debt for a pay day that's still to come if it names one.
  claim every day: Date {
    if arrived_by(payments, day) {
      pays_earlier_first(debts, old debts, day, sent_ahead(payments, day))
    }
  }

  var left_over: Money = 0, first_open = 0
  for at, payment in payments {
    invariant 0 <= first_open <= debts.size and are_paid(debts[..first_open])
    invariant total_paid(debts) + left_over.units
      == total_paid(old debts) + total_kept(payments[..at])
    invariant left_over == 0 or are_paid(debts)
    invariant every day: Date {
      on_time_by(debts, day) <= on_time_by(old debts, day) + kept_by(payments[..at], day)
    }

    // The other half of the rule about deadlines: nothing that came in time is called late.
    invariant every day: Date {
      late_from(debts, day) <= late_from(old debts, day) + kept_after(payments[..at], day)
    }

    invariant every day: Date {
      if are_in_order(payments) {
        last_paid_by(debts, day) <= total_paid(old debts) + kept_by(payments[..at], day)
      }
    }

    invariant every day: Date {
      if arrived_by(payments, day) {
        pays_earlier_first(debts, old debts, day, sent_ahead(payments[..at], day))
      }
    }

    var left: Money = payment.amount - payment.returned
    if payment.for_pay_days is not none {
      left = pay_in_order(edit debts, first_open, left, payment.received_on, payment.for_pay_days)
    }

    left_over += pay_in_order(edit debts, first_open, left, payment.received_on, only: none)
    prove every day: Date { last_paid_by(debts, day) <= total_paid(debts) }
    while first_open < debts.size and debts[first_open].unpaid() == 0 { first_open += 1 }
  }

  left_over
}

// Pays the debts from `start` on, and returns what's left of the amount.
fn pay_in_order(
  edit debts: List<Debt>,
  start: Size,
  amount: Money,
  on: Date,
  only: Days?,
) -> Money {
  require start <= debts.size

  claim has_paid(debts, old debts, amount.units - result.units, on)
  claim are_dated(debts, old debts, on)
  claim if amount == 0 { debts == old debts }
  claim if only is none and result > 0 {
    every at in start..debts.size { is_paid(debts[at]) }
  }

  claim every day: Date {
    if only is none and on <= day and are_paid((old debts)[..start]) {
      pays_earlier_first(debts, old debts, day, 0)
    }
  }

  claim every day: Date {
    if only is some(days) {
      paid_for_later(debts, day)
        <= paid_for_later(old debts, day) + if days.to > day { amount.units } else { 0 }
    }
  }

  var left = amount
  while left > 0 {
    invariant has_paid(debts, old debts, amount.units - left.units, on)
    invariant every day: Date {
      if only is none and on <= day and are_paid((old debts)[..start]) {
        pays_earlier_first(debts, old debts, day, 0)
      }
    }

    invariant every day: Date {
      if only is some(days) {
        paid_for_later(debts, day)
          <= paid_for_later(old debts, day)
            + if days.to > day { amount.units - left.units } else { 0 }
      }
    }

    at = next_to_pay(debts, start, on, only) else break
    part = min(left, debts[at].unpaid())
    pay_one(edit debts, at, part, on)
    left -= part
  }

  left
}

// Money pays what's already owed in the order that it falls due. Only then is it held for later pay
// days, and those take it as they come, whatever their deadlines.
fn next_to_pay(debts: [Debt], start: Size, on: Date, only: Days?) -> Size? {
  claim if result is some(at) { start <= at < debts.size and is_payable(debts[at], only) }
  claim every other in start..debts.size {
    if is_payable(debts[other], only) {
      result is some(at) and (debts[at].pay_day <= on or debts[at].pay_day <= debts[other].pay_day)
    }
  }

  var soonest: Size? = none
  for at in start..debts.size {
    debt = debts[at]
    if only is some(days) and not days.has(debt.pay_day) { continue }
    if debt.unpaid() == 0 { continue }
    if debt.pay_day <= on { return at }
    if soonest is some(other) and debts[other].pay_day <= debt.pay_day { continue }
    soonest = at
  }

  soonest
}

fn pay_one(edit debts: List<Debt>, at: Size, part: Money, on: Date) {
  require at < debts.size and part <= debts[at].unpaid()

  claim has_paid(debts, old debts, part.units, on)
  claim if part > 0 { are_dated(debts, old debts, on) }
  claim is_paid(debts[at]) == (part == (old debts)[at].unpaid())
  claim every day: Date {
    paid_for_later(debts, day)
      == paid_for_later(old debts, day) + if debts[at].pay_day > day { part.units } else { 0 }
  }

  edit debt = debts[at]
  if on <= debt.due_on { debt.on_time += part } else { debt.late += part }
  debt.last_paid_on = on
}

// ## Terms for the claims, in cents

pub spec fn are_same_debts(now: [Debt], before: [Debt]) -> Bool {
  now.size == before.size and every at in 0..now.size {
    now[at].pay_day == before[at].pay_day
      and now[at].due_on == before[at].due_on
      and now[at].owed == before[at].owed
  }
}

spec fn is_paid(debt: Debt) -> Bool { debt.on_time.units + debt.late.units == debt.owed.units }

pub spec fn are_paid(debts: [Debt]) -> Bool {
  every debt in debts { is_paid(debt) }
}

// The debts have changed just by `cents` that arrived on this day.
spec fn has_paid(now: [Debt], before: [Debt], cents: Int, on: Date) -> Bool {
  are_same_debts(now, before)
    and cents >= 0
    and total_paid(now) == total_paid(before) + cents
    and every at in 0..now.size {
      if is_paid(before[at]) { is_paid(now[at]) }
    }
    and every day: Date {
      on_time_by(now, day) <= on_time_by(before, day) + if on <= day { cents } else { 0 }
    }
    and every day: Date {
      late_from(now, day) <= late_from(before, day) + if on > day { cents } else { 0 }
    }
}

// Just the debts that have been paid more now have this as their last day.
spec fn are_dated(now: [Debt], before: [Debt], on: Date) -> Bool {
  now.size == before.size
    and every at in 0..now.size {
      now[at] == before[at]
        or (paid_part(now[at]) > paid_part(before[at]) and now[at].last_paid_on == some(on))
    }
    and every day: Date {
      on <= day or last_paid_by(now, day) <= last_paid_by(before, day)
    }
}

spec fn paid_part(debt: Debt) -> Int { debt.on_time.units + debt.late.units }

pub spec fn total_paid(debts: [Debt]) -> Int {
  debts.sum(debt => debt.on_time.units + debt.late.units)
}

pub spec fn on_time_by(debts: [Debt], day: Date) -> Int {
  debts.sum(debt => if debt.due_on <= day { debt.on_time.units } else { 0 })
}

pub spec fn late_from(debts: [Debt], day: Date) -> Int {
  debts.sum(debt => if debt.due_on >= day { debt.late.units } else { 0 })
}

// What's been paid on the debts that don't show a payment after that day.
pub spec fn last_paid_by(debts: [Debt], day: Date) -> Int {
  debts.sum(debt => if (debt.last_paid_on else day) <= day { paid_part(debt) } else { 0 })
}

spec fn are_in_order(payments: [Payment]) -> Bool {
  every later in 0..payments.size {
    every at in 0..later { payments[at].received_on <= payments[later].received_on }
  }
}

pub spec fn is_day_of_money(day: Date?, payments: [Payment]) -> Bool {
  any payment in payments { day == some(payment.received_on) and kept(payment) > 0 }
}

pub spec fn kept(payment: Payment) -> Int { payment.amount.units - payment.returned.units }

pub spec fn total_kept(payments: [Payment]) -> Int { payments.sum(payment => kept(payment)) }

pub spec fn kept_by(payments: [Payment], day: Date) -> Int {
  payments.sum(payment => if payment.received_on <= day { kept(payment) } else { 0 })
}

pub spec fn kept_after(payments: [Payment], day: Date) -> Int {
  payments.sum(payment => if payment.received_on > day { kept(payment) } else { 0 })
}

// The money that names a pay day after this one.
pub spec fn sent_ahead(payments: [Payment], day: Date) -> Int {
  payments.sum(payment => if names_later(payment.for_pay_days, day) { kept(payment) } else { 0 })
}

spec fn names_later(named: Days?, day: Date) -> Bool { named is some(days) and days.to > day }

spec fn is_payable(debt: Debt, only: Days?) -> Bool {
  not is_paid(debt) and if only is some(days) { days.from <= debt.pay_day <= days.to }
}

spec fn arrived_by(payments: [Payment], day: Date) -> Bool {
  every payment in payments { payment.received_on <= day }
}

// Unless all the pay days up to this one are paid, the later ones have had at most `cents` more.
pub spec fn pays_earlier_first(now: [Debt], before: [Debt], day: Date, cents: Int) -> Bool {
  are_paid_up_to(now, day) or paid_for_later(now, day) <= paid_for_later(before, day) + cents
}

pub spec fn are_paid_up_to(debts: [Debt], day: Date) -> Bool {
  every debt in debts { debt.pay_day > day or is_paid(debt) }
}

pub spec fn paid_for_later(debts: [Debt], day: Date) -> Int {
  debts.sum(debt => if debt.pay_day > day { paid_part(debt) } else { 0 })
}
