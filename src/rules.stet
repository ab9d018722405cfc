// The rules that the clerk enters, and which of them apply to a pay day.
import json { Json }
import time { Date }
import ./api { Name }
import ./calendar { Deadline }
import ./money { Amount, Money, Percent }
import ./obligation { Cap }
import ./types { Type }

// Every kind of pay has to be in one of the two lists, so that a misspelled kind is refused and
// isn't quietly left out of what's owed.
pub data Rules {
  rate_percent: Percent,
  eligible_kinds: List<Name>,
  excluded_kinds: List<Name> = [],
  cap: Cap? = none,
  deadline: Deadline,
  sacrifice_deadline: Deadline? = none,
  after_tax_deadline: Deadline? = none,
}

pub Rules is Json

pub fn Rules.deadline_for(self, type: Type) -> Deadline {
  match type {
    :employer => @deadline
    :sacrifice => @sacrifice_deadline else @deadline
    :after_tax => @after_tax_deadline else @deadline
  }
}

// Rules apply from their first day until the next ones start. They can list thousands of kinds of
// pay, so the pay runs that they apply to share one copy.
pub data Dated { starts_on: Date, rules: Frozen<Rules> }
pub Dated is Json

pub fn in_force(all: [Dated], day: Date) -> Dated? {
  claim (result is none) == every dated in all { dated.starts_on > day }
  claim if result is some(found) {
    all.has(found)
      and found.starts_on <= day
      and every dated in all { not (found.starts_on < dated.starts_on <= day) }
  }

  all.filter(dated => dated.starts_on <= day).max_by(dated => dated.starts_on)
}

pub fn Rules.knows(self, kind: Str) -> Bool {
  @eligible_kinds.any(each => each == kind) or @excluded_kinds.any(each => each == kind)
}

// One entry in a payslip's earnings.
pub data Earning { kind: Name, amount: Amount }
pub Earning is Json { is_saved = true }

pub fn Rules.eligible_part(self, earnings: [Earning]) -> Money {
  claim result.units == earnings
    .filter(earning => @eligible_kinds.has(earning.kind))
    .sum(earning => earning.amount.units)

  earnings.sum(earning => if @eligible_kinds.has(earning.kind) { earning.amount } else { 0 })
}
