// Adds up what each fund has received, and what's left to pay it.
import time { Date }
import ./books { Books, Received, Records }
import ./ledger { Ledger, Overpayment, Pot, Row }
import ./money { Money }
import ./scope { Scope }

pub data Balance { received: Money = 0, to_pay: Money = 0 }

fn Balance.plus(self, other: Balance) -> Balance {
  Balance { received: @received + other.received, to_pay: @to_pay + other.to_pay }
}

// The keys are the ids of the funds that have a row or hold some money.
pub type Balances {
  pub readonly all: Balance = Balance {},
  pub readonly by_fund: Map<Int, Balance> = Map(),
}
  claim @by_fund.values().sum(each => each.received.units) == @all.received.units
  claim @by_fund.values().sum(each => each.to_pay.units) == @all.to_pay.units

pub fn Balances.new() -> Balances { Balances {} }

// Each cent that a fund kept is either paid on a row or overpaid, so the sums are only the fund's
// balance if the ledger has all of its pay days. An overpayment can't pay any of the rows, so it's
// never taken off `to_pay`.
pub fn Balances.add(edit self, worker: Ledger) {
  claim @has_gained(old self, worker.rows, worker.overpayments)

  // No money, whoever it's for, makes a fund look settled while it has a shortfall.
  claim every row in worker.rows { @to_pay_at(row.fund_id) >= row.figures.short.units }
  claim every id: Int { @to_pay_at(id) >= (old self).to_pay_at(id) }

  for at, row in worker.rows {
    invariant @has_gained(old self, worker.rows[..at], [])

    figures = row.figures
    received = figures.paid_on_time + figures.paid_late
    @add_at(row.fund_id, Balance { received, to_pay: figures.short + figures.not_yet_due })
  }

  for at, over in worker.overpayments {
    invariant @has_gained(old self, worker.rows, worker.overpayments[..at])

    @add_at(over.fund_id, Balance { received: over.amount })
  }
}

fn Balances.add_at(edit self, fund_id: Int, more: Balance) {
  @all = @all.plus(more)
  @by_fund[fund_id] = (@by_fund.get(fund_id) else Balance {}).plus(more)
}

// However a report of all pay days is narrowed, a worker adds to a fund's `received` just the
// payments that their statement lists there, less what was returned.
pub proof fn agrees_with_statement(
  opened: Books,
  employee_id: Int,
  records: Records,
  wanted: Scope,
  as_of: Date,
  fund_id: Int,
) {
  require wanted.has_all_pay_days()
  require every each in records.received { each.employee_id == employee_id }

  claim if opened.ledger_of(employee_id, records, as_of) returns whole {
    if wanted.narrow(whole) returns shown {
      held_at(shown.rows, shown.overpayments, fund_id)
        == kept_at(records.received, wanted, as_of, fund_id)
    }
  }

  prove if opened.ledger_of(employee_id, records, as_of) returns whole {
    if wanted.narrow(whole) returns shown {
      every pot: Pot {
        held_in(shown.rows, shown.overpayments, pot)
          == kept_in(records.received, wanted, as_of, pot)
      }
    }
  }

  prove kept_at(records.received, wanted, as_of, fund_id)
    == kept_in(records.received, wanted, as_of, Pot { fund_id, type: :employer })
      + kept_in(records.received, wanted, as_of, Pot { fund_id, type: :sacrifice })
      + kept_in(records.received, wanted, as_of, Pot { fund_id, type: :after_tax })
}

// ## Terms for the claims, in cents

spec fn Balances.received_at(self, fund_id: Int) -> Int {
  (@by_fund.get(fund_id) else Balance {}).received.units
}

spec fn Balances.to_pay_at(self, fund_id: Int) -> Int {
  (@by_fund.get(fund_id) else Balance {}).to_pay.units
}

// Just the funds of these rows and overpayments have been added or changed.
spec fn Balances.has_gained(
  self,
  before: Balances,
  rows: [Row],
  overpayments: [Overpayment],
) -> Bool {
  every id: Int {
    @received_at(id) == before.received_at(id) + held_at(rows, overpayments, id)
  }
    and every id: Int { @to_pay_at(id) == before.to_pay_at(id) + unpaid_at(rows, id) }
    and every id: Int {
      @by_fund.has(id) == (before.by_fund.has(id) or entries_at(rows, overpayments, id) > 0)
    }
}

// `Books.ledger_of` claims that each pot holds just what arrived there and wasn't returned.
spec fn held_at(rows: [Row], overpayments: [Overpayment], fund_id: Int) -> Int {
  held_in(rows, overpayments, Pot { fund_id, type: :employer })
    + held_in(rows, overpayments, Pot { fund_id, type: :sacrifice })
    + held_in(rows, overpayments, Pot { fund_id, type: :after_tax })
}

spec fn held_in(rows: [Row], overpayments: [Overpayment], pot: Pot) -> Int {
  ledger.paid_at(rows, pot) + ledger.overpaid_at(overpayments, pot)
}

spec fn unpaid_at(rows: [Row], fund_id: Int) -> Int {
  rows.sum(row => if row.fund_id == fund_id {
    row.figures.short.units + row.figures.not_yet_due.units
  } else {
    0
  })
}

spec fn entries_at(rows: [Row], overpayments: [Overpayment], fund_id: Int) -> Int {
  rows.count(row => row.fund_id == fund_id) + overpayments.count(over => over.fund_id == fund_id)
}

// What a statement shows as arrived at this fund and not returned.
spec fn kept_at(received: [Received], wanted: Scope, as_of: Date, fund_id: Int) -> Int {
  received.sum(each => {
    is_listed = wanted.asks_for(each.fund_id, each.type) and each.received_on <= as_of
    if is_listed and each.fund_id == fund_id { each.amount.units - each.returned.units } else { 0 }
  })
}

spec fn kept_in(received: [Received], wanted: Scope, as_of: Date, pot: Pot) -> Int {
  if not wanted.asks_for(pot.fund_id, pot.type) { return 0 }
  received.sum(each => {
    is_there = each.fund_id == pot.fund_id and each.type == pot.type
    if is_there and each.received_on <= as_of { each.amount.units - each.returned.units } else { 0 }
  })
}
