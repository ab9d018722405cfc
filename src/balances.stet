// Adds up what each fund has received, and what's left to pay it.
import ./ledger { Ledger }
import ./money { Money }

pub data Balance { received: Money = 0, to_pay: Money = 0 }

fn Balance.plus(self, other: Balance) -> Balance {
  Balance { received: @received + other.received, to_pay: @to_pay + other.to_pay }
}

// The keys are the ids of the funds that have a row or hold some money.
pub type Balances {
  pub readonly all: Balance = Balance {},
  pub readonly by_fund: Map<Int, Balance> = Map(),
}

pub fn Balances.new() -> Balances { Balances {} }

// Takes a ledger that has all of its pay days. Each cent that a fund kept is then either paid on a
// row or overpaid. An overpayment can't pay any of the rows, so it's never taken off `to_pay`.
pub fn Balances.add(edit self, worker: Ledger) {
  for line in worker.lines {
    figures = line.figures
    received = figures.paid_on_time + figures.paid_late
    @add_at(line.fund_id, Balance { received, to_pay: figures.short + figures.not_yet_due })
  }

  for over in worker.overpayments { @add_at(over.fund_id, Balance { received: over.amount }) }
}

fn Balances.add_at(edit self, fund_id: Int, more: Balance) {
  @all = @all.plus(more)
  @by_fund[fund_id] = (@by_fund.get(fund_id) else Balance {}).plus(more)
}
