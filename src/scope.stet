// The part of the query string that every report takes.
import error
import time { Date }
import server/db { Tx }
import server/http
import ./access { Viewer }
import ./calendar { Day }
import ./funds
import ./ledger { Ledger }
import ./today
import ./types { Type }

// `from` and `to` are the first and last pay days to show.
pub data Scope is http.Query {
  as_of: Day? = none,
  from: Day? = none,
  to: Day? = none,
  fund_id: Int? = none,
  type: Type? = none,
}

// Returns the day that the report is for, or fails if the scope makes no sense. An empty report
// for a mistyped fund would look like good news.
pub fn Scope.checked_day(self, edit tx: Tx, viewer: Viewer) -> Date {
  if @from is some(from) and @to is some(to) and from > to {
    fail error.bad_request("`from` is after `to`.")
  }

  if @fund_id is some(id) and not funds.names(edit tx, viewer).has(id) {
    fail error.not_found("There's no fund {id}.")
  }

  @as_of else today.date()
}

pub fn Scope.has_pot(self, fund_id: Int, type: Type) -> Bool {
  (@fund_id is none or @fund_id == fund_id) and (@type is none or @type == type)
}

pub fn Scope.has_all_pay_days(self) -> Bool { @from is none and @to is none }

fn Scope.has_pay_day(self, day: Date) -> Bool { (@from else day) <= day <= (@to else day) }

// A ledger is narrowed only after it's worked out, since earlier pay counts toward the cap.
pub fn Scope.narrow(self, take ledger: Ledger) -> Ledger {
  claim @leaves(result, old ledger)

  ledger.rows.retain(row => @has_pot(row.fund_id, row.type) and @has_pay_day(row.pay_day))
  ledger.overpayments.retain(each => @has_pot(each.fund_id, each.type))
  ledger
}

// Just what was asked for is kept, unchanged and in order. Pay days don't narrow the overpayments.
pub spec fn Scope.leaves(self, part: Ledger, whole: Ledger) -> Bool {
  part.overpayments == whole.overpayments.filter(each => @asks_for(each.fund_id, each.type))
    and part.rows == whole.rows.filter(row => {
      @asks_for(row.fund_id, row.type)
        and not (@from is some(from) and row.pay_day < from)
        and not (@to is some(to) and row.pay_day > to)
    })
}

pub spec fn Scope.asks_for(self, fund_id: Int, type: Type) -> Bool {
  not (@fund_id is some(wanted) and fund_id != wanted)
    and not (@type is some(only) and type != only)
}
