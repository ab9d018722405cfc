// The part of the query string that every report takes.
import error
import time { Date }
import server/db { Tx }
import server/http
import ./access { Viewer }
import ./calendar { Day }
import ./funds
import ./ledger { Ledger }
import ./today

// `from` and `to` are the first and last pay days to show.
pub data Scope is http.Query {
  as_of: Day? = none,
  from: Day? = none,
  to: Day? = none,
  fund_id: Int? = none,
}

// Returns the day that the report is for, or fails if the scope makes no sense. An empty report
// for a mistyped fund would look like good news.
pub fn Scope.checked_day(self, edit tx: Tx, viewer: Viewer) -> Date {
  if @from is some(from) and @to is some(to) and from > to {
    fail error.bad_request("`from` is after `to`.")
  }

  if @fund_id is some(id) and not funds.names(edit tx, viewer).has(id) {
    fail error.not_found("There's no fund {id}.")
  }

  @as_of else today.date()
}

pub fn Scope.has_fund(self, id: Int) -> Bool { @fund_id is none or @fund_id == id }

fn Scope.has_pay_day(self, day: Date) -> Bool { (@from else day) <= day <= (@to else day) }

// A ledger is narrowed only after it's worked out, since earlier pay counts toward the cap.
pub fn Scope.narrow(self, take ledger: Ledger) -> Ledger {
  claim @leaves(result, old ledger)

  ledger.lines.retain(line => @has_fund(line.fund_id) and @has_pay_day(line.pay_day))
  ledger.overpayments.retain(each => @has_fund(each.fund_id))
  ledger
}

// Just what was asked for is kept, unchanged and in order. Pay days don't narrow the overpayments.
pub spec fn Scope.leaves(self, part: Ledger, whole: Ledger) -> Bool {
  part.overpayments == whole.overpayments.filter(each => @asks_for_fund(each.fund_id))
    and part.lines == whole.lines.filter(line => {
      @asks_for_fund(line.fund_id)
        and not (@from is some(from) and line.pay_day < from)
        and not (@to is some(to) and line.pay_day > to)
    })
}

pub spec fn Scope.asks_for_fund(self, id: Int) -> Bool {
  if @fund_id is some(wanted) { id == wanted } else { true }
}
