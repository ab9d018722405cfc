// One worker's statement: each payslip, what it was owed, and what arrived.
import error
import json { Json }
import time { Date }
import server/db { Tx }
import server/http
import server/verbs { Verbs }
import ./access { Viewer }
import ./api
import ./books { Received }
import ./employees { Employee }
import ./figures { Figures }
import ./ledger { Ledger, Line, Overpayment }
import ./scope { Scope }
import ./totals

pub fn add_routes(edit router: http.Router<Text>) {
  router.with(api.report, group => {
    group.query("GET /statement", show_own)
    group.query("GET /employees/:id/statement", show)
  })
}

data Statement is Json {
  employee: Employee,
  as_of: Date,
  total: Figures,
  payslips: List<Line>,
  received: List<Received>,
  overpayments: List<Overpayment>,
}

fn show_own(viewer: Viewer, edit tx: Tx, wanted: Scope) -> Statement {
  id = viewer.employee_id else fail error.not_found("Only an employee has a statement.")
  show(viewer, edit tx, id, wanted)
}

// Someone else's gets 404, as if they didn't exist.
fn show(viewer: Viewer, edit tx: Tx, id: Int, wanted: Scope) -> Statement {
  employee = error.found(tx.find<Employee>(access.employees_seen_by(viewer), id))
  as_of = wanted.checked_day(edit tx, viewer)
  records = books.read_records(edit tx, viewer, [id])[id]
  ledger = books.open(edit tx, viewer).ledger_of(id, records, as_of)
  Statement.of(employee, as_of, wanted, ledger, records.received)
}

fn Statement.of(
  employee: Employee,
  as_of: Date,
  wanted: Scope,
  take ledger: Ledger,
  received: [Received],
) -> Statement {
  claim wanted.leaves(
    Ledger { lines: result.payslips, overpayments: result.overpayments },
    old ledger,
  )
  claim totals.add_up_to(result.payslips.map(line => line.figures), result.total)

  // It lists all the money that had arrived by `as_of`, whatever pay days it was for, and no other.
  claim result.received == received.filter(each => {
    wanted.asks_for_fund(each.fund_id) and not (each.received_on > as_of)
  })

  shown = wanted.narrow(ledger)
  var total = Figures {}
  for line in shown.lines { total = total.plus(line.figures) }

  Statement {
    employee,
    as_of,
    total,
    payslips: shown.lines,
    received: received.filter(each => {
      each.received_on <= as_of and wanted.has_fund(each.fund_id)
    }),
    overpayments: shown.overpayments,
  }
}
