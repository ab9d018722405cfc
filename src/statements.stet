// One worker's statement: each payslip's rows, and the payments that arrived.
import error
import json { Json }
import time { Date }
import server/db { Tx }
import server/http
import server/verbs { Verbs }
import ./access { Viewer }
import ./api { Only }
import ./books { Received }
import ./employees { Employee }
import ./figures { Figures }
import ./ledger { Ledger, Overpayment, Row }
import ./money { Amount, Money, Percent }
import ./scope { Scope }
import ./totals
import ./types { Type }

pub fn add_routes(edit router: http.Router<Text>) {
  router.with(api.report, group => {
    group.query("GET /statement", show_own)
    group.query("GET /employees/:id/statement", show)
  })
}

pub data Statement is Json {
  employee: Employee,
  as_of: Date,
  total: Figures,
  payslips: List<Row>,
  received: List<Received>,
  overpayments: List<Overpayment>,
}

fn show_own(viewer: Viewer, edit tx: Tx, only: Only<Scope>, wanted: Scope) -> http.Response {
  id = viewer.employee_id else fail error.not_found("Only an employee has a statement.")
  show(viewer, edit tx, id, only, wanted)
}

fn show(viewer: Viewer, edit tx: Tx, id: Int, _: Only<Scope>, wanted: Scope) -> http.Response {
  statement = read_statement(viewer, edit tx, id, wanted)
  is_staff = viewer.employee_id is none
  http.json(200, if is_staff { json.encode(statement) } else { json.encode(statement.own_copy()) })
}

// Someone else's gets 404, as if they didn't exist.
fn read_statement(viewer: Viewer, edit tx: Tx, id: Int, wanted: Scope) -> Statement {
  employee = error.found(tx.find<Employee>(access.employees_seen_by(viewer), id))
  as_of = wanted.checked_day(edit tx, viewer)
  records = books.read_records(edit tx, viewer, [id])[id]
  ledger = books.open(edit tx, viewer).ledger_of(id, records, as_of)
  Statement.of(employee, as_of, wanted, ledger, records.received)
}

fn Statement.of(
  employee: Employee,
  as_of: Date,
  wanted: Scope,
  take ledger: Ledger,
  received: [Received],
) -> Statement {
  claim wanted.leaves(
    Ledger { rows: result.payslips, overpayments: result.overpayments },
    old ledger,
  )
  claim totals.add_up_to(result.payslips.map(row => row.figures), result.total)

  // It lists all the money that had arrived by `as_of`, whatever pay days it was for, and no other.
  claim result.received == received.filter(each => {
    wanted.asks_for(each.fund_id, each.type) and not (each.received_on > as_of)
  })

  shown = wanted.narrow(ledger)
  var total = Figures {}
  for row in shown.rows { total = total.plus(row.figures) }

  Statement {
    employee,
    as_of,
    total,
    payslips: shown.rows,
    received: received.filter(each => {
      each.received_on <= as_of and wanted.has_pot(each.fund_id, each.type)
    }),
    overpayments: shown.overpayments,
  }
}

// ## What an employee is sent

// Pay runs, receipts and their lines are numbered across all workers, so those numbers would tell
// an employee that someone else was paid, or was left out. These records list the other fields one
// by one, so that a field that's added to a statement, a row or a payment stays with the staff
// until it's added here too.
data OwnStatement is Json {
  employee: Employee,
  as_of: Date,
  total: Figures,
  payslips: List<OwnRow>,
  received: List<OwnPayment>,
  overpayments: List<Overpayment>,
}

data OwnRow is Json {
  employee_id: Int,
  fund_id: Int,
  pay_day: Date,
  type: Type,
  eligible: Money?,
  running_eligible: Money?,
  under_cap: Money?,
  rate_percent: Percent?,
  due_on: Date,
  figures: Figures,
  last_paid_on: Date?,
}

data OwnPayment is Json {
  employee_id: Int,
  fund_id: Int,
  received_on: Date,
  type: Type,
  amount: Amount,
  first_pay_day: Date?,
  last_pay_day: Date?,
  returned: Amount,
  returned_on: Date?,
}

fn Statement.own_copy(self) -> OwnStatement {
  payslips = @payslips.map(row => OwnRow {
    employee_id: row.employee_id,
    fund_id: row.fund_id,
    pay_day: row.pay_day,
    type: row.type,
    eligible: row.eligible,
    running_eligible: row.running_eligible,
    under_cap: row.under_cap,
    rate_percent: row.rate_percent,
    due_on: row.due_on,
    figures: row.figures,
    last_paid_on: row.last_paid_on,
  })

  received = @received.map(each => OwnPayment {
    employee_id: each.employee_id,
    fund_id: each.fund_id,
    received_on: each.received_on,
    type: each.type,
    amount: each.amount,
    first_pay_day: each.first_pay_day,
    last_pay_day: each.last_pay_day,
    returned: each.returned,
    returned_on: each.returned_on,
  })

  OwnStatement {
    employee: @employee,
    as_of: @as_of,
    total: @total,
    payslips,
    received,
    overpayments: @overpayments,
  }
}
