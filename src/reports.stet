// The finance manager's reports, which cover every worker.
import error
import json { Json }
import time { Date }
import server/db { Tx }
import server/http
import server/verbs { Verbs }
import ./access { Manager }
import ./books
import ./calendar { Span }
import ./employees { Employee }
import ./figures { Figures }
import ./funds
import ./ledger { Ledger, Overpayment }
import ./scope { Scope }
import ./totals { Groups, Totals }

pub fn add_routes(edit router: http.Router<Text>) {
  router.with(http.Options { cpu: 60s, time_limit: 120s }, group => {
    group.query("GET /totals", show_totals)
  })
}

data Whose is http.Query { employee_id: Int? = none }

// Only this many workers' records are in memory at once.
const batch_size = 50

// Calls `visit` with the ledger of each worker in the scope.
fn each_ledger(
  edit tx: Tx,
  manager: Manager,
  workers: [Employee],
  wanted: Scope,
  as_of: Date,
  visit: fn(Employee, Ledger),
) {
  viewer = access.as_viewer(manager)
  opened = books.open(edit tx, viewer)
  for batch in workers.chunks(batch_size) {
    records = books.read_records(edit tx, viewer, batch.map(worker => worker.id))
    for worker in batch {
      visit(worker, wanted.narrow(opened.ledger_of(worker.id, records[worker.id], as_of)))
    }
  }
}

fn read_workers(edit tx: Tx, manager: Manager, whose: Whose) -> List<Employee> {
  rows = access.employees(manager)
  id = whose.employee_id else return tx.all<Employee>("select * from {rows} order by id")
  [error.found(tx.find<Employee>(rows, id))]
}

// ## Totals

data Grouping is http.Query { period: Span = :quarter }

data NamedTotal is Json { id: Int, name: Text, figures: Figures }
data PeriodTotal is Json { from: Date, to: Date, figures: Figures }

// Overpayments are listed apart, and are never taken off what's short.
data TotalsReport is Json {
  as_of: Date,
  total: Figures,
  by_employee: List<NamedTotal>,
  by_fund: List<NamedTotal>,
  by_period: List<PeriodTotal>,
  overpayments: List<Overpayment>,
}

fn show_totals(
  manager: Manager,
  edit tx: Tx,
  wanted: Scope,
  whose: Whose,
  by: Grouping,
) -> TotalsReport {
  as_of = wanted.checked_day(edit tx, access.as_viewer(manager))
  workers = read_workers(edit tx, manager, whose)
  var sums = Totals(by.period), overpayments = List<Overpayment>()
  each_ledger(edit tx, manager, workers, wanted, as_of, (_, ledger) => {
    for line in ledger.lines { sums.add(line) }
    overpayments.extend(ledger.overpayments)
  })

  by_period = sums.by_period.map((period, figures) => {
    PeriodTotal { from: by.period.first_day(period), to: by.period.last_day(period), figures }
  })

  TotalsReport {
    as_of,
    total: sums.all,
    by_employee: named(sums.by_employee, Map.of(workers, worker => (worker.id, worker.name))),
    by_fund: named(sums.by_fund, funds.names(edit tx, access.as_viewer(manager))),
    by_period: by_period.sorted_by(each => each.from),
    overpayments,
  }
}

fn named(groups: Groups, names: Map<Int, Text>) -> List<NamedTotal> {
  groups
    .map((id, figures) => NamedTotal { id, name: names[id], figures })
    .sorted_by(each => each.id)
}
