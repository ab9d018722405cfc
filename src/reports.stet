// The finance manager's reports, which cover every worker.
import error
import json { Json }
import time { Date }
import server/db { Tx }
import server/http
import server/verbs { Verbs }
import ./access { Manager }
import ./api { Only }
import ./balances { Balances }
import ./books
import ./calendar { Span }
import ./employees { Employee }
import ./figures { Figures }
import ./funds
import ./ledger { Ledger, Overpayment, Row }
import ./money { Money }
import ./ranking { Limit, Ranking }
import ./scope { Scope }
import ./totals { Groups, Totals }
import ./types { Type }

pub fn add_routes(edit router: http.Router<Text>) {
  router.with(api.report, group => {
    group.query("GET /totals", show_totals)
    group.query("GET /shortfalls", list_shortfalls)
    group.query("GET /late-payments", list_late_payments)
  })
}

data Whose is http.Query { employee_id: Int? = none }

// Only this many workers' records are in memory at once.
const batch_size = 50

// Calls `visit` with the ledger of each worker in the scope.
fn each_ledger(
  edit tx: Tx,
  manager: Manager,
  workers: [Employee],
  wanted: Scope,
  as_of: Date,
  visit: fn(Ledger),
) {
  viewer = access.as_viewer(manager)
  opened = books.open(edit tx, viewer)
  for batch in workers.chunks(batch_size) {
    records = books.read_records(edit tx, viewer, batch.map(worker => worker.id))
    for worker in batch {
      visit(wanted.narrow(opened.ledger_of(worker.id, records[worker.id], as_of)))
    }
  }
}

fn read_workers(edit tx: Tx, manager: Manager, whose: Whose) -> List<Employee> {
  everyone = access.employees(manager)
  id = whose.employee_id else return tx.all<Employee>("select * from {everyone} order by id")
  [error.found(tx.find<Employee>(everyone, id))]
}

fn names_of(workers: [Employee]) -> Map<Int, Text> { Map.of(workers, each => (each.id, each.name)) }

// ## Totals

data Grouping is http.Query { period: Span = :quarter }

pub data EmployeeTotal is Json { id: Int, name: Text, figures: Figures }

pub data FundTotal is Json {
  id: Int,
  name: Text,
  figures: Figures,
  received: Money?,
  to_pay: Money?,
}

pub data PeriodTotal is Json { from: Date, to: Date, figures: Figures }
pub data TypeTotal is Json { type: Type, figures: Figures }

// Overpayments are listed apart, and are never taken off what's short.
pub data TotalsReport is Json {
  as_of: Date,
  total: Figures,
  received: Money?,
  to_pay: Money?,
  by_employee: List<EmployeeTotal>,
  by_fund: List<FundTotal>,
  by_period: List<PeriodTotal>,
  by_type: List<TypeTotal>,
  overpayments: List<Overpayment>,
}

fn show_totals(
  manager: Manager,
  edit tx: Tx,
  _: Only<Scope, Whose, Grouping>,
  wanted: Scope,
  whose: Whose,
  by: Grouping,
) -> TotalsReport {
  as_of = wanted.checked_day(edit tx, access.as_viewer(manager))
  workers = read_workers(edit tx, manager, whose)
  var sums = Totals(by.period), balances = Balances(), overpayments = List<Overpayment>()
  each_ledger(edit tx, manager, workers, wanted, as_of, ledger => {
    for row in ledger.rows { sums.add(row) }
    balances.add(ledger)
    overpayments.extend(ledger.overpayments)
  })

  var report = TotalsReport {
    as_of,
    total: sums.all,
    received: balances.all.received,
    to_pay: balances.all.to_pay,
    by_employee: employee_totals(sums.by_employee, names_of(workers)),
    by_fund: fund_totals(sums.by_fund, balances, funds.names(edit tx, access.as_viewer(manager))),
    by_period: period_totals(sums.by_period, by.period),
    by_type: type_totals(sums.by_type),
    overpayments,
  }

  if not wanted.has_all_pay_days() { report.leave_out_balances(funds_with_rows: sums.by_fund) }
  report
}

// Money isn't received for a range of pay days, so a report of one has no `received` or `to_pay`,
// and no entry for a fund that only holds money.
fn TotalsReport.leave_out_balances(edit self, funds_with_rows: Groups) {
  claim @received is none and @to_pay is none
  claim every each in @by_fund {
    funds_with_rows.has(each.id)
      and each.received is none
      and each.to_pay is none
      and any was in old @by_fund { was.id == each.id and was.figures == each.figures }
  }

  @received = none
  @to_pay = none
  @by_fund = @by_fund
    .filter(each => funds_with_rows.has(each.id))
    .map(each => FundTotal { ..each, received: none, to_pay: none })
}

fn employee_totals(groups: Groups, names: Map<Int, Text>) -> List<EmployeeTotal> {
  groups
    .map((id, figures) => EmployeeTotal { id, name: names[id], figures })
    .sorted_by(each => each.id)
}

fn fund_totals(groups: Groups, balances: Balances, names: Map<Int, Text>) -> List<FundTotal> {
  // The entries add up to the report's own amounts, and each has its own fund's.
  claim result.sum(each => (each.received else 0).units) == balances.all.received.units
    and result.sum(each => (each.to_pay else 0).units) == balances.all.to_pay.units

  claim every each in result {
    each.figures == (groups.get(each.id) else Figures {})
      and balances.by_fund.get(each.id) is some(own)
      and each.received == some(own.received)
      and each.to_pay == some(own.to_pay)
  }

  entries = balances.by_fund.map((id, balance) => FundTotal {
    id,
    name: names[id],
    figures: groups.get(id) else Figures {},
    received: balance.received,
    to_pay: balance.to_pay,
  })

  entries.sorted_by(each => each.id)
}

fn period_totals(groups: Groups, span: Span) -> List<PeriodTotal> {
  entries = groups.map((period, figures) => {
    PeriodTotal { from: span.first_day(period), to: span.last_day(period), figures }
  })

  entries.sorted_by(each => each.from)
}

fn type_totals(groups: Groups) -> List<TypeTotal> {
  Type.all.filter_map(type => TypeTotal { type, figures: try groups.get(Int(type)) })
}

// ## Shortfalls and late payments

type Trouble = short | late

fn Trouble.amount(self, row: Row) -> Money {
  match self {
    :short => row.figures.short
    :late => row.figures.paid_late
  }
}

fn Trouble.days_overdue(self, row: Row, as_of: Date) -> Int {
  until = match self {
    :short => as_of
    :late => row.last_paid_on else panic("a late payment has a day")
  }

  time.days_between(row.due_on, until)
}

data PageWanted is http.Query { after: Text? = none, limit: Limit = 1000 }

pub data Item is Json { employee: Text, fund: Text, amount: Money, days_overdue: Int, payslip: Row }

// The count and the amount are of all the pages.
pub data Ranked is Json { as_of: Date, count: Int, amount: Money, items: List<Item>, next: Text? }

fn list_shortfalls(
  manager: Manager,
  edit tx: Tx,
  _: Only<Scope, Whose, PageWanted>,
  wanted: Scope,
  whose: Whose,
  page: PageWanted,
) -> Ranked {
  rank(:short, manager, edit tx, wanted, whose, page)
}

fn list_late_payments(
  manager: Manager,
  edit tx: Tx,
  _: Only<Scope, Whose, PageWanted>,
  wanted: Scope,
  whose: Whose,
  page: PageWanted,
) -> Ranked {
  rank(:late, manager, edit tx, wanted, whose, page)
}

fn rank(
  trouble: Trouble,
  manager: Manager,
  edit tx: Tx,
  wanted: Scope,
  whose: Whose,
  page: PageWanted,
) -> Ranked {
  after = page.after.map(text => {
    ranking.read_cursor(text) else fail error.bad_request("`after` has to be a page's `next`.")
  })

  as_of = wanted.checked_day(edit tx, access.as_viewer(manager))
  workers = read_workers(edit tx, manager, whose)

  var oldest = Ranking(after, page.limit), count = 0, amount: Money = 0
  each_ledger(edit tx, manager, workers, wanted, as_of, ledger => {
    for row in ledger.rows {
      if trouble.amount(row) == 0 { continue }
      oldest.offer(row)
      count += 1
      amount += trouble.amount(row)
    }
  })

  (rows, next) = oldest.finish()
  (worker_names, fund_names) = (names_of(workers), funds.names(edit tx, access.as_viewer(manager)))
  items = rows.map(row => Item {
    employee: worker_names[row.employee_id],
    fund: fund_names[row.fund_id],
    amount: trouble.amount(row),
    days_overdue: trouble.days_overdue(row, as_of),
    payslip: row,
  })

  Ranked { as_of, count, amount, items, next }
}
