// Adds up rows by employee, by fund, by period and by type.
import ./calendar { Span }
import ./figures { Figures }
import ./ledger { Row }

// The keys are ids, periods as `Span.period_of` numbers them, or types' positions.
pub type Groups = Map<Int, Figures>

pub type Totals {
  pub readonly span: Span,
  pub readonly all: Figures = Figures {},
  pub readonly by_employee: Groups = Map(),
  pub readonly by_fund: Groups = Map(),
  pub readonly by_period: Groups = Map(),
  pub readonly by_type: Groups = Map(),
}
  claim add_up_to(@by_employee.values(), @all)
  claim add_up_to(@by_fund.values(), @all)
  claim add_up_to(@by_period.values(), @all)
  claim add_up_to(@by_type.values(), @all)

pub fn Totals.new(span: Span) -> Totals { Totals { span } }

pub fn Totals.add(edit self, row: Row) {
  // Each amount goes into its own column, so nothing is set off against a shortfall.
  claim is_sum(@all, old @all, row.figures)
  claim has_gained(@by_employee, old @by_employee, row.employee_id, row.figures)
  claim has_gained(@by_fund, old @by_fund, row.fund_id, row.figures)
  claim has_gained(@by_period, old @by_period, @span.period_of(row.pay_day), row.figures)
  claim has_gained(@by_type, old @by_type, Int(row.type), row.figures)

  @all = @all.plus(row.figures)
  add_to_group(edit @by_employee, row.employee_id, row.figures)
  add_to_group(edit @by_fund, row.fund_id, row.figures)
  add_to_group(edit @by_period, @span.period_of(row.pay_day), row.figures)
  add_to_group(edit @by_type, Int(row.type), row.figures)
}

fn add_to_group(edit groups: Groups, key: Int, more: Figures) {
  groups[key] = (groups.get(key) else Figures {}).plus(more)
}

pub spec fn add_up_to(parts: [Figures], whole: Figures) -> Bool {
  parts.sum(part => part.owed.units) == whole.owed.units
    and parts.sum(part => part.paid_on_time.units) == whole.paid_on_time.units
    and parts.sum(part => part.paid_late.units) == whole.paid_late.units
    and parts.sum(part => part.short.units) == whole.short.units
    and parts.sum(part => part.not_yet_due.units) == whole.not_yet_due.units
}

spec fn is_sum(sum: Figures, a: Figures, b: Figures) -> Bool { add_up_to([a, b], sum) }

spec fn has_gained(now: Groups, before: Groups, key: Int, more: Figures) -> Bool {
  now.get(key) is some(sum)
    and is_sum(sum, before.get(key) else Figures {}, more)
    and every other: Int { other == key or now.get(other) == before.get(other) }
}
