// Picks one page of rows, oldest deadline first, without holding the rest in memory.
import time { Date }
import ./ledger { Row }
import ./types { Type }

// A deadline, an employee, a pay run's place in the order of entry and a type's position. No two
// rows have the same.
pub type Rank = (Date, Int, Int, Int)

fn rank_of(row: Row) -> Rank { (row.due_on, row.employee_id, row.place, Int(row.type)) }

// A cursor is the rank of a page's last row, as in 2026-07-15.1.1~sacrifice. Those that were given
// out before there were types name none, and clients may still hold them. So this type's name is
// always left out.
const unnamed_type = Type.employer

pub fn read_cursor(text: Str) -> Rank? {
  (payslip, type_name) = text.cut('~')
  [due_on, employee_id, place] = payslip.split('.').list() else return none
  type = try Type.from_name(type_name else unnamed_type.name)
  (try Date.read(due_on), try employee_id.to_int(), try place.to_int(), Int(type))
}

fn cursor_after(row: Row) -> Text {
  payslip = "{row.due_on}.{row.employee_id}.{row.place}"
  if row.type == unnamed_type { payslip } else { "{payslip}~{row.type.name}" }
}

pub type Limit = Int where 1 <= it <= 10_000

pub type Ranking { after: Rank?, limit: Limit, rows: List<Row> = [], has_more: Bool = false }

pub fn Ranking.new(after: Rank?, limit: Limit) -> Ranking { Ranking { after, limit } }

pub fn Ranking.offer(edit self, row: Row) {
  claim @after == old @after and @limit == old @limit
  claim every kept in @rows { kept == row or (old @rows).has(kept) }

  // A row that's past the cursor is only ever dropped for a full page of older ones.
  claim every rank: Rank {
    is_wanted = not (@after is some(after) and rank_of(row) <= after) and rank_of(row) <= rank
    min(count_up_to(@rows, rank), @limit)
      == min(count_up_to(old @rows, rank) + if is_wanted { 1 } else { 0 }, @limit)
  }

  if @after is some(after) and rank_of(row) <= after { return }
  @rows.push(row)
  if @rows.size >= 2 * @limit { @keep_oldest() }
}

fn Ranking.keep_oldest(edit self) {
  claim is_oldest_first(@rows) and every kept in @rows { (old @rows).has(kept) }
  claim every rank: Rank {
    count_up_to(@rows, rank) == min(count_up_to(old @rows, rank), @limit)
  }

  @rows.sort_by(row => rank_of(row))
  prove every rank: Rank { count_up_to(@rows, rank) == count_up_to(old @rows, rank) }

  if @rows.size > @limit { @has_more = true }
  @rows.truncate(@limit)
}

// Returns the page, and the cursor for the next one if there are more.
pub fn Ranking.finish(edit self) -> (List<Row>, Text?) {
  claim is_oldest_first(result.0) and every row in result.0 { (old @rows).has(row) }
  claim every rank: Rank {
    count_up_to(result.0, rank) == min(count_up_to(old @rows, rank), @limit)
  }

  @keep_oldest()
  (@rows, if @has_more { cursor_after(@rows[@limit - 1]) } else { none })
}

// ## Terms for the claims

spec fn is_oldest_first(rows: [Row]) -> Bool {
  every later in 0..rows.size {
    every at in 0..later {
      rows[at].due_on <= rows[later].due_on and rank_of(rows[at]) <= rank_of(rows[later])
    }
  }
}

spec fn count_up_to(rows: [Row], rank: Rank) -> Int { rows.count(row => rank_of(row) <= rank) }
