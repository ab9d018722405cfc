// Picks one page of payslips' lines, oldest deadline first, without holding the rest in memory.
import time { Date }
import ./ledger { Line }
import ./types { Type }

// A deadline, an employee, a pay run's place in the order of entry and a type's position. No two
// lines have the same.
pub type Rank = (Date, Int, Int, Int)

fn rank_of(line: Line) -> Rank { (line.due_on, line.employee_id, line.place, Int(line.type)) }

// As in a receipt, a type that's left out is the employer's.
pub fn read_cursor(text: Str) -> Rank? {
  (payslip, type_name) = text.cut('~')
  [due_on, employee_id, place] = payslip.split('.').list() else return none
  type = try Type.from_name(type_name else "employer")
  (try Date.read(due_on), try employee_id.to_int(), try place.to_int(), Int(type))
}

fn cursor_after(line: Line) -> Text {
  payslip = "{line.due_on}.{line.employee_id}.{line.place}"
  if line.type == :employer { payslip } else { "{payslip}~{line.type.name}" }
}

pub type Limit = Int where 1 <= it <= 10_000

pub type Ranking { after: Rank?, limit: Limit, lines: List<Line> = [], has_more: Bool = false }

pub fn Ranking.new(after: Rank?, limit: Limit) -> Ranking { Ranking { after, limit } }

pub fn Ranking.offer(edit self, line: Line) {
  claim @after == old @after and @limit == old @limit
  claim every kept in @lines { kept == line or (old @lines).has(kept) }

  // A line that's past the cursor is only ever dropped for a full page of older ones.
  claim every rank: Rank {
    is_wanted = not (@after is some(after) and rank_of(line) <= after) and rank_of(line) <= rank
    min(count_up_to(@lines, rank), @limit)
      == min(count_up_to(old @lines, rank) + if is_wanted { 1 } else { 0 }, @limit)
  }

  if @after is some(after) and rank_of(line) <= after { return }
  @lines.push(line)
  if @lines.size >= 2 * @limit { @keep_oldest() }
}

fn Ranking.keep_oldest(edit self) {
  claim is_oldest_first(@lines) and every kept in @lines { (old @lines).has(kept) }
  claim every rank: Rank {
    count_up_to(@lines, rank) == min(count_up_to(old @lines, rank), @limit)
  }

  @lines.sort_by(line => rank_of(line))
  prove every rank: Rank { count_up_to(@lines, rank) == count_up_to(old @lines, rank) }

  if @lines.size > @limit { @has_more = true }
  @lines.truncate(@limit)
}

// Returns the page, and the cursor for the next one if there are more.
pub fn Ranking.finish(edit self) -> (List<Line>, Text?) {
  claim is_oldest_first(result.0) and every line in result.0 { (old @lines).has(line) }
  claim every rank: Rank {
    count_up_to(result.0, rank) == min(count_up_to(old @lines, rank), @limit)
  }

  @keep_oldest()
  (@lines, if @has_more { cursor_after(@lines[@limit - 1]) } else { none })
}

// ## Terms for the claims

spec fn is_oldest_first(lines: [Line]) -> Bool {
  every later in 0..lines.size {
    every at in 0..later {
      lines[at].due_on <= lines[later].due_on and rank_of(lines[at]) <= rank_of(lines[later])
    }
  }
}

spec fn count_up_to(lines: [Line], rank: Rank) -> Int { lines.count(line => rank_of(line) <= rank) }
