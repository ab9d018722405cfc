// Picks one page of payslips, oldest deadline first, without holding the rest in memory.
import time { Date }
import ./ledger { Line }

// A deadline, an employee and a pay run. No two payslips have the same.
pub type Rank = (Date, Int, Int)

fn rank_of(line: Line) -> Rank { (line.due_on, line.employee_id, line.pay_run_id) }

pub fn read_cursor(text: Str) -> Rank? {
  [due_on, employee_id, pay_run_id] = text.split('.').list() else return none
  (try Date.read(due_on), try employee_id.to_int(), try pay_run_id.to_int())
}

fn cursor_after(line: Line) -> Text { "{line.due_on}.{line.employee_id}.{line.pay_run_id}" }

pub type Limit = Int where 1 <= it <= 10_000

pub type Ranking { after: Rank?, limit: Limit, lines: List<Line> = [], has_more: Bool = false }

pub fn Ranking.new(after: Rank?, limit: Limit) -> Ranking { Ranking { after, limit } }

pub fn Ranking.offer(edit self, line: Line) {
  if @after is some(after) and rank_of(line) <= after { return }
  @lines.push(line)
  if @lines.size >= 2 * @limit { @keep_oldest() }
}

fn Ranking.keep_oldest(edit self) {
  @lines.sort_by(line => rank_of(line))
  if @lines.size > @limit { @has_more = true }
  @lines.truncate(@limit)
}

// Returns the page, and the cursor for the next one if there are more.
pub fn Ranking.finish(edit self) -> (List<Line>, Text?) {
  @keep_oldest()
  (@lines, if @has_more { cursor_after(@lines[@limit - 1]) } else { none })
}
