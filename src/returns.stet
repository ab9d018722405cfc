// Money that a fund has sent back: entering and undoing a return, and keeping it when its receipt
// is voided or corrected.
import error
import json { Json }
import time { Date }
import server/db { Tx }
import server/http
import server/verbs { Verbs }
import ./access { Clerk }
import ./api { Name }
import ./calendar { Day }
import ./money { Amount, Paid }
import ./stored { Line, Receipt }
import ./today
import ./types { Type }
import ./voiding

pub fn add_routes(edit router: http.Router<Text>) {
  router.change("PUT /receipts/:id/return", return_receipt)
  router.change("PUT /receipts/:id/lines/:line/return", return_line)
  router.change("DELETE /receipts/:id/lines/:line/return", undo_return)
}

// ## Entering and undoing a return

data WholeReturn is Json { returned_on: Day, reason: Name }

// A line that has already come back in full keeps its own day and reason.
fn return_receipt(clerk: Clerk, edit tx: Tx, id: Int, new: WholeReturn) {
  check_can_return(edit tx, clerk, id, new.returned_on)
  tx.execute("""
    update {access.receipt_lines_to_edit(clerk)}
    set returned = amount, returned_on = {new.returned_on}, return_reason = {new.reason}
    where receipt_id = {id} and returned < amount
    """)
}

// The amount is all that has come back so far, so sending it twice does no harm. If it's left out,
// it's the whole line.
data LineReturn is Json { returned_on: Day, reason: Name, amount: Paid? = none }

fn return_line(clerk: Clerk, edit tx: Tx, id: Int, line: Int, new: LineReturn) {
  check_can_return(edit tx, clerk, id, new.returned_on)
  lines = access.receipt_lines_to_edit(clerk)
  was = error.found(tx.one<Line>("select * from {lines} where receipt_id = {id} and line = {line}"))
  returned: Amount = new.amount else was.amount
  check_new_total(was, returned, new.returned_on)
  tx.must_change("""
    update {lines}
    set returned = {returned}, returned_on = {new.returned_on}, return_reason = {new.reason}
    where receipt_id = {id} and line = {line}
    """)
}

// For a return that was entered by mistake. Money that's paid again is a new receipt.
fn undo_return(clerk: Clerk, edit tx: Tx, id: Int, line: Int) {
  _ = voiding.find_unless_void<Receipt>(edit tx, clerk, id)
  tx.must_change("""
    update {access.receipt_lines_to_edit(clerk)}
    set returned = 0, returned_on = null, return_reason = null
    where receipt_id = {id} and line = {line}
    """)
}

fn check_can_return(edit tx: Tx, clerk: Clerk, id: Int, day: Date) {
  receipt = voiding.find_unless_void<Receipt>(edit tx, clerk, id)
  today.check_has_happened(day)
  if day < receipt.received_on {
    fail error.new(422, "That's before the fund received it.", code: "before_receipt")
  }
}

// Fails unless `total` may be saved as all that has come back of this line.
fn check_new_total(line: Line, total: Amount, day: Date) {
  claim succeeds
    == (total == line.amount
      or (total < line.amount
        and (line.returned == 0 or (line.returned, line.returned_on) == (total, some(day)))))

  // No return makes money that came back count as paid again.
  claim if succeeds and line.returned <= line.amount { total >= line.returned }

  if total > line.amount {
    fail error.new(422, "That's more than was paid.", code: "more_than_paid")
  }

  is_repeat = total == line.returned and line.returned_on == some(day)
  if line.returned > 0 and total < line.amount and not is_repeat {
    fail error.conflict(
      "That line has had {line.returned} returned. Undo that return, and enter the total.",
      code: "already_returned",
    )
  }
}

// ## Voiding a receipt

// If it were voided and entered again, what came back would count as paid.
pub fn check_has_none(edit tx: Tx, clerk: Clerk, id: Int) {
  lines = access.receipt_lines_to_edit(clerk)
  returned =
    tx.one<Int>("select line from {lines} where receipt_id = {id} and returned > 0 limit 1")
  if returned is not none {
    fail error.conflict(
      "That receipt has returns. To keep them, POST /receipts/{id}/correction. Or set drop_returns.",
      code: "has_returns",
    )
  }
}

// ## Correcting a receipt

// Lines are matched within each worker and type.
type Key = (Int, Type)

fn key_of(line: Line) -> Key { (line.employee_id, line.type) }

// A worker's first line of a type in `before` matches their first of it in `lines`, and so on.
pub fn carry_over(before: [Line], edit lines: List<Line>, received_on: Date) {
  claim lines.size == (old lines).size

  // It's refused just when a return would have no line of the same amount to go to or would come
  // before the receipt, or when a line is added to a receipt that all came back.
  claim succeeds
    == (are_matched(before, old lines)
      and not adds_to_returned(before, old lines)
      and every at in 0..lines.size {
        fits(match_of(before, old lines, at), (old lines)[at], received_on)
      })

  claim if succeeds {
    every at in 0..lines.size {
      has_return_of(match_of(before, old lines, at), (old lines)[at], lines[at])
    }
  }

  // What came back for each worker and type is the same to the cent, so none of it becomes paid.
  claim every key: Key {
    if succeeds and are_as_sent(old lines) { came_back(lines, key) == came_back(before, key) }
  }

  // If a whole receipt came back, no cent of its correction counts as paid.
  claim if succeeds and all_came_back(before) and before.all(was => was.amount > 0) {
    all_came_back(lines)
  }

  check_line_counts(before, lines)
  match_lines(before, edit lines, received_on)
  proof keeps_what_came_back(before, old lines, lines)
  proof stays_returned(before, old lines, lines)
}

fn match_lines(before: [Line], edit lines: List<Line>, received_on: Date) {
  claim lines.size == (old lines).size
  claim succeeds == every at in 0..lines.size {
    fits(match_of(before, old lines, at), (old lines)[at], received_on)
  }

  claim if succeeds { are_carried_over(before, old lines, lines) }

  were = group_by_key(before)
  var seen = Map<Key, Int>()
  for at, edit line in lines {
    invariant every key: Key { (seen.get(key) else 0) == count_for((old lines)[..at], key) }
    invariant every done in 0..at {
      fits(match_of(before, old lines, done), (old lines)[done], received_on)
    }

    invariant every done in 0..at {
      has_return_of(match_of(before, old lines, done), (old lines)[done], lines[done])
    }

    rank = seen.get(key_of(line)) else 0
    seen[key_of(line)] = rank + 1
    prove line == (old lines)[at]
    prove match_of(before, old lines, at)
      == before.filter(was => is_for(was, key_of(line))).get(rank)
    if were.get(key_of(line)) is some(own) and own.get(rank) is some(was) {
      prove match_of(before, old lines, at) == was and line == (old lines)[at]
      keep_return(was, edit line, received_on)
    }
  }
}

fn check_line_counts(before: [Line], lines: [Line]) {
  claim succeeds == (are_matched(before, lines) and not adds_to_returned(before, lines))

  (had, has) = (count_by_key(before), count_by_key(lines))
  for was in before {
    if was.returned > 0 and (has.get(key_of(was)) else 0) != had[key_of(was)] {
      fail unmatched("Employee {was.employee_id} needs as many {was.type} lines as before.")
    }
  }

  is_all_returned = before.all(was => was.returned == was.amount)
  if is_all_returned and lines.any(line => (had.get(key_of(line)) else 0) == 0) {
    fail unmatched("The whole receipt came back, and a new line would count as paid.")
  }
}

fn group_by_key(lines: [Line]) -> Map<Key, List<Line>> {
  claim every key: Key {
    if result.get(key) is some(own) {
      own == lines.filter(line => is_for(line, key))
    } else {
      count_for(lines, key) == 0
    }
  }

  lines.group_by(line => key_of(line))
}

fn count_by_key(lines: [Line]) -> Map<Key, Int> {
  claim every key: Key { (result.get(key) else 0) == count_for(lines, key) }

  var counts = Map<Key, Int>()
  for line in lines { counts.increment(key_of(line)) }

  counts
}

fn keep_return(was: Line, edit line: Line, received_on: Date) {
  claim succeeds == fits(was, old line, received_on)
  claim if succeeds { has_return_of(was, old line, line) }

  if was.returned == 0 { return }
  if line.amount != was.amount {
    fail unmatched("Line {line.line} has a return, so it has to stay at {was.amount}.")
  }

  if was.returned_on is some(day) and day < received_on {
    fail error.new(422, "Line {line.line} was returned before that day.", code: "before_receipt")
  }

  line = Line {
    ..line,
    returned: was.returned,
    returned_on: was.returned_on,
    return_reason: was.return_reason,
  }
}

fn unmatched(why: error.Sentence) -> error.Error {
  error.new(422, "{why} Undo the return first.", code: "return_unmatched")
}

// ## Terms for the claims

spec fn is_for(line: Line, key: Key) -> Bool { (line.employee_id, line.type) == key }

spec fn count_for(lines: [Line], key: Key) -> Int { lines.count(line => is_for(line, key)) }

spec fn are_matched(before: [Line], lines: [Line]) -> Bool {
  every was in before {
    key = (was.employee_id, was.type)
    if was.returned > 0 { count_for(lines, key) == count_for(before, key) }
  }
}

spec fn all_came_back(lines: [Line]) -> Bool {
  every line in lines { line.returned == line.amount }
}

spec fn adds_to_returned(before: [Line], lines: [Line]) -> Bool {
  all_came_back(before)
    and any line in lines { count_for(before, (line.employee_id, line.type)) == 0 }
}

// The old line of the same worker and type that has as many of those ahead of it.
spec fn match_of(before: [Line], lines: [Line], at: Int) -> Line? {
  line = lines.get(at) else return none
  key = (line.employee_id, line.type)
  before.filter(was => is_for(was, key)).get(count_for(lines[..at], key))
}

spec fn fits(matched: Line?, line: Line, received_on: Date) -> Bool {
  was = matched else return true
  was.returned == 0
    or (line.amount == was.amount and not (was.returned_on is some(day) and received_on > day))
}

// The line is as it was sent, apart from that return, which comes with its old line's amount.
spec fn has_return_of(matched: Line?, sent: Line, line: Line) -> Bool {
  if matched is some(was) and was.returned > 0 {
    line == Line {
      ..sent,
      amount: was.amount,
      returned: was.returned,
      returned_on: was.returned_on,
      return_reason: was.return_reason,
    }
  } else {
    line == sent
  }
}

spec fn are_carried_over(before: [Line], sent: [Line], lines: [Line]) -> Bool {
  lines.size == sent.size and every at in 0..lines.size {
    has_return_of(match_of(before, sent, at), sent[at], lines[at])
  }
}

spec fn are_as_sent(lines: [Line]) -> Bool {
  every line in lines { line.amount > 0 and line.returned == 0 }
}

spec fn came_back(lines: [Line], key: Key) -> Int {
  lines.sum(line => if is_for(line, key) { line.returned.units } else { 0 })
}

// ## What follows from each line having its match's return

proof fn keeps_what_came_back(before: [Line], sent: [Line], lines: [Line]) {
  require are_matched(before, sent) and are_carried_over(before, sent, lines)

  claim every key: Key {
    if are_as_sent(sent) { came_back(lines, key) == came_back(before, key) }
  } by {
    keeps_so_far(before, sent, lines, key, lines.size)
    own = before.filter(was => is_for(was, key))
    prove own.size == count_for(before, key)
    prove own.sum(was => was.returned.units) == came_back(before, key)
  }
}

proof fn keeps_so_far(before: [Line], sent: [Line], lines: [Line], key: Key, done: Int) {
  require are_carried_over(before, sent, lines) and are_as_sent(sent) and 0 <= done <= lines.size

  spec matches = before.filter(was => is_for(was, key)).first_items(count_for(sent[..done], key))
  claim came_back(lines[..done], key) == matches.sum(was => was.returned.units)

  if done > 0 { keeps_so_far(before, sent, lines, key, done - 1) }
}

proof fn stays_returned(before: [Line], sent: [Line], lines: [Line]) {
  require are_matched(before, sent) and not adds_to_returned(before, sent)
  require are_carried_over(before, sent, lines)

  claim if all_came_back(before) and before.all(was => was.amount > 0) { all_came_back(lines) }

  prove every at in 0..sent.size {
    key = (sent[at].employee_id, sent[at].type)
    count_for(sent[..at], key) < count_for(sent, key)
  }

  if all_came_back(before) and before.all(was => was.amount > 0) {
    prove every key: Key {
      count_for(before, key) == 0 or count_for(sent, key) == count_for(before, key)
    }
  }
}
