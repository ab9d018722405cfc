// How a receipt's returns pass to the receipt that corrects it.
import error
import time { Date }
import ./receipts { Line }

// A worker's first line in `before` matches their first in `lines`, and so on.
pub fn carry_over(before: [Line], edit lines: List<Line>, received_on: Date) {
  claim lines.size == (old lines).size

  // It's refused just when a return would have no line to go to, or wouldn't fit its line.
  claim succeeds
    == (are_matched(before, old lines) and every at in 0..lines.size {
      fits(match_of(before, old lines, at), (old lines)[at], received_on)
    })

  claim if succeeds {
    every at in 0..lines.size {
      has_return_of(match_of(before, old lines, at), (old lines)[at], lines[at])
    }
  }

  // Nobody loses a return, or gets someone else's.
  claim every id: Int {
    if succeeds and are_as_sent(old lines) { returns_for(lines, id) == returns_for(before, id) }
  }

  check_line_counts(before, lines)
  were = before.group_by(line => line.employee_id)
  var seen = Map<Int, Int>()
  for at, edit line in lines {
    invariant every id: Int { (seen.get(id) else 0) == count_for((old lines)[..at], id) }
    invariant every done in 0..at {
      fits(match_of(before, old lines, done), (old lines)[done], received_on)
    }

    invariant every id: Int {
      own = before.filter(was => was.employee_id == id)
      if are_as_sent(old lines) {
        returns_for(lines[..at], id)
          == own.first_items(seen.get(id) else 0).count(was => was.returned > 0)
      }
    }

    rank = seen.get(line.employee_id) else 0
    seen[line.employee_id] = rank + 1
    if were.get(line.employee_id) is some(own) and own.get(rank) is some(was) {
      prove match_of(before, old lines, at) == was and line == (old lines)[at]
      keep_return(was, edit line, received_on)
    }
  }

  prove every id: Int {
    returns_for(before, id) == 0 or count_for(old lines, id) == count_for(before, id)
  }

  prove every id: Int {
    own = before.filter(was => was.employee_id == id)
    own.count(was => was.returned > 0) == returns_for(before, id)
      and own.size == count_for(before, id)
  }
}

fn check_line_counts(before: [Line], lines: [Line]) {
  claim succeeds == are_matched(before, lines)

  (had, has) = (count_by_worker(before), count_by_worker(lines))
  for was in before {
    if was.returned > 0 and (has.get(was.employee_id) else 0) != had[was.employee_id] {
      fail error.new(
        422,
        "Employee {was.employee_id} has a return, so needs as many lines as before.",
        code: "return_unmatched",
      )
    }
  }
}

fn count_by_worker(lines: [Line]) -> Map<Int, Int> {
  claim every id: Int { (result.get(id) else 0) == count_for(lines, id) }

  var counts = Map<Int, Int>()
  for at, line in lines {
    invariant every id: Int { (counts.get(id) else 0) == count_for(lines[..at], id) }

    counts.increment(line.employee_id)
  }

  counts
}

fn keep_return(was: Line, edit line: Line, received_on: Date) {
  claim succeeds == fits(was, old line, received_on)
  claim if succeeds { has_return_of(was, old line, line) }

  if was.returned == 0 { return }
  returned = if was.returned == was.amount { line.amount } else { was.returned }
  if returned > line.amount {
    fail error.new(422, "More was returned than line {line.line} is for.", code: "more_than_paid")
  }

  if was.returned_on is some(day) and day < received_on {
    fail error.new(422, "Line {line.line} was returned before that day.", code: "before_receipt")
  }

  line = Line { ..line, returned, returned_on: was.returned_on, return_reason: was.return_reason }
}

// ## Terms for the claims

spec fn count_for(lines: [Line], employee_id: Int) -> Int {
  lines.count(line => line.employee_id == employee_id)
}

spec fn are_matched(before: [Line], lines: [Line]) -> Bool {
  every was in before {
    if was.returned > 0 {
      count_for(lines, was.employee_id) == count_for(before, was.employee_id)
    }
  }
}

// The old line of the same worker that has as many of theirs ahead of it.
spec fn match_of(before: [Line], lines: [Line], at: Int) -> Line? {
  line = lines.get(at) else return none
  before
    .filter(was => was.employee_id == line.employee_id)
    .get(count_for(lines[..at], line.employee_id))
}

spec fn fits(matched: Line?, line: Line, received_on: Date) -> Bool {
  was = matched else return true
  was.returned == 0
    or ((was.returned == was.amount or was.returned <= line.amount)
      and not (was.returned_on is some(day) and received_on > day))
}

// The line is as it was sent, apart from that return.
spec fn has_return_of(matched: Line?, sent: Line, line: Line) -> Bool {
  if matched is some(was) and was.returned > 0 {
    is_whole = was.returned == was.amount
    line == Line {
      ..sent,
      returned: if is_whole { sent.amount } else { was.returned },
      returned_on: was.returned_on,
      return_reason: was.return_reason,
    }
  } else {
    line == sent
  }
}

spec fn are_as_sent(lines: [Line]) -> Bool {
  every line in lines { line.amount > 0 and line.returned == 0 }
}

spec fn returns_for(lines: [Line], employee_id: Int) -> Int {
  lines.count(line => line.employee_id == employee_id and line.returned > 0)
}
