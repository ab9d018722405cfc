// How a receipt's returns pass to the receipt that corrects it.
import error
import time { Date }
import ./receipts { Line }

// A worker's first line in `before` matches their first in `lines`, and so on.
pub fn carry_over(before: [Line], edit lines: List<Line>, received_on: Date) {
  (were, are) = (positions_by_worker(before), positions_by_worker(lines))
  for employee_id, old_positions in were {
    if old_positions.all(at => before[at].returned == 0) { continue }
    if not (are.has(employee_id) and are[employee_id].size == old_positions.size) {
      fail error.new(
        422,
        "Employee {employee_id} has a return, so needs as many lines as before.",
        code: "return_unmatched",
      )
    }

    for rank, at in are[employee_id] {
      keep_return(before[old_positions[rank]], edit lines[at], received_on)
    }
  }
}

fn positions_by_worker(lines: [Line]) -> Map<Int, List<Int>> {
  var positions = Map<Int, List<Int>>()
  for at, line in lines { positions.get_or_insert(line.employee_id, []).push(at) }
  positions
}

fn keep_return(was: Line, edit line: Line, received_on: Date) {
  returned_on = was.returned_on else return
  returned = if was.returned == was.amount { line.amount } else { was.returned }
  if returned > line.amount {
    fail error.new(422, "More than line {line.line} was returned.", code: "more_than_paid")
  }

  if returned_on < received_on {
    fail error.new(422, "Line {line.line} was returned before that day.", code: "before_receipt")
  }

  line = Line { ..line, returned, returned_on, return_reason: was.return_reason }
}
