// Tests that money which came back stays unpaid.
import json { Json }
import keys
import tasks
import server/scenarios
import ./money { Aud }
import ./testing/replies { balance, refusal_of, returned }
import ./testing/requests { line, receipt, send_all_back, send_back }
import ./testing/samples { on }
import ./testing/scene { admin }
import ./testing/starts { ann, bob, cy, with_july, with_workers }

with scenarios, Keys, keys.KeyChecks = scene.test_keys()

// ## Entering and undoing a return

test "part of a line, a whole line or a whole receipt can be returned" {
  with_workers(() => {
    id = receipt("a", "2027-01-07", [line(ann, 120), line(bob, 60)]).int_at("id")
    first = "/receipts/{id}/lines/1/return"
    part = `{"returned_on":"2027-01-09","reason":"too much","amount":20}`
    all = `{"returned_on":"2027-01-09","reason":"account closed"}`

    for _ in 0..2 { expect admin().put(first, part).status() == 204 }
    expect returned(id) == ["20.00", "0.00"]
    expect admin().put(first, all).status() == 204 and returned(id) == ["120.00", "0.00"]
    expect admin().delete(first).status() == 204 and returned(id) == ["0.00", "0.00"]

    expect admin().put(first, part.replace(":20", ":120.01")).text_at("code") == "more_than_paid"
    expect admin().put(first, all.replace("01-09", "01-06")).text_at("code") == "before_receipt"
    expect admin().put(first, all.replace("01-09", "03-09")).text_at("code") == "future_day"
    expect admin().put("/receipts/{id}/lines/3/return", all).status() == 404

    expect admin().put("/receipts/{id}/return", all).status() == 204
    expect returned(id) == ["120.00", "60.00"]
  })
}

test "a void receipt's return can't be undone" {
  with_workers(() => {
    id = receipt("a", "2027-01-07", [line(ann, 120), line(bob, 60)]).int_at("id")
    first = "/receipts/{id}/lines/1/return"
    _ = admin().put(first, `{"returned_on":"2027-01-09","reason":"account closed"}`)
    _ = admin().post("/receipts/{id}/void", `{"reason":"wrong day","drop_returns":true}`)
    refusal = admin().delete(first)
    expect refusal_of(refusal) == "409 void"
    expect returned(id) == ["120.00", "0.00"]
  })
}

test "a return of the whole receipt leaves alone a line that had all come back" {
  with_july(() => {
    _ = receipt("W-1", "2026-07-10", [line(ann, 360), line(ann, 200, :sacrifice), line(bob, 240)])
    expect send_back(1, 1, reason: "closed").status() == 204
    expect send_back(1, 2, amount: 50, day: "2026-07-14", reason: "too much").status() == 204
    for day in ["2026-07-20", "2026-07-21"] {
      expect send_all_back(1, day, "bounced").status() == 204 and balance() == (0, 800)
      expect lines_of(1).map(each => (each.returned, each.returned_on, each.return_reason)) == [
        (360, on("2026-07-13"), "closed"),
        (200, on("2026-07-20"), "bounced"),
        (240, on("2026-07-20"), "bounced"),
      ]
    }
  })
}

test "an undo changes nothing on a line with no return, and gets 404 if there's no such line" {
  with_july(() => {
    _ = receipt("W-1", "2026-07-10", [line(ann, 360)])
    expect [1, 2].map(number => admin().delete("/receipts/1/lines/{number}/return").status())
      == [204, 404]
    expect balance() == (360, 440)
  })
}

test "a second partial return is refused unless it repeats the first, and one in full is taken" {
  with_july(() => {
    _ = receipt("W-1", "2026-07-10", [line(ann, 360)])
    expect send_back(1, 1, amount: 300).status() == 204 and balance().0 == 60
    shown = admin().get("/receipts/1").body
    for (dollars, day) in [(60, 20), (300, 20), (310, 13)] {
      refusal = send_back(1, 1, Aud(dollars), "2026-07-{day}")
      expect refusal_of(refusal) == "409 already_returned"
      expect refusal.text_at("error")
        == "That line has had 300.00 returned. Undo that return, and enter the total."
      expect admin().get("/receipts/1").body == shown
    }

    expect send_back(1, 1, amount: 361).text_at("code") == "more_than_paid"
    expect send_back(1, 1, amount: 300).status() == 204 and balance().0 == 60
    expect send_back(1, 1, amount: 360, day: "2026-07-20").status() == 204 and balance().0 == 0
    expect admin().get("/receipts/1").text_at("lines.0.returned_on") == "2026-07-20"

    refusal = send_back(1, 1, amount: 10)
    expect refusal_of(refusal) == "409 already_returned"
    expect refusal.text_at("error").contains("360.00") and balance().0 == 0
    expect admin().delete("/receipts/1/lines/1/return").status() == 204
    expect send_back(1, 1, amount: 10).status() == 204 and balance().0 == 350
  })
}

test "of two partial returns on a line at once, one is taken and the other is refused" {
  with_july(() => {
    _ = receipt("W-1", "2026-07-10", [line(ann, 360)])
    statuses =
      simulate(only: [], () => tasks.map([300, 60], part => send_back(1, 1, Aud(part)).status()))
    expect (statuses == [204, 409] and balance().0 == 60)
      or (statuses == [409, 204] and balance().0 == 300)
  })
}

// ## Corrections

// Each is a correction of receipt 1, which has to stay as it was.
fn expect_unmatched(corrections: [List<Text>]) {
  shown = admin().get("/receipts/1").body
  for lines in corrections {
    refusal = receipt("W-1", "2026-07-10", lines, corrects: 1)
    expect refusal_of(refusal) == "422 return_unmatched"
    expect refusal.text_at("error").contains("Undo the return first")
    expect admin().get("/receipts/1").body == shown
  }
}

test "a line that came back keeps its amount in a correction, until its return is undone" {
  with_july(() => {
    for_bob = line(bob, 240)
    split = [line(ann, 360), line(ann, 200, :sacrifice), for_bob]
    _ = receipt("W-1", "2026-07-10", [line(ann, 560), for_bob])
    expect send_back(1, 1).status() == 204 and balance() == (240, 560)
    expect_unmatched([[line(ann, 360), for_bob], [line(ann, 600), for_bob], split])
    expect balance() == (240, 560)

    corrected = receipt("W-1", "2026-07-10", [line(ann, 560), line(bob, 200)], corrects: 1)
    expect corrected.status() == 201 and balance() == (200, 600)

    id = corrected.int_at("id")
    expect admin().delete("/receipts/{id}/lines/1/return").status() == 204
    last = receipt("W-1", "2026-07-10", split, corrects: id).int_at("id")
    for line in [1, 2] { expect send_back(last, line).status() == 204 }
    expect balance() == (240, 560)
  })
}

test "money that came back can't be moved to another of the worker's lines" {
  with_july(() => {
    _ = receipt("W-1", "2026-07-10", [line(ann, 560), line(ann, 50, :sacrifice)])
    _ = send_back(1, 1)
    expect_unmatched([[line(ann, 360), line(ann, 250, :sacrifice)]])
    expect balance().0 == 50
  })
}

test "money that came back can't be moved to another worker" {
  with_july(() => {
    _ = receipt("W-1", "2026-07-10", [line(ann, 600), line(cy, 120)])
    _ = send_back(1, 1)
    expect_unmatched([[line(ann, 360), line(bob, 240), line(cy, 120)]])
    expect balance().0 == 120
  })
}

test "a line that came back can't swap places with a smaller one that was kept" {
  with_july(() => {
    _ = receipt("W-1", "2026-07-10", [line(ann, 300), line(ann, 60)])
    _ = send_back(1, 1)
    expect_unmatched([[line(ann, 60), line(ann, 300)]])
    expect balance().0 == 60
  })
}

test "a refusal for the number of lines also says to undo the return" {
  with_july(() => {
    _ = receipt("W-1", "2026-07-10", [line(ann, 560)])
    _ = send_back(1, 1)
    expect_unmatched([
      [line(ann, 360), line(ann, 200, :sacrifice)],
      [line(ann, 360), line(ann, 200)],
    ])
  })
}

test "a line that partly came back keeps its amount too" {
  with_july(() => {
    _ = receipt("W-1", "2026-07-10", [line(ann, 560)])
    _ = send_back(1, 1, amount: 200)
    expect_unmatched([
      [line(ann, 360), line(ann, 200, :sacrifice)],
      [line(ann, 200)],
      [line(ann, 150)],
      [line(ann, 600)],
    ])
    expect balance().0 == 360
  })
}

test "all but a returned line's amount can be corrected, and a line can be added beside it" {
  with_july(() => {
    _ = receipt("W-1", "2026-07-10", [line(ann, 360), line(bob, 240)])
    _ = send_back(1, 1, amount: 60)
    named = line(ann, 360, for_pay_days: ("2026-07-08", "2026-07-08"))
    lines = [line(bob, 240), named, line(ann, 200, :sacrifice)]
    corrected = receipt("W-2", "2026-07-10", lines, corrects: 1)
    expect corrected.status() == 201 and balance() == (740, 60)

    shown = admin().get("/receipts/2")
    expect shown.json_at("lines.1.returned") == "60.00"
    expect shown.text_at("lines.1.returned_on") == "2026-07-13"
    expect shown.text_at("lines.1.return_reason") == "account closed"
  })
}

test "a correction is refused for its number of lines first, and then for its first wrong line" {
  with_july(() => {
    _ = receipt("W-1", "2026-07-10", [line(ann, 360), line(bob, 240)])
    _ = send_all_back(1)
    fewer = receipt("W-1", "2026-07-14", [line(ann, 360)], corrects: 1)
    expect refusal_of(fewer) == "422 return_unmatched"
    expect fewer.text_at("error")
      == "Employee 2 needs as many employer lines as before. Undo the return first."

    smaller = receipt("W-1", "2026-07-14", [line(bob, 200), line(ann, 360)], corrects: 1)
    expect refusal_of(smaller) == "422 return_unmatched"
    expect smaller.text_at("error")
      == "Line 1 has a return, so it has to stay at 240.00. Undo the return first."

    later = receipt("W-1", "2026-07-14", [line(ann, 360), line(bob, 200)], corrects: 1)
    expect refusal_of(later) == "422 before_receipt"
    expect later.text_at("error") == "Line 1 was returned before that day."
  })
}

// ## Any run of steps

// These are small, so that lines often have the same worker, type or amount.
type Worker = Int where 1 <= it <= 2
type Dollars = Int where 1 <= it <= 4
type Nth = Int where 0 <= it <= 3
type DayOfReturn = Int where 13 <= it <= 14

data Drawn { worker: Worker, is_sacrifice: Bool, dollars: Dollars }

fn Drawn.sent(self) -> Text {
  line(@worker, Aud(@dollars), if @is_sacrifice { :sacrifice } else { :employer })
}

// The last four are corrections.
type Step =
  | return_line(Nth, Dollars?, DayOfReturn)
  | return_receipt
  | undo(Nth)
  | change(Nth, Drawn)
  | add(Drawn)
  | drop(Nth)
  | swap(Nth, Nth)

data Shown is Json { lines: List<Line> }

fn lines_of(id: Int) -> List<Line> { json.decode<Shown>(admin().get("/receipts/{id}").body).lines }

// What came back for each worker and type.
fn returned_sums(id: Int) -> List<Aud> {
  lines = lines_of(id)
  keys: List<Key> = [(ann, :employer), (ann, :sacrifice), (bob, :employer), (bob, :sacrifice)]
  keys.map(key => lines.sum(line => if key_of(line) == key { Aud(line.returned) } else { 0 }))
}

// Takes the step, which may be refused, and returns the id of the receipt that then counts.
fn take_step(id: Int, step: Step) -> Int {
  var lines = lines_of(id).map(was => line(was.employee_id, was.amount, was.type))
  size = lines.size
  match step {
    :return_line(at, dollars, day) => {
      reply = send_back(id, at % size + 1, dollars.map(part => Aud(part)), "2026-07-{day}")
      expect reply.status() is 204 | 409 | 422
      return id
    }
    :return_receipt => {
      expect send_all_back(id).status() == 204
      return id
    }
    :undo(at) => {
      expect admin().delete("/receipts/{id}/lines/{at % size + 1}/return").status() == 204
      return id
    }
    :change(at, drawn) => lines[at % size] = drawn.sent()
    :add(drawn) => lines.push(drawn.sent())
    :drop(at) => if size > 1 { _ = lines.remove(at % size) }
    :swap(first, second) => lines.swap(first % size, second % size)
  }

  reply = receipt("W-1", "2026-07-10", lines, corrects: id)
  if reply.status() == 201 { return reply.int_at("id") }
  expect reply.text_at("code") == "return_unmatched"
  id
}

test "what came back only goes down if a return is undone, and no correction changes it" (
  first: [Drawn; 2],
  rounds: [(Nth, Dollars, DayOfReturn, Step); 8],
) {
  set_time_limit(5m)
  with_july(() => {
    var id = receipt("W-1", "2026-07-10", first.map(drawn => drawn.sent())).int_at("id")

    // Every other step is a return, so that most of the others meet one.
    steps =
      rounds.flat_map(((at, dollars, day, step)) => [Step.return_line(at, dollars, day), step])
    for step in steps {
      before = returned_sums(id)
      id = take_step(id, step)
      after = returned_sums(id)
      match step {
        :undo(_) => {}
        :return_line(_, _, _) | :return_receipt => for at, was in before { expect after[at] >= was }
        else => expect after == before
      }
    }
  })
}
