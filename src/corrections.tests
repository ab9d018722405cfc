// Tests of fixing a pay run or a receipt that was entered wrongly.
import keys
import tasks
import server/scenarios { Reply, kill, start }
import ./figures { Figures }
import ./ledger { Overpayment }
import ./money { Aud }
import ./testing/replies { august, ranked, refusal_of, totals_for }
import ./testing/requests { change_fund, line, new_account, pay_run, payslip, receipt, send_back }
import ./testing/scene { admin }
import ./testing/starts { ann, bob, cy, with_a_return }

with scenarios, Keys, keys.KeyChecks = scene.test_keys()

// Who is short, by how much and where.
fn shortfalls() -> List<Text> {
  ranked("/shortfalls?{august}").items.map(item => "{item.employee} {item.amount} at {item.fund}")
}

// ## Receipts

test "voiding a receipt and entering it again doesn't make a returned payment count as paid" {
  with_a_return(() => {
    _ = admin().post("/receipts/1/void", `{"reason":"a typo"}`)
    _ = receipt("W-1", "2026-07-10", [line(ann, 360), line(bob, 240)])
    expect shortfalls().has("Ann 360.00 at A")
  })
}

test "a receipt that has a return is only voided if the clerk drops its returns" {
  with_a_return(() => {
    for body in [`{"reason":"a typo"}`, `{"reason":"a typo","drop_returns":false}`] {
      refusal = admin().post("/receipts/1/void", body)
      expect refusal_of(refusal) == "409 has_returns"
      expect refusal.text_at("error").contains("POST /receipts/1/correction")
      expect shortfalls() == ["Ann 360.00 at A", "Bob 36.00 at A"]
    }

    dropping = `{"reason":"never sent","drop_returns":true}`
    expect admin().post("/receipts/1/void", dropping).status() == 204
    expect shortfalls() == ["Ann 360.00 at A", "Bob 240.00 at A"]

    expect admin().post("/receipts/1/void", `{"reason":"again"}`).status() == 204
    expect admin().get("/receipts/1").text_at("receipt.void_reason") == "never sent"
    expect admin().post("/receipts/2/void", dropping).status() == 404
    expect admin().post("/pay-runs/1/void", dropping).status() == 400
  })
}

test "a return that races with voiding its receipt either stops the void or is refused" {
  with_a_return(() => {
    _ = admin().delete("/receipts/1/lines/1/return")
    statuses = simulate(only: [], () => tasks.map_index(2, who => {
      if who == 0 {
        return admin().post("/receipts/1/void", `{"reason":"a typo"}`).status()
      }

      send_back(1, 2).status()
    }))

    expect statuses.sorted() == [204, 409]
  })
}

test "a corrected receipt keeps its returns, and the old one stays on record" {
  with_a_return(() => {
    old_lines = admin().get("/receipts/1").json_at("lines")
    corrected = receipt("W-1", "2026-07-10", [line(bob, 240), line(ann, 360)], corrects: 1)
    expect corrected.status() == 201 and corrected.int_at("id") == 2
    expect totals_for("{august}&employee_id={bob}").total
      == Figures { owed: 240, paid_on_time: 240 }
    expect shortfalls() == ["Ann 360.00 at A"]
    expect admin().get("/shortfalls?{august}").int_at("items.0.days_overdue") == 17

    new = admin().get("/receipts/2")
    expect new.json_at("lines.0.returned") == "0.00" and new.json_at("lines.1.returned") == "360.00"
    expect new.text_at("lines.1.returned_on") == "2026-07-13"
    expect new.text_at("lines.1.return_reason") == "account closed"

    void = admin().get("/receipts/1")
    expect void.text_at("receipt.void_reason") == "a typo" and void.json_at("lines") == old_lines
    again = receipt("W-3", "2026-07-10", [line(ann, 360)], corrects: 1)
    expect refusal_of(again) == "409 void"
  })
}

test "a line that was returned in full stays so, and can't be raised" {
  with_a_return(() => {
    refusal = receipt("W-2", "2026-07-10", [line(ann, 360.01), line(bob, 204)], corrects: 1)
    expect refusal_of(refusal) == "422 return_unmatched"
    expect receipt("W-2", "2026-07-10", [line(ann, 360), line(bob, 204)], corrects: 1).status()
      == 201
    report = totals_for("{august}&employee_id={ann}")
    expect report.total == Figures { owed: 360, short: 360 } and report.overpayments == []
  })
}

test "a partial return keeps its amount, and so does its line" {
  with_a_return(() => {
    _ = admin().delete("/receipts/1/lines/1/return")
    _ = send_back(1, 1, amount: 100)
    amounts: List<Aud> = [90, 359.99, 400]
    for amount in amounts {
      refusal = receipt("W-2", "2026-07-10", [line(ann, amount), line(bob, 204)], corrects: 1)
      expect refusal_of(refusal) == "422 return_unmatched"
    }

    expect receipt("W-2", "2026-07-10", [line(ann, 360), line(bob, 204)], corrects: 1).status()
      == 201
    expect totals_for("{august}&employee_id={ann}").total
      == Figures { owed: 360, paid_on_time: 260, short: 100 }
  })
}

test "a worker's lines are matched in order, and those with no return are free to change" {
  with_a_return(() => {
    _ = receipt("W-2", "2026-07-10", [line(ann, 10), line(bob, 20), line(ann, 30), line(ann, 40)])
    _ = send_back(2, 3)
    lines = [line(bob, 1), line(bob, 2), line(ann, 40), line(ann, 30), line(ann, 30)]
    id = receipt("W-2", "2026-07-13", lines, fund_id: 2, corrects: 2).int_at("id")
    shown = admin().get("/receipts/{id}")
    expect List.filled_by(5, at => shown.json_at("lines.{at}.returned"))
      == ["0.00", "0.00", "0.00", "30.00", "0.00"]
  })
}

test "a receipt's correction that's refused changes nothing" {
  with_a_return(() => {
    _ = receipt("taken", "2026-07-10", [line(bob, 1)], fund_id: 2)
    listed = admin().get("/receipts").body
    same = [line(ann, 360), line(bob, 204)]
    refusals = [
      receipt("W-1", "2026-07-10", [line(bob, 204)], corrects: 1),
      receipt("W-1", "2026-07-10", [line(ann, 180), line(ann, 180), line(bob, 204)], corrects: 1),
      receipt("W-1", "2026-07-14", same, corrects: 1),
      receipt("W-1", "2027-03-02", same, corrects: 1),
      receipt("W-1", "2026-07-10", same, fund_id: 3, corrects: 1),
      receipt("W-1", "2026-07-10", [line(ann, 360), line(9, 204)], corrects: 1),
      receipt("taken", "2026-07-10", same, fund_id: 2, corrects: 1),
    ]
    expect refusals.map(each => "{each.status()} {each.text_at("code")}") == [
      "422 return_unmatched",
      "422 return_unmatched",
      "422 before_receipt",
      "422 future_day",
      "422 unknown_fund",
      "422 unknown_employee",
      "409 reference_taken",
    ]

    expect receipt("W-1", "2026-07-10", same, corrects: 9).status() == 404
    body = """
      \{"reason": "a typo", "fund_id": 1, "reference": "W-1", "received_on": "2026-07-10",
       "lines": [\{"employee_id": 1, "amount": 360}]}
      """
    path = "/receipts/1/correction"
    expect new_account("manager", :manager).post(path, body).status() == 403
    expect admin().post(path, body.replace("360", "0")).text_at("field") == "lines[0].amount"
    expect admin().post(path, body.replace(`"reason": "a typo",`, "")).text_at("field") == "reason"
    expect admin().post(path, body.replace(`"reason"`, `"why": 1, "reason"`)).status() == 400

    expect admin().get("/receipts").body == listed
    expect shortfalls() == ["Ann 360.00 at A", "Bob 36.00 at A"]
  })
}

test "a receipt keeps its place among that day's, however often it's corrected" {
  with_a_return(() => {
    for day in ["2026-07-09", "2026-07-10"] { _ = pay_run(day, day, [payslip(ann, 1000)]) }

    // The first pays 9 July, so the second goes to 8 July. The other way round, 10 July is paid.
    both_days = ("2026-07-09", "2026-07-10")
    one_day = ("2026-07-09", "2026-07-09")
    for_ann = line(ann, 120, for_pay_days: both_days)
    _ = receipt("first", "2026-07-11", [for_ann, line(bob, 1, for_pay_days: both_days)])
    _ = receipt("second", "2026-07-11", [line(ann, 120, for_pay_days: one_day)])
    for id in [2, 4] {
      lines = [for_ann, line(bob, 36, for_pay_days: both_days)]
      corrected = receipt("first", "2026-07-11", lines, corrects: id)
      expect corrected.status() == 201
      expect shortfalls() == ["Ann 240.00 at A", "Ann 120.00 at A"]
    }
  })
}

fn receipts_not_void() -> Int {
  listed = admin().get("/receipts")
  List
    .filled_by(listed.int_at("items.size"), at => listed.json_at("items.{at}"))
    .count(each => not each.contains("void_reason"))
}

test "of two corrections of a receipt at once, one is made, and a report counts just one receipt" {
  with_a_return(() => {
    outcomes = simulate(only: [], () => tasks.map_index(3, who => {
      if who == 2 {
        return "{totals_for("{august}&employee_id={bob}").total.short}"
      }

      reply = receipt("W-{who + 2}", "2026-07-10", [line(ann, 360), line(bob, 210)], corrects: 1)
      if reply.status() == 201 { "201" } else { "{reply.status()} {reply.text_at("code")}" }
    }))

    expect outcomes[..2].sorted() == ["201", "409 void"] and outcomes[2] is "36.00" | "30.00"
    expect receipts_not_void() == 1 and shortfalls() == ["Ann 360.00 at A", "Bob 30.00 at A"]
  })
}

test "a return that races with a correction is either carried over or refused" {
  with_a_return(() => {
    replies = simulate(only: [], () => tasks.map_index(2, who => {
      if who == 0 { return send_back(1, 2) }
      receipt("W-1", "2026-07-10", [line(bob, 204), line(ann, 360)], corrects: 1)
    }))

    expect replies[1].status() == 201
    if replies[0].status() == 204 {
      expect shortfalls() == ["Ann 360.00 at A", "Bob 240.00 at A"]
    } else {
      expect replies[0].text_at("code") == "void"
      expect shortfalls() == ["Ann 360.00 at A", "Bob 36.00 at A"]
    }
  })
}

test "of a return and a correction of its line's amount at once, just one is made" {
  with_a_return(() => {
    replies = simulate(only: [], () => tasks.map_index(2, who => {
      if who == 0 { return send_back(1, 2) }
      receipt("W-1", "2026-07-10", [line(bob, 240), line(ann, 360)], corrects: 1)
    }))

    if replies[0].status() == 204 {
      expect replies[1].text_at("code") == "return_unmatched"
      expect shortfalls() == ["Ann 360.00 at A", "Bob 240.00 at A"]
    } else {
      expect replies[1].status() == 201
      expect replies[0].text_at("code") == "void" and shortfalls() == ["Ann 360.00 at A"]
    }
  })
}

// These are small, so that a return is often all of its line, or more.
type Dollars = Int where 1 <= it <= 4
type Worker = Int where 1 <= it <= 2

data Redone { for_ann: Dollars, for_bob: Dollars, is_bob_first: Bool, is_at_b: Bool }

type ReceiptStep =
  | send_back(Worker, Dollars?)
  | undo(Worker)
  | enter_again(Redone)
  | correct(Redone)

type ReceiptSteps = List<ReceiptStep> where it.size <= 10

// What a worker's line is for, and how much of that the fund has sent back.
data Held { worker: Worker, dollars: Int, returned: Int = 0 }

fn Redone.lines(self) -> List<Held> {
  lines: List<Held> = [
    Held { worker: ann, dollars: @for_ann },
    Held { worker: bob, dollars: @for_bob },
  ]
  if @is_bob_first { lines.reversed() } else { lines }
}

// Returns the lines with the returns that the old ones had, whatever the service made of them.
fn Redone.in_place_of(self, before: [Held]) -> List<Held> {
  @lines().map(line => {
    was = before.first_where(each => each.worker == line.worker) else panic("each has a line")
    Held { ..line, returned: was.returned }
  })
}

fn Redone.dollars_for(self, worker: Worker) -> Dollars {
  if worker == ann { @for_ann } else { @for_bob }
}

fn Redone.send(self, reference: Str, corrects: Int? = none) -> Reply {
  lines = @lines().map(held => line(held.worker, Aud(held.dollars)))
  receipt(reference, "2026-07-10", lines, fund_id: if @is_at_b { 2 } else { 1 }, corrects: corrects)
}

// All that's counted as paid or as overpaid for the worker, at any fund.
fn counted_for(worker: Int) -> Aud {
  report = totals_for("{august}&employee_id={worker}")
  report.total.paid_on_time + report.total.paid_late + report.overpayments.sum(each => each.amount)
}

test "however a receipt is redone, money that came back isn't counted until its return is undone" (
  first: Redone,
  steps: ReceiptSteps,
) {
  set_time_limit(5m)
  with_a_return(() => {
    _ = admin().delete("/receipts/1/lines/1/return")
    _ = admin().post("/receipts/1/void", `{"reason":"a fresh start"}`)
    var id = first.send("first").int_at("id"), held = first.lines()
    for number, step in steps {
      match step {
        :send_back(worker, part) => {
          at = held.find_where(line => line.worker == worker) else panic("each has a line")
          (was, total) = (held[at], min(part else held[at].dollars, held[at].dollars))
          reply = send_back(id, at + 1, Aud(total))
          if was.returned == 0 or total == was.returned or total == was.dollars {
            expect reply.status() == 204
            held[at].returned = total
          } else {
            expect reply.text_at("code") == "already_returned"
          }
        }
        :undo(worker) => {
          at = held.find_where(line => line.worker == worker) else panic("each has a line")
          held[at].returned = 0
          expect admin().delete("/receipts/{id}/lines/{at + 1}/return").status() == 204
        }
        :enter_again(redone) => {
          if admin().post("/receipts/{id}/void", `{"reason":"a typo"}`).status() == 204 {
            id = redone.send("r{number}").int_at("id")
            held = redone.in_place_of(held)
          }
        }
        :correct(redone) => {
          reply = redone.send("r{number}", corrects: id)
          if held.any(was => was.returned > 0 and redone.dollars_for(was.worker) != was.dollars) {
            expect reply.text_at("code") == "return_unmatched"
          } else {
            id = reply.int_at("id")
            held = redone.in_place_of(held)
          }
        }
      }

      for line in held {
        expect counted_for(line.worker) == Aud(line.dollars - line.returned)
      }
    }
  })
}

// ## Pay runs

test "a corrected pay run keeps its funds, and someone who's new to it takes their present one" {
  with_a_return(() => {
    change_fund(bob, 2)
    change_fund(cy, 2)
    payslips = [payslip(ann, 3100), payslip(bob, 2000), payslip(cy, 1000)]
    expect pay_run("July", "2026-07-08", payslips, corrects: 1).status() == 201
    expect shortfalls() == ["Ann 372.00 at A", "Bob 36.00 at A", "Cy 120.00 at B"]
    expect [ann, bob, cy].all(
      worker => totals_for("{august}&employee_id={worker}").overpayments.is_empty()
    )
  })
}

const with_bob_at_b: Str = """
  \{"reason": "wrong fund", "reference": "July", "paid_on": "2026-07-08", "payslips": [
    \{"employee_id": 1, "earnings": [\{"kind": "ordinary", "amount": 3100}]},
    \{"employee_id": 2, "fund_id": 2, "earnings": [\{"kind": "ordinary", "amount": 2000}]}]}
  """

test "a corrected payslip that names a fund goes to that fund" {
  with_a_return(() => {
    old_payslips = admin().get("/pay-runs/1").json_at("payslips")
    expect admin().post("/pay-runs/1/correction", with_bob_at_b).int_at("id") == 2
    expect shortfalls() == ["Ann 372.00 at A", "Bob 240.00 at B"]
    expect totals_for("{august}&employee_id={bob}").overpayments
      == [Overpayment { employee_id: bob, fund_id: 1, type: :employer, amount: 204 }]

    void = admin().get("/pay-runs/1")
    expect void.text_at("pay_run.void_reason") == "wrong fund"
    expect void.json_at("payslips") == old_payslips
    again = admin().post("/pay-runs/1/correction", with_bob_at_b)
    expect refusal_of(again) == "409 void"
  })
}

test "a corrected pay run still reaches the cap before one that was entered after it" {
  with_a_return(() => {
    _ = pay_run("bonus", "2026-07-08", [payslip(ann, 4000)])
    expect pay_run("July", "2026-07-08", [payslip(ann, 3000), payslip(bob, 1700)], corrects: 1)
        .status()
      == 201
    expect shortfalls() == ["Ann 360.00 at A", "Ann 240.00 at A"]
    expect totals_for("{august}&employee_id={bob}").total
      == Figures { owed: 204, paid_on_time: 204 }
  })
}

test "a pay run's correction that's refused changes nothing" {
  with_a_return(() => {
    _ = pay_run("taken", "2026-07-08", [payslip(bob, 0)])
    listed = admin().get("/pay-runs").body
    refusals = [
      pay_run("July", "2026-06-30", [payslip(ann, 1)], corrects: 1),
      pay_run("July", "2026-07-08", [payslip(ann, 1, kind: "tips")], corrects: 1),
      pay_run("July", "2026-07-08", [payslip(9, 1)], corrects: 1),
      admin().post("/pay-runs/1/correction", with_bob_at_b.replace(`"fund_id": 2`, `"fund_id": 3`)),
      pay_run("taken", "2026-07-08", [payslip(ann, 1)], corrects: 1),
    ]
    expect refusals.map(each => each.text_at("code"))
      == ["no_rules", "unknown_kind", "unknown_employee", "unknown_fund", "reference_taken"]

    expect pay_run("July", "2026-07-08", [payslip(ann, 1), payslip(ann, 1)], corrects: 1).status()
      == 400
    expect pay_run("July", "2026-07-08", [payslip(ann, 1)], corrects: 9).status() == 404
    manager = new_account("manager", :manager)
    expect manager.post("/pay-runs/1/correction", with_bob_at_b).status() == 403

    expect admin().get("/pay-runs").body == listed
    expect shortfalls() == ["Ann 360.00 at A", "Bob 36.00 at A"]
  })
}

test "a move that races with a correction is either carried over or refused" {
  with_a_return(() => {
    seen = simulate(only: [], () => tasks.map_index(3, who => match who {
      0 => admin().put("/pay-runs/1/payslips/{bob}/fund", `{"fund_id":2}`)
      1 => pay_run("August", "2026-07-08", [payslip(ann, 3100), payslip(bob, 2000)], corrects: 1)
      else => admin().get("/totals")
    }))

    expect seen[1].status() == 201 and seen[2].json_at("total.owed") is "600.00" | "612.00"
    if seen[0].status() == 204 {
      expect shortfalls() == ["Ann 372.00 at A", "Bob 240.00 at B"]
    } else {
      expect seen[0].text_at("code") == "void"
      expect shortfalls() == ["Ann 372.00 at A", "Bob 36.00 at A"]
    }
  })
}

// ## What a correction leaves alone

// With only three days, records often share one. Two payslips often pass the cap.
type Nth = Int where 7 <= it <= 9
type Thousands = Int where 1 <= it <= 4

fn july(day: Nth) -> Text { "2026-07-0{day}" }

// Ann's payslip may have been moved to fund B, and her payment may have come back.
data DrawnRun { day: Nth, pay: Thousands, is_moved: Bool }
data DrawnReceipt { day: Nth, pays_for: Thousands, names: (Nth, Nth), is_returned: Bool }

fn DrawnReceipt.send(self, reference: Str, for_bob: Aud, corrects: Int? = none) -> Int {
  (from, to) = (july(min(@names.0, @names.1)), july(max(@names.0, @names.1)))
  days = (from[..], to[..])
  lines = [
    line(bob, for_bob, for_pay_days: days),
    line(ann, Aud(120) * @pays_for, for_pay_days: days),
  ]
  receipt(reference, july(@day), lines, corrects: corrects).int_at("id")
}

test "correcting Bob's payslips and lines changes nothing on Ann's statement" (
  runs: [DrawnRun; 3],
  receipts: [DrawnReceipt; 3],
  has_changed_funds: Bool,
) {
  set_time_limit(5m)
  with_a_return(() => {
    for at, run in runs {
      id = pay_run("r{at}", july(run.day), [payslip(ann, Aud(1000) * run.pay), payslip(bob, 1000)])
        .int_at("id")
      if run.is_moved {
        _ = admin().put("/pay-runs/{id}/payslips/{ann}/fund", `{"fund_id":2}`)
      }
    }

    for at, each in receipts {
      id = each.send("r{at}", for_bob: 1)
      if each.is_returned { _ = send_back(id, 2) }
    }

    if has_changed_funds { change_fund(ann, 2) }
    as_ann = new_account("ann", :employee, ann)
    statement = as_ann.get("/statement").body

    // Each is corrected twice, and the later ones first, so that their ids end up in reverse.
    for at in reverse 0..3 {
      var run_id = at + 2, receipt_id = at + 2
      for for_bob in [Aud(2), 3] {
        payslips = [payslip(bob, for_bob), payslip(ann, Aud(1000) * runs[at].pay)]
        run_id = pay_run("r{at}", july(runs[at].day), payslips, corrects: run_id).int_at("id")
        receipt_id = receipts[at].send("r{at}", for_bob, corrects: receipt_id)
      }

      expect as_ann.get("/statement").body == statement
    }
  })
}

test "a correction is whole or not made at all after any failure, and is made once if it's resent" {
  set_time_limit(5m)
  with_a_return(() => {
    is_receipt = each(true, false)
    _ = simulate(() => correct_for_bob(is_receipt))
    kill()
    start([])

    corrected: List<Text> = ["Ann 360.00 at A"]
    was_made = shortfalls() == corrected
    expect was_made or shortfalls() == ["Ann 360.00 at A", "Bob 36.00 at A"]
    expect correct_for_bob(is_receipt).status() == if was_made { 409 } else { 201 }
    expect shortfalls() == corrected
      and totals_for("{august}&employee_id={bob}").overpayments.is_empty()
  })
}

// Either leaves Bob paid in full.
fn correct_for_bob(is_receipt: Bool) -> Reply {
  if is_receipt {
    return receipt("W-2", "2026-07-10", [line(ann, 360), line(bob, 240)], corrects: 1)
  }

  pay_run("July 2", "2026-07-08", [payslip(ann, 3000), payslip(bob, 1700)], corrects: 1)
}
