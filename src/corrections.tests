// Tests of fixing a pay run or a receipt that was entered wrongly.
import json { Json }
import keys
import tasks
import server/scenarios { Reply }
import ./figures { Figures }
import ./ledger { Overpayment }
import ./money { Aud }
import ./scene { admin, new_employee, new_fund, pay_run, receipt }

with scenarios, Keys, keys.KeyChecks = scene.test_keys()

const ann = 1
const bob = 2

const monthly_cap: Str = """
  \{"rate_percent": 12, "eligible_kinds": ["ordinary"], "excluded_kinds": [],
   "cap": \{"amount": 5000, "per": "month"},
   "deadline": \{"days": 7, "counting": "calendar_days", "after": "pay_day"}}
  """

const in_full: Str = `{"returned_on":"2026-07-13","reason":"account closed"}`

// Ann and Bob are at fund A. Pay run 1 owes them $360 and $240. Receipt 1 has $360 for Ann, which
// came back, and $204 for Bob.
fn with_july(run_scene: fn()) {
  scene.with_server(() => {
    expect (new_fund("A"), new_fund("B")) == (1, 2)
    expect admin().put("/rules/2026-07-01", monthly_cap).status() == 204
    expect (new_employee("Ann", 1), new_employee("Bob", 1)) == (ann, bob)
    expect pay_run("July", "2026-07-08", [(ann, "3000"), (bob, "2000")]).int_at("id") == 1
    expect receipt("W-1", "2026-07-10", [(ann, "360"), (bob, "204")]).int_at("id") == 1
    expect admin().put("/receipts/1/lines/1/return", in_full).status() == 204
    run_scene()
  })
}

fn shortfalls() -> List<Text> {
  report = admin().get("/shortfalls?as_of=2026-08-01")
  List.filled_by(report.int_at("items.size"), at => {
    (who, fund) = (report.text_at("items.{at}.employee"), report.text_at("items.{at}.fund"))
    "{who} {report.json_at("items.{at}.amount")} at {fund}"
  })
}

// ## Receipts

test "voiding a receipt and entering it again doesn't make a returned payment count as paid" {
  with_july(() => {
    _ = admin().post("/receipts/1/void", `{"reason":"a typo"}`)
    _ = receipt("W-1", "2026-07-10", [(ann, "360"), (bob, "240")])
    expect shortfalls().has("Ann 360.00 at A")
  })
}

test "a receipt that has a return is only voided if the clerk drops its returns" {
  with_july(() => {
    for body in [`{"reason":"a typo"}`, `{"reason":"a typo","drop_returns":false}`] {
      refusal = admin().post("/receipts/1/void", body)
      expect refusal.status() == 409 and refusal.text_at("code") == "has_returns"
      expect refusal.text_at("error").contains("POST /receipts/1/correction")
      expect shortfalls() == ["Ann 360.00 at A", "Bob 36.00 at A"]
    }

    dropping = `{"reason":"never sent","drop_returns":true}`
    expect admin().post("/receipts/1/void", dropping).status() == 204
    expect shortfalls() == ["Ann 360.00 at A", "Bob 240.00 at A"]

    expect admin().post("/receipts/1/void", `{"reason":"again"}`).status() == 204
    expect admin().get("/receipts/1").text_at("receipt.void_reason") == "never sent"
    expect admin().post("/receipts/2/void", dropping).status() == 404
    expect admin().post("/pay-runs/1/void", dropping).status() == 400
  })
}

test "a return that races with voiding its receipt either stops the void or is refused" {
  with_july(() => {
    _ = admin().delete("/receipts/1/lines/1/return")
    statuses = simulate(only: [], () => tasks.map_index(2, who => {
      if who == 0 {
        return admin().post("/receipts/1/void", `{"reason":"a typo"}`).status()
      }

      admin().put("/receipts/1/lines/2/return", in_full).status()
    }))

    expect statuses.sorted() == [204, 409]
  })
}

// These are small, so that a return is often all of its line, or more.
type Dollars = Int where 1 <= it <= 4
type Worker = Int where 1 <= it <= 2

data Redone { for_ann: Dollars, for_bob: Dollars, is_bob_first: Bool, is_at_b: Bool }

type ReceiptStep = send_back(Worker, Dollars?) | undo(Worker) | enter_again(Redone)
type ReceiptSteps = List<ReceiptStep> where it.size <= 10

// What a worker's line is for, and how much of that the fund has sent back.
data Held { worker: Worker, dollars: Int, returned: Int = 0 }

fn Redone.lines(self) -> List<Held> {
  lines: List<Held> = [
    Held { worker: ann, dollars: @for_ann },
    Held { worker: bob, dollars: @for_bob },
  ]
  if @is_bob_first { lines.reversed() } else { lines }
}

// Returns the lines with the returns that the old ones had, whatever the service made of them.
fn Redone.in_place_of(self, before: [Held]) -> List<Held> {
  @lines().map(line => {
    was = before.first_where(each => each.worker == line.worker) else panic("each has a line")
    Held { ..line, returned: if was.returned == was.dollars { line.dollars } else { was.returned } }
  })
}

fn Redone.send(self, reference: Str) -> Reply {
  amounts = @lines().map(line => "{line.dollars}")
  lines = List.filled_by(2, at => (Int(@lines()[at].worker), amounts[at][..]))
  receipt(reference, "2026-07-10", lines, fund_id: if @is_at_b { 2 } else { 1 })
}

// All that's counted as paid or as overpaid for the worker, at any fund.
fn counted_for(worker: Int) -> Aud {
  report = json.decode<Totals>(admin().get("/totals?employee_id={worker}").body)
  report.total.paid_on_time + report.total.paid_late + report.overpayments.sum(each => each.amount)
}

data Totals is Json { total: Figures, overpayments: List<Overpayment> }

test "however a receipt is redone, money that came back isn't counted until its return is undone" (
  first: Redone,
  steps: ReceiptSteps,
) {
  set_time_limit(5m)
  with_july(() => {
    _ = admin().delete("/receipts/1/lines/1/return")
    _ = admin().post("/receipts/1/void", `{"reason":"a fresh start"}`)
    var id = first.send("first").int_at("id"), held = first.lines()
    for number, step in steps {
      match step {
        :send_back(worker, part) => {
          at = held.find_where(line => line.worker == worker) else panic("each has a line")
          held[at].returned = min(part else held[at].dollars, held[at].dollars)
          body = in_full.replace("}", ",\"amount\":{held[at].returned}}")
          expect admin().put("/receipts/{id}/lines/{at + 1}/return", body).status() == 204
        }
        :undo(worker) => {
          at = held.find_where(line => line.worker == worker) else panic("each has a line")
          held[at].returned = 0
          expect admin().delete("/receipts/{id}/lines/{at + 1}/return").status() == 204
        }
        :enter_again(redone) => {
          if admin().post("/receipts/{id}/void", `{"reason":"a typo"}`).status() == 204 {
            id = redone.send("r{number}").int_at("id")
            held = redone.in_place_of(held)
          }
        }
      }

      for line in held {
        expect counted_for(line.worker) == Aud(line.dollars - line.returned)
      }
    }
  })
}
