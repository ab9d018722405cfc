// Tests of voiding a record that has been corrected.
import keys
import tasks
import server/scenarios { Reply }
import ./testing/replies { august, balance, refusal_of, totals_for }
import ./testing/requests { line, pay_run, payslip, receipt }
import ./testing/scene { admin }
import ./testing/starts { ann, july_payslips, with_july }

with scenarios, Keys, keys.KeyChecks = scene.test_keys()

fn send_void(path: Str, id: Int) -> Reply {
  admin().post("{path}/{id}/void", `{"reason":"never came"}`)
}

fn expect_corrected(refusal: Reply, counts: Int) {
  expect refusal_of(refusal) == "409 corrected"
  expect refusal.text_at("error").contains(" {counts} ")
}

test "a corrected receipt is only voided by the id of the one that counts" {
  with_july(() => {
    _ = receipt("W-1", "2026-07-10", [line(ann, 300)])
    _ = receipt("W-1", "2026-07-10", [line(ann, 330)], corrects: 1)
    expect receipt("W-1", "2026-07-10", [line(ann, 360)], corrects: 2).int_at("id") == 3
    listed = admin().get("/receipts").body
    for id in [1, 2] {
      expect_corrected(send_void("/receipts", id), counts: 3)
      dropping = `{"reason":"never came","drop_returns":true}`
      expect_corrected(admin().post("/receipts/{id}/void", dropping), counts: 3)
    }

    expect balance().0 == 360 and admin().get("/receipts").body == listed
    expect send_void("/receipts", 3).status() == 204 and balance().0 == 0
    for id in [1, 2, 3] { expect send_void("/receipts", id).status() == 204 }
    expect admin().get("/receipts/1").text_at("receipt.void_reason") == "a typo"
  })
}

test "a corrected pay run is only voided by the id of the one that counts" {
  with_july(() => {
    expect pay_run("July", "2026-07-08", july_payslips(), corrects: 1).int_at("id") == 2
    expect_corrected(send_void("/pay-runs", 1), counts: 2)
    expect totals_for(august).total.owed == 800
    expect send_void("/pay-runs", 2).status() == 204 and totals_for(august).total.owed == 0
    expect send_void("/pay-runs", 1).status() == 204 and send_void("/pay-runs", 3).status() == 404
    expect admin().get("/pay-runs/1").text_at("pay_run.void_reason") == "a typo"
  })
}

test "a refusal says which kind of record is void, or was corrected" {
  with_july(() => {
    (path, noun) = each(("/pay-runs", "pay run"), ("/receipts", "receipt"))
    _ = receipt("W-1", "2026-07-10", [line(ann, 300)])
    expect send(path, "right", corrects: 1).int_at("id") == 2
    expect send(path, "again", corrects: 1).text_at("error") == "That {noun} is void."
    expect send_void(path, 1).text_at("error")
      == "That was corrected, and {noun} 2 is the one that counts."
  })
}

test "of a void and a correction of one record at once, just one is made" {
  with_july(() => {
    _ = receipt("W-1", "2026-07-10", [line(ann, 300)])
    is_receipt = each(true, false)
    replies = simulate(only: [], () => tasks.map_index(2, who => {
      if who == 0 {
        return send_void(if is_receipt { "/receipts" } else { "/pay-runs" }, 1)
      }

      if is_receipt {
        receipt("W-1", "2026-07-10", [line(ann, 360)], corrects: 1)
      } else {
        pay_run("July", "2026-07-08", july_payslips(), corrects: 1)
      }
    }))

    counts = if is_receipt { balance().0 > 0 } else { totals_for(august).total.owed != 0 }
    if replies[0].status() == 204 {
      expect replies[1].text_at("code") == "void" and not counts
    } else {
      expect_corrected(replies[0], counts: replies[1].int_at("id"))
      expect counts
    }
  })
}

// Each step names one of the records so far, void or not.
type Nth = Int where 0 <= it <= 5
type Step = enter | correct(Nth) | void(Nth)

fn send(path: Str, reference: Str, corrects: Int? = none) -> Reply {
  if path == "/receipts" {
    return receipt(reference, "2026-07-10", [line(ann, 1)], corrects: corrects)
  }

  pay_run(reference, "2026-07-08", [payslip(ann, 1)], corrects)
}

fn counts(path: Str, id: Int) -> Bool { not admin().get("{path}/{id}").contains("void_reason") }

// `first` is the id of the record that it corrects, however many came between, or else its own.
data Entered { id: Int, first: Int }

test "once a void gets 204, neither that record nor any correction of it counts" (
  is_receipt: Bool,
  steps: [Step; 10],
) {
  set_time_limit(5m)
  with_july(() => {
    path = if is_receipt { "/receipts" } else { "/pay-runs" }
    first = send(path, "first").int_at("id")
    var records: List<Entered> = [Entered { id: first, first }]
    for number, step in steps {
      match step {
        :enter => {
          id = send(path, "r{number}").int_at("id")
          records.push(Entered { id, first: id })
        }
        :correct(at) => {
          was = records[at % records.size]
          reply = send(path, "r{number}", corrects: was.id)
          if reply.status() == 201 { records.push(Entered { ..was, id: reply.int_at("id") }) }
        }
        :void(at) => {
          named = records[at % records.size]
          before = records.filter(each => counts(path, each.id))
          reply = send_void(path, named.id)
          after = records.filter(each => counts(path, each.id))
          if reply.status() == 204 {
            expect after == before.filter(each => each.first != named.first)
          } else {
            live = after.first_where(each => each.first == named.first) else panic("one counts")
            expect after == before and live != named
            expect_corrected(reply, counts: live.id)
          }
        }
      }
    }
  })
}
