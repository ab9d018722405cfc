// Tests of voiding a record that has been corrected.
import keys
import tasks
import server/scenarios { Reply }
import ./returns { balance, july_pay, with_800_owed }
import ./scene { admin }
import ./types { receipt }

with scenarios, Keys, keys.KeyChecks = scene.test_keys()

const ann = 1

fn void(path: Str, id: Int) -> Reply { admin().post("{path}/{id}/void", `{"reason":"never came"}`) }

fn expect_corrected(refusal: Reply, counts: Int) {
  expect refusal.status() == 409 and refusal.text_at("code") == "corrected"
  expect refusal.text_at("error").contains(" {counts} ")
}

test "a corrected receipt is only voided by the id of the one that counts" {
  with_800_owed(() => {
    _ = receipt([(ann, :employer, 300)])
    _ = receipt([(ann, :employer, 330)], corrects: 1)
    expect receipt([(ann, :employer, 360)], corrects: 2).int_at("id") == 3
    listed = admin().get("/receipts").body
    for id in [1, 2] {
      expect_corrected(void("/receipts", id), counts: 3)
      dropping = `{"reason":"never came","drop_returns":true}`
      expect_corrected(admin().post("/receipts/{id}/void", dropping), counts: 3)
    }

    expect balance().0 == 360 and admin().get("/receipts").body == listed
    expect void("/receipts", 3).status() == 204 and balance().0 == 0
    for id in [1, 2, 3] { expect void("/receipts", id).status() == 204 }
    expect admin().get("/receipts/1").text_at("receipt.void_reason") == "a typo"
  })
}

fn owed() -> Text {
  admin().get("/totals?as_of=2026-08-01").json_at("total.owed")
}

test "a corrected pay run is only voided by the id of the one that counts" {
  with_800_owed(() => {
    expect july_pay(corrects: 1).int_at("id") == 2
    expect_corrected(void("/pay-runs", 1), counts: 2)
    expect owed() == "800.00"
    expect void("/pay-runs", 2).status() == 204 and owed() == "0.00"
    expect void("/pay-runs", 1).status() == 204 and void("/pay-runs", 3).status() == 404
    expect admin().get("/pay-runs/1").text_at("pay_run.void_reason") == "a typo"
  })
}

test "of a void and a correction of one record at once, just one is made" {
  with_800_owed(() => {
    _ = receipt([(ann, :employer, 300)])
    is_receipt = each(true, false)
    replies = simulate(only: [], () => tasks.map_index(2, who => {
      if who == 0 {
        return void(if is_receipt { "/receipts" } else { "/pay-runs" }, 1)
      }

      if is_receipt { receipt([(ann, :employer, 360)], corrects: 1) } else { july_pay(corrects: 1) }
    }))

    counts = if is_receipt { balance().0 > 0 } else { owed() != "0.00" }
    if replies[0].status() == 204 {
      expect replies[1].text_at("code") == "void" and not counts
    } else {
      expect_corrected(replies[0], counts: replies[1].int_at("id"))
      expect counts
    }
  })
}
