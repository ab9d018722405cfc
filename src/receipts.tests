import keys
import tasks
import server/scenarios { wait }
import ./testing/requests { line, receipt }
import ./testing/scene { admin }
import ./testing/starts { ann, bob, with_workers }

with scenarios, Keys, keys.KeyChecks = scene.test_keys()

test "a receipt with a mistake is refused whole" {
  with_workers(() => {
    expect receipt("a", "2027-01-07", [line(ann, 1)], fund_id: 3).text_at("code") == "unknown_fund"
    expect receipt("a", "2027-01-07", [line(ann, 1), line(9, 1)]).text_at("code")
      == "unknown_employee"
    expect receipt("a", "2027-01-07", [line(ann, 1), line(bob, 0)]).status() == 400
    expect receipt("a", "2027-01-07", []).status() == 400
    backward = ("2027-01-06", "2027-01-05")
    expect receipt("a", "2027-01-07", [line(ann, 1, for_pay_days: backward)]).status() == 400
    expect admin().get("/receipts").int_at("items.size") == 0
  })
}

test "money can't arrive tomorrow, which begins at midnight in Sydney" {
  with_workers(() => {
    expect receipt("a", "2027-03-02", [line(ann, 1)]).text_at("code") == "future_day"
    wait(4h)
    expect receipt("a", "2027-03-02", [line(ann, 1)]).status() == 201
  })
}

test "a fund's reference is used once, even by two clerks at once, until its receipt is voided" {
  with_workers(() => {
    replies = tasks.map_index(2, _ => receipt("a", "2027-01-07", [line(ann, 1)]).status())
    expect replies.sorted() == [201, 409]
    id = admin().get("/receipts").int_at("items.0.id")
    expect receipt("a", "2027-01-07", [line(ann, 1)], fund_id: 2).status() == 201
    expect admin().post("/receipts/{id}/void", `{"reason":"wrong day"}`).status() == 204
    expect receipt("a", "2027-01-08", [line(ann, 1)]).status() == 201

    bounced = `{"returned_on":"2027-01-09","reason":"bounced"}`
    expect admin().put("/receipts/{id}/return", bounced).text_at("code") == "void"
  })
}

test "a retry enters one receipt, even if a reply is lost" {
  with_workers(() => {
    clerk = admin().with_header("idempotency-key", "k")
    body = `{"fund_id":1,"reference":"a","received_on":"2027-01-07","lines":[{"employee_id":1,"amount":5}]}`
    _ = simulate(only: [:lost_reply], () => clerk.post("/receipts", body))
    id = clerk.post("/receipts", body).int_at("id")
    expect admin().get("/receipts").int_at("items.size") == 1
    expect admin().get("/receipts/{id}").int_at("lines.size") == 1
  })
}
