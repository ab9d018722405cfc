import keys
import server/scenarios
import ./testing/replies { august }
import ./testing/requests { new_account }
import ./testing/scene { admin }
import ./testing/starts { ann, with_a_return }

with scenarios, Keys, keys.KeyChecks = scene.test_keys()

test "a misspelled query name is refused, and the right ones still work" {
  with_a_return(() => {
    for (path, name) in [
      ("/shortfalls?asof=2026-07-09", "asof"),
      ("/totals?fund=2", "fund"),
      ("/employees?limt=1", "limt"),
    ] {
      refusal = admin().get(path)
      expect refusal.status() == 400 and refusal.text_at("field") == name
    }

    path = "/shortfalls?{august}&fund_id=1&limit=1"
    first = admin().get(path)
    expect first.int_at("count") == 2 and first.json_at("amount") == "396.00"
    expect admin().get("{path}&after={first.text_at("next")}").text_at("items.0.employee") == "Bob"
  })
}

// Each report and list, with the names that README.md gives it.
const names_taken: List<(Str, Str)> = [
  ("/statement", "as_of from to fund_id type"),
  ("/employees/1/statement", "as_of from to fund_id type"),
  ("/totals", "as_of from to fund_id type employee_id period"),
  ("/shortfalls", "as_of from to fund_id type employee_id limit after"),
  ("/late-payments", "as_of from to fund_id type employee_id limit after"),
  ("/funds", "limit after"),
  ("/employees", "limit after"),
  ("/pay-runs", "limit after"),
  ("/receipts", "limit after"),
  ("/accounts", "limit after"),
  ("/rules", ""),
  ("/holidays", ""),
]

const good_values: List<(Str, Str)> = [
  ("as_of", "2026-08-01"),
  ("from", "2026-07-01"),
  ("to", "2026-07-31"),
  ("fund_id", "1"),
  ("type", "sacrifice"),
  ("employee_id", "1"),
  ("period", "month"),
  ("limit", "1"),
  ("after", ""),
]

type Word = Text where 1 <= it.size <= 30

test "every report and list takes its own query names, and refuses any other" (drawn: Word) {
  set_time_limit(5m)
  with_a_return(() => {
    as_ann = new_account("ann", :employee, ann)
    for (path, names) in names_taken {
      caller = if path == "/statement" { as_ann } else { admin() }
      for (name, value) in good_values + [(drawn[..], "")] {
        reply = caller.get("{path}?{name.percent_encode()}={value}")
        if names.words().has(name) {
          expect reply.status() == 200
        } else {
          expect reply.status() == 400 and reply.text_at("field") == name
        }
      }
    }
  })
}
