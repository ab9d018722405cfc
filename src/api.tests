import keys
import server/scenarios
import ./corrections { with_july }
import ./scene { admin }

with scenarios, Keys, keys.KeyChecks = scene.test_keys()

test "a misspelled query name is refused, and the right ones still work" {
  with_july(() => {
    for (path, name) in [
      ("/shortfalls?asof=2026-07-09", "asof"),
      ("/totals?fund=2", "fund"),
      ("/employees?limt=1", "limt"),
    ] {
      refusal = admin().get(path)
      expect refusal.status() == 400 and refusal.text_at("field") == name
    }

    path = "/shortfalls?as_of=2026-08-01&fund_id=1&limit=1"
    first = admin().get(path)
    expect first.int_at("count") == 2 and first.json_at("amount") == "396.00"
    expect admin().get("{path}&after={first.text_at("next")}").text_at("items.0.employee") == "Bob"
  })
}
