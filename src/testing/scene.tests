// Helpers for the tests that run the real server beside an empty database, on a simulated network
// and clock. Each scene begins on Monday 2027-03-01, at 8 pm in Sydney.
import keys { FakeKeys }
import server/db { Schema }
import server/scenarios { TestClient, as_user }
import server/test_db
import ../database
import ../main
import ./requests { new_employee, new_fund }

const admin_token: Str = "the admin's token for tests"

// The test database accepts any client, so its password is empty.
pub fn test_keys() -> FakeKeys {
  FakeKeys.with_keys([("DATABASE_URL", "".bytes), ("ADMIN_TOKEN", admin_token.bytes)])
}

pub fn with_server(settings: [Str] = [], scene: fn()) {
  test_db.run(main.main, database.Migrations.steps, settings: settings, scene)
}

pub fn with_token(name: Str, token: Str) -> TestClient {
  as_user(name).with_header("authorization", "Bearer {token}")
}

pub fn admin() -> TestClient { with_token("admin", admin_token) }

pub const usual_rules: Str = """
  \{"rate_percent": 12, "eligible_kinds": ["ordinary", "bonus"], "excluded_kinds": ["overtime"],
   "cap": \{"amount": 10000, "per": "financial_year"},
   "deadline": \{"days": 7, "counting": "business_days", "after": "pay_day"}}
  """

// Runs a scene with the usual rules, funds 1 and 2, and two employees who are both in fund 1.
pub fn with_two_workers(scene: fn(Int, Int)) {
  with_server(() => {
    (wattle, _) = (new_fund("Wattle Super"), new_fund("Gum Super"))
    expect admin().put("/rules/2026-07-01", usual_rules).status() == 204
    scene(new_employee("ann", wattle), new_employee("bo", wattle))
  })
}
