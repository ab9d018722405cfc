import keys
import server/scenarios { wait }
import ./testing/scene { admin, with_server }

with scenarios, Keys, keys.KeyChecks = scene.test_keys()

test "reports are as of today in the employer's time zone" {
  with_server(settings: ["TIME_ZONE=Australia/Perth"], () => {
    wait(6h)  // It's 11 pm in Perth, and already tomorrow in Sydney.
    expect admin().get("/totals").text_at("as_of") == "2027-03-01"
    wait(1h)
    expect admin().get("/totals").text_at("as_of") == "2027-03-02"
  })
}
