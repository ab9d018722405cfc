import keys
import server/scenarios
import ./testing/requests { new_account, new_employee, new_fund }
import ./testing/scene { admin, with_server }

with scenarios, Keys, keys.KeyChecks = scene.test_keys()

test "each role can do its own job and no more" {
  with_server(() => {
    ann = new_account("ann", :employee, new_employee("ann", new_fund("Wattle Super")))
    (manager, clerk) = (new_account("mia", :manager), new_account("cal", :clerk))
    people = [ann, manager, clerk]
    expect people.map(who => who.get("/employees").status()) == [403, 200, 200]
    expect people.map(who => who.post("/funds", `{"name":"Gum"}`).status()) == [403, 403, 201]
    expect people.map(who => who.post("/accounts/1/token", "").status()) == [403, 403, 403]
  })
}

test "a token ends when it's replaced or revoked" {
  with_server(() => {
    (first, other) = (new_account("mia", :manager), new_account("cal", :clerk))
    second = scene.with_token("mia", admin().post("/accounts/1/token", "").text_at("token"))
    expect first.get("/funds").status() == 401 and second.get("/funds").status() == 200
    expect admin().delete("/accounts/1/token").status() == 204
    expect second.get("/funds").status() == 401 and other.get("/funds").status() == 200
    expect admin().get("/accounts").json_at("items.0.has_token") == "false"
  })
}

test "only an employee's account names an employee, who has to exist" {
  with_server(() => {
    _ = new_employee("ann", new_fund("Wattle Super"))
    bodies = [
      `{"name":"a","role":"employee"}`,
      `{"name":"a","role":"clerk","employee_id":1}`,
      `{"name":"a","role":"employee","employee_id":2}`,
    ]
    expect bodies.map(body => admin().post("/accounts", body).status()) == [400, 400, 409]
  })
}
