import keys
import server/scenarios { anonymous }
import ./testing/requests { new_fund }
import ./testing/scene { admin, with_server }

with scenarios, Keys, keys.KeyChecks = scene.test_keys()

test "a fund needs a name of its own, and a caller who is signed in" {
  with_server(() => {
    _ = new_fund("Wattle Super")
    expect admin().post("/funds", `{"name":"Wattle Super"}`).text_at("code") == "name_taken"
    expect admin().post("/funds", `{"name":" "}`).status() == 400
    expect anonymous().post("/funds", `{"name":"Gum Super"}`).status() == 401
    expect admin().get("/funds").json_at("items") == `[{"id":1,"name":"Wattle Super"}]`
  })
}
