import keys
import server/scenarios
import ./testing/replies { refusal_of }
import ./testing/requests { new_employee, new_fund }
import ./testing/scene { admin, with_server }

with scenarios, Keys, keys.KeyChecks = scene.test_keys()

test "an employee needs a fund that exists, and a payroll number of their own" {
  with_server(() => {
    _ = new_employee("ann", new_fund("Wattle Super"))
    twin = admin().post("/employees", `{"payroll_number":"ann","name":"Anne","fund_id":1}`)
    expect twin.text_at("code") == "number_taken"
    lost = admin().post("/employees", `{"payroll_number":"bo","name":"Bo","fund_id":2}`)
    expect refusal_of(lost) == "422 unknown_fund"
    expect admin().get("/employees").int_at("items.size") == 1
  })
}

test "an employee's details can be changed" {
  with_server(() => {
    wattle = new_fund("Wattle Super")
    (ann, bo) = (new_employee("ann", wattle), new_employee("bo", wattle))
    gum = new_fund("Gum Super")
    details = `{"payroll_number":"ann","name":"Ann Lee","fund_id":2}`
    expect admin().put("/employees/{ann}", details).status() == 204
    expect admin().get("/employees").int_at("items.0.fund_id") == gum
    expect admin().put("/employees/{bo}", details).status() == 409
    expect admin().put("/employees/99", details).status() == 404
  })
}
