// Tests that span the whole server.
import tasks
import server/access_test { Customer }
import server/scenarios { kill, start }
import ./scene { admin, new_account, new_employee, new_fund, pay_run, receipt, with_two_workers }

with scenarios, Keys, keys.KeyChecks = scene.test_keys()

fn with_rules(run_scene: fn()) {
  scene.with_server(() => {
    _ = new_fund("Wattle Super")
    _ = admin().put("/rules/2026-07-01", scene.usual_rules)
    _ = admin().put("/holidays/2027-01-26", "")
    run_scene()
  })
}

fn set_up_employee(name: Str) -> Customer {
  id = new_employee(name, 1)
  _ = pay_run(name, "2027-01-06", [(id, "1000")])
  _ = receipt(name, "2027-01-18", [(id, "100")])
  employee = new_account(name, :employee, id)
  for path in ["/statement", "/employees/{id}/statement"] { _ = employee.get(path) }
  (manager, clerk) = (new_account("manager", :manager), new_account("clerk", :clerk))
  _ = new_account("second admin", :admin)
  for path in ["/shortfalls", "/late-payments"] { _ = manager.get("{path}?after=2027-01-01.1.1") }

  Customer {
    people: [employee],
    staff: [admin(), clerk, manager],
    staff_only: [
      "/accounts/*",
      "/pay-runs/*",
      "/receipts/*",
      "/totals",
      "/shortfalls",
      "/late-payments",
      "/employees",
      "/employees/:id",
    ],
    refused: [
      (employee, "POST PUT DELETE /*"),
      (manager, "POST PUT DELETE /*"),
      (manager, "/accounts/*"),
      (clerk, "/accounts/*"),
    ],
  }
}

// This finds each route by itself, including any that are added later.
test "each route keeps employees apart, and each role to its job" {
  set_time_limit(5m)
  access_test.run(with_rules, set_up_employee, [
    :shared("/funds"),
    :shared("/rules/*"),
    :shared("/holidays/*"),
  ])
}

test "a report that's made while pay runs arrive has each one whole or not at all" {
  with_two_workers((ann, bo) => {
    _ = simulate(only: [], () => tasks.map_index(4, n => {
      if n % 2 == 0 {
        expect pay_run("r{n}", "2027-01-06", [(ann, "6000"), (bo, "6000")]).status() == 201
      } else {
        expect admin().get("/totals").json_at("total.owed") is "0.00" | "1440.00" | "2400.00"
      }
    }))

    expect admin().get("/totals").json_at("total.owed") == "2400.00"
  })
}

test "a pay run that's sent again after any failure is counted once, and outlasts a kill" {
  set_time_limit(5m)
  with_two_workers((ann, bo) => {
    payslips: List<(Int, Str)> = [(ann, "1000"), (bo, "500")]
    _ = simulate(() => pay_run("r1", "2027-01-06", payslips))
    kill()
    start([])
    expect pay_run("r1", "2027-01-06", payslips).status() is 201 | 409
    expect admin().get("/totals").json_at("total.owed") == "180.00"
  })
}
