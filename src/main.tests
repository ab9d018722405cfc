// Tests that span the whole server.
import tasks
import server/access_test { Customer }
import server/scenarios { Reply, anonymous, kill, start }
import server/two_worlds
import ./testing/requests {
  line, new_account, new_employee, pay_run, payslip, receipt, send_all_back, send_back,
}
import ./testing/scene { admin }
import ./testing/starts { ann, bob, with_rules, with_workers }

with scenarios, Keys, keys.KeyChecks = scene.test_keys()

fn with_a_holiday(scene: fn()) {
  with_rules(() => {
    _ = admin().put("/holidays/2027-01-26", "")
    scene()
  })
}

fn set_up_employee(name: Str) -> Customer {
  id = new_employee(name, 1)
  run_id = pay_run(name, "2027-01-06", [payslip(id, 1000)]).int_at("id")
  _ = receipt(name, "2027-01-18", [line(id, 100)])
  employee = new_account(name, :employee, id)
  for path in ["/statement", "/employees/{id}/statement"] { _ = employee.get(path) }
  (manager, clerk) = (new_account("manager", :manager), new_account("clerk", :clerk))
  _ = new_account("second admin", :admin)
  for path in ["/shortfalls", "/late-payments"] { _ = manager.get("{path}?after=2027-01-01.1.1") }
  colleague = new_employee("{name} 2", 1)
  _ = pay_run(name, "2027-01-06", [payslip(id, 1000), payslip(colleague, 500)], corrects: run_id)
  _ = pay_run("{name} 2", "2026-07-08", [payslip(id, 1000, sacrifice: 100, after_tax: 50)])
  mistake = pay_run("{name} 3", "2027-01-06", [payslip(id, 1)]).int_at("id")
  _ = admin().post("/pay-runs/{mistake}/void", `{"reason":"never paid"}`)
  receipt_id = receipt("{name} 2", "2026-07-10", [line(id, 10, :sacrifice)]).int_at("id")
  corrected =
    receipt("{name} 2", "2026-07-10", [line(id, 10, :after_tax)], corrects: receipt_id).int_at("id")
  _ = send_back(corrected, 1, day: "2027-01-20")
  _ = send_all_back(corrected, "2027-01-20")

  Customer {
    people: [employee],
    staff: [admin(), clerk, manager],
    staff_only: [
      "/accounts/*",
      "/pay-runs/*",
      "/receipts/*",
      "/totals",
      "/shortfalls",
      "/late-payments",
      "/employees",
      "/employees/:id",
    ],
    refused: [
      (employee, "POST PUT DELETE /*"),
      (manager, "POST PUT DELETE /*"),
      (manager, "/accounts/*"),
      (clerk, "/accounts/*"),
    ],
  }
}

// This finds each route by itself, including any that are added later.
test "each route keeps employees apart, and each role to its job" {
  set_time_limit(5m)
  access_test.run(with_a_holiday, set_up_employee, [
    :shared("/funds"),
    :shared("/rules/*"),
    :shared("/holidays/*"),
  ])
}

// Ann's records are the same each time. Bob is in her pay run and ahead of her in her receipt, is
// paid past the cap, has records of his own before hers, has money returned, and sends the fund
// some of his own pay.
fn enter_with_bob() -> Reply {
  _ = pay_run("bonus", "2027-01-05", [payslip(bob, 9000, kind: "bonus")])
  _ = receipt("bonus", "2027-01-05", [line(bob, 2000)], fund_id: 2)
  _ = pay_run("january", "2027-01-06", [payslip(bob, 8000), payslip(ann, 1000)])
  id = receipt("january", "2027-01-18", [line(bob, 500), line(ann, 100)]).int_at("id")
  _ = send_back(id, 1, amount: 7, day: "2027-01-20")
  _ = pay_run("july", "2026-07-08", [payslip(bob, 1000, sacrifice: 100, after_tax: 50)])
  _ = receipt("W-1", "2026-07-10", [line(bob, 300, :sacrifice)])
  admin().put("/pay-runs/1/payslips/{bob}/fund", `{"fund_id":2}`)
}

fn enter_without_bob() -> Reply {
  _ = pay_run("january", "2027-01-06", [payslip(ann, 1000)])
  receipt("january", "2027-01-18", [line(ann, 100)])
}

test "no reply to an employee depends on another worker's pay, payments or returns" {
  set_time_limit(5m)
  two_worlds.run(with_a_holiday, worlds => {
    expect (new_employee("ann", 1), new_employee("bob", 1)) == (ann, bob)
    (as_ann, as_bob) = (new_account("ann", :employee, ann), new_account("bob", :employee, bob))
    _ = worlds.secretly_either(
      owner: as_bob,
      outsiders: [as_ann, anonymous()],
      enter_with_bob,
      enter_without_bob,
    )

    expect as_ann.get("/statement").json_at("total.short") == "20.00"
    for query in [
      "fund_id=1", "fund_id=2", "type=sacrifice", "as_of=2027-01-05",
      "from=2027-01-05&to=2027-01-05",
    ] {
      worlds.also_get(["/statement?{query}", "/employees/{bob}/statement?{query}"])
    }
  })
}

test "a report that's made while pay runs arrive has each one whole or not at all" {
  with_workers(() => {
    _ = simulate(only: [], () => tasks.map_index(4, n => {
      if n % 2 == 0 {
        expect pay_run("r{n}", "2027-01-06", [payslip(ann, 6000), payslip(bob, 6000)]).status()
          == 201
      } else {
        expect admin().get("/totals").json_at("total.owed") is "0.00" | "1440.00" | "2400.00"
      }
    }))

    expect admin().get("/totals").json_at("total.owed") == "2400.00"
  })
}

test "a pay run that's sent again after any failure is counted once, and outlasts a kill" {
  set_time_limit(5m)
  with_workers(() => {
    payslips = [payslip(ann, 1000), payslip(bob, 500)]
    _ = simulate(() => pay_run("r1", "2027-01-06", payslips))
    kill()
    start([])
    expect pay_run("r1", "2027-01-06", payslips).status() is 201 | 409
    expect admin().get("/totals").json_at("total.owed") == "180.00"
  })
}
