import keys
import sql
import server/scenarios
import server/test_db
import ./scene { admin, pay_run, receipt, with_two_workers }

with scenarios, Keys, keys.KeyChecks = scene.test_keys()

// Returns "saved", or why it wasn't.
fn write_directly(statement: sql.Statement) -> Text {
  with db.Pool = db.new_pool(), db.Db = test_db.of_scene() {
    _ = db.execute(statement) catch e { return "{e.detail()}" }
    "saved"
  }
}

test "the database keeps pay covered by the rules, whoever writes to it" {
  with_two_workers((ann, _) => {
    _ = pay_run("r1", "2027-01-06", [(ann, "1000")], kind: "bonus")
    refusals = [
      write_directly("delete from rule_set"),
      write_directly("update rule_set set starts_on = '2027-01-07'"),
      write_directly("update rule_set set eligible_kinds = array['ordinary']"),
      write_directly("update pay_run set paid_on = '2026-06-30'"),
      write_directly(
        "insert into pay_run (reference, paid_on, kinds) values ('r2', '2027-01-06', array['tips'])"
      ),
    ]
    for refusal in refusals { expect refusal.contains("pay_is_covered") }

    expect write_directly("update rule_set set starts_on = '2027-01-06'") == "saved"
    expect admin().get("/totals").json_at("total.owed") == "120.00"
  })
}

test "the database refuses a repeated reference, and a return of more than was paid" {
  with_two_workers((ann, _) => {
    for reference in ["a", "b"] {
      _ = pay_run(reference, "2027-01-06", [(ann, "1000")])
      _ = receipt(reference, "2027-01-07", [(ann, "120")])
    }

    expect write_directly("update pay_run set reference = 'a'").contains("pay_run_entered_once")
    expect write_directly("update receipt set reference = 'a'").contains("receipt_entered_once")
    expect write_directly("update receipt_line set returned = 120.01, returned_on = '2027-01-08'")
      .contains("receipt_line_check")
    expect write_directly("update receipt_line set returned = 120, returned_on = '2027-01-08'")
      == "saved"
  })
}

test "the database refuses a change to a void pay run's payslips or a void receipt's lines" {
  with_two_workers((ann, _) => {
    for reference in ["a", "b"] {
      _ = pay_run(reference, "2027-01-06", [(ann, "1000")])
      _ = receipt(reference, "2027-01-07", [(ann, "120")])
    }

    for path in ["/pay-runs/1/void", "/receipts/1/void"] {
      _ = admin().post(path, `{"reason":"a mistake"}`)
    }

    expect write_directly("update payslip set fund_id = 2").contains("void_payslip_is_final")
    expect write_directly("update receipt_line set amount = 1").contains("void_line_is_final")
    expect write_directly("update payslip set fund_id = 2 where pay_run_id = 2") == "saved"
    expect write_directly("update receipt_line set amount = 1 where receipt_id = 2") == "saved"
  })
}

test "the database never counts a record beside its correction" {
  with_two_workers((ann, _) => {
    _ = receipt("a", "2027-01-07", [(ann, "120")])
    _ = receipt("b", "2027-01-07", [(ann, "120")], corrects: 1)
    expect write_directly("update receipt set void_reason = null").contains("receipt_counted_once")

    _ = pay_run("a", "2027-01-06", [(ann, "1000")])
    _ = pay_run("b", "2027-01-06", [(ann, "1000")], corrects: 1)
    expect write_directly("update pay_run set void_reason = null").contains("pay_run_counted_once")
  })
}
