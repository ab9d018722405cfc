import keys
import sql
import server/scenarios
import server/test_db
import ./main
import ./testing/requests { line, pay_run, payslip, receipt }
import ./testing/scene { admin }
import ./testing/starts { ann, with_workers }

with scenarios, Keys, keys.KeyChecks = scene.test_keys()

// Returns "saved", or why it wasn't.
fn write_directly(statement: sql.Statement) -> Text {
  with db.Pool = db.new_pool(), db.Db = test_db.of_scene() {
    _ = db.execute(statement) catch e { return "{e.detail()}" }
    "saved"
  }
}

test "the database keeps pay covered by the rules, whoever writes to it" {
  with_workers(() => {
    _ = pay_run("r1", "2027-01-06", [payslip(ann, 1000, kind: "bonus")])
    refusals = [
      write_directly("delete from rule_set"),
      write_directly("update rule_set set starts_on = '2027-01-07'"),
      write_directly("update rule_set set eligible_kinds = array['ordinary']"),
      write_directly("update pay_run set paid_on = '2026-06-30'"),
      write_directly(
        "insert into pay_run (reference, paid_on, kinds) values ('r2', '2027-01-06', array['tips'])"
      ),
    ]
    for refusal in refusals { expect refusal.contains("pay_is_covered") }

    expect write_directly("update rule_set set starts_on = '2027-01-06'") == "saved"
    expect admin().get("/totals").json_at("total.owed") == "120.00"
  })
}

test "the database refuses a repeated reference, and a return of more than was paid" {
  with_workers(() => {
    for reference in ["a", "b"] {
      _ = pay_run(reference, "2027-01-06", [payslip(ann, 1000)])
      _ = receipt(reference, "2027-01-07", [line(ann, 120)])
    }

    expect write_directly("update pay_run set reference = 'a'").contains("pay_run_entered_once")
    expect write_directly("update receipt set reference = 'a'").contains("receipt_entered_once")
    expect write_directly("update receipt_line set returned = 120.01, returned_on = '2027-01-08'")
      .contains("receipt_line_check")
    expect write_directly("update receipt_line set returned = 120, returned_on = '2027-01-08'")
      == "saved"
  })
}

test "the database refuses a change to a void pay run's payslips or a void receipt's lines" {
  with_workers(() => {
    for reference in ["a", "b"] {
      _ = pay_run(reference, "2027-01-06", [payslip(ann, 1000)])
      _ = receipt(reference, "2027-01-07", [line(ann, 120)])
    }

    for path in ["/pay-runs/1/void", "/receipts/1/void"] {
      _ = admin().post(path, `{"reason":"a mistake"}`)
    }

    expect write_directly("update payslip set fund_id = 2").contains("void_payslip_is_final")
    expect write_directly("update receipt_line set amount = 1").contains("void_line_is_final")
    expect write_directly("update payslip set fund_id = 2 where pay_run_id = 2") == "saved"
    expect write_directly("update receipt_line set amount = 1 where receipt_id = 2") == "saved"
  })
}

test "the database never counts a record beside its correction" {
  with_workers(() => {
    _ = receipt("a", "2027-01-07", [line(ann, 120)])
    _ = receipt("b", "2027-01-07", [line(ann, 120)], corrects: 1)
    expect write_directly("update receipt set void_reason = null").contains("receipt_counted_once")

    _ = pay_run("a", "2027-01-06", [payslip(ann, 1000)])
    _ = pay_run("b", "2027-01-06", [payslip(ann, 1000)], corrects: 1)
    expect write_directly("update pay_run set void_reason = null").contains("pay_run_counted_once")
  })
}

const saved_before_types: Sql = """
  insert into fund (name) values ('A');
  insert into employee (payroll_number, name, fund_id) values ('1', 'Ann', 1);
  insert into rule_set values
    ('2026-07-01', 12, array['ordinary'], array['overtime'], null, null, 7, 'calendar_days', 'pay_day', false);
  insert into pay_run (reference, paid_on, kinds) values ('July', '2026-07-08', array['ordinary']);
  insert into payslip values (1, 1, 1, '[\{"kind": "ordinary", "amount": 3000}]');
  insert into receipt (fund_id, reference, received_on) values (1, 'W-1', '2026-07-10');
  insert into receipt_line (receipt_id, line, employee_id, amount, returned) values (1, 1, 1, 560, 0)
  """

test "what was saved before there were types is the employer's, and keeps its figures" {
  test_db.run(main.main, Migrations.steps[..13], inserts: [saved_before_types], () => {
    statement = admin().get("/employees/1/statement")
    expect statement.int_at("payslips.size") == 1
    expect statement.json_at("total.paid_on_time") == "360.00"
    expect statement.json_at("overpayments.0.amount") == "200.00"
    for list in ["payslips", "received", "overpayments"] {
      expect statement.text_at("{list}.0.type") == "employer"
    }
  })
}
