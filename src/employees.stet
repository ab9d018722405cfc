// The employer's workers, and the fund that each has chosen.
import error
import json { Json }
import sql
import server/db { Page, Tx }
import server/http { Created }
import server/verbs { Verbs }
import ./access { Clerk, Manager }
import ./api { Added, Name, Only, Paging }
import ./funds

pub fn add_routes(edit router: http.Router<Text>) {
  router.read("GET /employees", list_employees)
  router.change("POST /employees", add_employee)
  router.change("PUT /employees/:id", change_employee)
}

pub data Employee is Json, sql.Row { id: Int, payroll_number: Text, name: Text, fund_id: Int }

fn list_employees(manager: Manager, _: Only<Paging>, paging: Paging) -> Page<Employee> {
  db.page<Employee>(access.employees(manager), "id", paging.page())
}

data Details is Json { payroll_number: Name, name: Name, fund_id: Int }

fn add_employee(clerk: Clerk, edit tx: Tx, new: Details) -> Created<Added> {
  funds.must_exist(edit tx, clerk, new.fund_id)
  added = tx.execute_one<Added>("""
    insert into {access.employees_to_edit(clerk)} (payroll_number, name, fund_id)
    values ({new.payroll_number}, {new.name}, {new.fund_id})
    on conflict (payroll_number) do nothing returning id
    """)
  Created(added else fail error.conflict("That payroll number is taken.", code: "number_taken"))
}

// A new fund only applies to pay runs that are entered afterward.
fn change_employee(clerk: Clerk, edit tx: Tx, id: Int, new: Details) {
  funds.must_exist(edit tx, clerk, new.fund_id)
  tx.must_change("""
    update {access.employees_to_edit(clerk)}
    set payroll_number = {new.payroll_number}, name = {new.name}, fund_id = {new.fund_id}
    where id = {id}
    """)
}

data Choice is sql.Row { id: Int, fund_id: Int }

// Returns each employee's fund, and fails if one of them doesn't exist.
pub fn funds_of(edit tx: Tx, clerk: Clerk, ids: [Int]) -> Map<Int, Int> {
  choices = tx.all<Choice>(
    "select id, fund_id from {access.employees_to_edit(clerk)} where id = any({ids})"
  )
  chosen = Map.of(choices, choice => (choice.id, choice.fund_id))
  if ids.first_where(id => not chosen.has(id)) is some(id) {
    fail error.new(422, "There's no employee {id}.", code: "unknown_employee")
  }

  chosen
}
