// An admin adds accounts, and hands out and revokes their tokens.
import error
import json { Json }
import sql
import server/auth
import server/db { Page, Tx }
import server/http { Created }
import server/row
import server/verbs { Verbs }
import ./access { Admin, Role }
import ./api { Added, Name, Only, Paging }

pub fn add_routes(edit router: http.Router<Text>) {
  router.read("GET /accounts", list_accounts)
  router.change("POST /accounts", add_account)

  // A token is never stored, so a retry can't be sent the same one. It gets a new one.
  router.change("POST /accounts/:id/token", replace_token, key: :ignored)
  router.change("DELETE /accounts/:id/token", revoke_token, key: :ignored)
}

data Account is Json, sql.Row {
  id: Int,
  name: Text,
  role: Role,
  employee_id: Int?,
  has_token: Bool,
}

fn list_accounts(admin: Admin, _: Only<Paging>, paging: Paging) -> Page<Account> {
  rows: sql.Rows<Account> = """
    select id, name, role, employee_id, token_hash is not null as has_token
    from {access.accounts_to_edit(admin)}
    """
  db.page<Account>(rows, "id", paging.page())
}

data NewAccount is Json { name: Name, role: Role, employee_id: Int? = none }

fn add_account(admin: Admin, edit tx: Tx, new: NewAccount) -> Created<Added> {
  if (new.role is :employee) != (new.employee_id is not none) {
    fail error.bad_request("An employee's account needs an employee_id, and no other has one.")
  }

  Created(row.required(tx.execute_one<Added>("""
    insert into {access.accounts_to_edit(admin)} (name, role, employee_id)
    values ({new.name}, {new.role}, {new.employee_id}) returning id
    """)))
}

// The account's last token stops working.
fn replace_token(admin: Admin, edit tx: Tx, id: Int) -> http.Response {
  token = auth.new_token()
  tx.must_change(
    "update {access.accounts_to_edit(admin)} set token_hash = {token.hash} where id = {id}"
  )
  http.json_with_token(201, "token", token)
}

fn revoke_token(admin: Admin, edit tx: Tx, id: Int) {
  tx.must_change("update {access.accounts_to_edit(admin)} set token_hash = null where id = {id}")
}
