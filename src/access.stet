// Who is calling, and which rows they may reach. A statement can only take a table from one of
// these functions, so a handler can't forget whose rows it may see.

import keys
import sql
import server/auth
import server/http { SignedIn }
import server/tables

// ## Callers

// The admin's token is a setting.
pub fn sign_in(request: http.SignInRequest, admin_token: keys.Key) -> auth.SignIn<Text> {
  proof = auth.verify_key("ADMIN_TOKEN", request.bearer(), admin_token) catch e {
    return auth.key_unavailable(e)
  }

  auth.by_proof_lookup(proof, _ => :found("admin", 0))
}

// ## Tables

pub type Funds {}
Funds is tables.Shared { name = "fund" }

pub fn funds(_: SignedIn<Text>) -> sql.Rows<Funds> { Funds.rows().read_only() }
pub fn funds_to_edit(_: SignedIn<Text>) -> sql.Writable<Funds, sql.Everyone> { Funds.rows() }

pub type Employees {}
Employees is tables.Shared { name = "employee" }

pub fn employees(_: SignedIn<Text>) -> sql.Rows<Employees> { Employees.rows().read_only() }

pub fn employees_to_edit(_: SignedIn<Text>) -> sql.Writable<Employees, sql.Everyone> {
  Employees.rows()
}
