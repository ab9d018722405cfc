// Who is calling, and which rows they may reach. A statement can only take a table from one of
// these functions, so a handler can't forget whose rows it may see.

import json { Json }
import keys
import sql
import server/auth
import server/db { Tx }
import server/http { SignedIn }
import server/row
import server/tables
import server/verbs
import ./calendar { Day }

// ## Callers

// In order of rank, since the library knows a role by its number. A manager reads everything, a
// clerk also keeps the records, and an admin also hands out accounts.
pub type Role = employee | manager | clerk | admin
pub Role is Json
pub Role is sql.Row

// Each of these admits its role and those above it.
pub type Manager = verbs.HasRole<Text, 1>
pub type Clerk = verbs.HasRole<Text, 2>
pub type Admin = verbs.HasRole<Text, 3>

expect (Int(Role.manager), Int(Role.clerk), Int(Role.admin)) == (1, 2, 3)

// Anyone who is signed in. An employee sees just their own records, and the others see everyone's.
pub check Viewer { pub readonly employee_id: Int? }

pub Viewer is verbs.Caller<Text> {
  checks = ["viewer"]

  fn admit(take by: SignedIn<Text>, _given: (), edit tx: Tx) -> Viewer {
    if by.role >= Int(Role.manager) { return Viewer { employee_id: none } }
    account_id = by.id.to_int() else panic("an employee signs in with an account")
    employee_id = row.required(
      tx.one<Int?>("select employee_id from {Accounts.rows()} where id = {account_id}")
    )
    Viewer { employee_id: some(employee_id else panic("an employee's account names them")) }
  }
}

pub fn as_viewer(_: Manager) -> Viewer { Viewer { employee_id: none } }

data TokenOwner is sql.Row { id: Int, role: Role }

// The first admin's token is a setting. Every other is stored, as its hash.
pub fn sign_in(request: http.SignInRequest, admin_token: keys.Key) -> auth.SignIn<Text> {
  proof = auth.verify_key("ADMIN_TOKEN", request.bearer(), admin_token) catch e {
    return auth.key_unavailable(e)
  }

  if proof is not none {
    return auth.by_proof_lookup(proof, _ => :found("admin", Int(Role.admin)))
  }

  auth.by_hash(request.bearer(), hash => {
    owner = Accounts.whole().find_by_token<TokenOwner>("token_hash", hash) else return :unknown
    :found("{owner.id}", Int(owner.role))
  })
}

// ## Tables

pub type Editable<T> = sql.Writable<T, sql.Everyone>

// Where a pay run or a receipt comes in the order of entry, which a correction doesn't change.
pub const place: Sql = "coalesce(original_id, id)"

pub type Accounts {}

Accounts is tables.Shared {
  name = "account"
  fixed = ["role", "employee_id"]
}

pub fn accounts_to_edit(_: Admin) -> Editable<Accounts> { Accounts.rows() }

pub type Funds {}
Funds is tables.Shared { name = "fund" }

pub fn funds(_: Viewer) -> sql.Rows<Funds> { Funds.rows().read_only() }
pub fn funds_to_edit(_: Clerk) -> Editable<Funds> { Funds.rows() }

pub type Employees {}
Employees is tables.Shared { name = "employee" }

pub fn employees(_: Manager) -> sql.Rows<Employees> { Employees.rows().read_only() }
pub fn employees_to_edit(_: Clerk) -> Editable<Employees> { Employees.rows() }

pub fn employees_seen_by(viewer: Viewer) -> sql.Rows<Employees> {
  rows = Employees.rows().read_only()
  if viewer.employee_id is some(own) { rows.where("id = {own}") } else { rows }
}

pub type RuleSets {}
RuleSets is tables.Shared { name = "rule_set" }

pub fn rule_sets(_: Viewer) -> sql.Rows<RuleSets> { RuleSets.rows().read_only() }
pub fn rule_sets_to_edit(_: Clerk) -> Editable<RuleSets> { RuleSets.rows() }

pub type HolidayRows {}
HolidayRows is tables.Shared { name = "holiday" }

pub fn holidays(_: Viewer) -> sql.Rows<HolidayRows> { HolidayRows.rows().read_only() }
pub fn holidays_to_edit(_: Clerk) -> Editable<HolidayRows> { HolidayRows.rows() }

// A pay run's `kinds` lists the kinds of pay on its payslips.
pub type PayRuns {}

PayRuns is tables.Shared {
  name = "pay_run"
  fixed = ["reference", "paid_on", "kinds", "original_id"]
}

pub fn pay_runs(_: Manager) -> sql.Rows<PayRuns> { PayRuns.rows().read_only() }
pub fn pay_runs_to_edit(_: Clerk) -> Editable<PayRuns> { PayRuns.rows() }

pub data PayDay is sql.Row { id: Int, place: Int, paid_on: Day }

// What anyone may know of the pay runs that aren't void.
pub fn pay_days(_: Viewer) -> sql.Rows<PayDay> {
  "select id, {place} as place, paid_on from {PayRuns.rows()} where void_reason is null"
}

pub type Payslips {}

Payslips is tables.Shared {
  name = "payslip"
  fixed = ["pay_run_id", "employee_id", "earnings", "sacrifice", "after_tax"]
}

pub fn payslips(_: Manager) -> sql.Rows<Payslips> { Payslips.rows().read_only() }
pub fn payslips_to_edit(_: Clerk) -> Editable<Payslips> { Payslips.rows() }

pub fn payslips_seen_by(viewer: Viewer) -> sql.Rows<Payslips> {
  rows = Payslips.rows().read_only()
  if viewer.employee_id is some(own) { rows.where("employee_id = {own}") } else { rows }
}

pub type Receipts {}

Receipts is tables.Shared {
  name = "receipt"
  fixed = ["fund_id", "reference", "received_on", "original_id"]
}

pub fn receipts(_: Manager) -> sql.Rows<Receipts> { Receipts.rows().read_only() }
pub fn receipts_to_edit(_: Clerk) -> Editable<Receipts> { Receipts.rows() }

pub data ReceiptDay is sql.Row { id: Int, place: Int, fund_id: Int, received_on: Day }

// What anyone may know of the receipts that aren't void.
pub fn receipt_days(_: Viewer) -> sql.Rows<ReceiptDay> {
  """
    select id, {place} as place, fund_id, received_on from {Receipts.rows()}
    where void_reason is null
    """
}

pub type ReceiptLines {}

ReceiptLines is tables.Shared {
  name = "receipt_line"
  fixed = ["receipt_id", "line", "employee_id", "type", "amount", "first_pay_day", "last_pay_day"]
}

pub fn receipt_lines(_: Manager) -> sql.Rows<ReceiptLines> { ReceiptLines.rows().read_only() }
pub fn receipt_lines_to_edit(_: Clerk) -> Editable<ReceiptLines> { ReceiptLines.rows() }

pub fn receipt_lines_seen_by(viewer: Viewer) -> sql.Rows<ReceiptLines> {
  rows = ReceiptLines.rows().read_only()
  if viewer.employee_id is some(own) { rows.where("employee_id = {own}") } else { rows }
}
