// What voiding means, for pay runs and receipts alike. A void record stays as it was, and counts in
// no report. A correction voids one record, and enters another in its place.
import error
import sql
import server/db { Tx }
import ./access { Clerk, Editable, PayRuns, Receipts }
import ./api { Name }
import ./stored { PayRun, Receipt }

pub trait Voidable: sql.Row + Owned {
  type Table: sql.Named
  const noun: Literal
  table(clerk: Clerk) -> Editable<Self.Table>
  is_void(self) -> Bool
}

pub PayRun is Voidable {
  noun = "pay run"
  fn table(clerk: Clerk) -> Editable<PayRuns> { access.pay_runs_to_edit(clerk) }
  fn is_void(self) -> Bool { @void_reason is not none }
}

pub Receipt is Voidable {
  noun = "receipt"
  fn table(clerk: Clerk) -> Editable<Receipts> { access.receipts_to_edit(clerk) }
  fn is_void(self) -> Bool { @void_reason is not none }
}

// For a record that's about to be changed. A change to a void one would reach no report.
pub fn find_unless_void<R: Voidable>(edit tx: Tx, clerk: Clerk, id: Int) -> R {
  record = error.found(tx.find<R>(R.table(clerk), id))
  if record.is_void() { fail error.conflict("That {R.noun} is void.", code: "void") }
  record
}

// Call this before entering the new record, since it frees the old one's reference. A refusal of
// the new one undoes it.
pub fn void_for_correction<R: Voidable>(edit tx: Tx, clerk: Clerk, id: Int, reason: Name) {
  _ = find_unless_void<R>(edit tx, clerk, id)
  make_void<R>(edit tx, clerk, id, reason)
}

// Voiding it again keeps the first reason. `check_first` may refuse a record that isn't void yet.
pub fn void<R: Voidable>(
  edit tx: Tx,
  clerk: Clerk,
  id: Int,
  reason: Name,
  check_first: fn(edit Tx) fails error.Error,
) {
  record = error.found(tx.find<R>(R.table(clerk), id))
  if record.is_void() { return check_is_not_corrected<R>(edit tx, clerk, id) }
  check_first(edit tx)
  make_void<R>(edit tx, clerk, id, reason)
}

// A corrected record is void already, but its amounts count for as long as its correction does.
fn check_is_not_corrected<R: Voidable>(edit tx: Tx, clerk: Clerk, id: Int) {
  records = R.table(clerk)
  counted = tx.one<Int>("""
    select id from {records} where void_reason is null
    and {access.place} = (select {access.place} from {records} where id = {id})
    """)
    else return
  fail error.conflict(
    "That was corrected, and {R.noun} {counted} is the one that counts.",
    code: "corrected",
  )
}

fn make_void<R: Voidable>(edit tx: Tx, clerk: Clerk, id: Int, reason: Name) {
  tx.must_change("update {R.table(clerk)} set void_reason = {reason} where id = {id}")
}
