// What funds have received. Like a pay run, a wrong receipt is voided, and a correction
// enters another in its place.
import error
import format { Flat }
import json { Json }
import server/db { Page, Tx }
import server/http { Created }
import server/verbs { Verbs }
import ./access { Clerk, Manager }
import ./api { Added, Name, Only, Paging }
import ./calendar { Day, Days }
import ./employees
import ./funds
import ./money { Paid }
import ./returns
import ./stored { Line, Receipt }
import ./today
import ./types { Type }
import ./voiding

pub fn add_routes(edit router: http.Router<Text>) {
  router.read("GET /receipts", list_receipts)
  router.change("POST /receipts/:id/void", void_receipt)
  router.with(api.bulk, group => {
    group.change("POST /receipts", add_receipt)
    group.query("GET /receipts/:id", show_receipt)

    // Each line of the largest receipt may have the longest reason for its return.
    group.with(http.Options { memory: 2 << 30 }, roomy => {
      roomy.change("POST /receipts/:id/correction", correct_receipt)
    })
  })
}

data NewLine is Json {
  employee_id: Int,
  type: Type = :employer,
  amount: Paid,
  for_pay_days: Days? = none,
}

type NewLines = List<NewLine> where not it.is_empty(), "can't be empty"
data NewReceipt is Json { fund_id: Int, reference: Name, received_on: Day, lines: NewLines }

fn add_receipt(clerk: Clerk, edit tx: Tx, new: NewReceipt) -> Created<Added> {
  Created(enter(edit tx, clerk, new))
}

data Correction is Json { receipt: Flat<NewReceipt>, reason: Name }

fn correct_receipt(clerk: Clerk, edit tx: Tx, id: Int, new: Correction) -> Created<Added> {
  voiding.void_for_correction<Receipt>(edit tx, clerk, id, new.reason)
  Created(enter(edit tx, clerk, new.receipt.value, in_place_of: id))
}

fn enter(edit tx: Tx, clerk: Clerk, new: NewReceipt, in_place_of: Int? = none) -> Added {
  today.check_has_happened(new.received_on)
  funds.must_exist(edit tx, clerk, new.fund_id)
  _ = employees.funds_of(edit tx, clerk, new.lines.map(line => line.employee_id))

  receipts = access.receipts_to_edit(clerk)
  added = tx.execute_one<Added>("""
    insert into {receipts} (fund_id, reference, received_on, original_id)
    values ({new.fund_id}, {new.reference}, {new.received_on},
      (select {access.place} from {receipts} where id = {in_place_of}))
    on conflict do nothing returning id
    """)
    else fail error.conflict(
      "That fund has a receipt with that reference.",
      code: "reference_taken",
    )

  var lines = List.filled_by(new.lines.size, at => Line {
    receipt_id: added.id,
    line: at + 1,
    employee_id: new.lines[at].employee_id,
    type: new.lines[at].type,
    amount: new.lines[at].amount,
    first_pay_day: new.lines[at].for_pay_days?.from,
    last_pay_day: new.lines[at].for_pay_days?.to,
  })

  table = access.receipt_lines_to_edit(clerk)
  if in_place_of is some(id) {
    before = stored.read_lines(edit tx, table.read_only(), id)
    returns.carry_over(before, edit lines, new.received_on)
  }

  _ = tx.insert_all(table, lines)
  added
}

fn list_receipts(manager: Manager, _: Only<Paging>, paging: Paging) -> Page<Receipt> {
  db.page<Receipt>(access.receipts(manager), "received_on, id", paging.page())
}

data WholeReceipt is Json { receipt: Receipt, lines: List<Line> }

fn show_receipt(manager: Manager, edit tx: Tx, id: Int) -> WholeReceipt {
  receipt = error.found(tx.find<Receipt>(access.receipts(manager), id))
  WholeReceipt { receipt, lines: stored.read_lines(edit tx, access.receipt_lines(manager), id) }
}

data ReceiptVoiding is Json { reason: Name, drop_returns: Bool = false }

fn void_receipt(clerk: Clerk, edit tx: Tx, id: Int, asked: ReceiptVoiding) {
  voiding.void<Receipt>(edit tx, clerk, id, asked.reason, check_first: same => {
    if not asked.drop_returns { returns.check_has_none(edit same, clerk, id) }
  })
}
