// Pay runs and receipts as their tables hold them, for the modules that write and read them.
import json { AsText, Json }
import sql
import time { Date }
import server/db { Tx }
import ./access { ReceiptLines }
import ./calendar { Day }
import ./money { Amount }
import ./rules { Earning }
import ./types { Type }

pub data PayRun is Json, sql.Row { id: Int, reference: Text, paid_on: Date, void_reason: Text? }

pub data StoredPayslip is sql.Row {
  pay_run_id: Int,
  employee_id: Int,
  fund_id: Int,
  earnings: AsText<List<Earning>>,
  sacrifice: Amount,
  after_tax: Amount,
}

pub data Receipt is Json, sql.Row {
  id: Int,
  fund_id: Int,
  reference: Text,
  received_on: Date,
  void_reason: Text?,
}

// A receipt's lines are numbered from 1.
pub data Line is Json, sql.Row {
  receipt_id: Int,
  line: Int,
  employee_id: Int,
  type: Type,
  amount: Amount,
  first_pay_day: Day?,
  last_pay_day: Day?,
  returned: Amount = 0,
  returned_on: Date? = none,
  return_reason: Text? = none,
}

pub fn read_lines(edit tx: Tx, lines: sql.Rows<ReceiptLines>, id: Int) -> List<Line> {
  tx.all<Line>("select * from {lines} where receipt_id = {id} order by line")
}
