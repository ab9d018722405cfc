// Reads the records that a viewer may see, and turns them into workers' ledgers.
import json { Json }
import sql
import time { Date }
import server/db { Tx }
import ./access { PayDay, Viewer }
import ./calendar { Day, Days, Holidays }
import ./ledger { Contribution, DueDates, Ledger, Payslip, Pot }
import ./money { Amount }
import ./obligation { Pay }
import ./rulebook
import ./rules { Rules }
import ./settlement { Payment }
import ./stored { StoredPayslip }
import ./types { Type }

// What's the same for every payslip in a pay run.
pub data Terms { place: Int, paid_on: Date, due_on: DueDates, rules: Frozen<Rules> }

// The terms of each pay run that isn't void, by its id.
pub type Books { terms: Map<Int, Terms> }

pub fn open(edit tx: Tx, viewer: Viewer) -> Books {
  all_rules = rulebook.read_rules(edit tx, access.rule_sets(viewer))
  days_off = rulebook.read_holidays(edit tx, access.holidays(viewer))
  holidays = Set.of(days_off.map(day => Int(day.day_number())))
  pay_days = tx.all<PayDay>("select id, place, paid_on from {access.pay_days(viewer)} run")

  Books {
    terms: Map.of(pay_days, run => {
      dated = rules.in_force(all_rules, run.paid_on) else panic("every pay run has rules")
      due_on = due_dates(dated.rules, run.paid_on, holidays)
      (run.id, Terms { place: run.place, paid_on: run.paid_on, due_on, rules: dated.rules })
    }),
  }
}

fn due_dates(rules: Rules, pay_day: Day, holidays: Holidays) -> DueDates {
  DueDates {
    employer: rules.deadline_for(:employer).due_on(pay_day, holidays),
    sacrifice: rules.deadline_for(:sacrifice).due_on(pay_day, holidays),
    after_tax: rules.deadline_for(:after_tax).due_on(pay_day, holidays),
  }
}

pub data Received is Json, sql.Row {
  receipt_id: Int,
  line: Int,
  employee_id: Int,
  fund_id: Int,
  received_on: Date,
  type: Type,
  amount: Amount,
  first_pay_day: Day?,
  last_pay_day: Day?,
  returned: Amount,
  returned_on: Date?,
}

// All of one worker's records that aren't void.
pub data Records { payslips: List<StoredPayslip> = [], received: List<Received> = [] }

// Returns the records of each of these employees.
pub fn read_records(edit tx: Tx, viewer: Viewer, ids: [Int]) -> Map<Int, Records> {
  var records = Map.of(ids, id => (id, Records {}))
  payslips = tx.all<StoredPayslip>("""
    select employee_id, pay_run_id, fund_id, earnings, sacrifice, after_tax
    from {access.payslips_seen_by(viewer)} join {access.pay_days(viewer)} run on run.id = pay_run_id
    where employee_id = any({ids}) order by paid_on, place
    """)
  for payslip in take payslips { records[payslip.employee_id].payslips.push(payslip) }

  received = tx.all<Received>("""
    select receipt_id, line, employee_id, fund_id, received_on, type, amount,
      first_pay_day, last_pay_day, returned, returned_on
    from {access.receipt_lines_seen_by(viewer)}
    join {access.receipt_days(viewer)} receipt on receipt.id = receipt_id
    where employee_id = any({ids}) order by received_on, place, line
    """)
  for line in take received { records[line.employee_id].received.push(line) }

  records
}

pub fn Books.ledger_of(self, employee_id: Int, records: Records, as_of: Date) -> Ledger {
  // The ledger accounts for each stored payment that had arrived, less all that was ever returned.
  claim every pot: Pot {
    ledger.paid_at(result.rows, pot) + ledger.overpaid_at(result.overpayments, pot)
      == records.received.sum(each => {
        is_own =
          each.employee_id == employee_id and each.fund_id == pot.fund_id and each.type == pot.type
        if is_own and each.received_on <= as_of {
          each.amount.units - each.returned.units
        } else {
          0
        }
      })
  }

  payslips = records.payslips.map(payslip => @payslip(payslip))
  contributions = records.received.map(each => each.contribution())
  prove every at in 0..contributions.size {
    (made, each) = (contributions[at], records.received[at])
    made.employee_id == each.employee_id
      and made.pot == Pot { fund_id: each.fund_id, type: each.type }
      and made.payment.received_on == each.received_on
      and made.payment.amount == each.amount
      and made.payment.returned == each.returned
  }

  ledger.of_worker(employee_id, payslips, contributions, as_of)
}

fn Books.payslip(self, payslip: StoredPayslip) -> Payslip {
  terms = @terms[payslip.pay_run_id]
  pay = Pay {
    paid_on: terms.paid_on,
    eligible: terms.rules.eligible_part(payslip.earnings.value),
    rate: terms.rules.rate_percent,
    cap: terms.rules.cap,
  }

  Payslip {
    pay_run_id: payslip.pay_run_id,
    place: terms.place,
    fund_id: payslip.fund_id,
    due_on: terms.due_on,
    pay,
    sacrifice: payslip.sacrifice,
    after_tax: payslip.after_tax,
  }
}

fn Received.contribution(self) -> Contribution {
  for_pay_days = @first_pay_day.map(from => {
    Days { from, to: @last_pay_day else panic("pay days have both ends") }
  })

  payment = Payment {
    received_on: @received_on,
    amount: @amount,
    returned: @returned,
    for_pay_days,
  }

  pot = Pot { fund_id: @fund_id, type: @type }
  Contribution { employee_id: @employee_id, pot, payment }
}
