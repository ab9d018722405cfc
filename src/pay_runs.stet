// Pay runs and their payslips. A pay run's amounts never change. A wrong one is voided, which keeps
// it on record, and a correction enters another in its place.
import error
import format { Flat }
import json { AsText, Json }
import sql
import server/db { Page, Tx }
import server/http { Created }
import server/verbs { Verbs }
import ./access { Clerk, Manager }
import ./api { Added, Name, Only, Paging }
import ./calendar { Day }
import ./employees
import ./funds
import ./money { Amount, Aud }
import ./rulebook
import ./rules { Earning }
import ./stored { PayRun, StoredPayslip }
import ./voiding

pub fn add_routes(edit router: http.Router<Text>) {
  router.read("GET /pay-runs", list_pay_runs)
  router.change("POST /pay-runs/:id/void", void_pay_run)
  router.change("PUT /pay-runs/:id/payslips/:employee_id/fund", move_payslip)
  router.with(api.bulk, group => {
    group.change("POST /pay-runs", add_pay_run)
    group.change("POST /pay-runs/:id/correction", correct_pay_run)
    group.query("GET /pay-runs/:id", show_pay_run)
  })
}

// ## Entering and correcting

type Earnings = List<Earning> where 1 <= it.size <= 100

data NewPayslip is Json {
  employee_id: Int,
  fund_id: Int? = none,
  earnings: Earnings,
  sacrifice: Amount = 0,
  after_tax: Amount = 0,
}

type NewPayslips = List<NewPayslip> where not it.is_empty(), "can't be empty"
data NewPayRun is Json { reference: Name, paid_on: Day, payslips: NewPayslips }

fn add_pay_run(clerk: Clerk, edit tx: Tx, new: NewPayRun) -> Created<Added> {
  Created(enter(edit tx, clerk, new))
}

data Correction is Json { pay_run: Flat<NewPayRun>, reason: Name }

fn correct_pay_run(clerk: Clerk, edit tx: Tx, id: Int, new: Correction) -> Created<Added> {
  voiding.void_for_correction<PayRun>(edit tx, clerk, id, new.reason)
  Created(enter(edit tx, clerk, new.pay_run.value, in_place_of: id))
}

// Each step may refuse the pay run, so their order decides which of several mistakes is reported.
fn enter(edit tx: Tx, clerk: Clerk, new: NewPayRun, in_place_of: Int? = none) -> Added {
  check_kinds(edit tx, clerk, new)
  check_one_per_employee(new.payslips)
  check_within_earnings(new.payslips)
  fund_ids = choose_funds(edit tx, clerk, new.payslips, in_place_of)
  save(edit tx, clerk, new, fund_ids, in_place_of)
}

fn check_kinds(edit tx: Tx, clerk: Clerk, new: NewPayRun) {
  all = rulebook.read_rules(edit tx, access.rule_sets_to_edit(clerk).read_only())
  dated = rules.in_force(all, new.paid_on)
    else fail error.new(422, "No rules are in force on that pay day.", code: "no_rules")

  for at, payslip in new.payslips {
    if payslip.earnings.find_where(earning => not dated.rules.knows(earning.kind)) is some(nth) {
      refusal = error.new(422, "The rules don't list that kind of pay.", code: "unknown_kind")
      fail error.with_field(refusal, "payslips[{at}].earnings[{nth}].kind")
    }
  }
}

fn check_one_per_employee(payslips: [NewPayslip]) {
  if Set.of(payslips.map(payslip => payslip.employee_id)).size < payslips.size {
    fail error.bad_request("An employee can only have one payslip in a pay run.")
  }
}

fn check_within_earnings(payslips: [NewPayslip]) {
  if payslips.find_where(payslip => payslip.takes_more_than_earned()) is some(at) {
    refusal = error.new(422, "That takes out more than was earned.", code: "more_than_earned")
    fail error.with_field(refusal, "payslips[{at}]")
  }
}

// Earnings are entered before the worker's own contributions are taken out of them.
fn NewPayslip.takes_more_than_earned(self) -> Bool {
  Aud(@sacrifice) + @after_tax > @earnings.sum(earning => Aud(earning.amount))
}

// Returns the fund for each employee's payslip. It's the one that the payslip names, or else the
// one in the pay run that this corrects, or else their present one. An unknown employee is refused
// before an unknown fund.
fn choose_funds(
  edit tx: Tx,
  clerk: Clerk,
  payslips: [NewPayslip],
  in_place_of: Int?,
) -> Map<Int, Int> {
  var chosen = employees.funds_of(edit tx, clerk, payslips.map(payslip => payslip.employee_id))
  for fund_id in Set.of(payslips.filter_map(payslip => payslip.fund_id)) {
    funds.must_exist(edit tx, clerk, fund_id)
  }

  if in_place_of is some(id) {
    for kept in payslip_funds(edit tx, clerk, id) { chosen[kept.employee_id] = kept.fund_id }
  }

  for payslip in payslips {
    if payslip.fund_id is some(named) { chosen[payslip.employee_id] = named }
  }

  chosen
}

data PayslipFund is sql.Row { employee_id: Int, fund_id: Int }

fn payslip_funds(edit tx: Tx, clerk: Clerk, id: Int) -> List<PayslipFund> {
  tx.all<PayslipFund>(
    "select employee_id, fund_id from {access.payslips_to_edit(clerk)} where pay_run_id = {id}"
  )
}

fn save(
  edit tx: Tx,
  clerk: Clerk,
  new: NewPayRun,
  fund_ids: Map<Int, Int>,
  in_place_of: Int?,
) -> Added {
  kinds = Set.of(new.payslips.flat_map(payslip => payslip.earnings.map(earning => earning.kind)))
  pay_runs = access.pay_runs_to_edit(clerk)
  added = tx.execute_one<Added>("""
    insert into {pay_runs} (reference, paid_on, kinds, original_id)
    values ({new.reference}, {new.paid_on}, {kinds}::text[],
      (select {access.place} from {pay_runs} where id = {in_place_of}))
    on conflict do nothing returning id
    """)
    else fail error.conflict("Another pay run has that reference.", code: "reference_taken")

  payslips = new.payslips.map(payslip => StoredPayslip {
    pay_run_id: added.id,
    employee_id: payslip.employee_id,
    fund_id: fund_ids[payslip.employee_id],
    earnings: AsText(payslip.earnings),
    sacrifice: payslip.sacrifice,
    after_tax: payslip.after_tax,
  })

  _ = tx.insert_all(access.payslips_to_edit(clerk), payslips)
  added
}

// ## Reading, voiding and moving

fn list_pay_runs(manager: Manager, _: Only<Paging>, paging: Paging) -> Page<PayRun> {
  db.page<PayRun>(access.pay_runs(manager), "paid_on, id", paging.page())
}

data ShownPayslip is Json {
  employee_id: Int,
  fund_id: Int,
  earnings: List<Earning>,
  sacrifice: Amount,
  after_tax: Amount,
}

data WholePayRun is Json { pay_run: PayRun, payslips: List<ShownPayslip> }

fn show_pay_run(manager: Manager, edit tx: Tx, id: Int) -> WholePayRun {
  pay_run = error.found(tx.find<PayRun>(access.pay_runs(manager), id))
  saved = tx.all<StoredPayslip>(
    "select * from {access.payslips(manager)} where pay_run_id = {id} order by employee_id"
  )
  payslips = saved.map(payslip => ShownPayslip {
    employee_id: payslip.employee_id,
    fund_id: payslip.fund_id,
    earnings: payslip.earnings.value,
    sacrifice: payslip.sacrifice,
    after_tax: payslip.after_tax,
  })

  WholePayRun { pay_run, payslips }
}

data Voiding is Json { reason: Name }

fn void_pay_run(clerk: Clerk, edit tx: Tx, id: Int, asked: Voiding) {
  voiding.void<PayRun>(edit tx, clerk, id, asked.reason, check_first: _ => {})
}

data Move is Json { fund_id: Int }

// For when a fund has returned a payment, and it has to be paid to another.
fn move_payslip(clerk: Clerk, edit tx: Tx, id: Int, employee_id: Int, new: Move) {
  funds.must_exist(edit tx, clerk, new.fund_id)
  _ = voiding.find_unless_void<PayRun>(edit tx, clerk, id)
  tx.must_change("""
    update {access.payslips_to_edit(clerk)} set fund_id = {new.fund_id}
    where pay_run_id = {id} and employee_id = {employee_id}
    """)
}
