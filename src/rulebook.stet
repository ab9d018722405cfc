// The routes for the rules, and for the holidays that aren't business days.
import error
import json { AsText, Json }
import sql
import time { Date }
import server/db { Tx }
import server/http
import server/verbs { Verbs }
import ./access { Clerk, HolidayRows, RuleSets, Viewer }
import ./api { Name, Only }
import ./calendar { Day, Deadline, Span }
import ./money { Amount, Percent }
import ./obligation { Cap }
import ./rules { Dated, Rules }

pub fn add_routes(edit router: http.Router<Text>) {
  router.query("GET /rules", list_rules)
  router.change("PUT /rules/:starts_on", set_rules)
  router.change("DELETE /rules/:starts_on", remove_rules)
  router.query("GET /holidays", list_holidays)
  router.change("PUT /holidays/:day", add_holiday)
  router.change("DELETE /holidays/:day", remove_holiday)
}

data RuleSet is sql.Row {
  starts_on: Date,
  rate_percent: Percent,
  eligible_kinds: List<Name>,
  excluded_kinds: List<Name>,
  cap_amount: Amount?,
  cap_per: Span?,
  deadline: Deadline,
  sacrifice_deadline: AsText<Deadline>?,
  after_tax_deadline: AsText<Deadline>?,
}

fn RuleSet.of(starts_on: Date, rules: Rules) -> RuleSet {
  RuleSet {
    starts_on,
    rate_percent: rules.rate_percent,
    eligible_kinds: rules.eligible_kinds,
    excluded_kinds: rules.excluded_kinds,
    cap_amount: rules.cap?.amount,
    cap_per: rules.cap?.per,
    deadline: rules.deadline,
    sacrifice_deadline: rules.sacrifice_deadline.map(given => AsText(given)),
    after_tax_deadline: rules.after_tax_deadline.map(given => AsText(given)),
  }
}

fn RuleSet.dated(self) -> Dated {
  cap = @cap_amount.map(amount => Cap { amount, per: @cap_per else panic("a cap has a period") })
  rules = Rules {
    rate_percent: @rate_percent,
    eligible_kinds: @eligible_kinds,
    excluded_kinds: @excluded_kinds,
    cap,
    deadline: @deadline,
    sacrifice_deadline: @sacrifice_deadline?.value,
    after_tax_deadline: @after_tax_deadline?.value,
  }

  Dated { starts_on: @starts_on, rules: Frozen.of(rules) }
}

pub fn read_rules(edit tx: Tx, rows: sql.Rows<RuleSets>) -> List<Dated> {
  tx.all<RuleSet>("select * from {rows} order by starts_on").map(row => row.dated())
}

data Listed<T> { items: List<T> }
Listed<T: Json> is Json

fn list_rules(viewer: Viewer, edit tx: Tx, _: Only) -> Listed<Dated> {
  Listed { items: read_rules(edit tx, access.rule_sets(viewer)) }
}

fn set_rules(clerk: Clerk, edit tx: Tx, starts_on: Day, new: Rules) {
  if new.eligible_kinds.any(kind => new.excluded_kinds.has(kind)) {
    fail error.bad_request("A kind of pay can't be both eligible and excluded.")
  }

  rows = access.rule_sets_to_edit(clerk)
  tx.execute("delete from {rows} where starts_on = {starts_on}")
  tx.insert(rows, RuleSet.of(starts_on, new))
  check_pay_is_covered(edit tx, clerk, from: starts_on)
}

fn remove_rules(clerk: Clerk, edit tx: Tx, starts_on: Day) {
  tx.must_change("delete from {access.rule_sets_to_edit(clerk)} where starts_on = {starts_on}")
  check_pay_is_covered(edit tx, clerk, from: starts_on)
}

// Fails, and so undoes a change to the rules of that day, if a pay run now has no rules or has pay
// that they don't list. The database does the search, since there may be any number of pay runs.
fn check_pay_is_covered(edit tx: Tx, clerk: Clerk, from: Day) {
  uncovered = tx.one<Int>("""
    select id from {access.pay_runs_to_edit(clerk)}
    where void_reason is null and paid_on >= {from} and (kinds <@ (
      select eligible_kinds || excluded_kinds from {access.rule_sets_to_edit(clerk)}
      where starts_on <= pay_run.paid_on order by starts_on desc limit 1)) is not true
    order by id limit 1
    """)
    else return
  fail error.conflict("Pay run {uncovered} has pay that no rule would cover.", code: "rules_needed")
}

pub fn read_holidays(edit tx: Tx, rows: sql.Rows<HolidayRows>) -> List<Date> {
  tx.all<Date>("select day from {rows} order by day")
}

fn list_holidays(viewer: Viewer, edit tx: Tx, _: Only) -> Listed<Date> {
  Listed { items: read_holidays(edit tx, access.holidays(viewer)) }
}

fn add_holiday(clerk: Clerk, edit tx: Tx, day: Day) {
  tx.execute(
    "insert into {access.holidays_to_edit(clerk)} (day) values ({day}) on conflict (day) do nothing"
  )
}

fn remove_holiday(clerk: Clerk, edit tx: Tx, day: Day) {
  tx.must_change("delete from {access.holidays_to_edit(clerk)} where day = {day}")
}
