// The tables.
import server/db
import server/db_rules
import server/idempotency_sql

pub type Migrations {}

// At startup the server runs any of these that it hasn't run before. To change a table, add a step
// at the end, and never edit one that has run.
pub Migrations is db.Schema {
  steps = [
    // Another app has another id, so neither starts on the other's database.
    db.app_id("c9474cdeb6e08835"),
    idempotency_sql.create_table,
    db.step(
      "create_fund",
      "create table fund (id bigserial primary key, name text not null unique)",
    ),
    db.step(
      "create_employee",
      """
        create table employee (
          id bigserial primary key,
          payroll_number text not null unique,
          name text not null,
          fund_id bigint not null references fund)
        """,
    ),
    db.step(
      "create_account",
      """
        create table account (
          id bigserial primary key,
          name text not null,
          role text not null,
          employee_id bigint references employee,
          token_hash bytea unique,
          check ((role = 'employee') = (employee_id is not null)))
        """,
    ),
    db.step(
      "create_rules",
      """
        create table rule_set (
          starts_on date primary key,
          rate_percent numeric(7, 4) not null check (rate_percent between 0 and 100),
          eligible_kinds text[] not null,
          excluded_kinds text[] not null check (not excluded_kinds && eligible_kinds),
          cap_amount numeric(12, 2) check (cap_amount >= 0),
          cap_per text check ((cap_per is null) = (cap_amount is null)),
          deadline_days int not null check (deadline_days between 0 and 366),
          deadline_counting text not null,
          deadline_after text not null,
          moves_to_business_day boolean not null);
        create table holiday (day date primary key)
        """,
    ),
    db.step(
      "create_pay_run",
      """
        create table pay_run (
          id bigserial primary key,
          reference text not null,
          paid_on date not null,
          kinds text[] not null,
          void_reason text);
        create unique index pay_run_entered_once on pay_run (reference) where void_reason is null;
        create table payslip (
          pay_run_id bigint not null references pay_run,
          employee_id bigint not null references employee,
          fund_id bigint not null references fund,
          earnings jsonb not null,
          primary key (pay_run_id, employee_id));
        create index payslip_by_employee on payslip (employee_id)
        """,
    ),
    db.step(
      "create_receipt",
      """
        create table receipt (
          id bigserial primary key,
          fund_id bigint not null references fund,
          reference text not null,
          received_on date not null,
          void_reason text);
        create unique index receipt_entered_once on receipt (fund_id, reference)
          where void_reason is null;
        create table receipt_line (
          receipt_id bigint not null references receipt,
          line int not null,
          employee_id bigint not null references employee,
          amount numeric(12, 2) not null check (amount > 0),
          first_pay_day date,
          last_pay_day date check (last_pay_day >= first_pay_day),
          returned numeric(12, 2) not null check (returned between 0 and amount),
          returned_on date check ((returned_on is null) = (returned = 0)),
          return_reason text,
          check ((first_pay_day is null) = (last_pay_day is null)),
          primary key (receipt_id, line));
        create index receipt_line_by_employee on receipt_line (employee_id)
        """,
    ),
    // A report can't be made if a pay run has no rules, and would owe nothing on a kind of pay that
    // they don't list. The handlers refuse both with a reason, and this covers any other write.
    db_rules.always(
      "pay_is_covered",
      "pay_run",
      """
        void_reason is not null or kinds <@ (
          select eligible_kinds || excluded_kinds from rule_set
          where starts_on <= pay_run.paid_on order by starts_on desc limit 1)
        """,
    ).ignorable(),
    // A correction to a void record would reach no report, and would rewrite what was entered.
    db_rules.on_update(
      "void_payslip_is_final",
      "payslip",
      "(select void_reason is null from pay_run where id = new.pay_run_id)",
    ).ignorable(),
    db_rules.on_update(
      "void_line_is_final",
      "receipt_line",
      "(select void_reason is null from receipt where id = new.receipt_id)",
    ).ignorable(),
    // A correction has the id of the record that was first entered, however many came between. That
    // id is its place in the order of entry, and only one record in each place counts.
    db.step(
      "add_receipt_original",
      """
        alter table receipt add column original_id bigint references receipt;
        create unique index receipt_counted_once on receipt (coalesce(original_id, id))
          where void_reason is null
        """,
    ),
    db.step(
      "add_pay_run_original",
      """
        alter table pay_run add column original_id bigint references pay_run;
        create unique index pay_run_counted_once on pay_run (coalesce(original_id, id))
          where void_reason is null
        """,
    ),
    // An older build would count a worker's own money as the employer's, so it must not start.
    db.step(
      "add_line_type",
      "alter table receipt_line add column type text not null default 'employer'",
    ).block_rollback(),
    db.step(
      "add_payslip_own_money",
      """
        alter table payslip
          add column sacrifice numeric(12, 2) not null default 0 check (sacrifice >= 0),
          add column after_tax numeric(12, 2) not null default 0 check (after_tax >= 0)
        """,
    ).block_rollback(),
    db.step(
      "add_own_money_deadlines",
      """
        alter table rule_set
          add column sacrifice_deadline jsonb,
          add column after_tax_deadline jsonb
        """,
    ).block_rollback(),
  ]
}
