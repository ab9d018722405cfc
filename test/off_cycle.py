"""Loads a long history of one-person pay runs with many kinds of pay, using psql."""
import os
import subprocess

from employer import rules, set_up

QUARTERS = [f"{year}-{month:02}-01" for year in range(2020, 2027) for month in [1, 4, 7, 10]]
AS_OF = "as_of=2027-02-01"


def allowances(count):
    return [f"Eligible allowance code {n:03}" for n in range(1, count + 1)]


def run_sql(statements):
    subprocess.run(["psql", os.environ["DATABASE_URL"], "-qX1", "-v", "ON_ERROR_STOP=1", "-c", statements],
                   check=True, timeout=150)


def erase_history():
    run_sql("""set client_min_messages = warning;
        truncate fund, pay_run restart identity cascade; delete from rule_set""")


def enter_history(runs, kinds, workers, starts=QUARTERS, lines=1):
    """Spreads pay runs of $1,000 over 2020 to 2026, and returns the employees' ids. They go straight
    into the tables, since sending them one at a time would take minutes."""
    employees = set_up(workers, rules(allowances(kinds)), starts)
    run_sql(f"""
        insert into pay_run (reference, paid_on, kinds)
        select n, date '2020-01-01' + n * 2557 / {runs}, array(
          select 'Eligible allowance code ' || to_char((n + line) % {kinds} + 1, 'FM9000')
          from generate_series(1, {lines}) line)
        from generate_series(0, {runs - 1}) n;
        insert into payslip (pay_run_id, employee_id, fund_id, earnings)
        select id, {employees[0]} + id % {workers}, 1, (
          select jsonb_agg(jsonb_build_object('kind', kind, 'amount', 1000 / {lines}))
          from unnest(kinds) kind)
        from pay_run""")
    return employees
