#!/usr/bin/env python3
"""Checks that the service still works with 50,000 one-person pay runs, whatever the number of kinds
of pay, sets of rules, workers and lines. Set RUNS to time a longer history."""
import os

from employer import new_token, rules
from off_cycle import AS_OF, QUARTERS, allowances, enter_history, erase_history
from service import call, expect_refusal, running, timed

RUNS = int(os.environ.get("RUNS", 50_000))

# Kinds of pay, the days that rules start, workers, and lines on a payslip. 2,000 kinds fill the
# largest body that rules can have.
SHAPES = [
    (300, QUARTERS, 200, 1),
    (30, QUARTERS, 1, 1),
    (2000, QUARTERS[:1], 1000, 1),
    (2000, QUARTERS, 10, 10),
]


def check_reads(employees):
    """Each pay run is owed $120, and none may drop out."""
    total = timed("GET", f"/totals?{AS_OF}")["total"]
    assert total["owed"] == total["short"] == 120 * RUNS
    assert timed("GET", f"/shortfalls?{AS_OF}&limit=10000")["count"] == RUNS
    assert timed("GET", f"/late-payments?{AS_OF}")["count"] == 0

    who, owed = employees[-1], 120 * (RUNS // len(employees))
    assert timed("GET", f"/totals?{AS_OF}&employee_id={who}")["total"]["owed"] == owed
    assert timed("GET", f"/employees/{who}/statement?{AS_OF}")["total"]["owed"] == owed
    assert call("GET", f"/statement?{AS_OF}", token=new_token(who))["total"]["owed"] == owed
    assert len(timed("GET", "/pay-runs?limit=1000")["items"]) == 1000


def check_changes_to_rules(kinds):
    """Rules are only refused if they'd leave out some pay, however far back that is."""
    timed("PUT", "/rules/2027-01-01", rules(kinds + ["bonus"]))
    timed("PUT", "/rules/2026-08-01", rules(kinds + ["bonus"]))
    timed("PUT", "/rules/2026-08-01", rules(kinds))
    timed("DELETE", "/rules/2026-08-01")
    expect_refusal("rules_needed", "PUT", "/rules/2026-12-31", rules(["bonus"]))
    expect_refusal("rules_needed", "DELETE", f"/rules/{QUARTERS[0]}")
    for method in ["PUT", "DELETE"]:
        call(method, "/holidays/2020-01-27")


def check_changes_to_records(who):
    """It enters a pay run and a receipt, changes them in every way, and voids them."""
    payslip = {"employee_id": who, "earnings": [{"kind": "bonus", "amount": 1000}]}
    run = {"reference": "bonus", "paid_on": "2027-01-04", "payslips": [payslip]}
    lines = [{"employee_id": who, "amount": 120}]
    receipt = {"fund_id": 1, "reference": "W-1", "received_on": "2020-01-02", "lines": lines}
    reason = {"reason": "a test"}
    paths = []
    for path, body in [("/pay-runs", run), ("/receipts", receipt)]:
        first = f"{path}/{call('POST', path, body)['id']}"
        paths.append(f"{path}/{call('POST', f'{first}/correction', {**body, **reason})['id']}")
        expect_refusal("corrected", "POST", f"{first}/void", reason)

    call("PUT", f"{paths[0]}/payslips/{who}/fund", {"fund_id": 1})
    for path in ["lines/1/return", "return"]:
        call("PUT", f"{paths[1]}/{path}", {"returned_on": "2020-01-03", **reason})
    call("DELETE", f"{paths[1]}/lines/1/return")
    for path in paths:
        call("POST", f"{path}/void", reason)


with running():
    for kinds, starts, workers, lines in SHAPES:
        print(f"{kinds} kinds, {len(starts)} sets of rules, {workers} workers, {lines} lines")
        erase_history()
        employees = enter_history(RUNS, kinds, workers, starts, lines)
        check_changes_to_rules(allowances(kinds))
        check_changes_to_records(employees[0])
        check_reads(employees)
        assert len(timed("GET", "/rules")["items"]) == len(starts) + 1
