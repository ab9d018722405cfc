#!/usr/bin/env python3
"""Checks that the service still works with 50,000 one-person pay runs, whatever the number of kinds
of pay, sets of rules, workers and lines. Set RUNS to time a longer history."""
import os

from employer import timed
from off_cycle import AS_OF, QUARTERS, allowances, enter_history, erase_history, rules
from service import call, running

RUNS = int(os.environ.get("RUNS", 50_000))

# Kinds of pay, the days that rules start, workers, and lines on a payslip. 2,000 kinds fill the
# largest body that rules can have.
SHAPES = [
    (300, QUARTERS, 200, 1),
    (30, QUARTERS, 1, 1),
    (2000, QUARTERS[:1], 1000, 1),
    (2000, QUARTERS, 10, 10),
]


def check_reads(employees):
    """Each pay run is owed $120, and none may drop out."""
    total = timed("GET", f"/totals?{AS_OF}")["total"]
    assert total["owed"] == total["short"] == 120 * RUNS
    assert timed("GET", f"/shortfalls?{AS_OF}&limit=10000")["count"] == RUNS
    assert timed("GET", f"/late-payments?{AS_OF}")["count"] == 0

    who, owed = employees[-1], 120 * (RUNS // len(employees))
    assert timed("GET", f"/totals?{AS_OF}&employee_id={who}")["total"]["owed"] == owed
    assert timed("GET", f"/employees/{who}/statement?{AS_OF}")["total"]["owed"] == owed
    account = call("POST", "/accounts", {"name": "w", "role": "employee", "employee_id": who})
    token = call("POST", f"/accounts/{account['id']}/token")["token"]
    assert call("GET", f"/statement?{AS_OF}", token=token)["total"]["owed"] == owed
    assert len(timed("GET", "/pay-runs?limit=1000")["items"]) == 1000


with running():
    for kinds, starts, workers, lines in SHAPES:
        print(f"{kinds} kinds, {len(starts)} sets of rules, {workers} workers, {lines} lines")
        erase_history()
        check_reads(enter_history(RUNS, kinds, workers, starts, lines))
        assert len(timed("GET", "/rules")["items"]) == len(starts)
        timed("PUT", "/rules/2027-01-01", rules(allowances(kinds) + ["bonus"]))
