#!/usr/bin/env python3
"""Asks for every report on 20,000 one-person pay runs, with 300 kinds of pay and 28 sets of rules."""
from employer import timed
from off_cycle import AS_OF, enter_history, new_employee
from service import call, running


def check_reports(employees):
    assert timed("GET", f"/totals?{AS_OF}")["total"]["owed"] == 2_400_000
    assert timed("GET", f"/shortfalls?{AS_OF}")["count"] == 20_000
    assert timed("GET", f"/late-payments?{AS_OF}")["items"] == []
    for who in employees:
        assert call("GET", f"/employees/{who}/statement?{AS_OF}")["total"]["owed"] == 12_000
    assert timed("GET", f"/employees/{new_employee('new')}/statement?{AS_OF}")["total"]["owed"] == 0


with running():
    check_reports(enter_history(runs=20_000, kinds=300, workers=200))
