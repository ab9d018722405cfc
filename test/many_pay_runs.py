#!/usr/bin/env python3
"""Asks for every report on 20,000 one-person pay runs, with 300 kinds of pay and 28 sets of rules,
and then changes the rules."""
from employer import new_employee, rules
from off_cycle import AS_OF, allowances, enter_history
from service import call, expect_refusal, running, timed


def check_reports(employees):
    assert timed("GET", f"/totals?{AS_OF}")["total"]["owed"] == 2_400_000
    assert timed("GET", f"/shortfalls?{AS_OF}")["count"] == 20_000
    assert timed("GET", f"/late-payments?{AS_OF}")["items"] == []
    for who in employees:
        assert call("GET", f"/employees/{who}/statement?{AS_OF}")["total"]["owed"] == 12_000
    assert timed("GET", f"/employees/{new_employee('new')}/statement?{AS_OF}")["total"]["owed"] == 0


def check_rules_can_change(who):
    timed("PUT", "/rules/2027-01-01", rules(allowances(300) + ["bonus"], rate=12.5))
    payslip = {"employee_id": who, "earnings": [{"kind": "bonus", "amount": 1000}]}
    call("POST", "/pay-runs", {"reference": "bonus", "paid_on": "2027-01-04", "payslips": [payslip]})
    assert call("GET", f"/totals?{AS_OF}&from=2027-01-01")["total"]["owed"] == 125
    timed("DELETE", "/rules/2026-10-01")
    expect_refusal("rules_needed", "PUT", "/rules/2026-07-01", rules(["bonus"]))
    assert call("GET", f"/totals?{AS_OF}")["total"]["owed"] == 2_400_125


with running():
    employees = enter_history(runs=20_000, kinds=300, workers=200)
    check_reports(employees)
    check_rules_can_change(employees[0])
