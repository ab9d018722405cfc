#!/usr/bin/env python3
"""Sends a pay run and a receipt that fill the 10 MB limit, and their corrections."""
from employer import set_up
from service import call, running, timed

MOST = 1_000_000_000


def check_largest_requests(employees):
    earnings = [{"kind": "ordinary", "amount": MOST}] * 100
    payslips = [{"employee_id": who, "earnings": earnings} for who in employees]
    new = {"reference": "big", "paid_on": "2001-01-03", "payslips": payslips}
    run = timed("POST", "/pay-runs", new)
    run = timed("POST", f"/pay-runs/{run['id']}/correction", {**new, "reason": "a test"})
    assert len(timed("GET", f"/pay-runs/{run['id']}")["payslips"]) == len(payslips)

    lines = [{"employee_id": employees[0], "amount": 1}] * 360_000
    new = {"fund_id": 1, "reference": "big", "received_on": "2001-01-04", "lines": lines}
    receipt = timed("POST", "/receipts", new)
    assert len(timed("GET", f"/receipts/{receipt['id']}")["lines"]) == len(lines)
    assert timed("GET", f"/employees/{employees[0]}/statement")["total"]["paid_on_time"] == len(lines)
    report = timed("GET", "/totals")
    assert report["total"]["short"] == report["to_pay"] == len(payslips) * 12 * MOST - len(lines)
    assert report["received"] == len(lines)

    timed("PUT", f"/receipts/{receipt['id']}/return", {"returned_on": "2001-01-05", "reason": "n" * 200})
    assert timed("GET", "/shortfalls")["amount"] == len(payslips) * 12 * MOST
    receipt = timed("POST", f"/receipts/{receipt['id']}/correction", {**new, "reason": "a test"})
    assert timed("GET", "/shortfalls")["amount"] == len(payslips) * 12 * MOST
    call("POST", f"/pay-runs/{run['id']}/void", {"reason": "a test"})
    timed("POST", f"/receipts/{receipt['id']}/void", {"reason": "a test", "drop_returns": True})
    report = timed("GET", "/totals")
    assert report["by_fund"] == [] and report["received"] == report["to_pay"] == 0


with running():
    check_largest_requests(set_up(2590))
