#!/usr/bin/env python3
"""Sends a pay run and a receipt that fill the 10 MB limit, and their corrections, and then years of
fortnightly payroll, through every report. Set WORKERS and YEARS to time a larger employer."""
import os
import time
from concurrent.futures import ThreadPoolExecutor
from datetime import date, timedelta

from service import call, running

WORKERS = int(os.environ.get("WORKERS", 1000))
YEARS = int(os.environ.get("YEARS", 2))
MOST = 1_000_000_000
RULES = {
    "rate_percent": 12,
    "eligible_kinds": ["ordinary", "bonus"],
    "excluded_kinds": ["overtime"],
    "deadline": {"days": 7, "counting": "business_days", "after": "pay_day"},
}


def timed(method, path, body=None):
    began = time.monotonic()
    reply = call(method, path, body)
    print(f"{time.monotonic() - began:6.2f} s  {method} {path}")
    return reply


def add_employee(n):
    return call("POST", "/employees", {"payroll_number": str(n), "name": "w", "fund_id": 1})["id"]


def check_largest_requests(employees):
    earnings = [{"kind": "ordinary", "amount": MOST}] * 100
    payslips = [{"employee_id": who, "earnings": earnings} for who in employees[:2590]]
    new = {"reference": "big", "paid_on": "2001-01-03", "payslips": payslips}
    run = timed("POST", "/pay-runs", new)
    run = timed("POST", f"/pay-runs/{run['id']}/correction", {**new, "reason": "a test"})
    assert len(timed("GET", f"/pay-runs/{run['id']}")["payslips"]) == len(payslips)

    lines = [{"employee_id": employees[0], "amount": 1}] * 360_000
    new = {"fund_id": 1, "reference": "big", "received_on": "2001-01-04", "lines": lines}
    receipt = timed("POST", "/receipts", new)
    assert len(timed("GET", f"/receipts/{receipt['id']}")["lines"]) == len(lines)
    assert timed("GET", f"/employees/{employees[0]}/statement")["total"]["paid_on_time"] == len(lines)
    report = timed("GET", "/totals")
    assert report["total"]["short"] == report["to_pay"] == len(payslips) * 12 * MOST - len(lines)
    assert report["received"] == len(lines)

    timed("PUT", f"/receipts/{receipt['id']}/return", {"returned_on": "2001-01-05", "reason": "n" * 200})
    assert timed("GET", "/shortfalls")["amount"] == len(payslips) * 12 * MOST
    receipt = timed("POST", f"/receipts/{receipt['id']}/correction", {**new, "reason": "a test"})
    assert timed("GET", "/shortfalls")["amount"] == len(payslips) * 12 * MOST
    call("POST", f"/pay-runs/{run['id']}/void", {"reason": "a test"})
    timed("POST", f"/receipts/{receipt['id']}/void", {"reason": "a test", "drop_returns": True})


def check_long_history(employees):
    earnings = [{"kind": kind, "amount": 1000} for kind in ["ordinary", "bonus", "overtime"]]
    own = {"sacrifice": 100, "after_tax": 50}
    payslips = [{"employee_id": who, "earnings": earnings, **own} for who in employees]
    days = [str(date(2010, 1, 6) + timedelta(14 * n)) for n in range(26 * YEARS)]
    for day in days:
        call("POST", "/pay-runs", {"reference": day, "paid_on": day, "payslips": payslips})

        # Every payment is a dollar short, which is the slowest case to match and to rank.
        named = {"from": day, "to": day}
        lines = [{"employee_id": who, "type": type, "amount": owed - 1, "for_pay_days": named}
                 for who in employees for type, owed in {"employer": 240, **own}.items()]
        call("POST", "/receipts", {"fund_id": 1, "reference": day, "received_on": day, "lines": lines})

    count = 3 * len(days) * len(employees)
    report = timed("GET", "/totals")
    assert report["total"]["short"] == report["to_pay"] == count
    assert report["received"] == 390 * len(days) * len(employees) - count
    assert timed("GET", "/shortfalls?limit=10000")["count"] == count
    assert timed("GET", "/late-payments")["count"] == 0
    assert timed("GET", f"/employees/{employees[-1]}/statement")["total"]["short"] == 3 * len(days)
    timed("PUT", "/rules/2000-01-01", RULES)
    with ThreadPoolExecutor(4) as pool:
        reports = pool.map(lambda _: timed("GET", "/totals"), range(4))
        assert all(report["total"]["short"] == count for report in reports)


with running():
    call("POST", "/funds", {"name": "Wattle"})
    call("PUT", "/rules/2000-01-01", RULES)
    everyone = [add_employee(n) for n in range(max(WORKERS, 2590))]
    check_largest_requests(everyone)
    check_long_history(everyone[:WORKERS])
