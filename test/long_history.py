#!/usr/bin/env python3
"""Sends years of fortnightly payroll through every report. Set WORKERS and YEARS to time a larger
employer."""
import os
from concurrent.futures import ThreadPoolExecutor
from datetime import date, timedelta

from employer import USUAL_RULES, set_up
from service import call, running, timed

WORKERS = int(os.environ.get("WORKERS", 1000))
YEARS = int(os.environ.get("YEARS", 2))


def check_long_history(employees):
    earnings = [{"kind": kind, "amount": 1000} for kind in ["ordinary", "bonus", "overtime"]]
    own = {"sacrifice": 100, "after_tax": 50}
    payslips = [{"employee_id": who, "earnings": earnings, **own} for who in employees]
    days = [str(date(2010, 1, 6) + timedelta(14 * n)) for n in range(26 * YEARS)]
    for day in days:
        call("POST", "/pay-runs", {"reference": day, "paid_on": day, "payslips": payslips})

        # Every payment is a dollar short, which is the slowest case to match and to rank.
        named = {"from": day, "to": day}
        lines = [{"employee_id": who, "type": type, "amount": owed - 1, "for_pay_days": named}
                 for who in employees for type, owed in {"employer": 240, **own}.items()]
        call("POST", "/receipts", {"fund_id": 1, "reference": day, "received_on": day, "lines": lines})

    count = 3 * len(days) * len(employees)
    report = timed("GET", "/totals")
    assert report["total"]["short"] == report["to_pay"] == count
    assert report["received"] == 390 * len(days) * len(employees) - count
    assert timed("GET", "/shortfalls?limit=10000")["count"] == count
    assert timed("GET", "/late-payments")["count"] == 0
    assert timed("GET", f"/employees/{employees[-1]}/statement")["total"]["short"] == 3 * len(days)
    timed("PUT", "/rules/2000-01-01", USUAL_RULES)
    with ThreadPoolExecutor(4) as pool:
        reports = pool.map(lambda _: timed("GET", "/totals"), range(4))
        assert all(report["total"]["short"] == count for report in reports)


with running():
    check_long_history(set_up(WORKERS))
