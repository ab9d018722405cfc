"""What the scripts that time a large employer share."""
import time

from service import call

RULES = {
    "rate_percent": 12,
    "eligible_kinds": ["ordinary", "bonus"],
    "excluded_kinds": ["overtime"],
    "deadline": {"days": 7, "counting": "business_days", "after": "pay_day"},
}


def timed(method, path, body=None):
    began = time.monotonic()
    reply = call(method, path, body)
    print(f"{time.monotonic() - began:6.2f} s  {method} {path}")
    return reply


def set_up(workers):
    """Enters a fund, the rules and this many employees, and returns the employees' ids."""
    call("POST", "/funds", {"name": "Wattle"})
    call("PUT", "/rules/2000-01-01", RULES)
    people = [{"payroll_number": str(n), "name": "w", "fund_id": 1} for n in range(workers)]
    return [call("POST", "/employees", person)["id"] for person in people]
