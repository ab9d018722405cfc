"""Sets up an employer for a script: its fund, rules, workers and their tokens."""
from service import call


def rules(eligible, excluded=(), rate=12, counting="calendar_days"):
    deadline = {"days": 7, "counting": counting, "after": "pay_day"}
    return {"rate_percent": rate, "eligible_kinds": eligible, "excluded_kinds": excluded, "deadline": deadline}


def new_employee(number):
    return call("POST", "/employees", {"payroll_number": str(number), "name": "w", "fund_id": 1})["id"]


def new_token(who):
    account = call("POST", "/accounts", {"name": "w", "role": "employee", "employee_id": who})
    return call("POST", f"/accounts/{account['id']}/token")["token"]


USUAL_RULES = rules(["ordinary", "bonus"], excluded=["overtime"], counting="business_days")


def set_up(workers, rule_set=USUAL_RULES, starts=("2000-01-01",)):
    """Enters a fund, the rules from each of those days and this many employees, and returns the
    employees' ids."""
    call("POST", "/funds", {"name": "Wattle"})
    for starts_on in starts:
        call("PUT", f"/rules/{starts_on}", rule_set)
    return [new_employee(number) for number in range(workers)]
