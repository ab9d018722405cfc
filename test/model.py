#!/usr/bin/env python3
"""Enters two muddled years of payroll, in no order, and compares every report with a slow model
that's written from README.md and NOTES.md. The model's amounts are whole cents."""
import random
from collections import Counter, defaultdict
from datetime import date, timedelta

from service import call, running

COLUMNS = ["owed", "paid_on_time", "paid_late", "short", "not_yet_due"]
KINDS = ["ordinary", "bonus", "overtime"]
START = date(2023, 5, 1)
rng = random.Random(1)


def some_day():
    return START + timedelta(rng.randrange(730))


def period(span, day):
    return {
        "month": (day.year, day.month),
        "quarter": (day.year, (day.month + 2) // 3),
        "financial_year": day.year + (day.month >= 7),
    }[span]


def due_on(day, deadline, holidays):
    def next_business_day(day):
        day += timedelta(1)
        return day if day.weekday() < 5 and day not in holidays else next_business_day(day)

    span = deadline["after"].removesuffix("_end")
    while span != "pay_day" and period(span, day + timedelta(1)) == period(span, day):
        day += timedelta(1)
    for _ in range(deadline["days"]):
        is_business = deadline["counting"] == "business_days"
        day = next_business_day(day) if is_business else day + timedelta(1)
    return next_business_day(day - timedelta(1)) if deadline["moves_to_business_day"] else day


def enter_rules():
    rules = {}
    for starts_on in [START] + [some_day() for _ in range(9)]:
        eligible = rng.randint(1, 3)
        per = rng.choice(["month", "quarter", "financial_year", None])
        rules[starts_on] = {
            "rate_percent": rng.choice([9.25, 11.5, 12]),
            "eligible_kinds": KINDS[:eligible],
            "excluded_kinds": KINDS[eligible:],
            "cap": per and {"amount": rng.choice([3_000, 12_000, 40_000]), "per": per},
            "deadline": {
                "days": rng.choice([0, 7, 28]),
                "counting": rng.choice(["calendar_days", "business_days"]),
                "after": rng.choice(["pay_day", "month_end", "quarter_end"]),
                "moves_to_business_day": rng.random() < 0.5,
            },
        }
        call("PUT", f"/rules/{starts_on}", rules[starts_on])
    return rules


def is_voided(path):
    voided = rng.random() < 0.1
    if voided:
        call("POST", f"{path}/void", {"reason": "a mistake"})
    return voided


def enter_pay_runs(employees, funds):
    payslips = []
    for number in range(80):
        day = some_day()
        slips = [
            {"employee": who, "fund": rng.choice(funds), "day": day,
             "earnings": {kind: rng.randrange(200_000) for kind in KINDS}}
            for who in rng.sample(employees, len(employees) * 3 // 4)
        ]
        body = [
            {"employee_id": slip["employee"], "fund_id": slip["fund"],
             "earnings": [{"kind": k, "amount": c / 100} for k, c in slip["earnings"].items()]}
            for slip in slips
        ]
        new = {"reference": f"run {number}", "paid_on": str(day), "payslips": body}
        run = call("POST", "/pay-runs", new)["id"]
        if not is_voided(f"/pay-runs/{run}"):
            payslips += [{**slip, "run": run} for slip in slips]
    return sorted(payslips, key=lambda slip: (slip["day"], slip["run"]))


def enter_receipts(employees, funds):
    payments = []
    for number in range(80):
        day, fund, lines, body = some_day(), rng.choice(funds), [], []
        for who in rng.choices(employees, k=len(employees) // 2):
            first = day - timedelta(rng.randrange(-10, 60))
            named = rng.choice([None, (first, first + timedelta(rng.randrange(40)))])
            cents = rng.randint(1, 30_000)
            lines.append({"employee": who, "fund": fund, "day": day, "named": named, "kept": cents})
            body.append({"employee_id": who, "amount": cents / 100,
                         "for_pay_days": named and {"from": str(named[0]), "to": str(named[1])}})
        new = {"fund_id": fund, "reference": f"r{number}", "received_on": str(day), "lines": body}
        path = f"/receipts/{call('POST', '/receipts', new)['id']}"
        for at in rng.sample(range(len(lines)), 3):
            back = rng.choice([lines[at]["kept"], rng.randint(1, lines[at]["kept"])])
            lines[at]["kept"] -= back
            returned = {"returned_on": str(day + timedelta(9)), "reason": "no", "amount": back / 100}
            call("PUT", f"{path}/lines/{at + 1}/return", returned)
        if not is_voided(path):
            payments += lines
    return sorted(payments, key=lambda payment: payment["day"])


def assess(payslips, rules, holidays):
    earlier = defaultdict(list)
    for slip in payslips:
        rule = rules[max(start for start in rules if start <= slip["day"])]
        slip["eligible"] = counted = sum(slip["earnings"][kind] for kind in rule["eligible_kinds"])
        if cap := rule["cap"]:
            used = sum(each["eligible"] for each in earlier[slip["employee"]]
                       if period(cap["per"], each["day"]) == period(cap["per"], slip["day"]))
            counted = max(0, min(counted, cap["amount"] * 100 - used))
        slip["owed"] = (counted * round(rule["rate_percent"] * 100) + 5_000) // 10_000
        slip["due"] = due_on(slip["day"], rule["deadline"], holidays)
        earlier[slip["employee"]].append(slip)


def settle(payslips, payments, as_of):
    """Returns the payslips as they stand on that day, and what each account has been overpaid."""
    lines = [{**s, **dict.fromkeys(COLUMNS[1:], 0), "unpaid": s["owed"]} for s in payslips]
    accounts, overpaid = defaultdict(list), Counter()
    for line in lines:
        accounts[line["employee"], line["fund"]].append(line)
    for payment in (each for each in payments if each["day"] <= as_of):
        account, left, named = (payment["employee"], payment["fund"]), payment["kept"], payment["named"]
        for line in sorted(accounts[account], key=lambda line: (
                not (named and named[0] <= line["day"] <= named[1]), line["due"])):
            part = min(left, line["unpaid"])
            line["paid_late" if payment["day"] > line["due"] else "paid_on_time"] += part
            line["unpaid"] -= part
            left -= part
            overpaid[account] += part if line["day"] > as_of else 0
        overpaid[account] += left
    for line in lines:
        line["short" if as_of > line["due"] else "not_yet_due"] = line["unpaid"]
    return [line for line in lines if line["day"] <= as_of], +overpaid


def cents(figures):
    return [figures[column] * 100 for column in COLUMNS]


def totals_by(key, lines):
    totals = defaultdict(lambda: [0] * len(COLUMNS))
    for line in lines:
        totals[key(line)] = [sum_ + line[c] for sum_, c in zip(totals[key(line)], COLUMNS)]
    return totals


def all_pages(path):
    page = call("GET", path)
    items = page["items"]
    while "next" in page:
        page = call("GET", f"{path}&after={page['next']}")
        items += page["items"]
    return items


def compare(lines, overpaid, employees, as_of):
    report = call("GET", f"/totals?as_of={as_of}")
    assert cents(report["total"]) == totals_by(lambda _: "all", lines)["all"]
    for by in ["employee", "fund"]:
        shown = {each["id"]: cents(each["figures"]) for each in report[f"by_{by}"]}
        assert shown == totals_by(lambda line: line[by], lines), by
    shown = {period("quarter", date.fromisoformat(each["to"])): cents(each["figures"])
             for each in report["by_period"]}
    assert shown == totals_by(lambda line: period("quarter", line["day"]), lines)
    shown = {(o["employee_id"], o["fund_id"]): o["amount"] * 100 for o in report["overpayments"]}
    assert shown == overpaid

    oldest_first = sorted(lines, key=lambda line: (line["due"], line["employee"], line["run"]))
    for path, column in [("shortfalls", "short"), ("late-payments", "paid_late")]:
        shown = [(item["payslip"]["employee_id"], item["payslip"]["pay_run_id"], item["amount"] * 100)
                 for item in all_pages(f"/{path}?as_of={as_of}&limit=300")]
        assert shown == [(l["employee"], l["run"], l[column]) for l in oldest_first if l[column]], path

    for who in employees:
        statement = call("GET", f"/employees/{who}/statement?as_of={as_of}")
        shown = [(s["pay_run_id"], s["due_on"], cents(s["figures"])) for s in statement["payslips"]]
        assert shown == [(line["run"], str(line["due"]), [line[column] for column in COLUMNS])
                         for line in lines if line["employee"] == who], who


with running():
    funds = [call("POST", "/funds", {"name": name})["id"] for name in ["Wattle", "Gum"]]
    employees = [
        call("POST", "/employees", {"payroll_number": str(n), "name": f"w{n}", "fund_id": funds[0]})["id"]
        for n in range(60)
    ]
    holidays = {some_day() for _ in range(60)}
    for holiday in holidays:
        call("PUT", f"/holidays/{holiday}")
    rules = enter_rules()
    payslips, payments = enter_pay_runs(employees, funds), enter_receipts(employees, funds)
    assess(payslips, rules, holidays)

    seen = Counter()
    for as_of in [START - timedelta(1), START + timedelta(900)] + [some_day() for _ in range(6)]:
        lines, overpaid = settle(payslips, payments, as_of)
        compare(lines, overpaid, employees, as_of)
        seen.update(column for line in lines for column in COLUMNS if line[column])
        seen["overpaid"] += len(overpaid)
    assert all(seen[what] > 100 for what in COLUMNS + ["overpaid"]), seen
