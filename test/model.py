#!/usr/bin/env python3
"""Enters two muddled years of payroll, in no order, and compares every field of every report with a
slow model that's written from README.md and NOTES.md. The model's amounts are whole cents."""
import random
from collections import Counter, defaultdict
from datetime import date, timedelta
from decimal import Decimal
from urllib.parse import urlencode

from service import TOKEN, call, running

COLUMNS = ["owed", "paid_on_time", "paid_late", "short", "not_yet_due"]
KINDS = ["ordinary", "bonus", "overtime"]
SPANS = ["month", "quarter", "financial_year"]
START = date(2023, 5, 1)
rng = random.Random(1)


def some_day():
    return START + timedelta(rng.randrange(730))


def period(span, day):
    return {
        "month": (day.year, day.month),
        "quarter": (day.year, (day.month + 2) // 3),
        "financial_year": day.year + (day.month >= 7),
    }[span]


def period_end(span, day, step=timedelta(1)):
    while period(span, day + step) == period(span, day):
        day += step
    return day


def due_on(day, deadline, holidays):
    def next_business_day(day):
        day += timedelta(1)
        return day if day.weekday() < 5 and day not in holidays else next_business_day(day)

    if deadline["after"] != "pay_day":
        day = period_end(deadline["after"].removesuffix("_end"), day)
    for _ in range(deadline["days"]):
        is_business = deadline["counting"] == "business_days"
        day = next_business_day(day) if is_business else day + timedelta(1)
    return next_business_day(day - timedelta(1)) if deadline["moves_to_business_day"] else day


def enter_rules():
    rules = {}
    for starts_on in [START] + [some_day() for _ in range(9)]:
        eligible = rng.randint(1, 3)
        per = rng.choice(SPANS + [None])
        rules[starts_on] = {
            "rate_percent": rng.choice([9.25, 11.5, 12]),
            "eligible_kinds": KINDS[:eligible],
            "excluded_kinds": KINDS[eligible:],
            "cap": per and {"amount": rng.choice([3_000, 12_000, 40_000]), "per": per},
            "deadline": {
                "days": rng.choice([0, 7, 28]),
                "counting": rng.choice(["calendar_days", "business_days"]),
                "after": rng.choice(["pay_day", "month_end", "quarter_end"]),
                "moves_to_business_day": rng.random() < 0.5,
            },
        }
        call("PUT", f"/rules/{starts_on}", rules[starts_on])
    return rules


def is_voided(path):
    voided = rng.random() < 0.1
    if voided:
        call("POST", f"{path}/void", {"reason": "a mistake"})
    return voided


def enter_pay_runs(employees, funds):
    payslips = []
    for number in range(80):
        day = some_day()
        slips = [
            {"employee": who, "fund": rng.choice(funds), "day": day,
             "earnings": {kind: rng.randrange(200_000) for kind in KINDS}}
            for who in rng.sample(employees, len(employees) * 3 // 4)
        ]
        body = [
            {"employee_id": slip["employee"], "fund_id": slip["fund"],
             "earnings": [{"kind": k, "amount": c / 100} for k, c in slip["earnings"].items()]}
            for slip in slips
        ]
        new = {"reference": f"run {number}", "paid_on": str(day), "payslips": body}
        run = call("POST", "/pay-runs", new)["id"]
        if not is_voided(f"/pay-runs/{run}"):
            payslips += [{**slip, "run": run} for slip in slips]
    return sorted(payslips, key=lambda slip: (slip["day"], slip["run"]))


def enter_receipts(employees, funds):
    payments = []
    for number in range(80):
        day, fund, lines, body = some_day(), rng.choice(funds), [], []
        for who in rng.choices(employees, k=len(employees) // 2):
            first = day - timedelta(rng.randrange(-10, 60))
            named = rng.choice([None, (first, first + timedelta(rng.randrange(40)))])
            cents = rng.randint(1, 30_000)
            lines.append({"employee": who, "fund": fund, "day": day, "named": named, "paid": cents,
                          "line": len(lines) + 1, "returned": 0, "returned_on": None})
            body.append({"employee_id": who, "amount": cents / 100,
                         "for_pay_days": named and {"from": str(named[0]), "to": str(named[1])}})
        new = {"fund_id": fund, "reference": f"r{number}", "received_on": str(day), "lines": body}
        receipt = call("POST", "/receipts", new)["id"]
        path = f"/receipts/{receipt}"
        for line in rng.sample(lines, 3):
            back = rng.choice([line["paid"], rng.randint(1, line["paid"])])
            line.update(returned=back, returned_on=day + timedelta(9))
            returned = {"returned_on": str(line["returned_on"]), "reason": "no", "amount": back / 100}
            call("PUT", f"{path}/lines/{line['line']}/return", returned)
        if not is_voided(path):
            payments += [{**line, "receipt": receipt} for line in lines]
    return sorted(payments, key=lambda payment: payment["day"])


def assess(payslips, rules, holidays):
    earlier = defaultdict(list)
    for slip in payslips:
        rule = rules[max(start for start in rules if start <= slip["day"])]
        slip["eligible"] = counted = sum(slip["earnings"][kind] for kind in rule["eligible_kinds"])
        span = rule["cap"]["per"] if rule["cap"] else "financial_year"
        used = sum(each["eligible"] for each in earlier[slip["employee"]]
                   if period(span, each["day"]) == period(span, slip["day"]))
        if cap := rule["cap"]:
            counted = max(0, min(counted, cap["amount"] * 100 - used))
        slip.update(running=used + slip["eligible"], counted=counted, rate=rule["rate_percent"])
        slip["owed"] = (counted * round(rule["rate_percent"] * 100) + 5_000) // 10_000
        slip["due"] = due_on(slip["day"], rule["deadline"], holidays)
        earlier[slip["employee"]].append(slip)


def settle(payslips, payments, as_of):
    """Returns the payslips as they stand on that day, and what each account has been overpaid."""
    lines = [{**s, **dict.fromkeys(COLUMNS[1:], 0), "unpaid": s["owed"]} for s in payslips]
    accounts, overpaid = defaultdict(list), Counter()
    for line in lines:
        accounts[line["employee"], line["fund"]].append(line)
    for payment in (each for each in payments if each["day"] <= as_of):
        account, named = (payment["employee"], payment["fund"]), payment["named"]
        left = payment["paid"] - payment["returned"]
        for line in sorted(accounts[account], key=lambda line: (
                not (named and named[0] <= line["day"] <= named[1]), line["due"])):
            part = min(left, line["unpaid"])
            line["paid_late" if payment["day"] > line["due"] else "paid_on_time"] += part
            line["unpaid"] -= part
            left -= part
            if part:
                line["last_paid_on"] = payment["day"]
            overpaid[account] += part if line["day"] > as_of else 0
        overpaid[account] += left
    for line in lines:
        line["short" if as_of > line["due"] else "not_yet_due"] = line["unpaid"]
    return [line for line in lines if line["day"] <= as_of], +overpaid


def dollars(cents):
    return Decimal(cents) / 100


def with_dates(fields, **days):
    """A reply leaves out a day that isn't there."""
    return {**fields, **{name: str(day) for name, day in days.items() if day}}


def figures(lines):
    return {column: dollars(sum(line[column] for line in lines)) for column in COLUMNS}


def totals_by(key, lines):
    keys = sorted({key(line) for line in lines})
    return [(each, figures([line for line in lines if key(line) == each])) for each in keys]


def shown_payslip(line):
    fields = {
        "employee_id": line["employee"], "fund_id": line["fund"], "pay_run_id": line["run"],
        "eligible": dollars(line["eligible"]), "running_eligible": dollars(line["running"]),
        "under_cap": dollars(line["counted"]), "rate_percent": Decimal(str(line["rate"])),
        "figures": figures([line]),
    }
    return with_dates(fields, pay_day=line["day"], due_on=line["due"], last_paid_on=line.get("last_paid_on"))


def shown_payment(payment):
    fields = {
        "receipt_id": payment["receipt"], "line": payment["line"],
        "employee_id": payment["employee"], "fund_id": payment["fund"],
        "amount": dollars(payment["paid"]), "returned": dollars(payment["returned"]),
    }
    first, last = payment["named"] or (None, None)
    return with_dates(fields, received_on=payment["day"], first_pay_day=first, last_pay_day=last,
                      returned_on=payment["returned_on"])


def shown_overpayments(overpaid):
    return [{"employee_id": who, "fund_id": fund, "amount": dollars(cents)}
            for (who, fund), cents in sorted(overpaid.items())]


def narrow(scope, lines, overpaid, payments):
    def has(who, fund):
        return scope.get("employee_id", who) == who and scope.get("fund_id", fund) == fund

    first, last = scope.get("from", date.min), scope.get("to", date.max)
    return (
        [line for line in lines if has(line["employee"], line["fund"]) and first <= line["day"] <= last],
        {account: cents for account, cents in overpaid.items() if has(*account)},
        [each for each in payments if has(each["employee"], each["fund"]) and each["day"] <= scope["as_of"]],
    )


def get(path, query, token=TOKEN):
    reply = call("GET", f"{path}?{urlencode(query)}", token=token)
    reply.get("overpayments", []).sort(key=lambda each: (each["employee_id"], each["fund_id"]))  # in no set order
    return reply


def expect_same(shown, expected, where):
    """Names the first field that differs."""
    if isinstance(expected, dict) and shown.keys() == expected.keys():
        for name in expected:
            expect_same(shown[name], expected[name], f"{where} {name}")
    elif isinstance(expected, list) and len(shown) == len(expected):
        for at, item in enumerate(expected):
            expect_same(shown[at], item, f"{where} {at}")
    else:
        assert shown == expected, f"{where}: {str(shown)[:500]}, and not {str(expected)[:500]}"


def compare_totals(scope, span, lines, overpaid):
    def named(by, names):
        return [{"id": key, "name": names[key], "figures": sums}
                for key, sums in totals_by(lambda line: line[by], lines)]

    first_days = {day: period_end(span, day, timedelta(-1)) for day in {line["day"] for line in lines}}
    expect_same(get("/totals", {**scope, "period": span}), {
        "as_of": str(scope["as_of"]),
        "total": figures(lines),
        "by_employee": named("employee", {who: each["name"] for who, each in employees.items()}),
        "by_fund": named("fund", funds),
        "by_period": [{"from": str(first), "to": str(period_end(span, first)), "figures": sums}
                      for first, sums in totals_by(lambda line: first_days[line["day"]], lines)],
        "overpayments": shown_overpayments(overpaid),
    }, f"/totals {scope}")


def compare_ranked(path, column, scope, lines):
    def item(line):
        until = scope["as_of"] if column == "short" else line["last_paid_on"]
        return {"employee": employees[line["employee"]]["name"], "fund": funds[line["fund"]],
                "amount": dollars(line[column]), "days_overdue": (until - line["due"]).days,
                "payslip": shown_payslip(line)}

    oldest_first = sorted(lines, key=lambda line: (line["due"], line["employee"], line["run"]))
    items = [item(line) for line in oldest_first if line[column]]
    whole = {"as_of": str(scope["as_of"]), "count": len(items), "amount": figures(lines)[column]}
    query = {**scope, "limit": 300}
    for start in range(0, max(len(items), 1), 300):
        page = get(path, query)
        if start + 300 < len(items):
            query["after"] = page.pop("next")
        expect_same(page, {**whole, "items": items[start:start + 300]}, f"{path} {query}")


def compare_statement(who, scope, lines, overpaid, payments):
    expected = {
        "employee": {"id": who, **employees[who]},
        "as_of": str(scope["as_of"]),
        "total": figures(lines),
        "payslips": [shown_payslip(line) for line in lines],
        "received": [shown_payment(payment) for payment in payments],
        "overpayments": shown_overpayments(overpaid),
    }
    expect_same(get(f"/employees/{who}/statement", scope), expected, f"{who}'s statement {scope}")

    for each in expected["payslips"]:
        del each["pay_run_id"]
    for each in expected["received"]:
        del each["receipt_id"], each["line"]
    expect_same(get("/statement", scope, tokens[who]), expected, f"{who}'s own statement {scope}")


def new_token(who):
    account = call("POST", "/accounts", {"name": "w", "role": "employee", "employee_id": who})
    return call("POST", f"/accounts/{account['id']}/token")["token"]


def compare(scope, *books):
    for narrower in [scope, {**scope, "employee_id": rng.choice(list(employees))}]:
        lines, overpaid, _ = narrow(narrower, *books)
        for span in SPANS:
            compare_totals(narrower, span, lines, overpaid)
        compare_ranked("/shortfalls", "short", narrower, lines)
        compare_ranked("/late-payments", "paid_late", narrower, lines)
    for who in employees:
        compare_statement(who, scope, *narrow({**scope, "employee_id": who}, *books))


with running():
    funds = {call("POST", "/funds", {"name": name})["id"]: name for name in ["Wattle", "Gum"]}
    people = [{"payroll_number": str(n), "name": f"w{n}", "fund_id": rng.choice(list(funds))} for n in range(60)]
    employees = {call("POST", "/employees", person)["id"]: person for person in people}
    tokens = {who: new_token(who) for who in employees}
    holidays = {some_day() for _ in range(60)}
    for holiday in holidays:
        call("PUT", f"/holidays/{holiday}")
    rules = enter_rules()
    payslips = enter_pay_runs(list(employees), list(funds))
    payments = enter_receipts(list(employees), list(funds))
    assess(payslips, rules, holidays)

    # A day that something happened on is the likeliest to be put on the wrong side of a limit.
    edges = [rng.choice(payslips)["day"], rng.choice(payslips)["due"], rng.choice(payments)["day"]]
    seen = Counter()
    for as_of in [START - timedelta(1), START + timedelta(900)] + [some_day() for _ in range(6)] + edges:
        lines, overpaid = settle(payslips, payments, as_of)
        first, last = sorted(rng.choice(payslips)["day"] for _ in range(2))
        for narrowed_by in [{}, {"fund_id": rng.choice(list(funds))}, {"from": first, "to": last}]:
            compare({"as_of": as_of, **narrowed_by}, lines, overpaid, payments)
        seen.update(column for line in lines for column in COLUMNS if line[column])
        seen["overpaid"] += len(overpaid)
        seen["partly capped"] += sum(0 < line["counted"] < line["eligible"] for line in lines)
    assert all(seen[what] > 100 for what in COLUMNS + ["overpaid", "partly capped"]), seen
