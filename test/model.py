#!/usr/bin/env python3
"""Enters two muddled years of payroll, in no order, and corrects them. Then it compares every field
of every record and report with a slow model that's written from README.md and NOTES.md. The model's
amounts are whole cents."""
import random
from collections import Counter, defaultdict
from concurrent.futures import ThreadPoolExecutor
from datetime import date, timedelta
from decimal import Decimal
from urllib.parse import urlencode

from employer import new_token
from service import TOKEN, call, expect_refusal, running

COLUMNS = ["owed", "paid_on_time", "paid_late", "short", "not_yet_due"]
KINDS = ["ordinary", "bonus", "overtime"]
SPANS = ["month", "quarter", "financial_year"]
TYPES = ["employer", "sacrifice", "after_tax"]
NOT_RETURNED = {"returned": 0, "returned_on": None, "reason": None}
START = date(2023, 5, 1)
rng = random.Random(1)
seen = Counter()


def some_day():
    return START + timedelta(rng.randrange(730))


def period(span, day):
    return {
        "month": (day.year, day.month),
        "quarter": (day.year, (day.month + 2) // 3),
        "financial_year": day.year + (day.month >= 7),
    }[span]


def period_end(span, day, step=timedelta(1)):
    while period(span, day + step) == period(span, day):
        day += step
    return day


def due_on(day, deadline, holidays):
    def next_business_day(day):
        day += timedelta(1)
        return day if day.weekday() < 5 and day not in holidays else next_business_day(day)

    if deadline["after"] != "pay_day":
        day = period_end(deadline["after"].removesuffix("_end"), day)
    for _ in range(deadline["days"]):
        is_business = deadline["counting"] == "business_days"
        day = next_business_day(day) if is_business else day + timedelta(1)
    return next_business_day(day - timedelta(1)) if deadline["moves_to_business_day"] else day


def some_deadline():
    return {
        "days": rng.choice([0, 7, 28]),
        "counting": rng.choice(["calendar_days", "business_days"]),
        "after": rng.choice(["pay_day", "month_end", "quarter_end"]),
        "moves_to_business_day": rng.random() < 0.5,
    }


def enter_rules():
    rules = {}
    starts = [START] + [some_day() for _ in range(12)]
    for starts_on in starts + rng.sample(starts, 3):  # Those that are repeated are replaced.
        eligible = rng.randint(1, 3)
        per = rng.choice(SPANS + [None])
        rules[starts_on] = {
            "rate_percent": rng.choice([9.25, 11.5, 12]),
            "eligible_kinds": KINDS[:eligible],
            "excluded_kinds": KINDS[eligible:],
            "cap": per and {"amount": rng.choice([3_000, 12_000, 40_000]), "per": per},
            "deadline": some_deadline(),
            **{f"{type}_deadline": some_deadline() for type in TYPES[1:] if rng.random() < 0.5},
        }
        call("PUT", f"/rules/{starts_on}", rules[starts_on])
    for starts_on in rng.sample(sorted(rules)[1:], 3):
        call("DELETE", f"/rules/{starts_on}")
        del rules[starts_on]
    return rules


def enter_holidays():
    days = list(dict.fromkeys(some_day() for _ in range(80)))
    for day in days:
        call("PUT", f"/holidays/{day}")
    for day in days[:20]:
        call("DELETE", f"/holidays/{day}")
    return set(days[20:])


def enter(path, body, corrects):
    """Returns the new record's id, and its place in the order of entry."""
    if not corrects:
        new = call("POST", path, body)["id"]
        return new, new
    record, parts = corrects
    new = call("POST", f"{path}/{record['id']}/correction", {**body, "reason": "corrected"})["id"]
    record["void_reason"] = "corrected"
    return new, parts[0]["place"]


def enter_pay_run(reference, day, corrects=None):
    slips, body = [], []
    usual_funds = {who: each["fund_id"] for who, each in employees.items()}
    if corrects:
        usual_funds.update({slip["employee"]: slip["fund"] for slip in corrects[1]})
    for who in rng.sample(list(employees), len(employees) * 3 // 4):
        fund = rng.choice([None, *funds])
        earnings = {kind: rng.randrange(200_000) for kind in KINDS}
        most = sum(earnings.values()) // 20
        own = {type: rng.choice([0, rng.randint(0, most)]) for type in TYPES[1:] if rng.random() < 0.7}
        slips.append({"employee": who, "fund": fund or usual_funds[who], "day": day, "earnings": earnings,
                      "own": {type: own.get(type, 0) for type in TYPES[1:]}})
        body.append({"employee_id": who, "fund_id": fund, **{type: c / 100 for type, c in own.items()},
                     "earnings": [{"kind": k, "amount": c / 100} for k, c in earnings.items()]})
    record = {"reference": reference, "paid_on": str(day)}
    record["id"], place = enter("/pay-runs", {**record, "payslips": body}, corrects)
    return record, [{**slip, "run": record["id"], "place": place} for slip in slips]


def key_of(line):
    return line["employee"], line["type"]


def would_count_returned_money(old_lines, lines):
    def amounts(lines, key):
        return [line["paid"] for line in lines if key_of(line) == key and line["returned"]]

    if all(line["returned"] == line["paid"] for line in old_lines) and len(lines) > len(old_lines):
        return True
    return any(amounts(lines, key) != amounts(old_lines, key) for key in map(key_of, old_lines))


def enter_receipt(reference, day, corrects=None):
    """Returns None for a correction that has to be refused."""
    fund, lines, body = rng.choice(list(funds)), [], []
    old_lines = corrects[1] if corrects else []
    have_returns = {key_of(line) for line in old_lines if line["returned"]}
    to_match = [line for line in old_lines if key_of(line) in have_returns]
    keys = [key_of(line) for line in to_match]
    free = [(who, type) for who in employees for type in TYPES if (who, type) not in have_returns]
    keys += rng.choices(free, k=max(0, len(employees) + rng.randint(-1, 1) - len(keys)))
    rng.shuffle(keys)
    for who, type in keys:
        first = day - timedelta(rng.randrange(-10, 60))
        named = rng.choice([None, (first, first + timedelta(rng.randrange(40)))])
        line = {"employee": who, "fund": fund, "day": day, "named": named, "paid": rng.randint(1, 30_000),
                "line": len(lines) + 1, "type": type, **NOT_RETURNED}
        if (who, type) in have_returns:
            was = next(each for each in to_match if key_of(each) == (who, type))
            to_match.remove(was)
            line.update({name: was[name] for name in NOT_RETURNED})
            if was["returned"] and rng.random() < 0.9:
                line["paid"] = was["paid"]
        lines.append(line)
        body.append({"employee_id": who, "amount": line["paid"] / 100,
                     **({} if type == "employer" and rng.random() < 0.5 else {"type": type}),
                     "for_pay_days": named and {"from": str(named[0]), "to": str(named[1])}})
    record = {"fund_id": fund, "reference": reference, "received_on": str(day)}
    must_refuse = bool(corrects) and would_count_returned_money(old_lines, lines)
    try:
        record["id"], place = enter("/receipts", {**record, "lines": body}, corrects)
    except AssertionError as refusal:
        assert must_refuse and "return_unmatched" in str(refusal), refusal
        seen["refused"] += 1
        return None
    assert not must_refuse, f"{reference} counts money that came back"
    seen["returns carried over"] += len(have_returns)
    return record, [{**line, "receipt": record["id"], "place": place} for line in lines]


def not_void(records):
    return [each for each in records if "void_reason" not in each[0]]


def correct_one(records, enter_record):
    """It often moves to another record's day, where their order of entry matters."""
    record, parts = old = rng.choice(not_void(records))
    day = rng.choice([parts, rng.choice(not_void(records))[1]])[0]["day"]
    if any(part.get("returned_on") and part["returned_on"] < day for part in parts):
        day = parts[0]["day"]
    if new := enter_record(record["reference"] + rng.choice(["", "+"]), day, corrects=old):
        records.append(new)


def change_an_employee():
    who = rng.choice(list(employees))
    employees[who].update(name=f"w{rng.randrange(1000)}", fund_id=rng.choice(list(funds)))
    call("PUT", f"/employees/{who}", employees[who])


def move_a_payslip():
    slip = rng.choice(rng.choice(not_void(pay_runs))[1])
    slip["fund"] = rng.choice(list(funds))
    call("PUT", f"/pay-runs/{slip['run']}/payslips/{slip['employee']}/fund", {"fund_id": slip["fund"]})


def change_a_return(reason):
    receipt, lines = rng.choice(not_void(receipts))
    line = rng.choice(lines[:6])  # so that a line is often changed again
    path = f"/receipts/{receipt['id']}/lines/{line['line']}/return"
    returned = {"returned_on": line["day"] + timedelta(rng.randrange(10)), "reason": reason}
    body = {**returned, "returned_on": str(returned["returned_on"])}
    [kind] = rng.choices(["part", "line", "undo", "receipt"], weights=[30, 20, 20, 1])
    if kind == "part":
        cents = rng.choice([line["returned"], 0]) or rng.randint(1, line["paid"])
        body["amount"] = cents / 100
        is_repeat = (cents, returned["returned_on"]) == (line["returned"], line["returned_on"])
        if line["returned"] and cents < line["paid"] and not is_repeat:
            expect_refusal("already_returned", "PUT", path, body)
            seen["already_returned"] += 1
        else:
            line.update(returned, returned=cents)
            call("PUT", path, body)
    elif kind == "line":
        line.update(returned, returned=line["paid"])
        call("PUT", path, body)
    elif kind == "undo":
        line.update(NOT_RETURNED)
        call("DELETE", path)
    else:
        for each in lines:
            if each["returned"] < each["paid"]:
                each.update(returned, returned=each["paid"])
        call("PUT", f"/receipts/{receipt['id']}/return", body)


def void_some(path, records, **options):
    """Returns the payslips or lines of the others."""
    for record, _ in rng.sample(not_void(records), len(not_void(records)) // 10):
        record["void_reason"] = "a mistake"
        call("POST", f"{path}/{record['id']}/void", {"reason": "a mistake", **options})
    counted = {parts[0]["place"] for _, parts in not_void(records)}
    for record, parts in records:
        void = "POST", f"{path}/{record['id']}/void", {"reason": "again", **options}
        if "void_reason" in record and parts[0]["place"] in counted:
            expect_refusal("corrected", *void)
            seen["corrected"] += 1
        elif "void_reason" in record:
            call(*void)
    return [part for _, parts in not_void(records) for part in parts]


def assess(payslips, rules, holidays):
    """Returns each payslip's rows."""
    earlier, rows = defaultdict(list), []
    for slip in payslips:
        rule = rules[max(start for start in rules if start <= slip["day"])]
        slip["eligible"] = counted = sum(slip["earnings"][kind] for kind in rule["eligible_kinds"])
        span = rule["cap"]["per"] if rule["cap"] else "financial_year"
        used = sum(each["eligible"] for each in earlier[slip["employee"]]
                   if period(span, each["day"]) == period(span, slip["day"]))
        if cap := rule["cap"]:
            counted = max(0, min(counted, cap["amount"] * 100 - used))
        slip.update(running=used + slip["eligible"], counted=counted, rate=rule["rate_percent"])
        slip["owed"] = (counted * round(rule["rate_percent"] * 100) + 5_000) // 10_000
        slip["due"] = due_on(slip["day"], rule["deadline"], holidays)
        earlier[slip["employee"]].append(slip)
        rows.append({**slip, "type": "employer"})
        for type in TYPES[1:]:
            if slip["own"][type] > 0:
                due = due_on(slip["day"], rule.get(f"{type}_deadline", rule["deadline"]), holidays)
                rows.append({**slip, "type": type, "owed": slip["own"][type], "due": due})
    return rows


def settle(rows, payments, as_of):
    """Returns the rows as they stand on that day, and what each account has been overpaid."""
    lines = [{**s, **dict.fromkeys(COLUMNS[1:], 0), "unpaid": s["owed"]} for s in rows]
    accounts, overpaid = defaultdict(list), Counter()
    for line in lines:
        accounts[line["employee"], line["fund"], line["type"]].append(line)
    for payment in (each for each in payments if each["day"] <= as_of):
        account, named = (payment["employee"], payment["fund"], payment["type"]), payment["named"]
        left = payment["paid"] - payment["returned"]
        owing = [line for line in accounts[account] if line["day"] <= payment["day"]]
        to_come = [line for line in accounts[account] if line["day"] > payment["day"]]
        in_turn = sorted(owing, key=lambda line: line["due"]) + to_come
        for line in sorted(in_turn, key=lambda line: not (named and named[0] <= line["day"] <= named[1])):
            part = min(left, line["unpaid"])
            line["paid_late" if payment["day"] > line["due"] else "paid_on_time"] += part
            line["unpaid"] -= part
            left -= part
            if part:
                line["last_paid_on"] = payment["day"]
            overpaid[account] += part if line["day"] > as_of else 0
        overpaid[account] += left
    for line in lines:
        line["short" if as_of > line["due"] else "not_yet_due"] = line["unpaid"]
    return [line for line in lines if line["day"] <= as_of], +overpaid


def dollars(cents):
    return Decimal(cents) / 100


def with_dates(fields, **days):
    """A reply leaves out a day that isn't there."""
    return {**fields, **{name: str(day) for name, day in days.items() if day}}


def figures(lines):
    return {column: dollars(sum(line[column] for line in lines)) for column in COLUMNS}


def totals_by(key, lines):
    keys = sorted({key(line) for line in lines})
    return [(each, figures([line for line in lines if key(line) == each])) for each in keys]


def shown_payslip(line):
    fields = {
        "employee_id": line["employee"], "fund_id": line["fund"], "pay_run_id": line["run"],
        "type": line["type"], "figures": figures([line]),
    }
    if line["type"] == "employer":
        fields.update(eligible=dollars(line["eligible"]), running_eligible=dollars(line["running"]),
                      under_cap=dollars(line["counted"]), rate_percent=Decimal(str(line["rate"])))
    return with_dates(fields, pay_day=line["day"], due_on=line["due"], last_paid_on=line.get("last_paid_on"))


def shown_payment(payment):
    fields = {
        "receipt_id": payment["receipt"], "line": payment["line"],
        "employee_id": payment["employee"], "fund_id": payment["fund"], "type": payment["type"],
        "amount": dollars(payment["paid"]), "returned": dollars(payment["returned"]),
    }
    first, last = payment["named"] or (None, None)
    return with_dates(fields, received_on=payment["day"], first_pay_day=first, last_pay_day=last,
                      returned_on=payment["returned_on"])


def shown_overpayments(overpaid):
    return [{"employee_id": who, "fund_id": fund, "type": type, "amount": dollars(cents)}
            for (who, fund, type), cents in sorted(overpaid.items())]


def narrow(scope, lines, overpaid, payments):
    def has(who, fund, type):
        return (scope.get("employee_id", who), scope.get("fund_id", fund), scope.get("type", type)) == (who, fund, type)

    def is_wanted(each):
        return has(each["employee"], each["fund"], each["type"])

    if who := scope.get("employee_id"):  # This is only for speed.
        lines, payments = ([each for each in records if each["employee"] == who] for records in (lines, payments))
    first, last = scope.get("from", date.min), scope.get("to", date.max)
    return (
        [line for line in lines if is_wanted(line) and first <= line["day"] <= last],
        {account: cents for account, cents in overpaid.items() if has(*account)},
        [each for each in payments if is_wanted(each) and each["day"] <= scope["as_of"]],
    )


def get(path, query, token=TOKEN):
    reply = call("GET", f"{path}?{urlencode(query)}", token=token)
    reply.get("overpayments", []).sort(key=lambda each: (each["employee_id"], each["fund_id"], each["type"]))  # in no set order
    return reply


def expect_same(shown, expected, where):
    """Names the first field that differs."""
    if isinstance(expected, dict) and shown.keys() == expected.keys():
        for name in expected:
            expect_same(shown[name], expected[name], f"{where} {name}")
    elif isinstance(expected, list) and len(shown) == len(expected):
        for at, item in enumerate(expected):
            expect_same(shown[at], item, f"{where} {at}")
    else:
        assert shown == expected, f"{where}: {str(shown)[:500]}, and not {str(expected)[:500]}"


def compare_records():
    def entered(slip):
        earnings = [{"kind": kind, "amount": dollars(cents)} for kind, cents in slip["earnings"].items()]
        own = {type: dollars(cents) for type, cents in slip["own"].items()}
        return {"employee_id": slip["employee"], "fund_id": slip["fund"], "earnings": earnings, **own}

    def received(line):
        fields = {name: value for name, value in shown_payment(line).items() if name not in receipt}
        return {**fields, "return_reason": line["reason"]} if line["reason"] else fields

    for run, slips in pay_runs:
        path, in_order = f"/pay-runs/{run['id']}", sorted(slips, key=lambda slip: slip["employee"])
        expect_same(call("GET", path), {"pay_run": run, "payslips": list(map(entered, in_order))}, path)
    for receipt, lines in receipts:
        path = f"/receipts/{receipt['id']}"
        expect_same(call("GET", path), {"receipt": receipt, "lines": list(map(received, lines))}, path)


def balance(lines, payments):
    return {"received": dollars(sum(each["paid"] - each["returned"] for each in payments)),
            "to_pay": dollars(sum(line["unpaid"] for line in lines))}


def with_balances(lines, payments):
    """Returns the parts of /totals that differ when it covers all pay days."""
    by_fund = []
    for fund in sorted(funds):
        rows, money = ([each for each in records if each["fund"] == fund] for records in (lines, payments))
        entry = {"id": fund, "name": funds[fund], "figures": figures(rows), **balance(rows, money)}
        if rows or entry["received"] > 0:
            by_fund.append(entry)
            seen["funds with no row"] += not rows
            seen["unpaid beside an overpayment"] += entry["to_pay"] > max(0, entry["figures"]["owed"] - entry["received"])
    return {"by_fund": by_fund, **balance(lines, payments)}


def compare_totals(scope, span, lines, overpaid, payments):
    def named(by, names):
        return [{"id": key, "name": names[key], "figures": sums}
                for key, sums in totals_by(lambda line: line[by], lines)]

    first_days = {day: period_end(span, day, timedelta(-1)) for day in {line["day"] for line in lines}}
    expect_same(get("/totals", {**scope, "period": span}), {
        "as_of": str(scope["as_of"]),
        "total": figures(lines),
        "by_employee": named("employee", {who: each["name"] for who, each in employees.items()}),
        "by_fund": named("fund", funds),
        "by_period": [{"from": str(first), "to": str(period_end(span, first)), "figures": sums}
                      for first, sums in totals_by(lambda line: first_days[line["day"]], lines)],
        "by_type": [{"type": TYPES[at], "figures": sums}
                    for at, sums in totals_by(lambda line: TYPES.index(line["type"]), lines)],
        "overpayments": shown_overpayments(overpaid),
        **({} if "from" in scope or "to" in scope else with_balances(lines, payments)),
    }, f"/totals {scope}")


def compare_ranked(path, column, scope, lines):
    def item(line):
        until = scope["as_of"] if column == "short" else line["last_paid_on"]
        return {"employee": employees[line["employee"]]["name"], "fund": funds[line["fund"]],
                "amount": dollars(line[column]), "days_overdue": (until - line["due"]).days,
                "payslip": shown_payslip(line)}

    oldest_first = sorted(lines, key=lambda line: (line["due"], line["employee"], line["place"], TYPES.index(line["type"])))
    items = [item(line) for line in oldest_first if line[column]]
    whole = {"as_of": str(scope["as_of"]), "count": len(items), "amount": figures(lines)[column]}
    query = {**scope, "limit": 300}
    for start in range(0, max(len(items), 1), 300):
        page = get(path, query)
        if start + 300 < len(items):
            query["after"] = page.pop("next")
        expect_same(page, {**whole, "items": items[start:start + 300]}, f"{path} {query}")


def compare_statement(who, scope, lines, overpaid, payments):
    expected = {
        "employee": {"id": who, **employees[who]},
        "as_of": str(scope["as_of"]),
        "total": figures(lines),
        "payslips": [shown_payslip(line) for line in lines],
        "received": [shown_payment(payment) for payment in payments],
        "overpayments": shown_overpayments(overpaid),
    }
    expect_same(get(f"/employees/{who}/statement", scope), expected, f"{who}'s statement {scope}")

    for each in expected["payslips"]:
        del each["pay_run_id"]
    for each in expected["received"]:
        del each["receipt_id"], each["line"]
    expect_same(get("/statement", scope, tokens[who]), expected, f"{who}'s own statement {scope}")


def compare(scope, *books):
    for narrower in [scope, {**scope, "employee_id": rng.choice(list(employees))}]:
        lines, overpaid, payments = narrow(narrower, *books)
        for span in SPANS:
            compare_totals(narrower, span, lines, overpaid, payments)
        compare_ranked("/shortfalls", "short", narrower, lines)
        compare_ranked("/late-payments", "paid_late", narrower, lines)
    with ThreadPoolExecutor(4) as pool:
        list(pool.map(lambda who: compare_statement(who, scope, *narrow({**scope, "employee_id": who}, *books)), employees))


with running():
    funds = {call("POST", "/funds", {"name": name})["id"]: name for name in ["Wattle", "Gum"]}
    people = [{"payroll_number": str(n), "name": f"w{n}", "fund_id": rng.choice(list(funds))} for n in range(60)]
    employees = {call("POST", "/employees", person)["id"]: person for person in people}
    tokens = {who: new_token(who) for who in employees}
    holidays, rules, pay_runs, receipts = enter_holidays(), enter_rules(), [], []
    for number in range(80):
        pay_runs.append(enter_pay_run(f"run {number}", some_day()))
        receipts.append(enter_receipt(f"r{number}", some_day()))
        change_an_employee()
    for number in range(600):
        move_a_payslip()
        change_a_return(f"reason {number}")
        if number % 10 == 0:
            change_an_employee()
            correct_one(pay_runs, enter_pay_run)
            correct_one(receipts, enter_receipt)

    payslips = sorted(void_some("/pay-runs", pay_runs), key=lambda slip: (slip["day"], slip["place"]))
    payments = void_some("/receipts", receipts, drop_returns=True)
    receipts.append(enter_receipt("before any pay", START - timedelta(1)))  # so that its fund has no row
    payments += receipts[-1][1]
    payments.sort(key=lambda payment: (payment["day"], payment["place"]))
    compare_records()
    rows = assess(payslips, rules, holidays)

    # A day that something happened on is the likeliest to be put on the wrong side of a limit.
    edges = [rng.choice(payslips)["day"], rng.choice(rows)["due"], rng.choice(payments)["day"]]

    # After-tax money is seldom unpaid and not yet due, so one day is chosen for that.
    edges.append(max((slip["day"] for slip in payslips[::250]), key=lambda day: sum(
        line["type"] == "after_tax" and line["not_yet_due"] > 0 for line in settle(rows, payments, day)[0])))
    for as_of in [START + timedelta(days) for days in [-2, -1, 900]] + [some_day() for _ in range(6)] + edges:
        lines, overpaid = settle(rows, payments, as_of)
        first, last = sorted(rng.choice(payslips)["day"] for _ in range(2))
        for narrowed_by in [{}, {"fund_id": rng.choice(list(funds))}, {"from": first, "to": last},
                            {"type": rng.choice(TYPES)}]:
            compare({"as_of": as_of, **narrowed_by}, lines, overpaid, payments)
        seen.update((line["type"], column) for line in lines for column in COLUMNS if line[column])
        seen["overpaid"] += len(overpaid)
        seen["partly capped"] += sum(0 < line["counted"] < line["eligible"] for line in lines if line["type"] == "employer")
    common = [(type, column) for type in TYPES for column in COLUMNS] + ["overpaid", "partly capped"]
    assert all(seen[what] > 100 for what in common), seen
    assert seen["refused"] > 3 and seen["returns carried over"] > 30, seen
    assert seen["already_returned"] > 10 and seen["corrected"] > 10, seen
    assert seen["funds with no row"] > 0 and seen["unpaid beside an overpayment"] > 100, seen
