# Retirement contribution shortfalls

An HTTP service on Postgres for one Australian employer. A clerk enters the rules, pay runs and fund
receipts. It works out what each worker was owed, and reports what was short or late by employee,
fund and period. No rate or cap is built in. NOTES.md has the choices made where SPEC.md is silent.

## Run it
Postgres 14 or later has to be installed. This builds the service and serves it at 127.0.0.1:8080, on
a development database:

    export ADMIN_TOKEN=$(openssl rand -hex 16)
    stet run

For production, `stet release` writes it to out/, and DATABASE_URL names its database. The other
settings are HOST, PORT, HOSTS (its public names) and TIME_ZONE (Australia/Sydney by default).

With the same ADMIN_TOKEN in another shell, enter a payslip that crosses a cap, and a payment that's
both late and short:

    api() { path=$1; shift; curl -s "127.0.0.1:8080$path" -H "Authorization: Bearer $ADMIN_TOKEN" "$@"; echo; }

    api /funds --json '{"name": "Wattle Super"}'
    api /employees --json '{"payroll_number": "E1", "name": "Ann Lee", "fund_id": 1}'
    api /rules/2026-07-01 -X PUT --json '{"rate_percent": 12,
      "eligible_kinds": ["ordinary", "bonus"], "excluded_kinds": ["overtime"],
      "cap": {"amount": 5000, "per": "quarter"},
      "deadline": {"days": 7, "counting": "business_days", "after": "pay_day"}}'
    api /pay-runs --json '{"reference": "July", "paid_on": "2026-07-15", "payslips": [{"employee_id": 1,
      "earnings": [{"kind": "ordinary", "amount": 6000}, {"kind": "overtime", "amount": 400}]}]}'
    api /receipts --json '{"fund_id": 1, "reference": "W-1", "received_on": "2026-07-27", "lines": [
      {"employee_id": 1, "amount": 450, "for_pay_days": {"from": "2026-07-15", "to": "2026-07-15"}}]}'

    api '/shortfalls?as_of=2026-08-01'   # $600 was due on 24 July, so $150 is 8 days overdue
    api /late-payments                   # $450 came 3 days late
    api /totals

    api /accounts --json '{"name": "Ann", "role": "employee", "employee_id": 1}'
    api /accounts/1/token -X POST        # Ann's bearer token, for GET /statement

## Routes
The roles are `employee`, `manager`, `clerk` and `admin`, and each can do what those before it can.
Amounts are JSON numbers of dollars, with up to two places. A write may have an `Idempotency-Key`.

| Role | Route | |
|-|-|-|
| employee | `GET /statement`, `GET /employees/:id/statement` | Each payslip with its running eligible earnings, and each payment. An employee gets only their own |
| | `GET /funds`, `/rules`, `/holidays` | |
| manager | `GET /shortfalls` | What's unpaid and overdue, oldest deadline first |
| | `GET /late-payments` | What was paid after its deadline, in the same order |
| | `GET /totals` | By employee, fund and `period`: `month`, `quarter` (the default) or `financial_year` |
| | `GET /employees`, `/pay-runs`, `/pay-runs/:id`, `/receipts`, `/receipts/:id` | The records, including void ones |
| clerk | `POST /funds`, `POST /employees`, `PUT /employees/:id` | |
| | `PUT`, `DELETE /rules/:starts_on` | They apply to pay days from then until the next rules start |
| | `PUT`, `DELETE /holidays/:day` | A weekday that isn't a business day |
| | `POST /pay-runs`, `POST /receipts` | A payslip may name a `fund_id`. A line's `for_pay_days` is optional |
| | `POST /pay-runs/:id/void`, `POST /receipts/:id/void` | `{reason}`. To correct one, void it and enter it again |
| | `PUT /pay-runs/:id/payslips/:employee_id/fund` | `{fund_id}`. Moves a payslip's debt to another fund |
| | `PUT /receipts/:id/return` | `{returned_on, reason}`. The whole receipt came back |
| | `PUT`, `DELETE /receipts/:id/lines/:line/return` | The same for one line, counted from 1. An `amount` makes it partial |
| admin | `GET`, `POST /accounts`; `POST`, `DELETE /accounts/:id/token` | A new token ends the last one |

- **Rules.** A `cap` is optional, and is `per` month, quarter or financial_year. A deadline counts
  `calendar_days` or `business_days` after `pay_day`, `month_end` or `quarter_end`. With
  `"moves_to_business_day": true`, one that falls on a weekend or a holiday moves to the next.
- **Reports** take `as_of` (today by default), `from` and `to` (pay days), and `fund_id`. A manager's
  also take `employee_id`. Each splits `owed` into `paid_on_time`, `paid_late`, `short` and
  `not_yet_due`. Overpayments are listed apart.
- **Long lists** take `limit`, and `after`, which is the last page's `next`.
- **Size.** A pay run or a receipt may be 10 MB. Reports are worked out from the whole history each
  time. On four cores, 5,000 workers with seven years of fortnightly pay took 6 s for a manager's
  report and 10 ms for a statement, and the server stayed near 200 MB.

## What's proved, and what's tested
These are proved of the arithmetic, for every input:
- A payslip is owed the rate, to the nearest cent, on the part of its eligible earnings that's under
  the cap. While a period has one cap, all of its eligible pay counts up to that cap, and none above.
- The rules that are picked for a pay day are the latest to have started by then.
- A worker's debts at a fund are paid only by what that fund received for that worker, less what it
  returned. Every cent of that either pays a debt or is left over, and none is left over while one of
  those debts is unpaid.
- No more is called on time for the deadlines up to a day than had arrived by that day, and no more is
  called late for the deadlines from a day on than arrived after it. What's unpaid is short from the
  day after its deadline.
- Totals by employee, by fund and by period each add up to the overall total in every column, and a
  payslip that's added goes to its own employee, fund and period.

The rest is only tested:
- Which kinds of pay are eligible, counting to a deadline, which debt a payment pays first, and the
  ranking by age.
- Reading the records, passing them through the proved arithmetic, and writing the replies.
  test/model.py compares the built server's reports with a separate slow model, and test/largest.py
  sends the largest requests.
- Who may see and change what, on every route.
- That pay which no rule covers is refused, as is a change of rules that would leave any.
- That a reference is entered once, even with races, lost replies and crashes. The database also
  checks that on every write, and that no more is returned than was paid.

## The code
In src/, calendar, rules, obligation, settlement, ledger, figures, totals and ranking are the
arithmetic, and use no database. books reads the records for it. access says who may reach which rows,
and database has the tables. Most other files are one group of routes each.
