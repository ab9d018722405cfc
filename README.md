# Retirement contribution shortfalls

This service helps one Australian employer show that every worker's retirement contributions were paid
in full and on time. A payroll clerk enters the rules, the pay runs and what the funds have received.
The service works out what each worker was owed, and compares that with what arrived. The finance
manager sees what's short or late, oldest first, and each employee sees their own statement.

It's an HTTP service that keeps its records in Postgres. No rate or cap is built in. It doesn't work out
the ATO's charge on a shortfall, its interest, or a longer deadline for a new worker.

## A first example
Postgres 14 or later has to be installed. This builds the service and serves it at 127.0.0.1:8080, on a
development database that starts empty:

    ADMIN_TOKEN=[REDACTED] stet run

In another shell, enter a fund, a worker and the rules. Then pay Ann $3,000, on which the employer owes
$360, and record that her fund received only $300:

    api() { curl -s "127.0.0.1:8080$1" -H 'Authorization: Bearer [REDACTED]' "${@:2}"; echo; }

    api /funds --json '{"name": "Wattle Super"}'
    api /employees --json '{"payroll_number": "E1", "name": "Ann Lee", "fund_id": 1}'
    api /rules/2026-07-01 -X PUT --json '{"rate_percent": 12, "eligible_kinds": ["ordinary"],
      "deadline": {"days": 7, "counting": "calendar_days", "after": "pay_day"}}'
    api /pay-runs --json '{"reference": "July", "paid_on": "2026-07-08",
      "payslips": [{"employee_id": 1, "earnings": [{"kind": "ordinary", "amount": 3000}]}]}'
    api /receipts --json '{"fund_id": 1, "reference": "W-1", "received_on": "2026-07-10",
      "lines": [{"employee_id": 1, "amount": 300}]}'

    api '/shortfalls?as_of=2026-08-01'

Each new record is answered with `{"id":1}`, and the rules with an empty reply. The last answer, shown
here with spaces added, says that $60 was due on 15 July and is 17 days overdue:

    {"as_of": "2026-08-01", "count": 1, "amount": 60.00, "items": [
      {"employee": "Ann Lee", "fund": "Wattle Super", "amount": 60.00, "days_overdue": 17,
       "payslip": {"employee_id": 1, "fund_id": 1, "pay_run_id": 1, "pay_day": "2026-07-08",
         "type": "employer", "eligible": 3000.00, "running_eligible": 3000.00, "under_cap": 3000.00,
         "rate_percent": 12.0000, "due_on": "2026-07-15",
         "figures": {"owed": 360.00, "paid_on_time": 300.00, "paid_late": 0.00, "short": 60.00,
           "not_yet_due": 0.00},
         "last_paid_on": "2026-07-10"}}]}

## The words used here
- A contribution has one of three **types**. The `employer` type is the rate on a worker's eligible
  earnings. The other two, `sacrifice` (salary sacrifice) and `after_tax`, come out of the worker's own
  pay. Money of one type never pays another.
- A **pay run** is the pay for one pay day, with a **payslip** for each worker. A payslip lists its
  earnings by **kind** of pay, such as `ordinary` or `overtime`.
- A **row** is what one payslip is owed of one type, with its deadline and how much has been paid.
  Reports are made of rows, which their JSON calls `payslip` or `payslips`.
- A **receipt** is the money that one fund received on one day. Each of its **lines** is one payment,
  for one worker and of one type. Lines are counted from 1.
- A **return** is money that the fund sent back. It counts as unpaid.
- A **void** pay run or receipt stays on record, but counts in no report.

## The clerk's jobs
Amounts are JSON numbers of dollars, with up to two places. A write may have an `Idempotency-Key`.
NOTES.md has the finer rules, such as which row a payment pays first.

### Set up the funds, the workers and the rules
| Route | What it does |
|-|-|
| `POST /funds`, `POST /employees`, `PUT /employees/:id` | Adds a fund, adds a worker, or changes a worker's details |
| `PUT`, `DELETE /rules/:starts_on` | Sets or removes the rules for pay days from then until the next rules start |
| `PUT`, `DELETE /holidays/:day` | Sets or removes a weekday that isn't a business day |

The rules list each kind of pay in `eligible_kinds` or `excluded_kinds`. A change that would leave a pay
run with no rules, or with a kind that they don't list, gets 409 `rules_needed`. The rules may cap
eligible earnings, as in `"cap": {"amount": 5000, "per": "quarter"}`. A cap is per `month`, `quarter` or
`financial_year`.

A deadline counts `calendar_days` or `business_days` after `pay_day`, `month_end` or `quarter_end`. With
`"moves_to_business_day": true`, one that falls on a weekend or a holiday moves to the next business day.
A `sacrifice_deadline` and an `after_tax_deadline` have the same form, and follow `deadline` if left out.

### Enter pay
Send each pay run to `POST /pay-runs`. A payslip is owed at its worker's present fund, unless it has a
`fund_id`. To move all of its rows to another fund later, send `{fund_id}` to
`PUT /pay-runs/:id/payslips/:employee_id/fund`.

A payslip may have a `sacrifice` and an `after_tax` amount, which are 0 if left out, also in a correction.
Each is owed in full, with no rate or cap. Enter earnings before those are taken out. If together they're
more than the payslip's earnings of all kinds, the pay run gets 422 `more_than_earned`.

### Enter what a fund received
Send each receipt to `POST /receipts`. A line's `type` is `employer` if left out. Its money pays only that
worker's rows of that type at that fund, and what's left is an overpayment of that type. A line may name
the pay days that it's for, as in `"for_pay_days": {"from": "2026-07-08", "to": "2026-07-08"}`.

Lines that were saved before there were types are `employer`, so correct their receipt to split them or
change their type.

### Enter money that came back
| Route | What it does |
|-|-|
| `PUT /receipts/:id/return` | Takes `{returned_on, reason}`, and returns the whole receipt |
| `PUT /receipts/:id/lines/:line/return` | Does the same for one line. An `amount` makes it partial |
| `DELETE /receipts/:id/lines/:line/return` | Undoes that line's return, if it has one |

A return's `amount` is the line's total so far, and not just the latest part. Once a line has a return, a
partial one gets 409 `already_returned`, unless it repeats the same amount and day. Undo the first, and
enter the total. A return in full, of a line or a receipt, needs no undo.

### Correct a mistake
Send the whole body of the right record, with a `reason`, to `POST /pay-runs/:id/correction` or
`POST /receipts/:id/correction`. In one step it voids the old record with your `reason`, enters the new
one, and answers 201 with its id. It's checked like any new record, but may keep the old reference, and
takes the old one's place in the order of entry. Correcting a void record gets 409 `void`.

A corrected pay run keeps its funds. A payslip that names no `fund_id` takes the one that its worker's
payslip has in the old run, after any move. A worker who's new to the run takes their present fund.

A corrected receipt keeps its returns, with their amounts, days and reasons. A worker's first line of a
type matches their first of that type in the new receipt, and so on. A line that has a return, whole or
partial, has to keep its amount. That rule has a limit: a line that's added or raised beside a returned
one is taken as money that really arrived. A correction gets 422 in these cases, and undoing the return
first gets past each of them:
- It gets `return_unmatched` if a line that has a return would have another amount, if a worker who has a
  return of some type would have a different number of lines of that type, or if every line was returned
  in full and one is added.
- It gets `before_receipt` if `received_on` is after a return's day.

### Void a record that shouldn't be there
Send `{reason}` to `POST /pay-runs/:id/void` or `POST /receipts/:id/void`. A void carries nothing over. If
you enter that record again, it has no returns, takes each worker's present fund, and is last in the order
of entry. So voiding a receipt that has a return gets 409 `has_returns`, unless the body has
`"drop_returns": true`.

While a later correction of a record counts, voiding that record gets 409 `corrected`, with the
correction's id in the message. Voiding any other void record gets 204, and changes nothing.

### Read the reports
| Route | What it shows |
|-|-|
| `GET /shortfalls` | The rows that are unpaid and overdue, oldest deadline first |
| `GET /late-payments` | The rows that were paid after their deadline, in the same order |
| `GET /totals` | Sums by employee, fund, type and `period`, which is `month`, `quarter` (the default) or `financial_year` |
| `GET /employees/:id/statement` | One worker's rows, with their running eligible earnings, and each of their payments |
| `GET /pay-runs`, `/pay-runs/:id`, `/receipts`, `/receipts/:id` | The records, including void ones |
| `GET /funds`, `/employees`, `/rules`, `/holidays` | What has been set up |

The first four are reports, and take `as_of` (today by default), `from` and `to` (pay days), `fund_id` and
`type`. All but a statement also take `employee_id`. Each splits `owed` into `paid_on_time`, `paid_late`,
`short` and `not_yet_due`. Totals and statements list overpayments apart. Long lists take `limit`, and
`after`, which is the last page's `next`. A query name that a report or a list doesn't take gets 400, with
that name in `field`.

Each row has its own `due_on`, `figures` and `last_paid_on`. A payslip always has an employer row, and
only that has `eligible`, `running_eligible`, `under_cap` and `rate_percent`. It has a row of another type
if that amount is above 0. Totals cover all types, and a ranked list ranks and counts rows.

### See where you stand with a fund
In `/totals`, each entry of `by_fund` has two amounts beside its `figures`, and the report has their sums
beside `total`.
- `received` is the money that the fund had from you by `as_of`, less any that was returned, even if it
  came back after `as_of`. It includes overpayments, and void receipts don't count.
- `to_pay` is what you'd have to send to settle all that's owed there up to `as_of`, due yet or not.
  That's its `short` plus its `not_yet_due`. It can be more than `owed` less `received`, since money
  that's held for one worker, type or later pay day doesn't pay another's debt. A fund that's owed $360
  for Ann and $240 for Bob, and has received $600 for Ann, still has $240 to pay.

A fund is listed if it has a row or its `received` is above 0. With no row, its figures are all 0.
`fund_id`, `type` and `employee_id` narrow both amounts. With `from` or `to`, both are left out, and only
funds that have a row are listed.

## Who may do what
Each caller sends a bearer token, and each role can also do what the roles before it can.

| Role | What it may do |
|-|-|
| `employee` | Read the funds, the rules, the holidays and their own statement, which they can also get from `GET /statement`. Their copy has no `pay_run_id`, `receipt_id` or `line`, since those count other workers' records too |
| `manager` | Read every report and record |
| `clerk` | Change the records |
| `admin` | List and add accounts, and hand out and revoke their tokens |

ADMIN_TOKEN is the first admin's token. To let Ann in, send
`{"name": "Ann", "role": "employee", "employee_id": 1}` to `POST /accounts`. `POST /accounts/:id/token`
then gives her a token, and ends any that she had before. `DELETE` on that path revokes it, and
`GET /accounts` lists the accounts.

## Running it in production
`stet release` writes the service to out/. DATABASE_URL names its database, and ADMIN_TOKEN has to be a
secret of at least 16 bytes, such as one from `openssl rand -hex 16`. The other settings are HOST, PORT,
HOSTS (its public names) and TIME_ZONE (Australia/Sydney by default).

A pay run or a receipt may be 10 MB, and NOTES.md has the limits on amounts and dates. Reports are worked
out from the whole history each time. These sizes were tried on four cores:
- With 5,000 workers and seven years of fortnightly pay, a manager's report took 6 s and a statement
  10 ms, and the server stayed near 200 MB. With all three types on every payslip, a report took 8 s.
- Correcting the largest receipt (360,000 lines) took 8 s, and can take 2 GiB if every line has a return
  with a long reason.
- With 50,000 one-person pay runs for 200 workers, 300 kinds of pay and 28 sets of rules, a report took
  0.2 s and a statement 50 ms. Changing the earliest rules took 0.5 s, and later ones less. With 400,000
  pay runs, those took 1.4 s, 0.4 s and 4 s.

## Running the checks
These prove the claims, and then run the tests and the scripts in test/. Together they take about six
minutes. The tests start their own Postgres, and two of the scripts need `psql` on the PATH. The scripts
are in Python 3.

    stet prove --thorough
    stet test --thorough --scripts

## What's proved, and what's tested
### Proved
These hold of the arithmetic, for every input. Reading the records, passing them from one step to the
next and writing the reply are only tested. The proofs don't rule out an overflow, which would fail that
request.

**What's owed**
- The rules for a pay day are the latest to have started by then.
- A payslip's eligible earnings are the sum of those whose kind the rules call eligible.
- The employer owes the rate, to the nearest cent, on the part of those earnings that's under the cap.
  While a period has one cap, all of a worker's eligible pay in it counts up to that cap, and none above.
- Sacrifice and after-tax amounts are owed in full.
- Each payslip up to `as_of` has an employer row and a row for each other type that it has, and there are
  no other rows. Each row has its payslip's fund and amounts, and its type's deadline.
- What's unpaid is short from the day after its deadline. Working out that deadline is only tested.

**What was paid.** Each of these is about one worker's money of one type at one fund. They limit the
sums, and the order in which a payment pays the rows is only tested.
- What's paid and overpaid adds up to what had arrived by `as_of`, less all of it that was returned. So
  nobody else's money, and no other type's, pays a worker's debts.
- Nothing is overpaid while a row is unpaid, unless a payslip after `as_of` has been entered. Even then,
  the overpayment is no more than the money that names a pay day after `as_of`.
- The rows that are due by any day show no more as on time than had arrived by then. Those that are due
  on or after it show no more as late than arrived after it.
- A row's `last_paid_on` is a day on which money arrived that wasn't all returned. The rows that were
  last paid by any day hold no more than had arrived by then.

**Reports**
- `fund_id` and `type` keep just that fund's and that type's rows and overpayments. `from` and `to` keep
  just the rows of those pay days.
- A statement lists just the payments that had arrived by `as_of`, narrowed by `fund_id` and `type`. Its
  total is the sum of its rows.
- Totals by employee, by fund, by period and by type each add up to the overall total in every column.
  Each row counts under its own employee, fund, period and type.
- Each worker adds to a fund's `received` just the payments that their statement lists there, less what
  was returned. They add to its `to_pay` just what's short or not yet due on their rows there, so no
  overpayment lowers it.
- Each entry of `by_fund` has its own fund's `received` and `to_pay`, and those add up to the report's.
- A page of shortfalls or late payments is in order of deadline. It leaves a row off only if that's at
  or before `after`, or the page is full of rows that rank ahead of it. Picking out the rows that are
  short or late is only tested.

**Returning a line**
- A line's return is never more than was paid, and never lowers what has come back. Its amount is refused
  just when it's too much, or is a second partial return that doesn't repeat the first.

**Correcting a receipt**
- What came back for each worker and type is the same afterward, to the cent.
- Each return goes to the matching line, as described above, with its amount, day and reason. Nothing else
  in the new lines changes.
- If every old line came back in full, so does every new one.
- The checks on returns refuse in just the cases that are listed above.

### Checked as the service runs
- The database refuses any write that repeats a reference that's in use, returns more than was paid, or
  leaves a pay run with no rules, or with a kind of pay that they don't list. It goes by a list of kinds
  that's saved with the pay run, and making that list is only tested.
- It also refuses an update to a void pay run's payslips or a void receipt's lines.
- Of a record and its corrections, the database lets only one count. Linking a correction to the right
  record is only tested.
- A report fails if a worker's payslips weren't read in the order that they were paid.

### Only tested
Besides the jobs that are named above:
- Saving, correcting and reading the records. That includes calling the checks on returns, returning a
  whole receipt, `more_than_earned`, a corrected pay run's funds, a correction's place in the order of
  entry, refusing to void a receipt that has returns or a record whose correction counts, and reading what
  was saved before there were types.
- Giving each payslip its own amounts and its pay run's rules, and each payment the pay days that it names.
- That changing one type's amounts leaves the other types' figures as they were, and that correcting one
  worker's part of a record leaves the others' statements as they were.
- That a report covers every worker, or just the one in `employee_id`, and that an employee's copy of
  their statement has the same figures as a manager's.
- The order of a statement's rows and of ties in a ranked list, and a ranked list's `count`, `amount`,
  `days_overdue` and `next`.
- Which funds `by_fund` lists and in what order, leaving out `received` and `to_pay` with `from` or `to`,
  and that sending a worker's `to_pay` of each type settles their rows with nothing over.
- That what came back never goes down, through any run of returns and corrections that are saved, unless
  a return is undone.
- That each report and list refuses a query name that it doesn't take.
- Who may see and change what, on every route.
- That an employee gets the same bytes from every route, refusals included, with and without another
  worker's pay, payments and returns. How long a reply takes isn't compared.
- That a pay run or a receipt is entered once, even with races and lost replies, and a pay run with
  crashes too. That a correction is made whole or not at all, through all three.

test/model.py enters and corrects two years of payroll on the built server, and compares every field of
its pay runs, receipts and reports with a separate slow model. test/largest.py sends the largest
requests, and test/long_history.py years of payroll. test/many_pay_runs.py and test/history_shapes.py
try the reports and the changes on up to 50,000 pay runs, which they load with `psql`.

## The code
In src/, types, calendar, rules, obligation, settlement, ledger, figures, totals, balances and ranking
are the arithmetic, and use no database. books reads the records for it. The code calls a fund's money of
one type a pot.

database has the tables, stored has the shapes that pay runs and receipts are saved in, and access says
who may reach them. voiding has the rules that those two share, and returns has the routes and checks for
money that came back. Most other files are one group of routes each.

The tests are the .tests files beside those, and the helpers that they share are in src/testing/.
