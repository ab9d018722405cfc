# Reviews
The bugs below have since been fixed, and the owner has decided the questions. README.md and NOTES.md
say what holds today.

## 7 January 2027, of eafe8b6
A second review of the same code, which looked where the one below didn't. It found two new bugs, both
of which need a long history, and another way into that review's bug, which is still open. Every case
was seen on the built server, with the same rules and dates as below unless it says otherwise.

### Bug 1: two corrections make the split that one is refused for, and returned money counts as paid
This is the earlier bug's harm, but Ann needs no other line, and neither correction splits a line by itself.

**Input.** Ann has $3,000 of ordinary pay with $200 of sacrifice, and Bob has $2,000.
1. Enter a receipt with $560 `employer` for Ann and $240 for Bob, and return Ann's line in full. The fund
   has `received` $240 and `to_pay` $560.
2. Correct Ann's line to $360 `employer` and $200 `sacrifice`. That rightly gets 422 `return_unmatched`.
3. Correct it to just $360 `employer`.
4. Correct that receipt to add Ann's $200 `sacrifice`. This is the same body as in step 2.

**The right answer** is still $240 received and $560 to pay, since the fund was sent $800 and sent $560
back. A returned payment is unpaid "however often its receipt is corrected", and a line that came back may
not be split into several types (NOTES.md, rules 3 and 13).

**The program** answers 201 to steps 3 and 4. `received` is $440, `to_pay` is $360, and Ann's sacrifice is
paid on time, though no return was undone.

### Bug 2: once there are enough pay runs, the rules can't be changed
**Input.** A large employer has 300 kinds of pay, with names such as "Eligible allowance code 001", and has
entered rules each quarter from 2020 to 2026, which is 28 sets. It has 10,000 pay runs across those years,
or about six each working day, as off-cycle and final payments would give. Each has one payslip of one line.
Now `PUT /rules/2027-01-01`, with a rate of 12.5% and one more kind, `bonus`.

**The right answer** is 204. SPEC.md has the clerk enter the rules, and README.md gives no limit on pay
runs, kinds of pay or sets of rules.

**The program** answers 500, "this needs more CPU time than a request's limit of 250 ms", and saves nothing.
It did so 30 times out of 30, as did `DELETE /rules/2026-10-01`. So January's $1,000 of pay is owed $120
and not $125, and a pay run with a bonus gets 422 `unknown_kind`. On four cores, the failures began at about
4,000 pay runs. With 100 kinds of pay, they began at about 10,000.

### Bug 3: with more pay runs, every report and statement fails
**Input.** The same, with 17,500 pay runs, or about ten each working day. One set of rules with those 300
kinds is enough. Ask for `/totals`, `/shortfalls`, `/late-payments` or a statement.

**The right answer** is the report. This is 17,500 payslips, and README.md describes reports on about 900,000.

**The program** answers 507 to each, "this needs more than a request's memory limit of 268435456 bytes: ask
for less at a time". Asking for less doesn't help. `/totals` for one worker with `from=2027-01-01` fails too,
as does `/statement` for a new employee who has never been paid. With 15,000 pay runs, they all worked.

### For the owner to decide
These follow README.md or NOTES.md, but could hurt someone. They're besides the ten below, worst first.

1. **Should a second partial return be able to lower the first?** $300 of a $360 line comes back, and a week
   later the other $60. A clerk who enters that as `"amount": 60` gets 204. `received` goes up from $60 to
   $300, though the fund kept nothing, and the receipt no longer shows the first return.
2. **Should references that differ only by a space or a capital be different?** Ann is owed $720, and receipt
   `W-1` has $360. Sent again as `"W-1 "`, with the same day and lines, it gets 201 and she's paid in full.
   `w-1` is taken as well.
3. **Should money be on time however early it's dated?** A late receipt of 27 July 2026 is mistyped as 2016,
   ten years before the pay day that it names. It gets 201, and shows as paid on time.
4. **Does rule 13 cover a line that only partly came back?** Ann's $560 `employer` line has $200 returned,
   which was her sacrifice. Splitting it into $360 `employer` and $200 `sacrifice` gets 201. The sum received
   is right, but her sacrifice shows as paid on time, and the employer's row as $200 short.
5. **Should a payment follow its pay run to a corrected pay day?** $120 is owed for each of 1 and 15 July,
   and $120 that names 15 July arrives on the 17th. Correct that pay day to 16 July, and the payment goes to
   1 July as late. The oldest shortfall leaves the list, and the pay run that was paid on time is short.
6. **Should every employee see every fund's name?** `GET /funds` shows Ann "Bob Ng Family SMSF", so a
   self-managed fund tells her where a colleague's money goes.
7. **Should rounding each payslip leave a quarterly payer short?** With 13 weekly pays of $1,000.05, 12% of
   the quarter's pay is $1,560.08. Paying that leaves 5 cents short.

### What else was tried, with no bug found
- Query names that are repeated, empty or escaped, repeated JSON fields, misspelled fields inside a
  correction or a deadline, a NUL, a byte order mark, and ids and line numbers that are out of range.
- 16 callers at once on different records of 3,000 workers: 48 pay runs, 48 receipts, a correction of each,
  and about 500 returns and 500 moves. None was refused, and `owed` and `received` were right to the cent.
  Nor was any refused in a mix of those entries with reports and changes to the rules and to employees.
- Cutting the database's connections several times a second while 150 receipts were sent, each with an
  `Idempotency-Key` and retried after a 503. Each counted once.
- A database whose dates are day first and in Sydney's time, a mistyped TIME_ZONE, and a receipt of today in
  Sydney while it's still yesterday in UTC.
- A token that's replaced on one server and then used on another, and whether an employee can tell a
  colleague's id from an unused one, by `HEAD` or by a bad query.

## 7 January 2027, of 137d5ab
One bug. Every case below was seen on the built server. Unless it says otherwise, the rules give 12% of
ordinary pay, due 7 calendar days after pay day. Pay is on 8 July 2026, a receipt is of 10 July and a
return of 13 July, and the report is `/totals?as_of=2026-08-01`.

### Bug: a correction can split a returned line into two types, and part of it then counts as paid
**Input.** Ann has $3,000 of ordinary pay, with $250 of sacrifice.
1. Enter a receipt with two lines for her: $560 `employer` and $50 `sacrifice`.
2. Return line 1 in full. The fund now has `received` $50 and `to_pay` $560.
3. The $560 was really $360 employer and $200 sacrifice, so correct the receipt to $360 `employer` and
   $250 `sacrifice`. It still adds up to $610.

**The right answer** is 422 `return_unmatched`, leaving $50 received and $560 to pay. The fund was sent
$610 and sent $560 back. SPEC.md says that a returned payment counts as unpaid, and the owner ruled that
"a correction may not split a line that came back into several types" (NOTES.md, rules 3 and 13).

**The program** answers 201. `received` is $250 and `to_pay` is $360, and all of Ann's sacrifice shows as
paid on time. So $200 that never stayed at her fund is no longer short, with no warning.

It also happens when the split gets its own line. Give Ann $200 of sacrifice and $50 after tax. Enter
$560 `employer`, $20 `after_tax` and $30 `after_tax`, and return the $560. A correction to $360
`employer`, $200 `sacrifice` and $50 `after_tax` gets 201, and `received` goes from $50 to $250. Without
the after-tax lines, the same split is refused.

Both cases fit README.md's list of refusals and rule 13's second sentence, which are narrower than the
owner's ruling.

### For the owner to decide
These follow README.md or NOTES.md, but could hurt someone. The worst are first.

1. **Should returned money count as paid once it's moved to another worker?** A receipt has $600 for Ann,
   which came back, and $120 for Cy. It's corrected to $360 for Ann, $240 for Bob and $120 for Cy. That
   gets 201, and Bob's $240 is paid on time, though the fund kept only $120.
2. **Should a return pass to a different payment?** Ann's lines are $300, which came back, and $60. A
   correction that only swaps their order takes `received` from $60 to $300. Swapping the types of a
   returned $360 and a kept $200 takes it from $200 to $360.
3. **Should voiding a record that has been corrected answer 204?** Correct a receipt to $360, and then
   void it by its first id, because the money never came. The reply is 204, but the $360 still counts as
   paid. A corrected pay run likewise stays owed.
4. **Should a correction that leaves out `sacrifice` cancel it?** Ann's unpaid $200 drops out of the
   report. A `fund_id` that's left out is kept, so a clerk may expect the same here.
5. **Should a payslip's types be able to go to different funds?** Fund A keeps Ann's $360 and returns her
   $200 of sacrifice, which then reaches fund B in time. She shows $200 short, or $360 if the payslip is
   moved, and `to_pay` asks for that money again.
6. **Should old rules be replaced with no warning?** Ann is $60 short. Sending 10% for the same
   `starts_on` makes her paid in full, and no route shows the old rate.
7. **Should one missed payment make later ones late?** Pay days are 1, 15 and 29 July, and $120 that
   names no day arrives on 16 and 30 July. Both are late, and nothing is short on 1 August.
8. **Should the order of a receipt's lines decide what's late?** $120 is owed for each of 1, 8 and 9 July.
   One line of $120 names 8 to 9 July, and the next names 8 July. One of them is late, but in the other
   order both are on time.
9. **Should a later correction enlarge a partial return?** $60 of $360 came back. Correct the line to $60
   and then back to $360, and `received` is $0, where it was $300.
10. **Should `to_pay` leave out money that's held for someone or something else?** This is the open
    question in NOTES.md. With $360 sent ahead for an entered pay day of 22 July, a fund that's owed $360
    as of 20 July has received $360, and still has $360 to pay.

### What else was tried, with no bug found
- README.md's walk-through, and 3,814 random rows against a separate calculation of amounts and
  deadlines, with changing caps and rates, holidays, 29 February and the turn of the financial year.
- 150 random scopes: `received` matched the receipts, every grouping added up, and pages of both ranked
  lists lost and repeated nothing.
- Odd names, kinds of pay, amounts, query strings and cursors, misspelled fields, and the year 2999.
- A stranger and each role on a sample of routes, a revoked token, and a reused `Idempotency-Key`.
- Two servers on one database: the same receipt 16 times at once, corrections racing with returns and
  reports, and a kill and restart during a large correction.
- 3,000 workers at 200 funds, with three years of weekly pay and then 15,000 one-person pay runs. A report
  took about 5 s, and eight at once took up to 8 s.
- A receipt of 340,000 lines, entered, returned and read. Reading it got 507 only when every line had a
  reason of 200 Chinese characters, which no real receipt would.
