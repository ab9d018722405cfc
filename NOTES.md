# Notes
README.md explains the words that are used here. "I" is a worker.

## Rules that must always hold
1. My employer owes the rate on my eligible earnings, and nothing on those above the cap, even when the
   cap falls partway through a payslip. My sacrifice and after-tax amounts are owed in full, and don't
   lower my eligible earnings.
2. Someone else's overpayment never hides my shortfall. Correcting only their line or payslip changes
   none of my figures.
3. Money of one type never pays or hides a debt of another. Entering, changing or returning only one
   type's amounts changes no other type's figures.
4. A payment that was returned counts as unpaid in its own type. What came back for each worker and
   type never goes down, until a clerk undoes the return or drops it by voiding its receipt. No
   correction, or run of corrections, changes it, however that orders the types.
5. Money that arrived after the deadline is never called on time, and no cent is counted twice or
   lost.
6. My money is never held for a pay day that's still to come while I'm already owed some of its type
   at that fund, unless the payment names that day.
7. No pay drops out of a report for want of a rule, however long the history, and no pay run or
   receipt is entered twice.
8. A correction happens whole or not at all, so no report counts both records, or neither. When voiding
   a record gets 204, neither it nor any correction of it counts. Either way, the void record stays as
   it was: correcting it, moving its payslip, or entering or undoing a return on it, is refused.
9. Totals by fund, by employee, by period and by type agree to the cent, and the report's `received`
   and `to_pay` are each the sum of its funds'.
10. A fund's `received` is, to the cent, what its workers' statements show as arrived there and not
    returned.
11. A fund's `to_pay` is what would settle all of its rows up to `as_of`, due yet or not. It's never
    negative, and is 0 only when none of them is unpaid. So it isn't what's owed less `received`.
12. No other employee sees my statement, or can tell anything about my pay, payments or returns from a
    reply. Only a clerk or an admin changes the records.

## Other rules
### What's owed
- Pay belongs to the period of its pay day. Payslips on one day reach the cap in the order that their
  pay runs were entered.
- The cap covers a worker's pay across all funds. If it changes partway through a period, what was
  earned earlier in that period counts toward the new one. With no cap, the running total is the
  financial year's.
- Each payslip's employer contribution is rounded by itself, and half a cent goes up.
- A type's deadline is the same for everyone in a pay run.
- A change to the rules or the holidays also applies to pay that has already been entered.
- A payslip keeps the fund that its worker had when it was first entered, until it's moved or a
  correction names another. It can't be split between funds.

### What a payment pays
- Money at the wrong fund doesn't count. It shows as overpaid at that fund, and the right fund stays
  short, until the clerk moves the payslip to the fund that took the money.
- Within its type, a payment first pays the rows of the pay days that it names, if they've been
  entered, and then the worker's others at that fund. Among either, it pays those whose pay day has
  come, in the order that they fall due. It's then held for later ones in the order of their pay days,
  with no time limit. So if payments name no pay days, one that's missed makes the later ones late
  until it's made up.
- Payments on one day are matched one at a time, in their order of entry. If two name overlapping pay
  days, that order can decide which row is left short, and one of them may go to an older debt that
  neither names.
- A pay run may be entered ahead, and shows from its pay day. Money that was sent for it shows as an
  overpayment until then.

### What can be entered
- Every kind of pay has to be listed as eligible or excluded, spelled exactly, or its pay run is
  refused. A pay run has one payslip for each worker, with up to 100 entries in its `earnings`.
- Earnings can't be negative. Pay is taken back by a correction.
- An amount is at most $1,000,000,000, a date is in the years 1990 to 2999, and a deadline is at most
  366 days. A receipt or a return can't be dated after today.
- References are compared exactly. A receipt's only has to be unique within its fund, and a void pay
  run's or receipt's may be used again.
- A line's return that's taken replaces the day and reason of the one before. A return of the whole
  receipt leaves those of a line that had already come back in full.
- A correction's lines are matched by their order and not by amount. So if it swaps two of a worker's
  lines that have the same type and amount, a return goes to the other payment.

### Reports and lists
- A report as of an earlier day uses all that's known now. So a returned payment never counted, even
  as of a day before it came back.
- A late payment's days overdue run to the last payment on that row.
- Shortfalls or late payments with one deadline are ranked by employee, then by their pay runs' order
  of entry, and then by type.
- `from` and `to` narrow the rows in a report, but not its payments or overpayments.
- `GET /pay-runs` and `GET /receipts` list one day's records by id, so there a correction comes last,
  though every report has it in the old record's place.
