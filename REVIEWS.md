# Reviews

## 7 January 2027, of 137d5ab
One bug. Every case below was seen on the built server. Unless it says otherwise, the rules give 12% of
ordinary pay, due 7 calendar days after pay day. Pay is on 8 July 2026, a receipt is of 10 July and a
return of 13 July, and the report is `/totals?as_of=2026-08-01`.

### Bug: a correction can split a returned line into two types, and part of it then counts as paid
**Input.** Ann has $3,000 of ordinary pay, with $250 of sacrifice.
1. Enter a receipt with two lines for her: $560 `employer` and $50 `sacrifice`.
2. Return line 1 in full. The fund now has `received` $50 and `to_pay` $560.
3. The $560 was really $360 employer and $200 sacrifice, so correct the receipt to $360 `employer` and
   $250 `sacrifice`. It still adds up to $610.

**The right answer** is 422 `return_unmatched`, leaving $50 received and $560 to pay. The fund was sent
$610 and sent $560 back. SPEC.md says that a returned payment counts as unpaid, and the owner ruled that
"a correction may not split a line that came back into several types" (NOTES.md, rules 3 and 13).

**The program** answers 201. `received` is $250 and `to_pay` is $360, and all of Ann's sacrifice shows as
paid on time. So $200 that never stayed at her fund is no longer short, with no warning.

It also happens when the split gets its own line. Give Ann $200 of sacrifice and $50 after tax. Enter
$560 `employer`, $20 `after_tax` and $30 `after_tax`, and return the $560. A correction to $360
`employer`, $200 `sacrifice` and $50 `after_tax` gets 201, and `received` goes from $50 to $250. Without
the after-tax lines, the same split is refused.

Both cases fit README.md's list of refusals and rule 13's second sentence, which are narrower than the
owner's ruling.

### For the owner to decide
These follow README.md or NOTES.md, but could hurt someone. The worst are first.

1. **Should returned money count as paid once it's moved to another worker?** A receipt has $600 for Ann,
   which came back, and $120 for Cy. It's corrected to $360 for Ann, $240 for Bob and $120 for Cy. That
   gets 201, and Bob's $240 is paid on time, though the fund kept only $120.
2. **Should a return pass to a different payment?** Ann's lines are $300, which came back, and $60. A
   correction that only swaps their order takes `received` from $60 to $300. Swapping the types of a
   returned $360 and a kept $200 takes it from $200 to $360.
3. **Should voiding a record that has been corrected answer 204?** Correct a receipt to $360, and then
   void it by its first id, because the money never came. The reply is 204, but the $360 still counts as
   paid. A corrected pay run likewise stays owed.
4. **Should a correction that leaves out `sacrifice` cancel it?** Ann's unpaid $200 drops out of the
   report. A `fund_id` that's left out is kept, so a clerk may expect the same here.
5. **Should a payslip's types be able to go to different funds?** Fund A keeps Ann's $360 and returns her
   $200 of sacrifice, which then reaches fund B in time. She shows $200 short, or $360 if the payslip is
   moved, and `to_pay` asks for that money again.
6. **Should old rules be replaced with no warning?** Ann is $60 short. Sending 10% for the same
   `starts_on` makes her paid in full, and no route shows the old rate.
7. **Should one missed payment make later ones late?** Pay days are 1, 15 and 29 July, and $120 that
   names no day arrives on 16 and 30 July. Both are late, and nothing is short on 1 August.
8. **Should the order of a receipt's lines decide what's late?** $120 is owed for each of 1, 8 and 9 July.
   One line of $120 names 8 to 9 July, and the next names 8 July. One of them is late, but in the other
   order both are on time.
9. **Should a later correction enlarge a partial return?** $60 of $360 came back. Correct the line to $60
   and then back to $360, and `received` is $0, where it was $300.
10. **Should `to_pay` leave out money that's held for someone or something else?** This is the open
    question in NOTES.md. With $360 sent ahead for an entered pay day of 22 July, a fund that's owed $360
    as of 20 July has received $360, and still has $360 to pay.

### What else was tried, with no bug found
- README.md's walk-through, and 3,814 random rows against a separate calculation of amounts and
  deadlines, with changing caps and rates, holidays, 29 February and the turn of the financial year.
- 150 random scopes: `received` matched the receipts, every grouping added up, and pages of both ranked
  lists lost and repeated nothing.
- Odd names, kinds of pay, amounts, query strings and cursors, misspelled fields, and the year 2999.
- A stranger and each role on a sample of routes, a revoked token, and a reused `Idempotency-Key`.
- Two servers on one database: the same receipt 16 times at once, corrections racing with returns and
  reports, and a kill and restart during a large correction.
- 3,000 workers at 200 funds, with three years of weekly pay and then 15,000 one-person pay runs. A report
  took about 5 s, and eight at once took up to 8 s.
- A receipt of 340,000 lines, entered, returned and read. Reading it got 507 only when every line had a
  reason of 200 Chinese characters, which no real receipt would.
