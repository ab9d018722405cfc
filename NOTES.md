# Notes

## Open questions
The spec leaves these open. Each says what the service does until the owner decides.

- **Does money at the wrong fund count?** No. It shows as overpaid at that fund, and the right fund
  stays short, until the clerk moves the payslip to the fund that took the money.
- **Which payslip does a payment pay?** The one in the pay run that it names. The rest, or all of it
  if it names none, pays the worker's debts at that fund in the order that they fall due, and is
  then held for later payslips, with no time limit.
- **Did a payment count before it was returned?** No, not even in a report as of an earlier day.
- **Can earnings be negative?** No. To take pay back, void the pay run and enter it again.
- **Are the ATO's charge, its interest, or a longer deadline for a new worker wanted?** None is
  worked out. A deadline is the same for everyone in a pay run.

## Rules that must always hold
1. I'm owed the rate on my eligible earnings, and nothing on those above the cap, even when the cap
   falls partway through a payslip.
2. Someone else's overpayment never hides my shortfall.
3. A payment that was returned counts as unpaid.
4. Money that arrived after the deadline is never called on time, and no cent is counted twice or
   lost.
5. Totals by fund, by employee and by period agree to the cent.
6. No other employee sees my statement, and only a clerk or an admin changes the records.
7. No pay drops out of a report for want of a rule, and no pay run or receipt is entered twice.
