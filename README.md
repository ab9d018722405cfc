# Retirement contribution shortfalls

An HTTP service on Postgres that works out the retirement contributions that an employer owes, and
reports what was short or late. SPEC.md is the brief, and NOTES.md has the rules.
