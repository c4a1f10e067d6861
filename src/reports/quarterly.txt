today 2027-03-01
cash 1,000
until 2027-12-31
bill Loan: 260 due 2026-11-30 fee 15 daily 1 every 3 months times 4 paid through 2026-11-30
