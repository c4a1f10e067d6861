You have 1,000.00 on 2027-03-01, and your floor is 0.00.
This calendar holds even if every client pays on the latest date.
Repeats are planned until 2027-12-31.
Late fees come to 16.00.

CALENDAR
  Date            What                   In     Out      Cash  Note
  Mon 2027-03-01  Cash in hand                       1,000.00
  Mon 2027-03-01  Loan (due 2027-02-28)      276.00    724.00  1 day late
  Sun 2027-05-30  Loan (due 2027-05-30)      260.00    464.00
  Mon 2027-08-30  Loan (due 2027-08-30)      260.00    204.00

BILLS
  Bill  Importance  Due         Amount   Fees    Paid  Unpaid  Status
  Loan  normal      2027-02-28  260.00  16.00  276.00    0.00  1 day late
  Loan  normal      2027-05-30  260.00   0.00  260.00    0.00  on time
  Loan  normal      2027-08-30  260.00   0.00  260.00    0.00  on time

PAYMENTS THAT DEPEND ON A CLIENT
  None needs any one client to pay.

IF A CLIENT MISSES THE LATEST DATE
  The calendar stands, whichever one it is.

IF A CLIENT PAYS EARLY
  The calendar stands, whichever one it is.

INVOICE MOST WORTH CHASING
  None. No one invoice changes what you can pay.
