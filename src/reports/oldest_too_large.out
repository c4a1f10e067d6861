You have 520.00 on 2027-03-01, and your floor is 0.00.
This calendar holds even if every client pays on the latest date.
Repeats are planned until 2027-03-31.
Late fees come to 100.00.
1,100.00 is left unpaid, counting fees to the day after 2027-03-04.

CALENDAR
  Date            What          In    Out    Cash  Note
  Mon 2027-03-01  Cash in hand             520.00
  Thu 2027-03-04  Phone             60.00  460.00

BILLS
  Bill   Importance  Due         Amount   Fees   Paid  Unpaid  Status
  Rent   essential   2027-02-01  500.00  50.00   0.00  550.00  550.00 left unpaid
  Rent   essential   2027-03-01  500.00  50.00   0.00  550.00  550.00 left unpaid
  Phone  normal      2027-03-04   60.00   0.00  60.00    0.00  on time

PAYMENTS THAT DEPEND ON A CLIENT
  None needs any one client to pay.

IF A CLIENT MISSES THE LATEST DATE
  The calendar stands, whichever one it is.

IF A CLIENT PAYS EARLY
  The calendar stands, whichever one it is.

INVOICE MOST WORTH CHASING
  None. No one invoice changes what you can pay.
