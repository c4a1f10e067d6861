You have 500.00 on 2027-03-01, and your floor is 0.00.
This calendar holds even if every client pays on the latest date.

CALENDAR
  Date            What                In     Out      Cash  Note
  Mon 2027-03-01  Cash in hand                      500.00
  Fri 2027-03-19  Chair                   450.00     50.00  optional
  Tue 2027-03-30  Acme          1,500.00          1,550.00  at the latest

BILLS
  Bill    Importance  Due           Amount  Fees    Paid    Unpaid  Status
  Laptop  optional    2027-03-08  1,900.00  0.00    0.00  1,900.00  skipped: not enough money
  Chair   optional    2027-03-19    450.00  0.00  450.00      0.00  bought

PAYMENTS THAT DEPEND ON A CLIENT
  None needs any one client to pay.

IF A CLIENT MISSES THE LATEST DATE
  The calendar stands, whichever one it is.

IF A CLIENT PAYS EARLY
  If Acme has paid by Mon 2027-03-08:
    Bill    Due                   Instead of                     Pay  Fees  Status
    Laptop  2027-03-08               nothing  1,900.00 on 2027-03-08        bought
    Chair   2027-03-19  450.00 on 2027-03-19                 nothing        skipped: not enough money

INVOICE MOST WORTH CHASING
  Acme, 1,500.00. If it's paid by Mon 2027-03-08:
    You buy Laptop instead of Chair.
