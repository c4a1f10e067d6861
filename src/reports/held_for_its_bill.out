You have 500.00 on 2027-03-01, and your floor is 0.00.
This calendar holds even if every client pays on the latest date.

CALENDAR
  Date            What                In     Out      Cash  Note
  Mon 2027-03-01  Cash in hand                      500.00
  Fri 2027-03-05  Tax                     100.00    400.00  installment
  Mon 2027-03-22  Acme          1,000.00          1,400.00  at the latest
  Mon 2027-03-22  Loan                     50.00  1,350.00  within grace
  Mon 2027-03-22  Tax                     800.00    550.00  last installment, 17 days late
  Fri 2027-03-26  Rent                    400.00    150.00

BILLS
  Bill  Importance  Due         Amount  Fees    Paid  Unpaid  Status
  Loan  normal      2027-03-08   50.00  0.00   50.00    0.00  within grace
  Tax   normal      2027-03-05  900.00  0.00  900.00    0.00  17 days late
  Rent  essential   2027-03-26  400.00  0.00  400.00    0.00  on time

PAYMENTS THAT DEPEND ON A CLIENT
  Date            Bill  Amount  Depends on
  Mon 2027-03-22  Loan   50.00  Acme
  Mon 2027-03-22  Tax   800.00  Acme

IF A CLIENT MISSES THE LATEST DATE
  If Acme hasn't paid by Mon 2027-03-22, count on nothing more from Acme:
    Bill  Due                   Instead of      Pay  Fees  Status
    Loan  2027-03-08   50.00 on 2027-03-22  nothing        50.00 left unpaid
    Tax   2027-03-05  800.00 on 2027-03-22  nothing        800.00 left unpaid

IF A CLIENT PAYS EARLY
  The calendar stands, whichever one it is.

INVOICE MOST WORTH CHASING
  Acme, 1,000.00. If it isn't paid by Mon 2027-03-22, 850.00 of your payments may have to wait.
