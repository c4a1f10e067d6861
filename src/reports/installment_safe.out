You have 1,800.00 on 2027-03-01, and your floor is 100.00.
This calendar holds even if every client pays on the latest date.
Late fees come to 50.00.

CALENDAR
  Date            What                In       Out      Cash  Note
  Mon 2027-03-01  Cash in hand                      1,800.00
  Fri 2027-03-05  Tax                       250.00  1,550.00  installment
  Sat 2027-03-20  Acme          2,800.00            4,350.00  at the latest
  Sat 2027-03-20  Tax                     1,800.00  2,550.00  last installment, 15 days late
  Thu 2027-03-25  Rent                    1,450.00  1,100.00

BILLS
  Bill  Importance  Due           Amount   Fees      Paid  Unpaid  Status
  Tax   normal      2027-03-05  2,000.00  50.00  2,050.00    0.00  15 days late
  Rent  essential   2027-03-25  1,450.00   0.00  1,450.00    0.00  on time

PAYMENTS THAT DEPEND ON A CLIENT
  Date            Bill    Amount  Depends on
  Sat 2027-03-20  Tax   1,800.00  Acme

IF A CLIENT MISSES THE LATEST DATE
  If Acme hasn't paid by Sat 2027-03-20, count on nothing more from Acme:
    Bill  Due                     Instead of      Pay   Fees  Status
    Tax   2027-03-05  1,800.00 on 2027-03-20  nothing  50.00  1,800.00 left unpaid

IF A CLIENT PAYS EARLY
  The calendar stands, whichever one it is.

INVOICE MOST WORTH CHASING
  Acme, 2,800.00. If it isn't paid by Sat 2027-03-20, 1,800.00 of your payments may have to wait.
