You have 800.00 on 2027-03-01, and your floor is 300.00.
This calendar holds even if every client pays on the latest date.
Late fees come to 6.00.

CALENDAR
  Date            What                In     Out      Cash  Note
  Mon 2027-03-01  Cash in hand                      800.00
  Fri 2027-03-05  Tax                     500.00    300.00  installment, before the weekend
  Wed 2027-03-10  Acme          1,000.00          1,300.00  at the latest
  Wed 2027-03-10  Tax                     806.00    494.00  last installment, 3 days late

BILLS
  Bill  Importance  Due           Amount  Fees      Paid  Unpaid  Status
  Tax   normal      2027-03-07  1,300.00  6.00  1,306.00    0.00  3 days late

PAYMENTS THAT DEPEND ON A CLIENT
  Date            Bill  Amount  Depends on
  Wed 2027-03-10  Tax   806.00  Acme

IF A CLIENT MISSES THE LATEST DATE
  If Acme hasn't paid by Wed 2027-03-10, count on nothing more from Acme:
    Bill  Due                   Instead of      Pay  Fees  Status
    Tax   2027-03-07  806.00 on 2027-03-10  nothing  8.00  808.00 left unpaid

IF A CLIENT PAYS EARLY
  The calendar stands, whichever one it is.

INVOICE MOST WORTH CHASING
  Acme, 1,000.00. If it isn't paid by Wed 2027-03-10, 806.00 of your payments may have to wait.
