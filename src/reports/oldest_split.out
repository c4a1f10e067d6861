You have 100.00 on 2027-03-01, and your floor is 0.00.
This calendar holds even if every client pays on the latest date.
Repeats are planned until 2027-04-30.
Late fees come to 20.00.

CALENDAR
  Date            What                      In     Out    Cash  Note
  Mon 2027-03-01  Cash in hand                          100.00
  Tue 2027-03-02  Tax (due 2027-03-02)          100.00    0.00  installment
  Fri 2027-03-12  Acme                  200.00          200.00  at the latest
  Fri 2027-03-12  Tax (due 2027-03-02)          200.00    0.00  installment
  Sat 2027-03-20  Birch                 400.00          400.00  at the latest
  Sat 2027-03-20  Tax (due 2027-03-02)           10.00  390.00  last installment, 18 days late
  Sat 2027-03-20  Tax (due 2027-03-16)          310.00   80.00  4 days late

BILLS
  Bill  Importance  Due         Amount   Fees    Paid  Unpaid  Status
  Tax   normal      2027-03-02  300.00  10.00  310.00    0.00  18 days late
  Tax   normal      2027-03-16  300.00  10.00  310.00    0.00  4 days late

PAYMENTS THAT DEPEND ON A CLIENT
  Date            Bill                  Amount  Depends on
  Fri 2027-03-12  Tax (due 2027-03-02)  200.00  Acme
  Sat 2027-03-20  Tax (due 2027-03-02)   10.00  Birch
  Sat 2027-03-20  Tax (due 2027-03-16)  310.00  Acme, Birch

IF A CLIENT MISSES THE LATEST DATE
  If Acme hasn't paid by Fri 2027-03-12, count on nothing more from Acme:
    Bill  Due                   Instead of                   Pay   Fees  Status
    Tax   2027-03-02  200.00 on 2027-03-12  210.00 on 2027-03-20  10.00  18 days late
                       10.00 on 2027-03-20
    Tax   2027-03-16  310.00 on 2027-03-20  190.00 on 2027-03-20  10.00  120.00 left unpaid

  If Birch hasn't paid by Sat 2027-03-20, count on nothing more from Birch:
    Bill  Due                   Instead of      Pay   Fees  Status
    Tax   2027-03-02   10.00 on 2027-03-20  nothing  10.00  10.00 left unpaid
    Tax   2027-03-16  310.00 on 2027-03-20  nothing  10.00  310.00 left unpaid

IF A CLIENT PAYS EARLY
  The calendar stands, whichever one it is.

INVOICE MOST WORTH CHASING
  Birch, 400.00. If it isn't paid by Sat 2027-03-20, 320.00 of your payments may have to wait.

Each "If" assumes that the other invoices are paid on their latest dates. Don't combine two:
once you've switched plans, update your budget and plan again.
