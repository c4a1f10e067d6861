You have 0.00 on 2027-03-01, and your floor is 0.00.
This calendar holds even if every client pays on the latest date.
Repeats are planned until 2027-03-12.

CALENDAR
  Date            What                         In     Out    Cash  Note
  Mon 2027-03-01  Cash in hand                               0.00
  Fri 2027-03-05  Acme                     200.00          200.00  at the latest
  Fri 2027-03-05  Studio (due 2027-03-05)          200.00    0.00
  Wed 2027-03-10  Birch                    250.00          250.00  at the latest
  Fri 2027-03-12  Studio (due 2027-03-12)          200.00   50.00
  Mon 2027-03-15  Stamps                            25.00   25.00

BILLS
  Bill    Importance  Due         Amount  Fees    Paid  Unpaid  Status
  Studio  normal      2027-03-05  200.00  0.00  200.00    0.00  on time
  Studio  normal      2027-03-12  200.00  0.00  200.00    0.00  on time
  Stamps  normal      2027-03-15   25.00  0.00   25.00    0.00  on time

PAYMENTS THAT DEPEND ON A CLIENT
  Date            Bill                     Amount  Depends on
  Fri 2027-03-05  Studio (due 2027-03-05)  200.00  Acme
  Fri 2027-03-12  Studio (due 2027-03-12)  200.00  Acme, Birch
  Mon 2027-03-15  Stamps                    25.00  Birch

IF A CLIENT MISSES THE LATEST DATE
  If Acme hasn't paid by Fri 2027-03-05, count on nothing more from Acme:
    Bill    Due                   Instead of                   Pay   Fees  Status
    Studio  2027-03-05  200.00 on 2027-03-05  220.00 on 2027-03-10  20.00  5 days late
    Studio  2027-03-12  200.00 on 2027-03-12               nothing  20.00  220.00 left unpaid

  If Birch hasn't paid by Wed 2027-03-10, count on nothing more from Birch:
    Bill    Due                   Instead of      Pay   Fees  Status
    Studio  2027-03-12  200.00 on 2027-03-12  nothing  20.00  220.00 left unpaid
    Stamps  2027-03-15   25.00 on 2027-03-15  nothing         25.00 left unpaid

IF A CLIENT PAYS EARLY
  The calendar stands, whichever one it is.

INVOICE MOST WORTH CHASING
  Birch, 250.00. If it isn't paid by Wed 2027-03-10, 225.00 of your payments may have to wait.

Each "If" assumes that the other invoices are paid on their latest dates. Don't combine two:
once you've switched plans, update your budget and plan again.
