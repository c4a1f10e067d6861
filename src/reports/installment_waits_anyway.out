You have 500.00 on 2027-03-01, and your floor is 0.00.
This calendar holds even if every client pays on the latest date.

CALENDAR
  Date            What                In     Out      Cash  Note
  Mon 2027-03-01  Cash in hand                      500.00
  Thu 2027-03-11  Birch           400.00            900.00  at the latest
  Thu 2027-03-11  Tax                     900.00      0.00  6 days late
  Mon 2027-03-22  Acme          1,000.00          1,000.00  at the latest
  Fri 2027-03-26  Rent                    400.00    600.00

BILLS
  Bill  Importance  Due         Amount  Fees    Paid  Unpaid  Status
  Tax   normal      2027-03-05  900.00  0.00  900.00    0.00  6 days late
  Rent  essential   2027-03-26  400.00  0.00  400.00    0.00  on time

PAYMENTS THAT DEPEND ON A CLIENT
  Date            Bill  Amount  Depends on
  Thu 2027-03-11  Tax   900.00  Birch
  Fri 2027-03-26  Rent  400.00  Acme

IF A CLIENT MISSES THE LATEST DATE
  If Birch hasn't paid by Thu 2027-03-11, count on nothing more from Birch:
    Bill  Due                   Instead of                   Pay  Fees  Status
    Tax   2027-03-05  900.00 on 2027-03-11  100.00 on 2027-03-11        17 days late
                                            800.00 on 2027-03-22

  If Acme hasn't paid by Mon 2027-03-22, count on nothing more from Acme:
    Bill              Due                   Instead of      Pay  Fees  Status
    Rent (essential)  2027-03-26  400.00 on 2027-03-26  nothing        400.00 left unpaid

IF A CLIENT PAYS EARLY
  The calendar stands, whichever one it is.

INVOICE MOST WORTH CHASING
  Acme, 1,000.00. If it isn't paid by Mon 2027-03-22, 400.00 of your payments may have to wait.

Each "If" assumes that the other invoices are paid on their latest dates. Don't combine two:
once you've switched plans, update your budget and plan again.
