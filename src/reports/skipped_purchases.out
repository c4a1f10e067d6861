You have 50.00 on 2027-03-01, and your floor is 0.00.
This calendar holds even if every client pays on the latest date.

CALENDAR
  Date            What              In     Out    Cash  Note
  Mon 2027-03-01  Cash in hand                   50.00
  Wed 2027-03-10  Acme          100.00          150.00  at the latest
  Wed 2027-03-10  Card                  100.00   50.00  7 days late

BILLS
  Bill    Importance  Due         Amount  Fees    Paid  Unpaid  Status
  Card    normal      2027-03-03  100.00  0.00  100.00    0.00  7 days late
  Ticket  optional    2027-02-28   10.00  0.00    0.00   10.00  skipped: its date has passed
  Lamp    optional    2027-03-09   10.00  0.00    0.00   10.00  skipped: late bills first
  Desk    optional    2027-03-10   51.00  0.00    0.00   51.00  skipped: not enough money

PAYMENTS THAT DEPEND ON A CLIENT
  Date            Bill  Amount  Depends on
  Wed 2027-03-10  Card  100.00  Acme

IF A CLIENT MISSES THE LATEST DATE
  If Acme hasn't paid by Wed 2027-03-10, count on nothing more from Acme:
    Bill  Due                   Instead of      Pay  Fees  Status
    Card  2027-03-03  100.00 on 2027-03-10  nothing        100.00 left unpaid

IF A CLIENT PAYS EARLY
  The calendar stands, whichever one it is.

INVOICE MOST WORTH CHASING
  Acme, 100.00. If it isn't paid by Wed 2027-03-10, 100.00 of your payments may have to wait.
