You have 100.00 on 2027-03-01, and your floor is 0.00.
This calendar holds even if every client pays on the latest date.

CALENDAR
  Date            What              In     Out    Cash  Note
  Mon 2027-03-01  Cash in hand                  100.00
  Wed 2027-03-10  Acme          500.00          600.00  at the latest
  Fri 2027-03-12  Card                  420.00  180.00  before the weekend
  Fri 2027-03-12  Power                 100.00   80.00  before the weekend
  Wed 2027-03-17  Birch         600.00          680.00  at the latest

BILLS
  Bill   Importance  Due         Amount  Fees    Paid  Unpaid  Status
  Card   normal      2027-03-13  420.00  0.00  420.00    0.00  on time
  Power  essential   2027-03-14  100.00  0.00  100.00    0.00  on time

PAYMENTS THAT DEPEND ON A CLIENT
  Date            Bill  Amount  Depends on
  Fri 2027-03-12  Card  420.00  Acme

IF A CLIENT MISSES THE LATEST DATE
  If Acme hasn't paid by Wed 2027-03-10, count on nothing more from Acme:
    Bill  Due                   Instead of                   Pay   Fees  Status
    Card  2027-03-13  420.00 on 2027-03-12  455.00 on 2027-03-17  35.00  4 days late

IF A CLIENT PAYS EARLY
  The calendar stands, whichever one it is.

INVOICE MOST WORTH CHASING
  Acme, 500.00. If it isn't paid by Wed 2027-03-10, 420.00 of your payments may have to wait.

Each "If" assumes that the other invoices are paid on their latest dates. Don't combine two:
once you've switched plans, update your budget and plan again.
