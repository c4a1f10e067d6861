You have 0.00 on 2027-03-01, and your floor is 0.00.
This calendar holds even if every client pays on the latest date.

CALENDAR
  Date            What              In     Out      Cash  Note
  Mon 2027-03-01  Cash in hand                      0.00
  Thu 2027-03-04  Acme (logo)   500.00            500.00  at the latest
  Fri 2027-03-05  Rent                  500.00      0.00
  Tue 2027-03-09  ACME (site)   500.00            500.00  at the latest
  Fri 2027-03-12  Birch         500.00          1,000.00  at the latest

BILLS
  Bill  Importance  Due         Amount  Fees    Paid  Unpaid  Status
  Rent  essential   2027-03-05  500.00  0.00  500.00    0.00  on time

PAYMENTS THAT DEPEND ON A CLIENT
  Date            Bill  Amount  Depends on
  Fri 2027-03-05  Rent  500.00  Acme (logo)

IF A CLIENT MISSES THE LATEST DATE
  If Acme (logo) hasn't paid by Thu 2027-03-04, count on nothing more from Acme:
    Bill              Due                   Instead of                   Pay  Fees  Status
    Rent (essential)  2027-03-05  500.00 on 2027-03-05  500.00 on 2027-03-12        within grace

IF A CLIENT PAYS EARLY
  The calendar stands, whichever one it is.

INVOICE MOST WORTH CHASING
  Acme (logo), 500.00. If it isn't paid by Thu 2027-03-04, 500.00 of your payments may have to wait.

Each "If" assumes that the other invoices are paid on their latest dates. Don't combine two:
once you've switched plans, update your budget and plan again.
