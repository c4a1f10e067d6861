You have 500.00 on 2027-03-01, and your floor is 0.00.
This calendar holds even if every client pays on the latest date.

CALENDAR
  Date            What              In     Out      Cash  Note
  Mon 2027-03-01  Cash in hand                    500.00
  Mon 2027-03-08  Acme (logo)   600.00          1,100.00  at the latest
  Mon 2027-03-08  Chair                 450.00    650.00  optional
  Tue 2027-03-09  Acme (site)   600.00          1,250.00  at the latest
  Wed 2027-03-10  Rent                  500.00    750.00

BILLS
  Bill   Importance  Due         Amount  Fees    Paid  Unpaid  Status
  Chair  optional    2027-03-02  450.00  0.00  450.00    0.00  bought
  Rent   essential   2027-03-10  500.00  0.00  500.00    0.00  on time

PAYMENTS THAT DEPEND ON A CLIENT
  Date            Bill   Amount  Depends on
  Mon 2027-03-08  Chair  450.00  Acme (logo)

IF A CLIENT MISSES THE LATEST DATE
  If Acme (logo) hasn't paid by Mon 2027-03-08, count on nothing more from Acme:
    Bill   Due                   Instead of      Pay  Fees  Status
    Chair  2027-03-02  450.00 on 2027-03-08  nothing        skipped: not enough money

IF A CLIENT PAYS EARLY
  The calendar stands, whichever one it is.

INVOICE MOST WORTH CHASING
  Acme (logo), 600.00. If it isn't paid by Mon 2027-03-08, 450.00 of your payments may have to wait.

Each "If" assumes that the other invoices are paid on their latest dates. Don't combine two:
once you've switched plans, update your budget and plan again.
