You have 500.00 on 2027-03-01, and your floor is 0.00.
This calendar holds even if every client pays on the latest date.

CALENDAR
  Date            What              In     Out      Cash  Note
  Mon 2027-03-01  Cash in hand                    500.00
  Tue 2027-03-09  Acme          600.00          1,100.00  at the latest
  Tue 2027-03-09  Chair                 450.00    650.00  optional
  Wed 2027-03-10  Rent                  500.00    150.00

BILLS
  Bill   Importance  Due         Amount  Fees    Paid  Unpaid  Status
  Chair  optional    2027-03-02  450.00  0.00  450.00    0.00  bought
  Rent   essential   2027-03-10  500.00  0.00  500.00    0.00  on time

PAYMENTS THAT DEPEND ON A CLIENT
  Date            Bill   Amount  Depends on
  Tue 2027-03-09  Chair  450.00  Acme

IF A CLIENT MISSES THE LATEST DATE
  If Acme hasn't paid by Tue 2027-03-09, count on nothing more from Acme:
    Bill   Due                   Instead of      Pay  Fees  Status
    Chair  2027-03-02  450.00 on 2027-03-09  nothing        skipped: not enough money

IF A CLIENT PAYS EARLY
  The calendar stands, whichever one it is.

INVOICE MOST WORTH CHASING
  Acme, 600.00. If it isn't paid by Tue 2027-03-09, 450.00 of your payments may have to wait.
