You have 1,000.00 on 2027-03-01, and your floor is 0.00.
This calendar holds even if every client pays on the latest date.

CALENDAR
  Date            What                In       Out      Cash  Note
  Mon 2027-03-01  Cash in hand                      1,000.00
  Thu 2027-03-04  Acme          1,100.00            2,100.00  at the latest
  Fri 2027-03-05  Rent                    1,200.00    900.00
  Sat 2027-03-06  Gym                       900.00      0.00

BILLS
  Bill  Importance  Due           Amount  Fees      Paid  Unpaid  Status
  Rent  essential   2027-03-05  1,200.00  0.00  1,200.00    0.00  on time
  Gym   normal      2027-03-06    900.00  0.00    900.00    0.00  on time

PAYMENTS THAT DEPEND ON A CLIENT
  Date            Bill    Amount  Depends on
  Fri 2027-03-05  Rent  1,200.00  Acme
  Sat 2027-03-06  Gym     900.00  Acme

IF A CLIENT MISSES THE LATEST DATE
  If Acme hasn't paid by Thu 2027-03-04, count on nothing more from Acme:
    Bill              Due                     Instead of                     Pay  Fees  Status
    Rent (essential)  2027-03-05  1,200.00 on 2027-03-05  1,000.00 on 2027-03-05        200.00 left unpaid
    Gym               2027-03-06    900.00 on 2027-03-06                 nothing        900.00 left unpaid

IF A CLIENT PAYS EARLY
  The calendar stands, whichever one it is.

INVOICE MOST WORTH CHASING
  Acme, 1,100.00. If it isn't paid by Thu 2027-03-04, 2,100.00 of your payments may have to wait.
