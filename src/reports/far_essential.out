You have 1,500.00 on 2027-03-01, and your floor is 0.00.
This calendar holds even if every client pays on the latest date.

CALENDAR
  Date            What                In       Out      Cash  Note
  Mon 2027-03-01  Cash in hand                      1,500.00
  Wed 2027-03-03  Acme          2,400.00            3,900.00  at the latest
  Wed 2027-03-03  Rent                    1,450.00  2,450.00
  Mon 2027-03-15  Tax                     1,300.00  1,150.00
  Thu 2027-07-01  Insurance                  15.00  1,135.00

BILLS
  Bill       Importance  Due           Amount  Fees      Paid  Unpaid  Status
  Rent       essential   2027-03-03  1,450.00  0.00  1,450.00    0.00  on time
  Tax        essential   2027-03-15  1,300.00  0.00  1,300.00    0.00  on time
  Insurance  essential   2027-07-01     15.00  0.00     15.00    0.00  on time

PAYMENTS THAT DEPEND ON A CLIENT
  Date            Bill    Amount  Depends on
  Mon 2027-03-15  Tax   1,300.00  Acme

IF A CLIENT MISSES THE LATEST DATE
  If Acme hasn't paid by Wed 2027-03-03, count on nothing more from Acme:
    Bill             Due                     Instead of      Pay  Fees  Status
    Tax (essential)  2027-03-15  1,300.00 on 2027-03-15  nothing  2.50  1,302.50 left unpaid

IF A CLIENT PAYS EARLY
  The calendar stands, whichever one it is.

INVOICE MOST WORTH CHASING
  Acme, 2,400.00. If it isn't paid by Wed 2027-03-03, 1,300.00 of your payments may have to wait.
