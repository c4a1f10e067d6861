You have 0.00 on 2027-03-01, and your floor is 0.00.
This calendar holds even if every client pays on the latest date.
Some bill payments fall on a weekend, when your bank won't send them.

CALENDAR
  Date            What                In       Out      Cash  Note
  Mon 2027-03-01  Cash in hand                          0.00
  Sat 2027-03-06  Acme          1,500.00            1,500.00  at the latest
  Sun 2027-03-07  Rent                    1,450.00     50.00  at the weekend

BILLS
  Bill  Importance  Due           Amount  Fees      Paid  Unpaid  Status
  Rent  essential   2027-03-07  1,450.00  0.00  1,450.00    0.00  on time

PAYMENTS THAT DEPEND ON A CLIENT
  Date            Bill    Amount  Depends on
  Sun 2027-03-07  Rent  1,450.00  Acme

IF A CLIENT MISSES THE LATEST DATE
  If Acme hasn't paid by Sat 2027-03-06, count on nothing more from Acme:
    Bill              Due                     Instead of      Pay   Fees  Status
    Rent (essential)  2027-03-07  1,450.00 on 2027-03-07  nothing  75.00  1,525.00 left unpaid

IF A CLIENT PAYS EARLY
  The calendar stands, whichever one it is.

INVOICE MOST WORTH CHASING
  Acme, 1,500.00. If it isn't paid by Sat 2027-03-06, 1,450.00 of your payments may have to wait.
