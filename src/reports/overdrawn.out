You have -450.00 on 2027-03-01, and your floor is -300.00.
You're below it, so nothing is paid until you're above it again.
This calendar holds even if every client pays on the latest date.
Late fees come to 5.00.
65.00 is left unpaid, counting fees to the day after 2027-03-13.

CALENDAR
  Date            What                In     Out     Cash  Note
  Mon 2027-03-01  Cash in hand                    -450.00
  Wed 2027-03-10  Acme          1,000.00           550.00  at the latest
  Wed 2027-03-10  Rent                    800.00  -250.00  within grace

BILLS
  Bill   Importance  Due         Amount  Fees    Paid  Unpaid  Status
  Rent   essential   2027-03-03  800.00  0.00  800.00    0.00  within grace
  Phone  normal      2027-03-04   60.00  5.00    0.00   65.00  65.00 left unpaid

PAYMENTS THAT DEPEND ON A CLIENT
  Date            Bill  Amount  Depends on
  Wed 2027-03-10  Rent  800.00  Acme

IF A CLIENT MISSES THE LATEST DATE
  If Acme hasn't paid by Wed 2027-03-10, count on nothing more from Acme:
    Bill              Due                   Instead of      Pay  Fees  Status
    Rent (essential)  2027-03-03  800.00 on 2027-03-10  nothing        800.00 left unpaid

IF A CLIENT PAYS EARLY
  The calendar stands, whichever one it is.

INVOICE MOST WORTH CHASING
  Acme, 1,000.00. If it isn't paid by Wed 2027-03-10, 800.00 of your payments may have to wait.
