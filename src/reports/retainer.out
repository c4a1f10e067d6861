You have 200.00 on 2027-03-01, and your floor is 0.00.
This calendar holds even if every client pays on the latest date.
Repeats are planned until 2027-04-30.

CALENDAR
  Date            What                         In     Out      Cash  Note
  Mon 2027-03-01  Cash in hand                               200.00
  Sat 2027-03-20  Acme                   1,000.00          1,200.00  at the latest
  Wed 2027-03-31  Rent (due 2027-03-31)            900.00    300.00
  Tue 2027-04-20  Acme                   1,000.00          1,300.00  at the latest
  Fri 2027-04-30  Rent (due 2027-04-30)            900.00    400.00

BILLS
  Bill  Importance  Due         Amount  Fees    Paid  Unpaid  Status
  Rent  essential   2027-03-31  900.00  0.00  900.00    0.00  on time
  Rent  essential   2027-04-30  900.00  0.00  900.00    0.00  on time

PAYMENTS THAT DEPEND ON A CLIENT
  Date            Bill                   Amount  Depends on
  Wed 2027-03-31  Rent (due 2027-03-31)  900.00  Acme (1,000.00 due 2027-03-20)
  Fri 2027-04-30  Rent (due 2027-04-30)  900.00  Acme (1,000.00 due 2027-03-20), Acme (1,000.00 due 2027-04-20)

IF A CLIENT MISSES THE LATEST DATE
  If Acme (1,000.00 due 2027-03-20) hasn't paid by Sat 2027-03-20, count on nothing more from Acme:
    Bill              Due                   Instead of      Pay  Fees  Status
    Rent (essential)  2027-03-31  900.00 on 2027-03-31  nothing        900.00 left unpaid
    Rent (essential)  2027-04-30  900.00 on 2027-04-30  nothing        900.00 left unpaid

  If Acme (1,000.00 due 2027-04-20) hasn't paid by Tue 2027-04-20, count on nothing more from Acme:
    Bill              Due                   Instead of      Pay  Fees  Status
    Rent (essential)  2027-04-30  900.00 on 2027-04-30  nothing        900.00 left unpaid

IF A CLIENT PAYS EARLY
  The calendar stands, whichever one it is.

INVOICE MOST WORTH CHASING
  Acme (1,000.00 due 2027-03-20), 1,000.00. If it isn't paid by Sat 2027-03-20, 1,800.00 of your payments may have to wait.

Each "If" assumes that the other invoices are paid on their latest dates. Don't combine two:
once you've switched plans, update your budget and plan again.
