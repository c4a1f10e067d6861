You have 0.00 on 2027-03-01, and your floor is 0.00.
This calendar holds even if every client pays on the latest date.
Late fees come to 75.00.

CALENDAR
  Date            What                In       Out      Cash  Note
  Mon 2027-03-01  Cash in hand                          0.00
  Wed 2027-03-17  Acme          2,000.00            2,000.00  at the latest
  Wed 2027-03-17  Rent                    1,525.00    475.00  10 days late

BILLS
  Bill  Importance  Due           Amount   Fees      Paid  Unpaid  Status
  Rent  essential   2027-03-07  1,450.00  75.00  1,525.00    0.00  10 days late

PAYMENTS THAT DEPEND ON A CLIENT
  Date            Bill    Amount  Depends on
  Wed 2027-03-17  Rent  1,525.00  Acme

IF A CLIENT MISSES THE LATEST DATE
  If Acme hasn't paid by Wed 2027-03-17, count on nothing more from Acme:
    Bill              Due                     Instead of      Pay   Fees  Status
    Rent (essential)  2027-03-07  1,525.00 on 2027-03-17  nothing  75.00  1,525.00 left unpaid

IF A CLIENT PAYS EARLY
  If Acme has paid by Fri 2027-03-05:
    Bill              Due                     Instead of                     Pay  Fees  Status
    Rent (essential)  2027-03-07  1,525.00 on 2027-03-17  1,450.00 on 2027-03-05        on time

INVOICE MOST WORTH CHASING
  Acme, 2,000.00. If it's paid by Fri 2027-03-05:
    Late essential bills go from 1 to 0.
    Days late on essential bills go from 10 to 0.
    Fees on essential bills go from 75.00 to 0.00.
    Late fees go from 75.00 to 0.00.
    Late bills go from 1 to 0.
    Days late go from 10 to 0.

Each "If" assumes that the other invoices are paid on their latest dates. Don't combine two:
once you've switched plans, update your budget and plan again.
