You have 0.00 on 2027-03-01, and your floor is 0.00.
This calendar holds even if every client pays on the latest date.
Late fees come to 35.00.

CALENDAR
  Date            What                In       Out      Cash  Note
  Mon 2027-03-01  Cash in hand                          0.00
  Wed 2027-03-03  Acme          1,450.00            1,450.00  at the latest
  Fri 2027-03-05  Rent                    1,450.00      0.00  before the weekend
  Sat 2027-03-06  Birch         1,450.00            1,450.00  at the latest
  Wed 2027-03-17  Cedar           200.00            1,650.00  at the latest
  Wed 2027-03-17  Card                    1,635.00     15.00  4 days late

BILLS
  Bill  Importance  Due           Amount   Fees      Paid  Unpaid  Status
  Rent  essential   2027-03-07  1,450.00   0.00  1,450.00    0.00  on time
  Card  normal      2027-03-13  1,600.00  35.00  1,635.00    0.00  4 days late

PAYMENTS THAT DEPEND ON A CLIENT
  Date            Bill    Amount  Depends on
  Fri 2027-03-05  Rent  1,450.00  Acme
  Wed 2027-03-17  Card  1,635.00  Acme, Birch, Cedar

IF A CLIENT MISSES THE LATEST DATE
  If Acme hasn't paid by Wed 2027-03-03, count on nothing more from Acme:
    Bill              Due                     Instead of                     Pay   Fees  Status
    Rent (essential)  2027-03-07  1,450.00 on 2027-03-05  1,450.00 on 2027-03-07         on time
    Card              2027-03-13  1,635.00 on 2027-03-17                 nothing  35.00  1,635.00 left unpaid
    Some bill payments fall on a weekend, when your bank won't send them.

  If Birch hasn't paid by Sat 2027-03-06, count on nothing more from Birch:
    Bill  Due                     Instead of      Pay   Fees  Status
    Card  2027-03-13  1,635.00 on 2027-03-17  nothing  35.00  1,635.00 left unpaid

  If Cedar hasn't paid by Wed 2027-03-17, count on nothing more from Cedar:
    Bill  Due                     Instead of      Pay   Fees  Status
    Card  2027-03-13  1,635.00 on 2027-03-17  nothing  35.00  1,635.00 left unpaid

IF A CLIENT PAYS EARLY
  If Cedar has paid by Sat 2027-03-13:
    Bill  Due                     Instead of                     Pay  Fees  Status
    Card  2027-03-13  1,635.00 on 2027-03-17  1,600.00 on 2027-03-13        on time
    Some bill payments fall on a weekend, when your bank won't send them.

INVOICE MOST WORTH CHASING
  Cedar, 200.00. If it's paid by Sat 2027-03-13:
    Late fees go from 35.00 to 0.00.
    Late bills go from 1 to 0.
    Days late go from 4 to 0.

Each "If" assumes that the other invoices are paid on their latest dates. Don't combine two:
once you've switched plans, update your budget and plan again.
