You have 0.00 on 2027-03-01, and your floor is 0.00.
This calendar holds even if every client pays on the latest date.
Late fees come to 60.00.
1,260.00 is left unpaid, counting fees to the day after 2027-06-01.

CALENDAR
  Date            What                In       Out      Cash  Note
  Mon 2027-03-01  Cash in hand                          0.00
  Wed 2027-03-10  Acme          1,250.00            1,250.00  at the latest
  Tue 2027-06-01  Insurance               1,250.00      0.00

BILLS
  Bill       Importance  Due           Amount   Fees      Paid    Unpaid  Status
  Rent       essential   2027-03-05  1,200.00  60.00      0.00  1,260.00  1,260.00 left unpaid
  Insurance  essential   2027-06-01  1,250.00   0.00  1,250.00      0.00  on time

PAYMENTS THAT DEPEND ON A CLIENT
  Date            Bill         Amount  Depends on
  Tue 2027-06-01  Insurance  1,250.00  Acme

IF A CLIENT MISSES THE LATEST DATE
  If Acme hasn't paid by Wed 2027-03-10, count on nothing more from Acme:
    Bill                   Due                     Instead of      Pay    Fees  Status
    Insurance (essential)  2027-06-01  1,250.00 on 2027-06-01  nothing  100.00  1,350.00 left unpaid

IF A CLIENT PAYS EARLY
  If Acme has paid by Fri 2027-03-05:
    Bill                   Due                     Instead of                     Pay    Fees  Status
    Rent (essential)       2027-03-05                 nothing  1,200.00 on 2027-03-05          on time
    Insurance (essential)  2027-06-01  1,250.00 on 2027-06-01                 nothing  100.00  1,350.00 left unpaid

INVOICE MOST WORTH CHASING
  Acme, 1,250.00. If it's paid by Fri 2027-03-05:
    Unpaid essential amounts due within 30 days go from 1,260.00 to 0.00.
    Unpaid essential amounts go from 1,260.00 to 1,350.00.
    Days late on essential bills go from 89 to 1.
    Fees on essential bills go from 60.00 to 100.00.
    Late fees go from 60.00 to 100.00.
    Days late go from 89 to 1.

Each "If" assumes that the other invoices are paid on their latest dates. Don't combine two:
once you've switched plans, update your budget and plan again.
