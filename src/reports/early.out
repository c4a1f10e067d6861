You have 0.00 on 2027-03-01, and your floor is 0.00.
This calendar holds even if every client pays on the latest date.
Late fees come to 10.00.
360.00 is left unpaid, counting fees to the day after 2027-03-12.

CALENDAR
  Date            What                In     Out      Cash  Note
  Mon 2027-03-01  Cash in hand                        0.00
  Wed 2027-03-10  Acme          1,000.00          1,000.00  at the latest
  Wed 2027-03-10  Power                   110.00    890.00  5 days late
  Fri 2027-03-12  Tax                     890.00      0.00  installment

BILLS
  Bill   Importance  Due           Amount   Fees    Paid  Unpaid  Status
  Power  essential   2027-03-05    100.00  10.00  110.00    0.00  5 days late
  Tax    essential   2027-03-12  1,200.00   0.00  890.00  310.00  310.00 left unpaid
  Gym    normal      2027-03-12     50.00   0.00    0.00   50.00  50.00 left unpaid

PAYMENTS THAT DEPEND ON A CLIENT
  Date            Bill   Amount  Depends on
  Wed 2027-03-10  Power  110.00  Acme
  Fri 2027-03-12  Tax    890.00  Acme

IF A CLIENT MISSES THE LATEST DATE
  If Acme hasn't paid by Wed 2027-03-10, count on nothing more from Acme:
    Bill               Due                   Instead of      Pay   Fees  Status
    Power (essential)  2027-03-05  110.00 on 2027-03-10  nothing  10.00  110.00 left unpaid
    Tax (essential)    2027-03-12  890.00 on 2027-03-12  nothing         1,200.00 left unpaid

IF A CLIENT PAYS EARLY
  If Acme has paid by Fri 2027-03-05:
    Bill               Due                   Instead of                   Pay  Fees  Status
    Power (essential)  2027-03-05  110.00 on 2027-03-10  100.00 on 2027-03-05        on time
    Tax (essential)    2027-03-12  890.00 on 2027-03-12  900.00 on 2027-03-12        300.00 left unpaid

INVOICE MOST WORTH CHASING
  Acme, 1,000.00. If it's paid by Fri 2027-03-05:
    Unpaid essential amounts go from 310.00 to 300.00.
    Late essential bills go from 2 to 1.
    Days late on essential bills go from 6 to 1.
    Fees on essential bills go from 10.00 to 0.00.
    Late fees go from 10.00 to 0.00.
    Late bills go from 3 to 2.
    Days late go from 7 to 2.

Each "If" assumes that the other invoices are paid on their latest dates. Don't combine two:
once you've switched plans, update your budget and plan again.
