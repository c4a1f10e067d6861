You have 1,460.00 on 2027-03-01, and your floor is 0.00.
This calendar holds even if every client pays on the latest date.
1,455.00 is left unpaid, counting fees to the day after 2027-12-01.

CALENDAR
  Date            What          In       Out      Cash  Note
  Mon 2027-03-01  Cash in hand                1,460.00
  Tue 2027-03-02  Rent              1,450.00     10.00

BILLS
  Bill       Importance  Due           Amount  Fees      Paid    Unpaid  Status
  Rent       essential   2027-03-02  1,450.00  0.00  1,450.00      0.00  on time
  Insurance  essential   2027-12-01  1,455.00  0.00      0.00  1,455.00  1,455.00 left unpaid

PAYMENTS THAT DEPEND ON A CLIENT
  None needs any one client to pay.

IF A CLIENT MISSES THE LATEST DATE
  The calendar stands, whichever one it is.

IF A CLIENT PAYS EARLY
  The calendar stands, whichever one it is.

INVOICE MOST WORTH CHASING
  None. No one invoice changes what you can pay.
