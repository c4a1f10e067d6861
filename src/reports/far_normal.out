You have 1,500.00 on 2027-03-01, and your floor is 0.00.
This calendar holds even if every client pays on the latest date.
Late fees come to 2.50.
1,302.50 is left unpaid, counting fees to the day after 2027-07-01.
Essential bills count fees only to the day after 2027-03-01, or after their grace if that's later.

CALENDAR
  Date            What          In       Out      Cash  Note
  Mon 2027-03-01  Cash in hand                1,500.00
  Wed 2027-03-03  Rent              1,450.00     50.00
  Thu 2027-07-01  Domain               15.00     35.00

BILLS
  Bill    Importance  Due           Amount  Fees      Paid    Unpaid  Status
  Rent    essential   2027-03-03  1,450.00  0.00  1,450.00      0.00  on time
  Tax     essential   2027-03-15  1,300.00  2.50      0.00  1,302.50  1,302.50 left unpaid
  Domain  normal      2027-07-01     15.00  0.00     15.00      0.00  on time

PAYMENTS THAT DEPEND ON A CLIENT
  None needs any one client to pay.

IF A CLIENT MISSES THE LATEST DATE
  The calendar stands, whichever one it is.

IF A CLIENT PAYS EARLY
  The calendar stands, whichever one it is.

INVOICE MOST WORTH CHASING
  None. No one invoice changes what you can pay.
