You have 1,800.00 on 2027-03-01, and your floor is 300.00.
This calendar holds even if every client pays on the latest date.
Late fees come to 20.00.
1,470.00 is left unpaid, counting fees to the day after 2027-03-10.

CALENDAR
  Date            What          In       Out      Cash  Note
  Mon 2027-03-01  Cash in hand                1,800.00
  Tue 2027-03-02  Tax                  50.00  1,750.00  installment
  Wed 2027-03-10  Rent              1,450.00    300.00

BILLS
  Bill  Importance  Due           Amount   Fees      Paid  Unpaid  Status
  Rent  essential   2027-03-10  1,450.00   0.00  1,450.00    0.00  on time
  Tax   essential   2027-03-02  1,000.00  20.00     50.00  970.00  970.00 left unpaid
  Gym   normal      2027-03-05    500.00   0.00      0.00  500.00  500.00 left unpaid

PAYMENTS THAT DEPEND ON A CLIENT
  None needs any one client to pay.

IF A CLIENT MISSES THE LATEST DATE
  The calendar stands, whichever one it is.

IF A CLIENT PAYS EARLY
  The calendar stands, whichever one it is.

INVOICE MOST WORTH CHASING
  None. No one invoice changes what you can pay.
