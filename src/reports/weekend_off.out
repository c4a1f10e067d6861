You have 3,000.00 on 2027-03-01, and your floor is 300.00.
This calendar holds even if every client pays on the latest date.

CALENDAR
  Date            What              In       Out      Cash  Note
  Mon 2027-03-01  Cash in hand                    3,000.00
  Fri 2027-03-05  Phone                    60.00  2,940.00
  Sat 2027-03-06  Internet                 70.00  2,870.00
  Sun 2027-03-07  Rent                  1,450.00  1,420.00
  Mon 2027-03-08  Software                 55.00  1,365.00
  Sat 2027-03-13  Chair                   450.00    915.00  optional
  Sun 2027-03-21  Acme          900.00            1,815.00  at the latest

BILLS
  Bill      Importance  Due           Amount  Fees      Paid  Unpaid  Status
  Rent      essential   2027-03-07  1,450.00  0.00  1,450.00    0.00  on time
  Phone     normal      2027-03-05     60.00  0.00     60.00    0.00  on time
  Internet  normal      2027-03-06     70.00  0.00     70.00    0.00  on time
  Software  normal      2027-03-08     55.00  0.00     55.00    0.00  on time
  Chair     optional    2027-03-13    450.00  0.00    450.00    0.00  bought

PAYMENTS THAT DEPEND ON A CLIENT
  None needs any one client to pay.

IF A CLIENT MISSES THE LATEST DATE
  The calendar stands, whichever one it is.

IF A CLIENT PAYS EARLY
  The calendar stands, whichever one it is.

INVOICE MOST WORTH CHASING
  None. No one invoice changes what you can pay.
