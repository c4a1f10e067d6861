You have 500.00 on 2027-03-01, and your floor is 0.00.
This calendar holds even if every client pays on the latest date.

CALENDAR
  Date            What              In     Out      Cash  Note
  Mon 2027-03-01  Cash in hand                    500.00
  Tue 2027-03-09  Acme          600.00          1,100.00  at the latest
  Wed 2027-03-10  Rent                  500.00    600.00

BILLS
  Bill   Importance  Due         Amount  Fees    Paid  Unpaid  Status
  Chair  optional    2027-03-02  450.00  0.00    0.00  450.00  skipped: essential bills depend on a client
  Rent   essential   2027-03-10  500.00  0.00  500.00    0.00  on time

PAYMENTS THAT DEPEND ON A CLIENT
  None needs any one client to pay.

IF A CLIENT MISSES THE LATEST DATE
  The calendar stands, whichever one it is.

IF A CLIENT PAYS EARLY
  If Acme has paid by Fri 2027-03-05:
    Bill   Due         Instead of                   Pay  Fees  Status
    Chair  2027-03-02     nothing  450.00 on 2027-03-05        bought

INVOICE MOST WORTH CHASING
  Acme, 600.00. If it's paid by Fri 2027-03-05:
    Optional purchases go from 0 to 1.
