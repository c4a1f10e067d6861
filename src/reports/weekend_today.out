You have 1,000.00 on 2027-03-06, and your floor is 0.00.
This calendar holds even if every client pays on the latest date.
Repeats are planned until 2027-03-20.
Late fees come to 5.00.
Some bill payments fall on a weekend, when your bank won't send them.

CALENDAR
  Date            What                     In     Out      Cash  Note
  Sat 2027-03-06  Cash in hand                         1,000.00
  Sat 2027-03-06  Sitter (due 2027-03-06)      120.00    880.00  at the weekend
  Sat 2027-03-06  Water                         45.00    835.00  6 days late, at the weekend
  Sun 2027-03-07  Phone                         60.00    775.00  at the weekend
  Fri 2027-03-12  Sitter (due 2027-03-13)      120.00    655.00  before the weekend
  Fri 2027-03-19  Sitter (due 2027-03-20)      120.00    535.00  before the weekend

BILLS
  Bill    Importance  Due         Amount  Fees    Paid  Unpaid  Status
  Sitter  essential   2027-03-06  120.00  0.00  120.00    0.00  on time
  Sitter  essential   2027-03-13  120.00  0.00  120.00    0.00  on time
  Sitter  essential   2027-03-20  120.00  0.00  120.00    0.00  on time
  Phone   normal      2027-03-07   60.00  0.00   60.00    0.00  on time
  Water   normal      2027-02-28   40.00  5.00   45.00    0.00  6 days late

PAYMENTS THAT DEPEND ON A CLIENT
  None needs any one client to pay.

IF A CLIENT MISSES THE LATEST DATE
  The calendar stands, whichever one it is.

IF A CLIENT PAYS EARLY
  The calendar stands, whichever one it is.

INVOICE MOST WORTH CHASING
  None. No one invoice changes what you can pay.
