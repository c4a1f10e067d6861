You have 0.00 on 2027-03-01, and your floor is 0.00.
This calendar holds even if every client pays on the latest date.
Late fees come to 42.00.

CALENDAR
  Date            What              In     Out    Cash  Note
  Mon 2027-03-01  Cash in hand                    0.00
  Wed 2027-03-17  Acme          900.00          900.00  at the latest
  Wed 2027-03-17  Card                  455.00  445.00  6 days late
  Wed 2027-03-17  Phone                  67.00  378.00  4 days late

BILLS
  Bill   Importance  Due         Amount   Fees    Paid  Unpaid  Status
  Card   normal      2027-03-11  420.00  35.00  455.00    0.00  6 days late
  Phone  normal      2027-03-13   60.00   7.00   67.00    0.00  4 days late

PAYMENTS THAT DEPEND ON A CLIENT
  Date            Bill   Amount  Depends on
  Wed 2027-03-17  Card   455.00  Acme
  Wed 2027-03-17  Phone   67.00  Acme

IF A CLIENT MISSES THE LATEST DATE
  If Acme hasn't paid by Wed 2027-03-17, count on nothing more from Acme:
    Bill   Due                   Instead of      Pay   Fees  Status
    Card   2027-03-11  455.00 on 2027-03-17  nothing  35.00  455.00 left unpaid
    Phone  2027-03-13   67.00 on 2027-03-17  nothing   7.00  67.00 left unpaid

IF A CLIENT PAYS EARLY
  If Acme has paid by Thu 2027-03-11:
    Bill   Due                   Instead of                   Pay  Fees  Status
    Card   2027-03-11  455.00 on 2027-03-17  420.00 on 2027-03-11        on time
    Phone  2027-03-13   67.00 on 2027-03-17   60.00 on 2027-03-12        on time

INVOICE MOST WORTH CHASING
  Acme, 900.00. If it's paid by Thu 2027-03-11:
    Late fees go from 42.00 to 0.00.
    Late bills go from 2 to 0.
    Days late go from 10 to 0.

Each "If" assumes that the other invoices are paid on their latest dates. Don't combine two:
once you've switched plans, update your budget and plan again.
