You have 0.00 on 2027-03-01, and your floor is 0.00.
This calendar holds even if every client pays on the latest date.
Repeats are planned until 2027-04-30.
Late fees come to 150.00.

CALENDAR
  Date            What                         In       Out      Cash  Note
  Mon 2027-03-01  Cash in hand                                   0.00
  Sun 2027-03-28  Acme                   1,100.00            1,100.00  at the latest
  Sun 2027-03-28  Rent (due 2027-03-01)            1,075.00     25.00  27 days late
  Thu 2027-04-15  Birch                  1,100.00            1,125.00  at the latest
  Thu 2027-04-15  Rent (due 2027-04-01)            1,075.00     50.00  14 days late

BILLS
  Bill  Importance  Due           Amount   Fees      Paid  Unpaid  Status
  Rent  essential   2027-03-01  1,000.00  75.00  1,075.00    0.00  27 days late
  Rent  essential   2027-04-01  1,000.00  75.00  1,075.00    0.00  14 days late

PAYMENTS THAT DEPEND ON A CLIENT
  Date            Bill                     Amount  Depends on
  Sun 2027-03-28  Rent (due 2027-03-01)  1,075.00  Acme
  Thu 2027-04-15  Rent (due 2027-04-01)  1,075.00  Acme, Birch

IF A CLIENT MISSES THE LATEST DATE
  If Acme hasn't paid by Sun 2027-03-28, count on nothing more from Acme:
    Bill              Due                     Instead of                     Pay   Fees  Status
    Rent (essential)  2027-03-01  1,075.00 on 2027-03-28  1,075.00 on 2027-04-15  75.00  45 days late
    Rent (essential)  2027-04-01  1,075.00 on 2027-04-15                 nothing  75.00  1,075.00 left unpaid

  If Birch hasn't paid by Thu 2027-04-15, count on nothing more from Birch:
    Bill              Due                     Instead of      Pay   Fees  Status
    Rent (essential)  2027-04-01  1,075.00 on 2027-04-15  nothing  75.00  1,075.00 left unpaid

IF A CLIENT PAYS EARLY
  If Birch has paid by Thu 2027-04-01:
    Bill              Due                     Instead of                     Pay  Fees  Status
    Rent (essential)  2027-04-01  1,075.00 on 2027-04-15  1,000.00 on 2027-04-01        on time

INVOICE MOST WORTH CHASING
  Birch, 1,100.00. If it's paid by Thu 2027-04-01:
    Late essential bills go from 2 to 1.
    Days late on essential bills go from 41 to 27.
    Fees on essential bills go from 150.00 to 75.00.
    Late fees go from 150.00 to 75.00.
    Late bills go from 2 to 1.
    Days late go from 41 to 27.

Each "If" assumes that the other invoices are paid on their latest dates. Don't combine two:
once you've switched plans, update your budget and plan again.
