You have 2,300.00 on 2027-03-01, and your floor is 300.00.
This calendar holds even if every client pays on the latest date.
Late fees come to 27.50.

CALENDAR
  Date            What                In       Out      Cash  Note
  Mon 2027-03-01  Cash in hand                      2,300.00
  Wed 2027-03-03  Rent                    1,450.00    850.00
  Tue 2027-03-09  Card                      420.00    430.00
  Tue 2027-03-16  Birch Books     900.00            1,330.00  at the latest
  Tue 2027-03-16  Health cover              380.00    950.00  within grace
  Tue 2027-03-16  Software                  165.00    785.00  5 days late
  Tue 2027-03-16  Tax                       485.00    300.00  installment
  Wed 2027-03-24  Acme (logo)   2,400.00            2,700.00  at the latest
  Wed 2027-03-24  Tax                       837.50  1,862.50  last installment, 9 days late
  Wed 2027-03-24  Chair                     450.00  1,412.50  optional

BILLS
  Bill          Importance  Due           Amount   Fees      Paid    Unpaid  Status
  Rent          essential   2027-03-03  1,450.00   0.00  1,450.00      0.00  on time
  Health cover  essential   2027-03-12    380.00   0.00    380.00      0.00  within grace
  Card          normal      2027-03-09    420.00   0.00    420.00      0.00  on time
  Software      normal      2027-03-11    160.00   5.00    165.00      0.00  5 days late
  Tax           normal      2027-03-15  1,300.00  22.50  1,322.50      0.00  9 days late
  Chair         optional    2027-03-06    450.00   0.00    450.00      0.00  bought
  Laptop        optional    2027-03-20  1,900.00   0.00      0.00  1,900.00  skipped: not enough money

PAYMENTS THAT DEPEND ON A CLIENT
  Date            Bill          Amount  Depends on
  Tue 2027-03-16  Health cover  380.00  Birch Books
  Tue 2027-03-16  Software      165.00  Birch Books
  Tue 2027-03-16  Tax           485.00  Birch Books
  Wed 2027-03-24  Tax           837.50  Acme (logo)
  Wed 2027-03-24  Chair         450.00  Acme (logo)

IF A CLIENT MISSES THE LATEST DATE
  If Birch Books hasn't paid by Tue 2027-03-16, count on nothing more from Birch Books:
    Bill                      Due                   Instead of                     Pay   Fees  Status
    Health cover (essential)  2027-03-12  380.00 on 2027-03-16    380.00 on 2027-03-24         2 days late
    Software                  2027-03-11  165.00 on 2027-03-16    165.00 on 2027-03-24   5.00  13 days late
    Tax                       2027-03-15  485.00 on 2027-03-16  1,322.50 on 2027-03-24  22.50  9 days late
                                          837.50 on 2027-03-24

  If Acme (logo) hasn't paid by Wed 2027-03-24, count on nothing more from Acme:
    Bill   Due                   Instead of      Pay   Fees  Status
    Tax    2027-03-15  837.50 on 2027-03-24  nothing  25.00  840.00 left unpaid
    Chair  2027-03-06  450.00 on 2027-03-24  nothing         skipped: late bills first

IF A CLIENT PAYS EARLY
  If Acme (logo) has paid by Thu 2027-03-11:
    Bill                      Due                   Instead of                     Pay  Fees  Status
    Health cover (essential)  2027-03-12  380.00 on 2027-03-16    380.00 on 2027-03-12        on time
    Software                  2027-03-11  165.00 on 2027-03-16    160.00 on 2027-03-11        on time
    Tax                       2027-03-15  485.00 on 2027-03-16  1,300.00 on 2027-03-15        on time
                                          837.50 on 2027-03-24
    Chair                     2027-03-06  450.00 on 2027-03-24    450.00 on 2027-03-11        bought

  If Birch Books has paid by Thu 2027-03-11:
    Bill                      Due                   Instead of                   Pay   Fees  Status
    Health cover (essential)  2027-03-12  380.00 on 2027-03-16  380.00 on 2027-03-12         on time
    Software                  2027-03-11  165.00 on 2027-03-16  160.00 on 2027-03-11         on time
    Tax                       2027-03-15  485.00 on 2027-03-16  490.00 on 2027-03-15  22.50  9 days late
                                          837.50 on 2027-03-24  832.50 on 2027-03-24

INVOICE MOST WORTH CHASING
  Acme (logo), 2,400.00. If it's paid by Thu 2027-03-11:
    Late fees go from 27.50 to 0.00.
    Late bills go from 2 to 0.
    Days late go from 14 to 0.

Each "If" assumes that the other invoices are paid on their latest dates. Don't combine two:
once you've switched plans, update your budget and plan again.
