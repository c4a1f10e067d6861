today 2027-03-01
cash 3000.00
floor 300.00
invoice Acme: 900.00 early 2027-03-21 late 2027-03-21
bill Rent: 1450.00 due 2027-03-07 grace 5 essential fee 75.00
bill Phone: 60.00 due 2027-03-05 grace 0 normal fee 7.00
bill Internet: 70.00 due 2027-03-06 grace 0 normal fee 10.00
bill Software: 55.00 due 2027-03-08 grace 0 normal fee 5.00
bill Chair: 450.00 due 2027-03-13 grace 10 optional
