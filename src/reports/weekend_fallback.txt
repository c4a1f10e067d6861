today 2027-03-01
cash 100.00
floor 0.00
weekdays
invoice Acme: 500.00 early 2027-03-10 late 2027-03-10
invoice Birch: 600.00 early 2027-03-17 late 2027-03-17
bill Card: 420.00 due 2027-03-13 grace 0 normal fee 35.00
bill Power: 100.00 due 2027-03-14 grace 0 essential fee 10.00
