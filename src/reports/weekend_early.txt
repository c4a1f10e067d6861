today 2027-03-01
cash 0.00
floor 0.00
weekdays
invoice Acme: 900.00 early 2027-03-03 late 2027-03-17
bill Card: 420.00 due 2027-03-11 grace 0 normal fee 35.00
bill Phone: 60.00 due 2027-03-13 grace 0 normal fee 7.00
