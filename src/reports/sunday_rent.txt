today 2027-03-01
cash 0.00
floor 0.00
weekdays
invoice Acme: 1500.00 early 2027-03-06 late 2027-03-06
bill Rent: 1450.00 due 2027-03-07 grace 0 essential fee 75.00
