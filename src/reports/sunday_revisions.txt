today 2027-03-01
cash 0.00
floor 0.00
weekdays
invoice Acme: 1450.00 early 2027-03-03 late 2027-03-03
invoice Birch: 1450.00 early 2027-03-06 late 2027-03-06
invoice Cedar: 200.00 early 2027-03-13 late 2027-03-17
bill Rent: 1450.00 due 2027-03-07 grace 0 essential fee 75.00
bill Card: 1600.00 due 2027-03-13 grace 0 normal fee 35.00
