today 2027-03-01
cash 1450.00
floor 0.00
invoice Acme: 2800.00 early 2027-03-20 late 2027-03-20
bill Tax: 1500.00 due 2027-03-05 grace 0 normal fee 50.00 split
bill Rent: 1450.00 due 2027-03-25 grace 0 essential fee 75.00
