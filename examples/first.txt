today 2027-03-01
cash 1,200
floor 200
invoice Acme: 900 early 2027-03-05 late 2027-03-19
bill Rent: 800 due 2027-03-03 essential
bill Card: 300 due 2027-03-10 fee 25
