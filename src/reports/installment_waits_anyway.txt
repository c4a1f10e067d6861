today 2027-03-01
cash 500
invoice Birch: 400 late 2027-03-11
invoice Acme: 1,000 late 2027-03-22
bill Tax: 900 due 2027-03-05 split
bill Rent: 400 due 2027-03-26 essential
