today 2027-03-01
cash 0
invoice Acme: 1,100 late 2027-03-28
invoice Birch: 1,100 early 2027-03-30 late 2027-04-15
bill Rent: 1,000 due 2027-03-01 fee 75 essential every month
