today 2027-03-01
cash 0
invoice Acme (logo): 500 late 2027-03-04
invoice ACME (site): 500 late 2027-03-09
invoice Birch: 500 late 2027-03-12
bill Rent: 500 due 2027-03-05 grace 10 essential
