today 2027-03-01
cash 500
invoice Acme: 1,500 early 2027-03-05 late 2027-03-30
bill Laptop: 1,900 due 2027-03-08 optional
bill Chair: 450 due 2027-03-19 optional
