today 2027-03-01
cash 100
invoice Acme: 200 late 2027-03-12
invoice Birch: 400 late 2027-03-20
bill Tax: 300 due 2027-02-16 fee 10 split every 2 weeks times 3 paid through 2027-02-16
