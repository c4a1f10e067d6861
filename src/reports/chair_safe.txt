today 2027-03-01
cash 500.00
floor 0.00
invoice Acme: 600.00 early 2027-03-07 late 2027-03-07
invoice Birch: 600.00 early 2027-03-11 late 2027-03-11
bill Chair: 450.00 due 2027-03-02 grace 30 optional
bill Rent: 500.00 due 2027-03-08 grace 3 essential
