today 2027-03-01
cash 500.00
floor 0.00
invoice Acme: 600.00 early 2027-03-09 late 2027-03-09
bill Chair: 450.00 due 2027-03-02 grace 30 optional
bill Rent: 500.00 due 2027-03-10 grace 0 essential
