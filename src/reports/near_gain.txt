today 2027-03-01
cash 0.00
floor 0.00
invoice Acme: 1250.00 early 2027-03-02 late 2027-03-10
bill Rent: 1200.00 due 2027-03-05 grace 0 essential fee 60.00
bill Insurance: 1250.00 due 2027-06-01 grace 0 essential fee 100.00
