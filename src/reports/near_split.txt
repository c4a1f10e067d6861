today 2027-03-01
cash 1000.00
floor 0.00
bill Rent: 1200.00 due 2027-03-02 grace 0 essential split
bill Insurance: 1000.00 due 2027-04-01 grace 0 essential fee 50.00
