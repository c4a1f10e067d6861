today 2027-03-01
cash 1000.00
floor 0.00
bill Tax: 1500.00 due 2027-03-08 grace 0 essential split
bill Rent: 1200.00 due 2027-03-04 grace 0 essential split
bill Card: 300.00 due 2027-03-02 grace 0 normal fee 35.00
