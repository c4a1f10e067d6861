today 2027-03-01
cash 1000.00
floor 0.00
bill Rent: 1200.00 due 2027-03-02 grace 0 essential split
bill Gym: 900.00 due 2027-03-05 grace 0 normal
