today 2027-03-01
cash 1800.00
floor 300.00
bill Rent: 1450.00 due 2027-03-10 grace 0 essential
bill Tax: 1000.00 due 2027-03-02 grace 0 essential fee 20.00 split
bill Gym: 500.00 due 2027-03-05 grace 0 normal
