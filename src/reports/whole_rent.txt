today 2027-03-01
cash 1450.00
floor 0.00
bill Rent: 1450.00 due 2027-03-02 grace 0 essential
bill Phone: 40.00 due 2027-03-05 grace 0 essential fee 1.00
bill Gym: 900.00 due 2027-03-05 grace 0 normal
