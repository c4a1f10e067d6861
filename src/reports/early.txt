today 2027-03-01
cash 0.00
floor 0.00
invoice Acme: 1000.00 early 2027-03-02 late 2027-03-10
bill Power: 100.00 due 2027-03-05 grace 0 essential fee 10.00
bill Tax: 1200.00 due 2027-03-12 grace 0 essential split
bill Gym: 50.00 due 2027-03-12 grace 0 normal
