today 2027-03-01
cash 1500.00
floor 0.00
bill Rent: 1450.00 due 2027-03-03 grace 5 essential fee 75.00
bill Tax: 1300.00 due 2027-03-15 grace 0 essential daily 2.50
bill Domain: 15.00 due 2027-07-01 grace 0 normal
