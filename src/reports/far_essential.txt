today 2027-03-01
cash 1500.00
floor 0.00
invoice Acme: 2400.00 early 2027-03-03 late 2027-03-03
bill Rent: 1450.00 due 2027-03-03 grace 5 essential fee 75.00
bill Tax: 1300.00 due 2027-03-15 grace 0 essential daily 2.50
bill Insurance: 15.00 due 2027-07-01 grace 0 essential
