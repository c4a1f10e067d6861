today 2027-03-01
cash 800.00
floor 300.00
weekdays
invoice Acme: 1000.00 early 2027-03-10 late 2027-03-10
bill Tax: 1300.00 due 2027-03-07 grace 0 normal daily 2.00 split
