today 2027-03-06
cash 1000.00
floor 0.00
until 2027-03-20
weekdays
bill Sitter: 120.00 due 2027-03-06 grace 0 essential fee 10.00 every week
bill Phone: 60.00 due 2027-03-07 grace 0 normal fee 7.00
bill Water: 40.00 due 2027-02-28 grace 0 normal fee 5.00
bill Gym: 30.00 due 2027-03-21 grace 0 normal every month
