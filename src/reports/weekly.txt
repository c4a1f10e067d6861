today 2027-03-01
cash 0
until 2027-03-12
invoice Acme: 200 late 2027-03-05
invoice Birch: 250 late 2027-03-10
bill Studio: 200 due 2027-03-05 fee 20 every week
bill Stamps: 25 due 2027-03-15
