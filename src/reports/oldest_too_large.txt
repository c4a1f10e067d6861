today 2027-03-01
cash 520
until 2027-03-31
bill Rent: 500 due 2027-02-01 fee 50 essential every month
bill Phone: 60 due 2027-03-04
