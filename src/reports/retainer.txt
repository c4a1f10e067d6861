today 2027-03-01
cash 200
invoice Acme: 1,000 late 2027-03-20 every month
bill Rent: 900 due 2027-01-31 essential every month paid through 2027-02-28
bill Insurance: 700 due 2027-05-01 every 12 months essential
