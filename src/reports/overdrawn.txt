# Overdrawn
today 2027-03-01
cash -450
floor -300  # the agreed overdraft

invoice Acme: 1,000 late 2027-03-10
bill Rent: 800 due 2027-03-03 grace 10 essential
bill Phone: 60 due 2027-03-04 fee 5
