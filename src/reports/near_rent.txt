today 2027-03-01
cash 1460.00
floor 0.00
bill Rent: 1450.00 due 2027-03-02 grace 0 essential
bill Insurance: 1455.00 due 2027-12-01 grace 0 essential
