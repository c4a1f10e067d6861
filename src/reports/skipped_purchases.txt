today 2027-03-01
cash 50
invoice Acme: 100 late 2027-03-10
bill Card: 100 due 2027-03-03
bill Ticket: 10 due 2027-02-28 optional
bill Lamp: 10 due 2027-03-09 optional
bill Desk: 51 due 2027-03-10 optional
