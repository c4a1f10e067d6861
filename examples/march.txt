# A freelancer's March
today 2027-03-01
cash 2,300
floor 300

invoice Acme (logo): 2,400 early 2027-03-05 late 2027-03-24
invoice Birch Books: 900 early 2027-03-10 late 2027-03-16

bill Rent: 1,450 due 2027-03-03 grace 5 fee 75 essential
bill Health cover: 380 due 2027-03-12 grace 10 essential
bill Card: 420 due 2027-03-09 fee 35
bill Software: 160 due 2027-03-11 fee 5
bill Tax: 1,300 due 2027-03-15 daily 2.50 split
bill Chair: 450 due 2027-03-06 grace 25 optional
bill Laptop: 1,900 due 2027-03-20 grace 10 optional
