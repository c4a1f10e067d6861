# Reviews

## 2027-01-09, after `weekdays`

**No bug found.** Every answer that I saw is one that README.md and NOTES.md allow. Some of those
could cost her a fee or the rent, and are listed below for the owner.

### What I tried
- The 23 examples and the ticket's 8 cases, which all match.
- 46,000 drawn budgets, crowded around weekends, with ties, overdue bills, installments and repeats,
  through a copy of test/large.py's checks that allows for overdue bills. On the small ones, the
  cost of the calendar, its fallbacks and any cheaper early plan also matched a brute-force search.
- On 60,000 budgets with purchases, every day on which each invoice could come. No early plan was
  missed, and none asked sooner than it had to.
- 500 budgets of monthly and weekly repeats, for up to a year, and one of 5,000 bills. None stopped,
  and the slowest took 21 s with four running at once.
- The years 0000 and 9999, huge counts and amounts, mistakes in `weekdays`, odd names, CRLF, the
  same line or budget twice, a link, a folder, a full disk, and the report as input.

### For the owner to decide
Each budget begins with `today 2027-03-01`, a Monday, unless it gives its own. In 1 to 3, the report
says `on time` for a Sunday payment that her bank won't send, and gives no warning.

1. **An early plan asks for the money by Sunday, though Friday was possible** (NOTES.md's second
   question). The ticket wants the Friday in "early plans alike", and here no rule stands in the way
   of asking by March 5. She's told to chase Acme by Sunday, to pay the rent on Sunday, and that
   "Late fees go from 75.00 to 0.00". I'd change this one first.

       cash 0
       weekdays
       invoice Acme: 2,000 early 2027-03-02 late 2027-03-17
       bill Rent: 1,450 due 2027-03-07 fee 75 essential

   With `late 2027-03-06`, the calendar itself pays on Sunday. Then there's no early plan at all
   ("The calendar stands"), though Acme paying a day sooner would save the fee.

2. **A purchase can push the rent from Friday to Sunday in a fallback** (not in NOTES.md). The chair
   counts as safe, and is bought on March 2. If Acme misses, the rent is paid on Sunday. Without the
   chair it's paid on Friday whoever misses, and the chair could have waited a day. Should rule 3
   count Friday as the rent's last day?

       cash 500
       weekdays
       invoice Acme: 500 late 2027-03-03
       invoice Birch: 500 late 2027-03-06
       bill Rent: 500 due 2027-03-07 fee 75 essential
       bill Chair: 450 due 2027-03-02 grace 30 optional

3. **The rent stays on Sunday for a normal bill that could wait** (NOTES.md's first question). The
   gym is paid on Thursday, which leaves Friday 40 short. Paying the rent on Friday and the gym on
   Monday would cost nothing, but the ticket moves only weekend payments. Should a payment that
   stays at least get a note?

       cash 1,450
       weekdays
       invoice Acme: 500 late 2027-03-06
       bill Gym: 40 due 2027-03-04 grace 10
       bill Rent: 1,450 due 2027-03-07 fee 75 essential

4. **Moving a normal bill can cost the rent in a fallback** (in NOTES.md). The card is paid on
   Friday, so if Acme misses, 575 is left unpaid on the rent. Without `weekdays`, the rent is paid
   and the card gives way.

       cash 500
       weekdays
       invoice Acme: 500 late 2027-03-06
       bill Card: 100 due 2027-03-07
       bill Rent: 500 due 2027-03-08 fee 75 essential

5. **A repeat that was paid on Friday can be planned again.** `paid through` goes by the due date,
   as the ticket says. If she gives the day that she paid, she's told to pay the same rent on
   Sunday. README.md warns of this only for a client who has paid early.

       today 2027-03-06
       cash 2,000
       weekdays
       bill Rent: 1,450 due 2027-03-07 essential every month paid through 2027-03-05

6. **Leaving out a repeat after `until` can stop every normal bill.** Acme's payment of May 2 falls
   within the tax's grace, but after the default `until`. So the tax is 400 short, both cards go
   unpaid with fees, and the report doesn't say why. README.md's advice on `until` covers only
   purchases.

       cash 3,000
       invoice Acme: 2,000 late 2027-03-02 every month
       bill Rent: 1,450 due 2027-03-03 essential every month
       bill Card: 100 due 2027-03-09 fee 35 every month
       bill Tax: 4,500 due 2027-04-28 grace 10 split essential

These also happen as the notes say: `weekdays` can cost a purchase (NOTES.md's third question), a
purchase can leave a normal bill unpaid in a fallback, and the rent can be paid 185 days late to
save a fee of 1 on another essential bill.

## 2027-01-09, a second look

**One bug:** a small normal bill that's due months from now can cost her this week's rent.

### What I tried
- 60,000 drawn small budgets, with overdue bills, shared clients and `weekdays`. From the printed
  plans I worked out again the summary's totals, the invoice to chase and its gains or risk, each
  purchase's day in every plan, why the calendar skips one, and rule 3 in each fallback. All matched.
- The same budgets with one change each. Shuffling the lines never changed the cost, and more cash
  never raised it. Adding a normal bill found the bug.
- 100,000 more with overdrafts, cash below the floor and overdue repeats. Then 400,000 on a scratch
  copy whose search stops after 200 steps, so that a fifth had a search cut short. None stopped, or
  printed an empty table or an empty list of gains.
- Twelve large budgets with long gaps between early and late dates (see 4 below), and about 30 ways
  to mistype a date, an amount or a bill's words.

Each budget below begins with `today 2027-03-01`.

### The bug: listing a normal bill leaves the rent unpaid

    cash 1,500
    bill Rent: 1,450 due 2027-03-03 grace 5 fee 75 essential
    bill Tax: 1,300 due 2027-03-15 daily 2.50 essential
    bill Domain: 15 due 2027-07-01

**The right answer** is to pay the rent on March 3, as the program does without the last line. That
leaves 50, which covers the domain too. README.md says that "a normal bill never makes an essential
one late", and this one doesn't even need the rent's money.

**The program** pays the tax and the domain, and never the rent: `1,525.00 left unpaid`. No search is
cut short, and nothing says that the domain decided it. Fallbacks do the same. Add
`invoice Acme: 2,400 late 2027-03-03`, and if Acme misses, the rent is paid without the domain and
unpaid with it.

NOTES.md's line on the fees of a bill that's never paid does lead to this answer, so the two pages
disagree. I count it as a bug because she has said that she lists bills far ahead, and README.md
tells her to give `daily` charges. In 223 of the 60,000 budgets, adding a normal bill of 15 made an
essential bill late or unpaid that had been on time. An invoice for 15 on July 1, in the domain's
place, also costs her the rent.

### For the owner to decide
1. **An installment that saves nothing can cost the rent in a fallback.** All 1,450 goes to the tax
   on March 5, though it's settled on March 20 with the same fee either way. If Acme misses, the
   rent is unpaid. Without `split`, the rent is paid whatever Acme does. Should a normal bill's
   installments wait for the client, as a purchase does?

       cash 1,450
       invoice Acme: 2,800 late 2027-03-20
       bill Tax: 1,500 due 2027-03-05 fee 50 split
       bill Rent: 1,450 due 2027-03-25 fee 75 essential

2. **Any gain outranks any risk in choosing whom to chase** (in NOTES.md). She's told to chase Birch
   for 40, to save one day and no fee on the gym. The rent is never paid if Acme misses tomorrow.

       cash 0
       invoice Acme: 1,450 late 2027-03-02
       invoice Birch: 40 early 2027-03-09 late 2027-03-11
       bill Rent: 1,450 due 2027-03-03 fee 75 essential
       bill Gym: 40 due 2027-03-10

3. **"The calendar stands" can mean buying a chair with the rent money** (in NOTES.md). If Acme
   misses on March 3, she's still told to buy it on March 4, and the rent then depends on Birch.
   The report says that no payment needs any one client, and has no advice to plan again.

       cash 1,450
       invoice Acme: 450 late 2027-03-03
       invoice Birch: 450 late 2027-03-08
       bill Rent: 1,450 due 2027-03-10 essential
       bill Chair: 450 due 2027-03-04 grace 30 optional

4. **Purchases that she can't afford make a large budget slow.** A year of 19 weekly bills, with
   `weekdays`, ample cash and 100 invoices that could all come today, takes 0.4 s. With twelve such
   purchases, one ending each month, it takes 48 s, where README.md says about ten. With invoices
   at most 90 days early, the slowest took 12 s, so I don't count it as a bug.
