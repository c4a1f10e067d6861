# paydays

A freelancer knows what she is owed, but only roughly when her clients will pay. This command reads
her cash, invoices and bills, and picks a day to pay each bill, so that her cash never drops below a
floor that she chooses. It also tells her what to do if a client pays early or not at all, and which
invoice to chase.

## A first plan

This budget is in [examples/first.txt](examples/first.txt). She has 1,200, and wants to keep 200 of
it. Acme will pay 900 on some day from March 5 to March 19. The card charges 25 if it's paid late.

```text
today 2027-03-01
cash 1,200
floor 200
invoice Acme: 900 early 2027-03-05 late 2027-03-19
bill Rent: 800 due 2027-03-03 essential
bill Card: 300 due 2027-03-10 fee 25
```

Build the program with the Stet toolchain, and give it the budget:

    stet build
    tmp/main examples/first.txt

It prints this report:

```text
You have 1,200.00 on 2027-03-01, and your floor is 200.00.
This calendar holds even if every client pays on the latest date.
Late fees come to 25.00.

CALENDAR
  Date            What              In     Out      Cash  Note
  Mon 2027-03-01  Cash in hand                  1,200.00
  Wed 2027-03-03  Rent                  800.00    400.00
  Fri 2027-03-19  Acme          900.00          1,300.00  at the latest
  Fri 2027-03-19  Card                  325.00    975.00  9 days late

BILLS
  Bill  Importance  Due         Amount   Fees    Paid  Unpaid  Status
  Rent  essential   2027-03-03  800.00   0.00  800.00    0.00  on time
  Card  normal      2027-03-10  300.00  25.00  325.00    0.00  9 days late

PAYMENTS THAT DEPEND ON A CLIENT
  Date            Bill  Amount  Depends on
  Fri 2027-03-19  Card  325.00  Acme

IF A CLIENT MISSES THE LATEST DATE
  If Acme hasn't paid by Fri 2027-03-19, count on nothing more from Acme:
    Bill  Due                   Instead of      Pay   Fees  Status
    Card  2027-03-10  325.00 on 2027-03-19  nothing  25.00  325.00 left unpaid

IF A CLIENT PAYS EARLY
  If Acme has paid by Wed 2027-03-10:
    Bill  Due                   Instead of                   Pay  Fees  Status
    Card  2027-03-10  325.00 on 2027-03-19  300.00 on 2027-03-10        on time

INVOICE MOST WORTH CHASING
  Acme, 900.00. If it's paid by Wed 2027-03-10:
    Late fees go from 25.00 to 0.00.
    Late bills go from 1 to 0.
    Days late go from 9 to 0.

Each "If" assumes that the other invoices are paid on their latest dates. Don't combine two:
once you've switched plans, update your budget and plan again.
```

The report has these parts:

- **The calendar** counts on each invoice only from its latest date. Here the rent leaves too little
  for the card, which waits for Acme. The table of bills then says where each one stands.
- **The payments that depend on a client** are those that can't be made as planned if that client
  doesn't pay.
- **A fallback** says what to change if an invoice misses even its latest date. It begins on that
  day, and counts on nothing more from that client.
- **An early plan** is a better one that she can switch to if an invoice is paid by the day it
  names. Here that saves the card's fee.
- **The invoice most worth chasing** is the one that gains most by coming early, or else the one
  that she'd miss most.

It's proved that no payment takes her below the floor, so long as the invoices that its plan counts
on are paid in time, and that each bill's payments and remainder add up to the cent. That the fees
are the lowest possible is only tested, and so are reading the budget and printing the report. The
full lists begin at [What's proved](#whats-proved).

With no file, the program reads the budget from standard input. It exits with 0 if it printed a
plan, even one that leaves bills unpaid. It exits with 1 for a mistake in the budget, with 2 if it
can't read its arguments or the file, and with 3 if it can't write.

## Writing a budget

A budget gives today's date and her cash, and then has a line for each invoice and each bill.
[examples/march.txt](examples/march.txt) is a fuller one, and
[examples/march.out](examples/march.out) is its report.

    today 2027-03-01
    cash 2,300
    floor 300    # optional, and 0 if it's left out

    invoice Acme (logo): 2,400 early 2027-03-05 late 2027-03-24
    bill Rent: 1,450 due 2027-03-03 grace 5 fee 75 essential
    bill Tax: 1,300 due 2027-03-15 daily 2.50 split
    bill Chair: 450 due 2027-03-06 grace 25 optional

An invoice needs a `late` date, and its name begins with its client, which ends at any parenthesis.
A bill needs a `due` date, and may have these in any order:

| Word | Meaning |
|-|-|
| `grace 5` | It isn't late until more than 5 days after it's due. |
| `fee 75` | It costs 75 more if it's late. |
| `daily 2.50` | It costs 2.50 more for each day that it's late. |
| `split` | It may be paid in installments. |
| `essential`, `normal` | Essential bills come first. The default is normal. |
| `optional` | It's a purchase, made between its due date and the end of its grace, or skipped. |

### Bills and invoices that repeat

One line can stand for a bill or an invoice that comes every week or month.

    until 2027-05-31    # optional, and 60 days after today if it's left out
    invoice Acme: 1,900 early 2027-03-05 late 2027-03-20 every month
    bill Loan: 260 due 2027-01-31 every month times 12 paid through 2027-02-28

An invoice, or a bill that isn't optional, may have these among its other words:

| Word | Meaning |
|-|-|
| `every week`, `every month`, `every 3 months` | Each date that this gives, the first included, is a *repeat* with the line's amount and terms. |
| `times 12` | It ends after 12 repeats, paid ones included. |
| `paid through 2027-02-28` | Repeats dated on or before that day are left out. |

A repeat's date is its `due` or `late` date, so if a client has paid early, give that repeat's late
date in `paid through`. Other past bills are overdue, and other past invoices are refused. An
invoice's two dates both move. Months count from the written date, and a short month uses its last
day: January 31, February 28, March 31.

Repeats dated after `until` are left out, even a first one, and no money is kept for them. `until`
doesn't affect lines that don't repeat. **Put it far enough ahead:**

- It should reach past the end of every bill's grace. Otherwise an invoice's repeat that would pay
  the bill is left out.
- It should be at least a month past a purchase's last day. Otherwise the purchase may take the
  money for a bill's repeat that's left out.

There may be up to 1,000 repeats of bills and 100 of invoices, not counting those left out. Repeats
take their line's place in the list, in date order, and each is an ordinary bill or invoice. Where a
table has no Due column, a bill's repeat is named like `Loan (due 2027-03-31)`.

**Repeats are paid oldest first.** Nothing is paid on a bill's repeat, not even an installment,
until every earlier repeat of that line is settled. The same day will do. This holds even if it
costs more fees or leaves money idle, and the best plan is the best of those that keep it. Separate
lines are unrelated, even with the same name.

### Weekends

    weekdays    # optional, for a bank that sends no transfers at weekends

With this line, whatever a plan would pay on a bill's own due date, if that's a Saturday or Sunday,
is paid on the Friday before. The calendar notes it as `before the weekend`. The due date itself
doesn't change, and holidays are ordinary days.

**Some payments can still fall on a weekend.** Apart from purchases, the calendar notes each as
`at the weekend`, and the summary ends with a warning. So does each fallback or early plan that has
one in its Pay column. Purchases aren't moved, and nor are payments after a bill's due date. A
payment also stays on its due date if:

- the Friday is before today, or before its fallback or early plan begins,
- it needs money that only arrives that weekend, so that paying on Friday would break the floor, or
- an earlier repeat of its line isn't settled by the Friday.

Bills have Friday's money before purchases do, so if an invoice falls on that weekend, a purchase
may have to wait or be skipped.

**A payment at a weekend still counts as on time.** So she gets the warning, but no early plan is
made just to bring that payment to Friday.

An early plan that would ask for its money by a Saturday or Sunday asks by the Friday before, and
begins then, if the invoice can come by then and that gains as much. The invoice to chase gives the
same day.

`paid through` takes the due date of the last repeat paid, and not the Friday on which it was paid.
So a bill's is refused if it's the Friday or Saturday just before a weekend repeat that would be
planned, since that repeat may or may not have been paid.

## How a plan is chosen

If there's money to pay every bill on time, the plan does so. Otherwise essential bills come first,
and purchases come last. The rest of this section gives the exact order, and its exceptions.

### When money is short

A bill is *near* if it's overdue, or due at most 30 days after the budget's `today`. Grace doesn't
count, and the same bills are near in every fallback and early plan.

The best plan leaves the least money unpaid on near essential bills, and then the least on all
essential bills, fees included. That's what "less unpaid" means below. Among plans that tie on both,
essential bills get the cheapest lateness that they can, and normal bills the cheapest after that:
the lowest fees, then the fewest bills unpaid, the fewest late, and the fewest days late. The same
order holds for each fallback and early plan from its day on, and decides whether an early payment
helps.

Being near only ranks what's left unpaid. A near bill may be paid very late to save any fee on
another essential one, so give it a `daily` charge if that matters.

An essential bill that's never paid off is charged fees to the day after the latest of today, the
budget's last invoice and the end of its own grace. That's the same day in every fallback and early
plan, and no other bill changes it. **A later invoice still adds daily charges,** however small it
is, and so may change which bill goes unpaid.

- An essential `split` bill that's never paid off gets all the money above the floor that other
  essential bills don't take, as soon as it can be spared from its due date on and any earlier
  repeats are settled. That plan pays no normal bill. If there are several, the money goes to the
  one due first, and then listed first. If it's near, the plan pays no bill that isn't.
- Money that's too little for any unpaid essential bill without `split` may still pay normal bills.
  So may money that would only be enough for a repeat that's waiting for an earlier one.

### Purchases and installments

Purchases are tried in the order listed, each on the first day that there's money for it, no bill is
waiting to be paid late, and it's safe from the clients. It's safe if she could follow the plan
until any one later invoice's latest date, get nothing more from that client, and still pay every
open essential bill by the end of its grace, above the floor. Normal bills and later purchases may
give way. A fallback's or an early plan's purchases wait in the same way, for the invoices that it
counts on.

**A purchase is safe from one missed invoice, not two.** If one client misses and the calendar still
stands, a later purchase may leave an essential bill depending on a second client.

An installment that doesn't settle a normal bill takes only as much as is safe by that same test,
which may be nothing. It's judged before any move to Friday. What's held back goes in a later
installment, once it's safe or settles the bill, so no fee or lateness changes. Payments that settle
a bill, and essential bills' installments, needn't be safe.

### Large budgets

With tight money there may be too many choices to try. That depends on the paydays as well as the
bills. It's common with 11 bills and a dozen invoices, and has been seen with 5 bills and 40
invoices. The report then says so, and gives the best plan that it found, in which essential bills
still come first, and near ones before the rest. If it can't rule out a plan that leaves less unpaid
on essential bills, it pays no normal bill, and says that too. It names each invoice for which such
a search found no early plan. If the calendar's own search was cut short, an early plan that would
keep the floor without its early money isn't shown, and its invoice is named with those.

1,000 bills and 100 invoices usually take about ten seconds, whether or not they're repeats, but
**purchases that she can't afford can make that much longer.** With 988 repeats and 100 invoices
that could all come today, twelve such purchases took the run from 0.4 to 41 seconds.

## What's proved

The proofs are about the plans that the program works out, and none covers the printed text. Which
bills are earlier repeats of a line, which invoices share a client, and the day on which an unpaid
bill's fees stop are only tested, and the rules below rely on them.

For the calendar, and for each fallback and early plan on the invoices that it counts on:

- No payment takes cash below the floor on any day, whenever each client pays up to the latest date.
  Nothing is paid before today.
- A bill's installments and unpaid remainder add up to its amount and fees, to the cent. The fees of
  a settled bill are what its terms charge on the day of its last installment.
- A bill without `split` is paid in one payment or not at all.
- Nothing is paid on a repeat unless every earlier repeat of its line is settled by that day, even
  if the search was cut short.

For what each of those plans pays from the day that it begins:

- A purchase is made only if every essential and normal bill is on time, or is settled by that day.
  Adding it to that plan doesn't change when they're settled or what they cost.
- If any one invoice that's expected after a purchase is missed, and that client pays nothing more,
  there's still money above the floor to pay each open essential bill by the end of its grace. That
  may be a Saturday or Sunday, even with `weekdays`. Normal bills aren't protected.
- No other payments within these rules could leave less unpaid on essential bills, near ones first.
  The one exception is a plan that's marked as cut short and pays no normal bill.

For the fallbacks and early plans:

- Each begins on the day that it names. It keeps the calendar's cash, floor and bills, and all of
  its payments before that day.
- A fallback counts on every invoice but that client's from the missed day on. An invoice has no
  fallback only if the calendar keeps the floor without those.
- An early plan counts on just one invoice any sooner, and not before its early date or today.
- If an invoice could leave less unpaid on essential bills by coming on its early date, it has an
  early plan, or is listed as one for which a search was cut short. That the plan shown is better
  than the calendar is only tested.
- If the calendar is marked as cut short, each early plan's payments would break the floor with its
  invoice on the latest date.

Once a plan's bills are scheduled, its installments on normal bills are held back. That every plan
goes through that step is only tested. Of the step itself, it's proved that:

- It changes no bill's fees or unpaid remainder, nor the day on which it's settled.
- After each installment that's left, and that doesn't settle a normal bill, any one later invoice
  can be missed as it can after a purchase. A move to Friday comes later, and may undo that.

With `weekdays`, a plan's bills are scheduled as usual, and then its payments are moved to Fridays.
That every plan is made that way is only tested. Of the move itself, it's proved that:

- It changes no bill's fees or unpaid remainder in that plan, and no bill is settled any later. A
  fallback may still be worse than without `weekdays`, if the calendar has already paid on Friday.
- Only a payment on its bill's weekend due date moves, whole and to the Friday before. Without
  `weekdays`, nothing moves.
- Such a payment stays only if that Friday is before the plan begins, or if moving it alone would
  break the floor or put it ahead of an earlier repeat or installment.

For a line that repeats, the repeats that are kept are just those that `times`, `paid through` and
`until` allow, and each date is the right number of weeks or months from the written one. Putting
them in the budget, once each and with the line's terms, is only tested.

The planner never stops because one of its own payments is refused, or because a fallback or an
early plan can't repeat the calendar's earlier payments.

## What's checked at run time

The program checks every plan, even if its search was cut short. The money that it leaves idle
couldn't have paid an unpaid essential bill, or any part of one with `split`, and nor could what it
spends on other bills. Nor could what it spends on essential bills that aren't near have paid a near
one. That check leaves the remaining essential payments as they are, and doesn't count what was paid
before a fallback or an early plan begins. A repeat counts only from the day that the earlier ones
are settled. If the check failed, the program would stop without printing a plan.

## What's only tested

Tests check the following, and no proof does:

- That searches finish on small budgets, and that normal bills get paid at all. The proofs would
  allow a program that always said that it was cut short.
- That bills are paid as soon as they can be, unless the money is held back from an installment,
  but apart from `weekdays` not before they're due. That none is late if all can be on time, and
  that the lateness is the cheapest. The cost is compared with trying every day for every bill, on
  small generated budgets.
- That a normal bill never makes an essential one late, even if a search is cut short, and that
  listing one changes neither the total fees nor the unpaid amount on essential bills.
- That an installment takes all that's safe, as soon as it's safe. The proof would allow holding
  everything back.
- That a fallback does pay the essential bills on time after a purchase. The proof only shows that
  the money is there. That each purchase is made on the first day that it can be, and the reason
  that's given if it's skipped.
- Which essential bill gets the money that's left over, and when. Which bills move to a Friday
  whose money won't cover them all.
- Which payments depend on a client, which early payments save fees or lateness or pay for a
  purchase, the day that each is asked for, and which invoice to chase.
- That the program doesn't stop or hang in another way, as by an overflow, an index that's out of
  range, or a search in which none of a bill's choices fits.
- Reading the budget, with the `paid through` dates that `weekdays` refuses, and printing the
  report, with its warnings. test/large.py follows the printed calendar, fallbacks and early plans
  for up to 1,000 bills, and checks the floor, the sums, the purchases and installments, the
  repeats' dates and order, the moves to Friday, the weekend warnings, and that essential bills come
  first.

## Working on the program

`stet test --scripts` runs the tests, and `stet prove` checks the proofs. NOTES.md has the rules
that must always hold, and the smaller ones that this page leaves out.

Start reading at `advise` in src/advice.stet, where the claims begin. It asks src/planner.stet for
the calendar, and `complete` there lists the steps that every plan goes through, each in its own
module. The longer arguments for the claims are in src/proofs/, and the slow model that the tests
compare with is in src/model.tests.
