# Notes

## Rules that must always hold
1. No payment takes my cash below my floor, even if every client pays on the latest date I gave.
2. Each bill's installments and unpaid remainder add up to its amount and fees, to the cent.
3. An optional purchase never makes an essential bill late, in the calendar or in a fallback.
4. A bill is paid in parts only if I said that it can be.
5. Essential bills come first, and near ones before the rest. This compares only plans that keep
   rule 8, and doesn't count payments made before a fallback or an early plan begins.
   - No bill is late if all can be on time. Otherwise no plan leaves more unpaid than it has to,
     first on near essential bills and then on all essential bills. After that I get the cheapest
     lateness, essential bills first. If the program isn't sure that it found the best plan, it
     says so.
   - Even if its search was cut short, a plan never spends on normal bills money that could have
     left less unpaid on essential ones in that order, however those were paid. Nor does it make an
     essential bill late to save a fee on a normal one.
   - Even then, no near essential bill is left short if what's spent on normal bills, or on bills
     that aren't near, could have paid it, with the other near essential payments as they are.
   - Listing a normal bill never changes the best calendar's total fees or unpaid amount on
     essential bills.
6. A fallback never asks me to undo a payment, or to spend money from the client who hasn't paid.
7. After a cut-short calendar, every early plan needs its money early: its payments would break the
   floor with that invoice on its latest date.
8. No plan pays anything on a bill's repeat while an earlier one of that line is open, even after a
   cut-short search. The same day will do.
9. Every repeat that isn't left out is in the plan exactly once, on its right date.
10. `weekdays` never adds a fee to the calendar, or makes a bill in it late or unpaid. It may cost a
    purchase.
11. With `weekdays`, I'm never told to pay a bill at a weekend without a warning.

## Other rules

### The budget
- Cash and the floor may be negative, for an overdraft. If cash starts below the floor, nothing is
  paid until there is money above it.
- An amount has at most two decimals, and commas only between thousands. A budget whose amounts and
  possible fees add up to more than 10^15 is refused, so that no sum can overflow.
- An invoice is paid whole, and its money can be spent that day. Without `early`, it comes on its
  `late` date. An early date that has passed means today, and a late date that has passed is
  refused.
- An overdue bill is listed with its original amount and due date, and the program adds its fees.
- An optional purchase can't have `fee`, `daily` or `split`.
- Client names match whatever their case. Bills may share a name, and so may invoices.
- After a number, `week` and `weeks` mean the same, as do `month` and `months`.
- The limits on repeats are for all lines together.
- `until` may be given with no `every`. Left out, it's never after 9999-12-31.

### Paying bills
- A bill that can't be paid on its due date is paid on the first payday that can spare the money.
- Fees come out of cash like the bill itself. They don't shrink when part of a bill is paid.
- A normal bill that's never paid off is charged fees to the day after the last invoice or grace
  period, not counting purchases. Every unpaid bill's days late are counted to that day.
- A bill that can be split is split only if it can't be paid whole on its due date. Its early
  installments take only what no other bill needs, unless it's essential and is never paid off.
- When bills could use the same early cash without changing what the plan costs, those that can't be
  split have it first. Then split bills do, essential before normal and in order of their due dates,
  whether or not they're ever paid off. Normal bills share what's safe for installments in that
  order too.
- If Friday's money won't cover all of a weekend's payments, essential bills are tried first, then
  those due first, and then as listed.

### Waiting for a client
- A purchase or an installment waits for a client even if that wouldn't save the essential bills.
  It's judged with all of its plan's other bill payments made, so a later payment that settles a
  normal bill, even the installment's own, can make it unsafe.
- The money that an installment holds back is kept for that bill. No other is paid sooner with it,
  apart from a move to Friday, so a small `split` bill may wait until later in its grace while
  there's cash for it.
- An invoice gets no fallback just to put off a purchase. If the calendar keeps the floor without
  that client, it stands.

### Early plans and the invoice to chase
- Of two plans with the same lateness, the better one makes the first purchase in the list on which
  they differ, even if it then makes fewer.
- An early plan asks for the money by the last day that gains as much, unless `weekdays` makes that
  a Friday. It may ask sooner if a search is cut short, or if a day in between would lose a
  purchase.
- Rule 7 also hides an early plan that only makes a purchase safe.
- The invoice to chase is the one whose early payment gives the best plan, in README.md's order. If
  none improves on the calendar, it's the one whose fallback leaves the most unpaid: on near
  essential bills, then on all essential bills, and then on normal ones. Failing that, it's one that
  would pay for a purchase.

### The report
- A payment depends on an invoice if its fallback has paid less of that bill by that payment's day.
- A purchase shows `skipped: essential bills depend on a client` if nothing else stopped it when it
  was tried, even if purchases that are listed after it then took the money.
- The gains from chasing give the unpaid amount that's due within 30 days first, if it changes and
  the budget has an essential bill that isn't near.
- Where an invoice's name could also mean another, as Acme could mean Acme (logo), the report adds
  its amount and latest date.
