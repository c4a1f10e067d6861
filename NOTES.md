# Notes

## Open questions
- **Should an installment wait even if that wouldn't save the essential bills?** Here it does, as a
  purchase would. It's judged with all of its plan's other bill payments made, so a later payment
  that settles a normal bill, even its own, can make it unsafe.
- **May another bill have the money that an installment holds back?** Here it's kept for that bill,
  so no other is paid sooner with it, apart from a move to Friday. A small `split` bill may then
  wait until later in its grace while there's cash for it.

## Rules that must always hold
1. No payment takes my cash below my floor, even if every client pays on the latest date I gave.
2. Each bill's installments and unpaid remainder add up to its amount and fees, to the cent.
3. An optional purchase never makes an essential bill late, in the calendar or in a fallback.
4. A bill is paid in parts only if I said that it can be.
5. No bill is late if all can be on time. Otherwise no plan leaves more unpaid than it has to, first
   on near essential bills and then on all essential bills. After that I get the cheapest lateness,
   essential bills first. If the program isn't sure that it found the best plan, it says so.
6. A fallback never asks me to undo a payment, or to spend money from the client who hasn't paid.
7. Even if its search was cut short, a plan never spends on normal bills money that would have
   reduced what it leaves unpaid on essential ones, in rule 5's order, even by paying other
   essential bills or paying them on other days. Payments made before a fallback or an early plan
   begins don't count.
8. After a cut-short calendar, every early plan needs its money early: its payments would break the
   floor with that invoice on its latest date.
9. Even if its search was cut short, no plan leaves a near essential bill short when what it spends
   on normal bills, or bills that aren't near, could have paid it. The other near essential payments
   are taken as they are, and payments made before a fallback or an early plan begins don't count.
10. No plan pays anything on a bill's repeat while an earlier one of that line is open: not in the
    calendar, a fallback or an early plan, even after a cut-short search. The same day will do.
    Rules 5, 7 and 9 compare only plans that keep this rule.
11. Every repeat that isn't left out is in the plan exactly once, on its right date.
12. `weekdays` never adds a fee to the calendar, or makes a bill in it late or unpaid. It may cost a
    purchase.
13. Listing a normal bill never changes the best calendar's total fees or unpaid amount on essential
    bills.
14. With `weekdays`, I'm never told to pay a bill at a weekend without a warning.

## Other rules
- Money that arrives on a day can be spent that day. Holidays are ordinary days, and so are weekends
  without `weekdays`.
- A payment moves to Friday whole or not at all, even on a `split` bill. If Friday's money won't
  cover them all, essential bills are tried first, then those due first, and then as listed.
- `weekdays` may make a fallback worse: a bill that's paid on Friday can't give way when a client
  misses that Saturday or Sunday.
- Cash and the floor may be negative, for an overdraft. If cash starts below the floor, nothing is
  paid until there is money above it.
- Importance outranks a fee: an essential bill is never made late to save a fee on a normal one,
  however large, and even if a search is cut short.
- Being near only ranks what's left unpaid, and not how late a bill is paid.
- A bill isn't paid before its due date, except by `weekdays`. If it can't be paid then, it's paid
  on the first payday that can spare the money, even at a weekend.
- Fees come out of cash like the bill itself. They don't shrink when part of a bill is paid.
- An overdue bill is listed with its original amount and due date, and the program adds its fees.
- A normal bill that's never paid off is charged fees to the day after the last invoice or grace
  period, not counting purchases. Every unpaid bill's days late are counted to that day.
- A bill that can be split is split only if it can't be paid whole on its due date. Its early
  installments take only what no other bill needs, unless it's essential and is never paid off, as
  README.md describes.
- When bills could use the same early cash without changing what the plan costs, those that can't be
  split have it first. Then split bills do, essential before normal and in order of their due dates,
  whether or not they're ever paid off.
- Normal bills share what's safe for installments in that order too.
- No purchase is made while any bill, essential or normal, is late or is going to be. If a client
  paid early, that cash could have saved the bill. Purchases are tried in the order listed.
- A purchase waits for a client even if skipping it wouldn't save the essential bills.
- A purchase shows `skipped: essential bills depend on a client` if nothing else stopped it when its
  turn came, even if purchases that are listed after it then took the money.
- An optional purchase can't have `fee`, `daily` or `split`.
- An invoice is paid whole. Without `early`, it comes on its `late` date. An early date that has
  passed means today, and a late date that has passed is refused.
- A fallback begins on the missed date. A payment depends on an invoice if its fallback has paid
  less of that bill by that payment's day.
- An invoice gets no fallback just to put off a purchase. If the calendar keeps the floor without
  that client, it stands, though a later purchase may then leave an essential bill depending on a
  second client.
- Each fallback and early plan changes one thing, and assumes that other invoices come on their
  latest dates.
- Of two plans with the same lateness, the better one makes the first purchase in the list on which
  they differ, even if it then makes fewer.
- An early plan asks for the money by the last day that gains as much, unless `weekdays` makes that
  a Friday. It may ask sooner if a search is cut short, or if a day in between would lose a
  purchase.
- Rule 8 also hides an early plan that only makes a purchase safe. Its invoice is then named among
  those for which no better plan was found.
- The invoice to chase is the one whose early payment gives the best plan, in README.md's order. If
  none improves on the calendar, it's the one whose fallback leaves the most unpaid: on near
  essential bills, then on all essential bills, and then on normal ones. Failing that, it's one that
  would pay for a purchase.
- The gains from chasing give the unpaid amount that's due within 30 days first, if it changes and
  the budget has an essential bill that isn't near.
- Client names match whatever their case. Bills may share a name, and separate lines are unrelated
  even if they do.
- Invoices may share a name too. Where an invoice's name could also mean another, as Acme could mean
  Acme (logo), the report adds its amount and latest date.
- After a number, `week` and `weeks` mean the same, as do `month` and `months`.
- The limits on repeats are for all lines together. Lines that don't repeat don't count.
- `until` may be given with no `every`, and then changes nothing. Left out, it's never after
  9999-12-31.
- An amount has at most two decimals, and commas only between thousands. A budget whose amounts and
  possible fees add up to more than 10^15 is refused, so that no sum can overflow.
