# Notes

## Open questions
- **Should a near bill also come first in how late it's paid?** Here it only comes first in what's
  left unpaid. With 1,460 and an invoice for 1,500 next January, tomorrow's rent of 1,450 waits ten
  months for that invoice, if that saves a fee of 10 on December's insurance of 1,455.
- **Should a purchase wait even if skipping it wouldn't save the essential bills?** Here it does. If
  one client's invoices pay each month's rent, nothing is bought until the last that the rent needs
  has come, not even a lamp for 5.
- **Should rule 8 hide an early plan that only makes a purchase safe?** Here it does. Such a plan
  may keep the floor whenever the client pays. After a cut-short calendar, its invoice is then named
  among those for which no better plan was found.
- **Should a missed invoice get a fallback just to put off a purchase?** Here it doesn't. If the
  calendar keeps the floor without that client, it stands, though a purchase that it makes afterward
  may then leave an essential bill depending on a second client.

## Rules that must always hold
1. No payment takes my cash below my floor, even if every client pays on the latest date I gave.
2. Each bill's installments and unpaid remainder add up to its amount and fees, to the cent.
3. An optional purchase never makes an essential bill late, in the calendar or in a fallback.
4. A bill is paid in parts only if I said that it can be.
5. No bill is late if all can be on time. Otherwise no plan leaves more unpaid than it has to, first
   on near essential bills and then on all essential bills. After that I get the cheapest lateness,
   essential bills first. If the program isn't sure that it found the best plan, it says so.
6. A fallback never asks me to undo a payment, or to spend money from the client who hasn't paid.
7. Even if its search was cut short, a plan never spends on normal bills money that would have
   reduced what it leaves unpaid on essential ones, in rule 5's order, even by paying other
   essential bills or paying them on other days. Payments made before a fallback or an early plan
   begins don't count.
8. After a cut-short calendar, every early plan needs its money early: its payments would break the
   floor with that invoice on its latest date.
9. Even if its search was cut short, no plan leaves a near essential bill short when what it spends
   on normal bills, or bills that aren't near, could have paid it. The other near essential payments
   are taken as they are, and payments made before a fallback or an early plan begins don't count.

## Other rules
- Money that arrives on a day can be spent that day. Weekends and holidays are ordinary days.
- Cash and the floor may be negative, for an overdraft. If cash starts below the floor, nothing is
  paid until there is money above it.
- Importance outranks a fee: an essential bill is never made late to save a fee on a normal one,
  however large, and even if a search is cut short.
- A bill isn't paid before its due date. If it can't be paid then, it's paid on the first payday
  that can spare the money.
- Fees come out of cash like the bill itself. They don't shrink when part of a bill is paid.
- An overdue bill is listed with its original amount and due date, and the program adds its fees.
- A bill that's never paid is charged fees to the day after the last invoice or grace period, not
  counting purchases.
- A bill that can be split is split only if it can't be paid whole on its due date. Its early
  installments take only what no other bill needs, unless it's essential and is never paid off, as
  README.md describes.
- When bills could use the same early cash without changing what the plan costs, those that can't be
  split have it first. Then split bills do, essential before normal and in order of their due dates,
  whether or not they're ever paid off.
- No purchase is made while any bill, essential or normal, is late or is going to be. If a client
  paid early, that cash could have saved the bill. Purchases are tried in the order listed.
- A purchase shows `skipped: essential bills depend on a client` if nothing else stopped it when its
  turn came, even if purchases that are listed after it then took the money.
- An optional purchase can't have `fee`, `daily` or `split`.
- An invoice is paid whole. Without `early`, it comes on its `late` date. An early date that has
  passed means today, and a late date that has passed is refused.
- A fallback begins on the missed date. A payment depends on an invoice if its fallback has paid
  less of that bill by that payment's day.
- Each fallback and early plan changes one thing, and assumes that other invoices come on their
  latest dates.
- Of two plans with the same lateness, the better one makes the first purchase in the list on which
  they differ, even if it then makes fewer.
- An early plan asks for the money by the last day that gains as much. If a search is cut short, it
  may ask sooner than that.
- The invoice to chase is the one whose early payment gives the best plan, in README.md's order. If
  none improves on the calendar, it's the one whose fallback leaves the most unpaid: on near
  essential bills, then on all essential bills, and then on normal ones. Failing that, it's one that
  would pay for a purchase.
- The gains from chasing give the unpaid amount that's due within 30 days first, if it changes and
  the budget has an essential bill that isn't near.
- Client names match whatever their case. Bills may share a name, so a monthly one is listed once
  for each month.
- Invoices may share a name too. Where an invoice's name could also mean another, as Acme could mean
  Acme (logo), the report adds its amount and latest date.
- An amount has at most two decimals, and commas only between thousands. A budget whose amounts and
  possible fees add up to more than 10^15 is refused, so that no sum can overflow.
