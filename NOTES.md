# Notes

## Open questions
- **What is a fallback for, if the calendar already survives every client's latest date?** Here it
  covers a client who misses even that date. A client who pays sooner gets a plan too.
- **Is a bill late during its grace period?** Here it isn't. The due date is still preferred.
- **Does importance outrank a fee?** Here it does: an essential bill is never made late to save a fee
  on a normal one, however large.
- **What if cash starts below the floor?** No plan can undo that, so nothing is paid until there is
  money above the floor.

## Rules that must always hold
1. No payment takes my cash below my floor, even if every client pays on the latest date I gave.
2. Each bill's installments and unpaid remainder add up to its amount and fees, to the cent.
3. An optional purchase never makes an essential bill late.
4. A bill is paid in parts only if I said that it can be.
5. No bill is late if all can be on time, and otherwise I get the cheapest lateness, essential bills
   first. If the program isn't sure that it found the cheapest, it says so.
6. A fallback never asks me to undo a payment, or to spend money from the client who hasn't paid.

## Other rules
- Money that arrives on a day can be spent that day. Weekends and holidays are ordinary days.
- Cash and the floor may be negative, for an overdraft.
- A bill isn't paid before its due date. If it can't be paid then, it's paid on the first payday
  that can spare the money.
- Fees come out of cash like the bill itself. They don't shrink when part of a bill is paid.
- An overdue bill is listed with its original amount and due date, and the program adds its fees.
- A bill that's never paid is charged fees to the day after the last invoice or grace period, not
  counting purchases.
- A bill that can be split is split only if it can't be paid whole on its due date. Its early
  installments take only what no other bill needs, even if it's essential and is never paid off.
- No purchase is made while any bill, essential or normal, is late or is going to be. If a client
  paid early, that cash could have saved the bill. Purchases are tried in the order listed.
- An optional purchase can't have `fee`, `daily` or `split`.
- An invoice is paid whole. Without `early`, it comes on its `late` date. An early date that has
  passed means today, and a late date that has passed is refused.
- A fallback begins on the missed date. A payment depends on an invoice if its fallback has paid less
  of that bill by that payment's day.
- Each fallback and early plan changes one thing, and assumes that other invoices come on their
  latest dates.
- The invoice to chase is the one whose early payment cuts lateness most. If none does, it's the one
  whose fallback leaves the most unpaid, essential bills first. Failing that, it's one that would pay
  for a purchase.
- Client names match whatever their case. Bills may share a name, so a monthly one is listed once
  for each month.
- An amount has at most two decimals, and commas only between thousands. A budget whose amounts and
  possible fees add up to more than 10^15 is refused, so that no sum can overflow.
