# Notes

## Open questions
- **What is a fallback for, if the calendar already survives every client's latest date?** Here it
  covers a client who misses even that date. A client who pays sooner gets a plan too.
- **Is a bill late during its grace period?** Here it isn't. The due date is still preferred.
- **Does importance outrank a fee?** Here it does: an essential bill is never made late to save a fee
  on a normal one, however large.
- **What if cash starts below the floor?** No plan can undo that, so nothing is paid until there is
  money above the floor.

## Rules that must always hold
1. No payment takes my cash below my floor, even if every client pays on the latest date I gave.
2. Each bill's installments and unpaid remainder add up to its amount and fees, to the cent.
3. An optional purchase never makes an essential bill late.
4. A bill is paid in parts only if I said that it can be.
5. No bill is late if all can be on time, and otherwise I get the cheapest lateness, essential bills
   first. If the program isn't sure that it found the cheapest, it says so.
6. A fallback never asks me to undo a payment, or to spend money from the client who hasn't paid.
