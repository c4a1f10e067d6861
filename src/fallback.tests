import ./model { keeps_the_floor, model_settled_on }
import ./samples { budget_of, payments_of, risky_budget, seeds, small_budget, with_repeats }

fn fallbacks_for(lines: [Str]) -> Text {
  fallbacks(planner.schedule(budget_of(lines)).plan)
    .map(fallback => "{fallback.invoice.name}: {payments_of(fallback.schedule.plan)}")
    .join("; ")
}

test "an invoice that no payment needs has no fallback" {
  expect fallbacks_for(["cash 100", "invoice A: 50 late @3", "bill Rent: 100 due @5"]) == ""
}

test "a fallback holds a normal bill back to protect an essential one" {
  lines: List<Str> = [
    "cash 100",
    "invoice A: 100 late @3",
    "invoice B: 100 late @9",
    "bill Card: 100 due @4 fee 0",
    "bill Rent: 100 due @6 essential",
  ]
  expect fallbacks_for(lines) == "A: Rent 100.00 @6, Card 100.00 @9"

  [fallback] = fallbacks(planner.schedule(budget_of(lines)).plan) else panic("there is one")
  expect fallback.delayed == [Payment { bill: 0, day: 4, amount: 100 }]
}

test "a client who misses one invoice isn't trusted for the next" {
  expect fallbacks_for([
    "cash 0",
    "invoice A (logo): 100 late @3",
    "invoice a (site): 100 late @6",
    "invoice B: 100 late @9",
    "bill Rent: 100 due @4",
  ]) == "A (logo): Rent 100.00 @9"
}

test "a purchase that was made stays, and one that wasn't gives way" {
  expect fallbacks_for([
    "cash 110",
    "invoice A: 50 late @5",
    "bill Lamp: 10 due @2 optional",
    "bill Desk: 50 due @6 optional",
    "bill Rent: 100 due @8 essential",
  ]) == "A: Lamp 10.00 @2, Rent 100.00 @8"
}

test "a fallback's own purchase waits for a client that it counts on" {
  expect fallbacks_for([
    "cash 100",
    "invoice A: 200 late @2",
    "invoice B: 100 late @9",
    "bill Desk: 100 due @3 grace 10 optional",
    "bill Rent: 100 due @10 essential",
    "bill Chair: 100 due @12 optional",
  ]) == "A: Desk 100.00 @9, Rent 100.00 @10"
}

test "following the calendar and its fallback keeps the floor when a client stops paying" (
  seed: u64,
) {
  budget = Budget { ..small_budget(seed), weekdays: each(false, true) }
  calendar = planner.schedule(budget).plan
  for missed in budget.invoices {
    fallback = fallbacks(calendar).first_where(fallback => fallback.invoice == missed)
    followed = if fallback is some(found) { found.schedule.plan } else { calendar }
    payments = calendar.funds.payments.filter(payment => payment.day < missed.late)
      + followed.funds.payments.filter(payment => payment.day >= missed.late)
    invoices = budget.invoices.filter(invoice => {
      invoice.late < missed.late or invoice.name.cut('(').0 != missed.name.cut('(').0
    })

    expect keeps_the_floor(Budget { ..budget, invoices }, payments)
    if fallback is some(found) { expect not found.delayed.is_empty() }
  }
}

test "after any purchase, a fallback has no essential bill that's late" (first_seed: u64) {
  (has_repeats, weekdays) = (each(false, true), each(false, true))
  for offset, seed in seeds(first_seed, 30) {
    var budget = Budget { ..risky_budget(seed), weekdays }
    if has_repeats { budget = with_repeats(seed, budget) }
    calendar = planner.schedule(budget, max_steps: [0, planner.max_search_steps][offset % 2]).plan
    for fallback in fallbacks(calendar) {
      payments = fallback.schedule.plan.funds.payments
      purchases = payments.filter(payment => budget.bills[payment.bill].importance is :optional)
      first_purchase = purchases.map(payment => payment.day).min() else continue
      for at, bill in budget.bills {
        if bill.importance is not :essential { continue }
        expect model_settled_on(budget, payments, at) is some(day)
          and day <= max(bill.grace_end, first_purchase)
      }
    }
  }
}
