import ./advice { advise }
import ./budget { Budget }
import ./model { model_purchases }
import ./planner
import ./samples { all_plans, planned, risky_budget, seeds, small_budget, with_repeats }

const acme = "invoice Acme: 1000 early @2 late @20"

test "a purchase waits for money that no bill needs, and is skipped if that comes too late" {
  rent = "bill Rent: 400 due @10 essential"
  expect planned(["cash 500", acme, "bill Desk: 100 due @3 optional", rent])
    == "Desk 100.00 @3, Rent 400.00 @10"
  expect planned(["cash 500", acme, "bill Desk: 100.01 due @3 grace 17 optional", rent])
    == "Rent 400.00 @10, Desk 100.01 @20"
  expect planned(["cash 500", acme, "bill Desk: 100.01 due @3 grace 16 optional", rent])
    == "Rent 400.00 @10"
}

// The rent is late either way if Acme is. But if Acme is early, the desk would be what made it
// late.
test "idle cash isn't spent while a bill is waiting for a client" {
  rent = "bill Rent: 1400 due @10 essential"
  beta = "invoice Beta: 500 late @20"
  expect planned(["cash 500", acme, beta, "bill Desk: 300 due @1 grace 25 optional", rent])
    == "Desk 300.00 @20, Rent 1400.00 @20"
}

test "a purchase waits for a client whom an essential bill needs, however far off that bill is" {
  desk = "bill Desk: 100 due @3 grace 25 optional"
  tax = "bill Tax: 400 due 1970-12-01"
  expect planned(["cash 500", acme, desk, "{tax} essential"]) == "Desk 100.00 @3, Tax 400.00 @334"
  expect planned(["cash 499.99", acme, desk, "{tax} essential"])
    == "Desk 100.00 @20, Tax 400.00 @334"
  expect planned(["cash 499.99", acme, desk, tax]) == "Desk 100.00 @3, Tax 400.00 @334"
}

test "purchases are made in the order listed" {
  expect planned(["cash 100", "bill Desk: 80 due @9 optional", "bill Lamp: 30 due @1 optional"])
    == "Desk 80.00 @9"
}

test "listing purchases changes no other bill's payments" (seed: u64) {
  budget = Budget { ..small_budget(seed), weekdays: each(false, true) }
  without = Budget {
    ..budget,
    bills: budget.bills.filter(bill => bill.importance is not :optional),
  }

  expect bill_payments(budget) == bill_payments(without)
}

fn bill_payments(budget: Budget) -> List<Text> {
  planner.schedule(budget).plan.funds.payments
    .filter(payment => budget.bills[payment.bill].importance is not :optional)
    .map(payment => "{budget.bills[payment.bill].name} {payment.amount} {payment.day}")
}

test "every plan makes each purchase on the first day that meets all the conditions" (
  first_seed: u64,
) {
  (has_repeats, weekdays) = (each(false, true), each(false, true))
  for seed in seeds(first_seed, 30) {
    budget = Budget { ..risky_budget(seed), weekdays }
    advice = advise(if has_repeats { with_repeats(seed, budget) } else { budget })
    for (schedule, start) in all_plans(advice) {
      (payments, stopped) = model_purchases(schedule.plan, start)
      expect Set.of(schedule.plan.funds.payments) == Set.of(payments)
      expect schedule.depend_on_clients == stopped
    }
  }
}
