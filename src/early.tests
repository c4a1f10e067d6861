import ./budget { Budget }
import ./model { keeps_the_floor, model_cost, model_least_cost }
import ./samples {
  Kind, budget_of, payments_of, risky_budget, seeds, shopping_budget, short_budget, small_budget,
  with_seeds,
}

fn early_plans_for(lines: [Str]) -> Text {
  early_plans(planner.schedule(budget_of(lines))).plans
    .map(early => "{early.invoice.name} by @{early.begins_on}: {payments_of(early.schedule.plan)}")
    .join("; ")
}

const acme = "invoice Acme: 100 early @2 late @20"

test "the money is asked for by the day that it's first needed" {
  expect early_plans_for(["cash 0", acme, "bill Rent: 90 due @10 fee 5"])
    == "Acme by @10: Rent 90.00 @10"
  expect early_plans_for(["cash 0", acme, "bill Rent: 90 due @0 fee 5"])
    == "Acme by @2: Rent 95.00 @2"
}

test "an early date that has passed means today" {
  expect early_plans_for([
    "cash 0",
    "invoice A: 9 early 1969-12-01 late @5",
    "bill B: 9 due 1969-12-20",
  ]) == "A by @0: B 9.00 @0"
}

test "there's no early plan if it wouldn't help" {
  expect early_plans_for(["cash 90", acme, "bill Rent: 90 due @10 fee 5"]) == ""
  expect early_plans_for(["cash 0", acme, "invoice B: 50 late @20", "bill Rent: 101 due @10"]) == ""
}

test "a purchase can be the only gain" {
  expect early_plans_for(["cash 0", acme, "bill Lamp: 90 due @10 optional"])
    == "Acme by @10: Lamp 90.00 @10"
}

test "switching plans keeps the floor if the client pays on the last day asked for" (
  first_seed: u64,
) {
  weekdays = each(false, true)
  for seed in seeds(first_seed, 10) {
    budget = Budget { ..small_budget(seed), weekdays }
    schedule = planner.schedule(budget)
    calendar = schedule.plan
    for early in early_plans(schedule).plans {
      payments = calendar.funds.payments.filter(payment => payment.day < early.begins_on)
        + early.schedule.plan.funds.payments.filter(payment => payment.day >= early.begins_on)
      invoices = budget.invoices.map(invoice => {
        Invoice {
          ..invoice,
          late: if invoice == early.invoice { early.begins_on } else { invoice.late },
        }
      })

      expect keeps_the_floor(Budget { ..budget, invoices }, payments)
      expect model_cost(budget, payments) <= model_cost(budget, calendar.funds.payments)
    }
  }
}

test "neither a purchase that can wait nor a grace period makes her chase sooner" {
  expect early_plans_for([
    "cash 0",
    acme,
    "bill Rent: 90 due @10 grace 3 fee 5",
    "bill Lamp: 5 due @3 grace 20 optional",
  ]) == "Acme by @13: Rent 90.00 @13, Lamp 5.00 @13"
}

// With Acme's money, the two small bills would save more than the large one, which is tried first.
test "an invoice is undecided if its search is cut short before it finds a gain" {
  calendar = planner.schedule(budget_of([
    "cash 6",
    "invoice Acme: 4 early @1 late @9",
    "invoice Beta: 50 late @9",
    "bill Large: 6 due @2 fee 4",
    "bill Small: 5 due @2 fee 3",
    "bill Small: 5 due @2 fee 3",
  ]))
  cut_short = early_plans(calendar, max_steps: 0)
  expect cut_short.plans.is_empty() and cut_short.undecided.map(invoice => invoice.name) == ["Acme"]

  finished = early_plans(calendar)
  expect finished.plans.map(early => early.invoice.name) == ["Acme"]
    and finished.undecided.is_empty()
}

test "however soon the search is cut short, an invoice that would help is mentioned" (
  first_seed: u64,
) {
  kind = each(Kind.all)
  for (seed, max_steps) in with_seeds(first_seed, [0, 0, 0, 0, 5, 20]) {
    budget = kind.budget(seed, 4)
    schedule = planner.schedule(budget)
    calendar = schedule.plan
    found = early_plans(schedule, max_steps)
    for at, invoice in budget.invoices {
      day = max(invoice.early, 0)
      var sooner = copy budget
      sooner.invoices[at] = Invoice { ..invoice, late: day }
      least = model_least_cost(sooner, calendar.payments_before(day), day, budget)
      if least < model_cost(budget, calendar.funds.payments) {
        expect found.plans.any(early => early.invoice == invoice) or found.undecided.has(invoice)
      }
    }
  }
}

test "an early payment helps if it buys the purchase that's listed first instead of a later one" {
  expect early_plans_for([
    "cash 500",
    "invoice Acme: 1,500 early @4 late @29",
    "bill Laptop: 1,900 due @5 optional",
    "bill Chair: 450 due @19 optional",
    "bill Lamp: 50 due @19 optional",
    "bill Desk: 300 due @19 optional",
  ]) == "Acme by @5: Laptop 1900.00 @5, Lamp 50.00 @19"
}

// With Acme's money from today, the desk would be bought at once, and leave nothing for the ticket.
test "an early payment may help on a later day, though it doesn't on its early date" {
  expect early_plans_for([
    "cash 60",
    "invoice Beta: 100 late @9",
    "invoice Acme: 40 early @0 late @19",
    "bill Desk: 100 due @0 grace 30 optional",
    "bill Ticket: 50 due @2 optional",
    "bill Lamp: 40 due @14 optional",
  ]) == "Acme by @14: Ticket 50.00 @2, Desk 100.00 @9, Lamp 40.00 @14"
}

// Whether the revision makes a purchase that the calendar skips, and loses none that's listed
// sooner.
fn gains_a_purchase(calendar: Plan, revision: Plan) -> Bool {
  for bill, terms in calendar.budget.bills {
    (was, is_now) = (pays_toward(calendar, bill), pays_toward(revision, bill))
    if terms.importance is :optional and was != is_now { return is_now }
  }

  false
}

fn pays_toward(plan: Plan, bill: Int) -> Bool {
  plan.funds.payments.any(payment => payment.bill == bill)
}

fn expect_plans_for_purchases(budget: Budget) {
  schedule = planner.schedule(budget)
  calendar = schedule.plan
  offered = early_plans(schedule).plans
  for at, invoice in budget.invoices {
    for day in max(invoice.early, 0)..invoice.late {
      sooner = plan_if_paid_on(calendar, at, day, planner.max_search_steps).schedule.plan
      if gains_a_purchase(calendar, sooner) {
        expect offered.any(early => early.invoice == invoice)
      }
    }
  }
}

test "an invoice has an early plan if it would gain a purchase, on any day that it could come" (
  first_seed: u64,
) {
  weekdays = each(false, true)
  for seed in seeds(first_seed, 200) {
    expect_plans_for_purchases(Budget { ..shopping_budget(seed), weekdays })
    expect_plans_for_purchases(Budget { ..risky_budget(seed), weekdays })
  }
}

test "after a calendar that was cut short, every early plan needs its money early" (
  first_seed: u64,
) {
  for offset, (seed, max_steps) in with_seeds(first_seed, [0, 0, 0, 0, 20, 100]) {
    budget = short_budget(seed, 5 + offset)
    calendar = planner.schedule(budget, max_steps)
    if calendar.is_cheapest { continue }

    for early in early_plans(calendar).plans {
      expect not keeps_the_floor(budget, early.schedule.plan.funds.payments)
    }
  }
}

// How long the invoice could wait, from the day that it's asked for, before it first gains less.
fn last_good_day(calendar: Plan, early: EarlyPlan) -> Day {
  var day = early.begins_on
  while gains_as_much(calendar, early, day + 1) { day += 1 }
  day
}

fn gains_as_much(calendar: Plan, early: EarlyPlan, day: Day) -> Bool {
  if day < max(early.invoice.early, 0) or day >= early.invoice.late { return false }
  at = calendar.budget.invoices.find(early.invoice) else panic("it's the calendar's")
  sooner = plan_if_paid_on(calendar, at, day, planner.max_search_steps)
  sooner.schedule.plan.rank() <= early.schedule.plan.rank()
}

// Day 1 is a Friday.
test "money is asked for on the last day that will do, but with `weekdays` by Friday if it can be" (
  first_seed: u64,
) {
  weekdays = each(false, true)
  for seed in seeds(first_seed, 20) {
    for plain in [risky_budget(seed), short_budget(seed, 4)] {
      schedule = planner.schedule(Budget { ..plain, weekdays })
      for early in early_plans(schedule).plans {
        last = last_good_day(schedule.plan, early)
        is_moved = weekdays and last is 2 | 3 and gains_as_much(schedule.plan, early, 1)
        expect early.begins_on == if is_moved { 1 } else { last }
      }
    }
  }
}
