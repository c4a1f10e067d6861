// Day 8 is a Friday, 9 a Saturday and 10 a Sunday. So are days 1, 2 and 3.
import ./advice
import ./budget_file
import ./model { model_on_fridays, model_settled_on }
import ./money { Money }
import ./planner
import ./samples {
  Kind, budget_of, payments_of, planned, revised_invoices, risky_budget, small_budget,
}

fn with_weekdays(lines: [Str]) -> Text { planned(["weekdays"] + lines) }

test "only a Saturday or a Sunday has a Friday before it" {
  week = each(-700, 0, 700)
  expect [4, 5, 6, 7, 8, 9, 10].map(day => friday_before(week + day))
    == [none, none, none, none, none, week + 8, week + 8]
}

test "a bill that's due at a weekend is paid on the Friday, whatever its grace" {
  (due, paid) = each((8, 8), (9, 8), (10, 8), (11, 11))
  expect with_weekdays(["cash 100", "bill Rent: 100 due @{due} grace {each(0, 5)}"])
    == "Rent 100.00 @{paid}"
}

test "the Friday may be today, but no sooner" {
  (today, due, paid) = each(
    ("1970-01-09", "1970-01-11", "@8"),
    ("1970-01-10", "1970-01-11", "@10"),
    ("0000-01-01", "0000-01-01", "@-719528"),
  )
  budget = budget_file.parse("today {today}\ncash 9\nweekdays\nbill Rent: 9 due {due}")
  expect payments_of(planner.schedule(budget).plan) == "Rent 9.00 {paid}"
}

test "a purchase stays at a weekend, and so does a payment that's after its due date" {
  expect with_weekdays(["cash 100", "bill Desk: 100 due @9 optional"]) == "Desk 100.00 @9"
  expect with_weekdays(["cash 0", "invoice A: 100 late @10", "bill Rent: 100 due @9 grace 1"])
    == "Rent 100.00 @10"
}

test "a payment stays on its due date if Friday's money would be a cent short" {
  rent = "bill Rent: 100 due @10 fee 5 {each("split", "")}"
  expect with_weekdays(["cash 99.99", "invoice A: 9 late @8", rent]) == "Rent 100.00 @8"
  expect with_weekdays(["cash 99.99", "invoice A: 9 late @{each(9, 10)}", rent])
    == "Rent 100.00 @10"
}

test "a move doesn't take the money for another payment, on Saturday or before" {
  lines: List<Str> = ["cash 0", "invoice A: 100 late @7", "invoice B: 100 late @10"]
  rent = "bill Rent: 100 due @10 essential"
  expect with_weekdays(lines + [rent, "bill Card: 100 due @5 grace 9"])
    == "Card 100.00 @7, Rent 100.00 @10"
  expect with_weekdays(lines + [rent, "invoice C: 1 late @9", "bill Card: 101 due @5"])
    == "Card 101.00 @9, Rent 100.00 @10"
}

test "Friday's money goes to essential bills, then to those due first, and then as listed" {
  (other, expected) = each(
    ("due @10 essential split", "B 60.00 @8, C 40.00 @8, A 60.00 @10"),
    ("due @9", "B 60.00 @8, C 40.00 @8, A 60.00 @10"),
    ("due @10 fee 50", "A 60.00 @8, C 40.00 @8, B 60.00 @10"),
  )
  expect with_weekdays([
    "cash 100",
    "invoice Acme: 60 late @9",
    "bill A: 60 due @10",
    "bill B: 60 {other}",
    "bill C: 40 due @10",
  ]) == expected
}

// There's money for the second repeat on Friday, but the first waits for Saturday's invoice.
test "a repeat isn't moved ahead of an older one" {
  expect with_weekdays([
    "cash 100",
    "invoice A: 110 late @9",
    "bill Rent: 100 due 1969-12-28 fee 10 every 2 weeks times 2",
  ]) == "Rent 110.00 @9, Rent 100.00 @10"
}

test "a bill has Friday's money before a purchase does" {
  expect with_weekdays([
    "cash 500",
    "invoice A: 500 late @9",
    "bill Chair: 450 due @7 grace 5 optional",
    "bill Card: 500 due @10",
  ]) == "Card 500.00 @8, Chair 450.00 @9"
}

// Once the card is paid, it can't give way to the rent if A is missed on Saturday.
test "a purchase waits if a moved payment leaves an essential bill depending on a client" {
  expect with_weekdays([
    "cash 250",
    "invoice A: 100 late @9",
    "bill Lamp: 100 due @7 grace 5 optional",
    "bill Card: 100 due @10",
    "bill Rent: 100 due @12 essential",
  ]) == "Card 100.00 @8, Lamp 100.00 @9, Rent 100.00 @12"
}

// In the calendar, the loan leaves no money for the card until Sunday.
test "a fallback moves a payment only if it has begun by the Friday, and undoes none" {
  (missed, expected) =
    each((8, "Card 30.00 @8, Phone 10.00 @8"), (9, "Phone 10.00 @8, Card 30.00 @10"))
  budget = budget_of([
    "weekdays",
    "cash 40",
    "invoice A: 90 late @{missed}",
    "invoice B: 30 late @10",
    "bill Loan: 120 due @9",
    "bill Card: 30 due @10",
    "bill Phone: 10 due @9",
  ])
  expect payments_of(advice.advise(budget).fallbacks[0].schedule.plan) == expected
}

test "an early plan moves a payment only if its money can come by the Friday" {
  (early, due, expected) = each(
    (2, 8, "Card 10.00 @8, Rent 10.00 @8"),
    (8, 9, "Card 10.00 @8, Rent 10.00 @8"),
    (9, 9, "Card 10.00 @9, Rent 10.00 @10"),
  )
  budget = budget_of([
    "weekdays",
    "cash 0",
    "invoice A: 90 early @{early} late @20",
    "bill Card: 10 due @{due} fee 5",
    "bill Rent: 10 due @10 fee 5",
  ])
  expect payments_of(advice.advise(budget).early.plans[0].schedule.plan) == expected
}

// With A's money on Friday, the card would be paid then, and leave nothing for the lamp on
// Saturday.
test "an early plan still asks by the weekend if the Friday would gain less" {
  budget = budget_of([
    "weekdays",
    "cash 0",
    "invoice A: 50 early @2 late @20",
    "invoice B: 50 late @10",
    "bill Card: 50 due @10",
    "bill Lamp: 50 due @9 optional",
  ])
  [early] = advice.advise(budget).early.plans else panic("there is one")
  expect early.begins_on == 9
    and payments_of(early.schedule.plan) == "Lamp 50.00 @9, Card 50.00 @10"
}

fn sample_budgets(seed: u64) -> List<Budget> {
  [small_budget(seed), risky_budget(seed)]
    + Kind.all.flat_map(kind => [kind.budget(seed, 4), kind.budget(seed, 9)])
}

fn bill_payments(plan: Plan) -> List<Payment> {
  plan.funds.payments.filter(payment => plan.budget.bills[payment.bill].importance is not :optional)
}

fn expect_moved(plan: Plan, without: Plan, start: Int) {
  // The purchases that were made before a revision have had their money.
  before = without.funds.payments.filter(payment => {
    payment.day < start or without.budget.bills[payment.bill].importance is not :optional
  })

  expect bill_payments(plan) == model_on_fridays(plan.budget, before, start)
    .filter(payment => plan.budget.bills[payment.bill].importance is not :optional)
}

// The same payments, in a budget without `weekdays`.
fn without_weekdays(plan: Plan) -> Plan {
  var plain = Plan(Budget { ..plan.budget, weekdays: false }, plan.horizon)
  for payment in plan.funds.payments { expect plain.try_pay(payment) }
  plain
}

test "every plan moves just the payments that the model does, even if it's cut short" (seed: u64) {
  max_steps = each(0, 5000)
  for offset, plain in sample_budgets(seed) {
    calendar = planner.schedule(Budget { ..plain, weekdays: true }, max_steps).plan
    expect_moved(calendar, planner.schedule(plain, max_steps).plan, 0)

    day = min(offset % 4, calendar.horizon.last_payday)
    for invoices in revised_invoices(plain, day) {
      revision = planner.revise(calendar, day, invoices, max_steps).plan
      without = planner.revise(without_weekdays(calendar), day, invoices, max_steps).plan
      expect_moved(revision, without, day)
    }
  }
}

// What's paid on the bill, and the day of its last installment if that's after it's due.
fn standing(plan: Plan, bill: Int) -> (Money, Int?) {
  payments = plan.funds.payments
  paid = payments.filter(payment => payment.bill == bill).sum(payment => payment.amount)
  settled_on = model_settled_on(plan.budget, payments, bill)
  (paid, settled_on.map(day => max(day, plan.budget.bills[bill].due)))
}

test "`weekdays` adds no fee to the calendar, and makes no bill late or unpaid" (seed: u64) {
  max_steps = each(0, 5000)
  for plain in sample_budgets(seed) {
    calendar = planner.schedule(Budget { ..plain, weekdays: true }, max_steps).plan
    without = planner.schedule(plain, max_steps).plan
    for at, bill in plain.bills {
      if bill.importance is :optional { continue }
      expect standing(calendar, at) == standing(without, at)
      expect calendar.accounts[at].fees == without.accounts[at].fees
    }
  }
}
