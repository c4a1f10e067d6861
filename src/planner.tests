import ./budget { Amount, Bill }
import ./budget_file
import ./cost { Unpaid }
import ./funds { Payment }
import ./model {
  keeps_the_floor, model_cost, model_is_in_turn, model_is_oldest_first, model_least_cost,
  model_settled_on, model_shortchanges_essentials,
}
import ./money { Money }
import ./samples {
  Kind, budget_of, last_sample_day, payments_of, planned, revised_invoices, seeds, short_budget,
  small_budget, with_repeats, with_seeds, without_those_due,
}

const acme = "invoice Acme: 1000 early @2 late @20"

test "a bill is paid on its due date, down to the floor and no further" {
  rent = "bill Rent: 400 due @5"
  expect planned(["cash 500", "floor 100", acme, rent]) == "Rent 400.00 @5"
  expect planned(["cash 500", "floor 100.01", acme, rent]) == "Rent 400.00 @20"
}

test "a grace period is used only when it's needed, and has no fee" {
  expect planned(["cash 400", acme, "bill Rent: 400 due @15 grace 5 fee 50"]) == "Rent 400.00 @15"
  expect planned(["cash 0", acme, "bill Rent: 400 due @15 grace 5 fee 50"]) == "Rent 400.00 @20"
  expect planned(["cash 0", acme, "bill Rent: 400 due @15 grace 4 fee 50"]) == "Rent 450.00 @20"
}

test "the bill that's cheapest to put off is the late one" {
  card = "bill Card: 100 due @5 fee 20"
  expect planned(["cash 100", acme, card, "bill Loan: 100 due @10 daily 1.99"])
    == "Card 100.00 @5, Loan 119.90 @20"
  expect planned(["cash 100", acme, card, "bill Loan: 100 due @10 daily 2.01"])
    == "Loan 100.00 @10, Card 120.00 @20"
}

test "money is kept for an essential bill, whatever a normal one charges" {
  expect planned([
    "cash 100",
    acme,
    "bill Card: 100 due @5 fee 500",
    "bill Rent: 100 due @10 essential",
  ]) == "Rent 100.00 @10, Card 600.00 @20"
}

test "a bill that can be split gets what the others don't need" {
  beta = "invoice Beta: 50 late @12"
  tax = "bill Tax: 900 due @5 fee 10 split"
  expect planned(["cash 300.01", acme, beta, tax, "bill Phone: 100 due @8"])
    == "Tax 200.01 @5, Phone 100.00 @8, Tax 50.00 @12, Tax 659.99 @20"
}

test "what there's no money for is left unpaid" {
  budget = budget_of(["cash 300", "bill Tax: 900 due @5 fee 10 split", "bill Rent: 400 due @5"])
  plan = schedule(budget).plan
  expect payments_of(plan) == "Tax 300.00 @5"
  expect plan.accounts.map(account => "{account.unpaid}") == ["610.00", "400.00"]
}

test "an essential bill that's never paid off gets each payday's money as soon as it can be spared" {
  expect planned([
    "cash 300",
    "invoice Beta: 50 late @12",
    acme,
    "bill Card: 1 due @1 fee 500",
    "bill Tax: 5000 due @5 essential split",
    "bill Rent: 200 due @10 essential",
  ]) == "Tax 100.00 @5, Rent 200.00 @10, Tax 50.00 @12, Tax 1000.00 @20"
}

test "of those that are never paid off, the money goes to the one due first, and then listed first" {
  tax = "bill Tax: 900 due @5 grace 9 essential split"
  expect planned(["cash 100", "bill Rent: 900 due @6 fee 50 essential split", tax])
    == "Tax 100.00 @5"
  expect planned(["cash 100", tax, "bill Rent: 900 due @5 fee 50 essential split"])
    == "Tax 100.00 @5"
}

test "two smaller essential bills are paid instead of a large one, if that leaves less unpaid" {
  expect planned([
    "cash 100",
    "bill Rent: 90 due @1 fee 4 essential",
    "bill Power: 50 due @2 essential",
    "bill Water: 45 due @3 essential",
    "bill Card: 5 due @4",
  ]) == "Power 50.00 @2, Water 45.00 @3, Card 5.00 @4"
}

test "a fallback has the same near bills as the calendar" {
  budget = budget_of([
    "cash 100",
    acme,
    "bill Rent: 90 due @30 grace 20 essential",
    "bill Insurance: 100 due 1970-02-01 essential",
  ])
  expect payments_of(revise(schedule(budget).plan, 20, []).plan) == "Rent 90.00 @30"
}

// Either near bill leaves 70 unpaid, but installments on the tax would take what the rent doesn't.
test "a tie between near bills is decided by the later ones" {
  expect planned([
    "cash 80",
    "bill Rent: 70 due @1 essential",
    "bill Tax: 60 due @2 fee 20 essential split",
    "bill Insurance: 20 due 1970-06-01 essential",
  ]) == "Tax 60.00 @2, Insurance 20.00 @151"
}

test "an overdue bill is paid today, with its fees so far" {
  expect planned(["cash 500", "bill Card: 100 due 1969-12-29 fee 20 daily 1"]) == "Card 123.00 @0"
}

test "dates may be far apart, and there may be no bills" {
  expect planned(["cash 0", "invoice A: 9 late 9999-12-31", "bill B: 9 due 0000-01-01"])
    == "B 9.00 @2932896"
  expect planned(["cash 0"]) == ""
}

fn sample_budgets(first_seed: u64) -> List<Budget> {
  few = seeds(first_seed, 6)
  seeds(first_seed, 10).map(seed => small_budget(seed))
    + few.map(seed => short_budget(seed, 4))
    + few.map(seed => short_budget(seed, 4, has_far_bills: true))
    + few.map(seed => with_repeats(seed, small_budget(seed)))
    + few.map(seed => Kind.repeating.budget(seed, 4))
    + few.map(seed => Kind.far_repeating.budget(seed, 4))
}

test "a plan keeps the floor, and costs the least of any that does" (seed: u64) {
  for budget in sample_budgets(seed) {
    result = schedule(budget)
    payments = result.plan.funds.payments
    expect result.is_cheapest and keeps_the_floor(budget, payments)
    expect model_cost(budget, payments) == model_least_cost(budget, [], 0, budget)
  }
}

test "a revision keeps what was paid, and pays only the rest of a bill" {
  budget = budget_of(["cash 300", acme, "bill Tax: 900 due @5 daily 1 split"])
  plan = schedule(budget).plan
  expect payments_of(plan) == "Tax 300.00 @5, Tax 615.00 @20"
  sooner = revise(plan, 8, [Invoice { ..budget.invoices[0], late: 8 }]).plan
  expect payments_of(sooner) == "Tax 300.00 @5, Tax 603.00 @8"
  expect payments_of(revise(plan, 20, []).plan) == "Tax 300.00 @5"
}

test "a revision costs the least of any plan with the same past" (seed: u64) {
  for offset, budget in sample_budgets(seed) {
    plan = schedule(budget).plan
    day = min(offset % 6, plan.horizon.last_payday)
    invoices =
      budget.invoices.filter(invoice => invoice.late < day or invoice.amount.units % 2 == 0)
    revised_budget = Budget { ..budget, invoices }
    payments = revise(plan, day, invoices).plan.funds.payments
    made = plan.funds.payments.filter(payment => payment.day < day)
    expect keeps_the_floor(revised_budget, payments)
    expect model_cost(budget, payments) == model_least_cost(revised_budget, made, day, budget)
  }
}

test "however soon the search is cut short, no bill has money that one of a higher rank could use" (
  first_seed: u64,
) {
  kind = each(Kind.all)
  for offset, (seed, max_steps) in with_seeds(first_seed, [0, 0, 0, 10, 50, 200, 1000, 5000]) {
    budget = kind.budget(seed, 6 + 3 * offset)
    plan = schedule(budget, max_steps).plan
    expect not model_shortchanges_essentials(budget, plan.funds.payments, 0)

    day = min(offset % 6, plan.horizon.last_payday)
    revision = revise(plan, day, without_those_due(budget, day), max_steps).plan
    expect not model_shortchanges_essentials(revision.budget, revision.funds.payments, day)
  }
}

// Without the gym, the rent could be paid instead of the power, and 10 less would be left unpaid.
test "a search that's cut short skips normal bills whose money essential ones might need" {
  budget = budget_of([
    "cash 100",
    "bill Power: 90 due @1 essential",
    "bill Rent: 100 due @2 essential",
    "bill Gym: 10 due @3",
  ])
  cut_short = schedule(budget, max_steps: 0)
  expect payments_of(cut_short.plan) == "Power 90.00 @1" and cut_short.skips_normal_bills
  finished = schedule(budget)
  expect payments_of(finished.plan) == "Rent 100.00 @2" and not finished.skips_normal_bills
}

fn with_small_bills(lines: [Str]) -> Budget {
  budget_of(List.filled(30, "bill Small: 100 due @1 essential") + lines)
}

test "one large essential bill is found behind many small ones, before the gym is paid" {
  budget =
    with_small_bills(["cash 1550", "bill Rent: 1550 due @2 essential", "bill Gym: 50 due @3"])
  expect payments_of(schedule(budget, max_steps: 20_000).plan) == "Rent 1550.00 @2"
}

test "a search that's cut short still pays normal bills from money that's plainly of no other use" {
  budget = with_small_bills([
    "cash 19,000",
    "bill Rent: 10,000 due @2 essential",
    "bill Tax: 10,000 due @2 essential",
    "bill Gym: 50 due @3",
  ])
  result = schedule(budget, max_steps: 20_000)
  expect not result.is_cheapest and not result.skips_normal_bills
  expect payments_of(result.plan).ends_with("Rent 10000.00 @2, Gym 50.00 @3")
}

fn expect_essentials_first(budget: Budget, result: Schedule, made: [Payment], start: Int) {
  plan = result.plan
  payments = plan.funds.payments
  pays_normal = payments.any(
    payment => payment.day >= start and plan.budget.bills[payment.bill].importance is :normal
  )
  expect not (result.skips_normal_bills and (pays_normal or result.is_cheapest))
  if pays_normal or result.is_cheapest {
    expect model_cost(budget, payments)[..2]
      == model_least_cost(plan.budget, made, start, budget)[..2]
  }
}

test "however soon the search is cut short, a normal bill is paid only if no plan leaves less unpaid" (
  first_seed: u64,
) {
  kind = each(Kind.all)
  for offset, (seed, max_steps) in with_seeds(first_seed, [0, 0, 0, 0, 0, 0, 4, 8, 16, 32]) {
    budget = kind.budget(seed, 4)
    calendar = schedule(budget, max_steps)
    expect_essentials_first(budget, calendar, [], 0)

    day = min(offset % 6, calendar.plan.horizon.last_payday)
    invoices = without_those_due(budget, day)
    revision = revise(calendar.plan, day, invoices, max_steps)
    expect_essentials_first(budget, revision, calendar.plan.payments_before(day), day)
  }
}

test "only the first bill that's never paid off gets installments, and no cent could go sooner" (
  first_seed: u64,
) {
  kind = each(Kind.all)
  for (seed, max_steps) in with_seeds(first_seed, [0, 50, 5000, 5000]) {
    budget = kind.budget(seed, 8)
    payments = schedule(budget, max_steps).plan.funds.payments
    unsettled = List.filled_by(8, at => at).filter(at => {
      bill = budget.bills[at]
      bill.importance is :essential
        and bill.can_split
        and model_settled_on(budget, payments, at) is none
    })

    first = unsettled.min_by(at => (budget.bills[at].due, at)) else continue
    due = max(budget.bills[first].due, 0)
    for at, payment in payments {
      expect budget.bills[payment.bill].importance is :essential
      if not unsettled.has(payment.bill) { continue }
      expect payment.bill == first and payment.day >= due
      if payment.day == due or not model_is_in_turn(budget, payments, first, payment.day - 1) {
        continue
      }

      var sooner = payments + [Payment { bill: first, day: payment.day - 1, amount: 0.01 }]
      _ = sooner.remove(at)
      if payment.amount > 0.01 {
        sooner.push(Payment { ..payment, amount: payment.amount - 0.01 })
      }

      expect not keeps_the_floor(budget, sooner)
    }
  }
}

// Half a year in which money is tight, with too many choices for the search to try them all.
test "health cover isn't put off for months while the gym is paid" {
  essentials = """
    today 2027-03-01
    cash 1,128.89
    floor 300
    invoice A: 1,294.81 late 2027-03-31
    invoice B: 1,608.85 late 2027-05-09
    invoice C: 753.68 late 2027-05-24
    invoice D: 993.85 late 2027-07-04
    invoice E: 1,623.02 late 2027-08-07
    invoice F: 657.71 late 2027-08-28
    invoice G: 690.51 late 2027-09-08
    bill Rent: 1,450 due 2027-04-24 grace 5 fee 75 essential
    bill Rent: 1,450 due 2027-05-24 grace 5 fee 75 essential
    bill Rent: 1,450 due 2027-06-23 grace 5 fee 75 essential
    bill Rent: 1,450 due 2027-07-23 grace 5 fee 75 essential
    bill Health cover: 380 due 2027-04-13 grace 10 essential
    bill Health cover: 380 due 2027-06-12 grace 10 essential
    bill Health cover: 380 due 2027-07-12 grace 10 essential
    bill Health cover: 380 due 2027-08-11 grace 10 essential
    bill Power: 80.60 due 2027-03-02 fee 10 essential
    bill Power: 109.54 due 2027-04-01 fee 10 essential
    bill Power: 90.94 due 2027-05-01 fee 10 essential
    bill Power: 89.90 due 2027-05-31 fee 10 essential
    bill Power: 86.58 due 2027-06-30 fee 10 essential
    bill Power: 107.61 due 2027-07-30 fee 10 essential
    bill Phone: 45 due 2027-05-25 fee 5 essential
    bill Phone: 45 due 2027-06-24 fee 5 essential
    bill Phone: 45 due 2027-07-24 fee 5 essential
    """
  others = """
    bill Software: 60 due 2027-06-05
    bill Software: 60 due 2027-07-05
    bill Software: 60 due 2027-08-04
    bill Gym: 40 due 2027-03-17
    bill Gym: 40 due 2027-04-16
    bill Gym: 40 due 2027-05-16
    bill Gym: 40 due 2027-06-15
    bill Gym: 40 due 2027-07-15
    bill Gym: 40 due 2027-08-14
    """
  together = schedule(budget_file.parse("{essentials}\n{others}")).plan
  alone = schedule(budget_file.parse(essentials)).plan
  expect together.cost().essential == alone.cost().essential
}

// Unpaid cents on near bills and on all, fees, unpaid bills, late bills and days late.
fn essential_cost(plan: Plan) -> List<Int> {
  copy model_cost(plan.budget, plan.funds.payments)[..6]
}

test "however soon the search is cut short, listing normal bills costs the essential ones nothing" (
  first_seed: u64,
) {
  kind = each(Kind.all)
  for offset, (seed, max_steps) in with_seeds(first_seed, [0, 20, 100, 300, 1000, 3000]) {
    // The last invoice gives both budgets the same horizon. If it's large, every bill gets paid.
    var budget = kind.budget(seed, 8 + 3 * offset)
    amount: Amount = if seed % 3 == 0 { 0.01 } else { 100 }
    budget.invoices.push(Invoice {
      name: "Last",
      amount,
      early: last_sample_day,
      late: last_sample_day,
    })

    essentials = Budget {
      ..budget,
      bills: budget.bills.filter(bill => bill.importance is :essential),
    }

    expect essential_cost(schedule(budget, max_steps).plan)
      == essential_cost(schedule(essentials, max_steps).plan)
  }
}

test "listing a normal bill, due on any day, changes no total on essential bills" (
  first_seed: u64,
) {
  (kind, weekdays) = (each(Kind.all), each(false, true))
  for offset, (seed, due) in with_seeds(first_seed, [-1, 2, last_sample_day + 1, 40, 400]) {
    budget = Budget { ..kind.budget(seed, 5), weekdays }
    extra = Bill { name: "Extra", amount: 0.03, due, grace_end: due + offset, daily_fee: 0.01 }
    longer = Budget { ..budget, bills: budget.bills + [extra] }
    expect essential_totals(longer) == essential_totals(budget)
  }
}

// The calendar's fees and unpaid amounts on essential bills.
fn essential_totals(budget: Budget) -> (Money, Unpaid) {
  cost = schedule(budget).plan.cost()
  (cost.essential.fees, cost.unpaid_essentials)
}

test "a repeat waits for an older one, even if that leaves money idle and costs a fee" {
  rent = "bill Rent: 100 due 1969-12-28 fee 10 essential every week times 2"
  expect planned(["cash 100", acme, rent]) == "Rent 110.00 @20, Rent 110.00 @20"
}

test "what's left over goes to the oldest repeat that's open" {
  expect planned(["cash 250", "bill Tax: 100 due @1 essential split every week"])
    == "Tax 100.00 @1, Tax 100.00 @8, Tax 50.00 @15"
}

test "however soon the search is cut short, every plan pays repeats oldest first" (
  first_seed: u64,
) {
  kind = each(Kind.repeating, Kind.far_repeating)
  for offset, (seed, max_steps) in with_seeds(first_seed, [0, 0, 10, 50, 200, 1000, 5000, 20_000]) {
    budget = kind.budget(seed, 6 + 3 * offset)
    calendar = schedule(budget, max_steps).plan
    expect model_is_oldest_first(budget, calendar.funds.payments)

    day = min(offset % 6, calendar.horizon.last_payday)
    for invoices in revised_invoices(budget, day) {
      revision = revise(calendar, day, invoices, max_steps).plan
      expect model_is_oldest_first(budget, revision.funds.payments)
    }
  }
}
