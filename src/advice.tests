import ./budget { Budget, Invoice }
import ./budget_file
import ./model { model_cost, model_fees, model_fees_stop_on, model_least_cost }
import ./samples { Kind, all_plans, budget_of, seeds }

fn chase_for(lines: [Str]) -> Text {
  chase = advise(budget_of(lines)).chase() else return "none"
  match chase {
    :for_gain(early) => "gain {early.invoice.name}"
    :for_risk(fallback) => "risk {fallback.invoice.name}"
  }
}

test "the invoice to chase is the one that saves most, and not the largest" {
  expect chase_for([
    "cash 0",
    "invoice Large: 5000 early @12 late @20",
    "invoice Small: 100 early @2 late @20",
    "bill Card: 100 due @5 fee 40",
    "bill Loan: 900 due @15 fee 10",
  ]) == "gain Small"
}

test "an essential bill outranks a fee" {
  expect chase_for([
    "cash 0",
    "invoice Small: 100 early @2 late @20",
    "invoice Large: 5000 early @12 late @20",
    "bill Card: 100 due @5 fee 40",
    "bill Rent: 900 due @15 essential",
  ]) == "gain Large"
}

test "if nothing is late, it's the invoice that would be missed most" {
  expect chase_for([
    "cash 0",
    "invoice Small: 100 early @1 late @5",
    "invoice Large: 900 late @5",
    "bill Rent: 900 due @6 essential",
    "bill Card: 100 due @6",
    "bill Lamp: 1 due @2 optional",
  ]) == "risk Large"
}

// Without Small, the power has to wait for Large, and its fee is then too much. Without Large, the
// power is already paid.
test "an unpaid near bill is a worse risk than a larger one that's due later" {
  expect chase_for([
    "cash 0",
    "invoice Small: 100 late @3",
    "invoice Large: 900 late 1970-02-09",
    "bill Power: 100 due @4 fee 801 essential",
    "bill Tax: 900 due 1970-02-10 fee 50 essential",
  ]) == "risk Small"
}

test "a tie goes to the invoice that's needed soonest" {
  expect chase_for([
    "cash 0",
    "invoice B: 50 late @4",
    "invoice A: 50 late @3",
    "bill Rent: 100 due @6",
  ]) == "risk A"
}

test "an invoice may be worth chasing only for a purchase, or not at all" {
  acme = "invoice Acme: 100 early @1 late @9"
  expect chase_for(["cash 0", acme, "bill Lamp: 50 due @2 optional"]) == "gain Acme"
  expect chase_for(["cash 50", acme, "bill Rent: 50 due @2"]) == "none"
}

test "when money runs out, the model agrees on which early payments help, and which helps most" (
  first_seed: u64,
) {
  (kind, weekdays) = (each(Kind.all), each(false, true))
  for seed in seeds(first_seed, 6) {
    budget = Budget { ..kind.budget(seed, 3), weekdays }
    advice = advise(budget)
    calendar = advice.schedule.plan
    var gains = List<List<Int>>()
    for at, invoice in budget.invoices {
      day = max(invoice.early, 0)
      var sooner = copy budget
      sooner.invoices[at] = Invoice { ..invoice, late: day }
      least = model_least_cost(sooner, calendar.payments_before(day), day, budget)
      offered = advice.early.plans.first_where(early => early.invoice == invoice)
      helps = least < cost_by_model(budget, advice.schedule)
      expect offered.map(early => cost_by_model(budget, early.schedule))
        == if helps { least } else { none }
      if helps { gains.push(least) }
    }

    chased: List<Int>? = if advice.chase() is some(:for_gain(early)) {
      cost_by_model(budget, early.schedule)
    } else {
      none
    }

    expect chased == gains.min()
  }
}

fn cost_by_model(budget: Budget, schedule: Schedule) -> List<Int> {
  model_cost(budget, schedule.plan.funds.payments)
}

test "in every plan, an unpaid bill's fees stop on the day that the whole budget gives" (
  first_seed: u64,
) {
  kind = each(Kind.all)
  for seed in seeds(first_seed, 6) {
    budget = kind.budget(seed, 5)
    for (schedule, _) in all_plans(advise(budget)) {
      for at, account in schedule.plan.accounts {
        bill = budget.bills[at]
        if account.unpaid > 0 {
          expect account.fees == model_fees(bill, model_fees_stop_on(budget, bill))
        }
      }
    }
  }
}

// Four months in which money is short, with too many choices for the search to try them all.
const short_months = """
  cash 1615.00
  floor 300.00
  invoice Acme (March): 522.90 early 2027-03-03 late 2027-03-21
  invoice Birch (March): 382.80 early 2027-03-06 late 2027-04-03
  invoice Cedar (March): 173.40 early 2027-03-10 late 2027-04-05
  invoice Acme (April): 603.00 early 2027-04-07 late 2027-04-15
  invoice Birch (April): 374.40 early 2027-04-19 late 2027-05-01
  invoice Cedar (April): 232.80 early 2027-04-14 late 2027-05-03
  invoice Acme (May): 567.00 early 2027-05-17 late 2027-06-10
  invoice Birch (May): 347.10 early 2027-05-15 late 2027-05-30
  invoice Cedar (May): 139.20 early 2027-05-02 late 2027-05-20
  invoice Acme (June): 558.90 early 2027-06-15 late 2027-07-04
  invoice Birch (June): 350.70 early 2027-06-14 late 2027-06-26
  invoice Cedar (June): 162.00 early 2027-06-18 late 2027-07-02
  bill Health cover: 380.00 due 2027-03-12 grace 10 essential
  bill Power: 110.00 due 2027-03-18 grace 7 essential fee 10.00
  bill Rent: 1450.00 due 2027-04-01 grace 5 essential fee 75.00
  bill Health cover: 380.00 due 2027-04-12 grace 10 essential
  bill Power: 110.00 due 2027-04-18 grace 7 essential fee 10.00
  bill Rent: 1450.00 due 2027-05-01 grace 5 essential fee 75.00
  bill Health cover: 380.00 due 2027-05-12 grace 10 essential
  bill Power: 110.00 due 2027-05-18 grace 7 essential fee 10.00
  bill Rent: 1450.00 due 2027-06-01 grace 5 essential fee 75.00
  bill Health cover: 380.00 due 2027-06-12 grace 10 essential
  bill Power: 110.00 due 2027-06-18 grace 7 essential fee 10.00
  """

test "an invoice isn't chased for a plan that could be followed without its early money" {
  today = each("2027-01-01", "2027-03-01")
  advice = advise(budget_file.parse("today {today}\n{short_months}"))
  april = advice.schedule.plan.budget.invoices[3]
  expect not advice.schedule.is_cheapest

  // In January no bill is near, and a search with the April invoice is luckier than the calendar's.
  expect advice.early.undecided.has(april) == (today == "2027-01-01")
  expect not advice.early.plans.any(early => early.invoice == april)
  expect not (advice.chase() is some(:for_gain(early)) and early.invoice == april)
}
