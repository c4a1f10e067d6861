import ./budget { Invoice }
import ./samples { budget_of, model_cost, model_least_cost, short_budget }

fn chase_for(lines: [Str]) -> Text {
  chase = advise(budget_of(lines)).chase() else return "none"
  match chase {
    :for_gain(early) => "gain {early.invoice.name}"
    :for_risk(fallback) => "risk {fallback.invoice.name}"
  }
}

test "the invoice to chase is the one that saves most, and not the largest" {
  expect chase_for([
    "cash 0",
    "invoice Large: 5000 early @12 late @20",
    "invoice Small: 100 early @2 late @20",
    "bill Card: 100 due @5 fee 40",
    "bill Loan: 900 due @15 fee 10",
  ]) == "gain Small"
}

test "an essential bill outranks a fee" {
  expect chase_for([
    "cash 0",
    "invoice Small: 100 early @2 late @20",
    "invoice Large: 5000 early @12 late @20",
    "bill Card: 100 due @5 fee 40",
    "bill Rent: 900 due @15 essential",
  ]) == "gain Large"
}

test "if nothing is late, it's the invoice that would be missed most" {
  expect chase_for([
    "cash 0",
    "invoice Small: 100 early @1 late @5",
    "invoice Large: 900 late @5",
    "bill Rent: 900 due @6 essential",
    "bill Card: 100 due @6",
    "bill Lamp: 1 due @2 optional",
  ]) == "risk Large"
}

test "a tie goes to the invoice that's needed soonest" {
  expect chase_for([
    "cash 0",
    "invoice B: 50 late @4",
    "invoice A: 50 late @3",
    "bill Rent: 100 due @6",
  ]) == "risk A"
}

test "an invoice may be worth chasing only for a purchase, or not at all" {
  acme = "invoice Acme: 100 early @1 late @9"
  expect chase_for(["cash 0", acme, "bill Lamp: 50 due @2 optional"]) == "gain Acme"
  expect chase_for(["cash 50", acme, "bill Rent: 50 due @2"]) == "none"
}

test "when money runs out, the model agrees on which early payments help, and which helps most" (
  seed: u64,
) {
  for offset in 0..6 {
    budget = short_budget(seed +% u64(offset), 3)
    advice = advise(budget)
    calendar = advice.schedule.plan
    var gains = List<List<Int>>()
    for at, invoice in budget.invoices {
      day = max(invoice.early, 0)
      var sooner = copy budget
      sooner.invoices[at] = Invoice { ..invoice, late: day }
      least = model_least_cost(sooner, calendar.payments_before(day), day, calendar.horizon)
      offered = advice.early.plans.first_where(early => early.invoice == invoice)
      helps = least < cost_by_model(advice.schedule)
      expect offered.map(early => cost_by_model(early.schedule)) == if helps { least } else { none }
      if helps { gains.push(least) }
    }

    chased: List<Int>? = if advice.chase() is some(:for_gain(early)) {
      cost_by_model(early.schedule)
    } else {
      none
    }

    expect chased == gains.min()
  }
}

fn cost_by_model(schedule: Schedule) -> List<Int> {
  model_cost(schedule.plan.budget, schedule.plan.funds.payments, schedule.plan.horizon)
}
