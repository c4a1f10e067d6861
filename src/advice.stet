// All that the program works out for a budget.
import ./budget { Budget }
import ./cost { Cost, Unpaid }
import ./early { EarlyPlan, EarlyPlans }
import ./fallback { Fallback }
import ./money { Money }
import ./planner { Schedule }
import ./purchases { has_safe_purchases }

pub data Advice { schedule: Schedule, fallbacks: List<Fallback>, early: EarlyPlans }

// The invoice most worth chasing: for what it gains if it's early, or what it risks if it's missed.
pub type Chase = for_gain(EarlyPlan) | for_risk(Fallback)

pub fn advise(budget: Budget) -> Advice {
  proved require budget.is_current()
  claim result.schedule.plan.budget == budget and result.schedule.plan.revised_on is none
  claim result.schedule.plan.horizon == budget.horizon()
  claim result.schedule.plan.payments_before(budget.today).is_empty()
  claim result.schedule.leaves_least_unpaid(budget.today)
  claim has_safe_purchases(result.schedule.plan, budget.today)
  claim every fallback in result.fallbacks {
    budget.invoices.has(fallback.invoice) and fallback.follows(result.schedule.plan)
  }

  claim every invoice in budget.invoices {
    fallback.covers(result.fallbacks, result.schedule.plan, invoice)
  }

  claim every early in result.early.plans { early.follows(result.schedule.plan) }
  claim result.early.covers(result.schedule.plan)
  claim result.schedule.is_cheapest
    or every early in result.early.plans { not early.schedule.plan.is_funded_by(budget.invoices) }

  schedule = planner.schedule(budget)
  fallbacks = fallback.fallbacks(schedule.plan)
  Advice { schedule, fallbacks, early: early.early_plans(schedule) }
}

// Whether every plan is known to be the cheapest of its kind, and none may be missing.
pub fn Advice.is_exact(self) -> Bool {
  @schedule.is_cheapest
    and @fallbacks.all(fallback => fallback.schedule.is_cheapest)
    and @early.plans.all(early => early.schedule.is_cheapest)
    and @early.undecided.is_empty()
}

// Lateness that's sure to happen comes first, then payments at risk, and then purchases. A tie goes
// to the invoice that's needed soonest.
pub fn Advice.chase(self) -> Chase? {
  best_gain = @early.plans.min_by(early => early.schedule.plan.rank())
  if best_gain is some(early) and early.schedule.plan.cost() < @schedule.plan.cost() {
    return :for_gain(early)
  }

  if @fallbacks.max_by(harm) is some(worst) { return :for_risk(worst) }
  :for_gain(try best_gain)
}

fn harm(fallback: Fallback) -> (Unpaid, Money, Cost, Money) {
  plan = fallback.schedule.plan
  cost = plan.cost()
  (cost.unpaid_essentials, plan.unpaid(:normal), cost, plan.unpaid(:optional))
}
