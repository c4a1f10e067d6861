// What to do if a client pays before the latest date.
import ./budget { Day, Invoice }
import ./plan { Plan }
import ./planner { Schedule }

// A better plan, which she can switch to if the invoice is paid by `paid_by`.
pub data EarlyPlan { invoice: Invoice, paid_by: Day, schedule: Schedule }

// An early plan for each invoice whose early payment would help, in the order that they're needed.
pub fn early_plans(calendar: Plan) -> List<EarlyPlan> {
  plans = List.filled_by(calendar.budget.invoices.size, at => if_early(calendar, at))
  plans.filter_map(plan => plan).sorted_by(plan => plan.paid_by)
}

fn if_early(calendar: Plan, at: Size) -> EarlyPlan? {
  invoice = calendar.budget.invoices[at]
  earliest = max(invoice.early, calendar.budget.today)
  if earliest >= invoice.late { return none }

  var invoices = calendar.budget.invoices
  invoices[at].late = earliest
  schedule = planner.revise(calendar, earliest, invoices)
  if schedule.plan.rank() >= calendar.rank() { return none }

  // Until the plans part ways she's following the calendar, so the money isn't needed before then.
  paid_by = first_difference(calendar, schedule.plan) else panic("a better plan is a different one")
  if paid_by >= invoice.late { return none }
  EarlyPlan { invoice, paid_by, schedule }
}

fn first_difference(plan: Plan, other: Plan) -> Day? {
  ours = Set.of(plan.funds.payments)
  theirs = Set.of(other.funds.payments)
  ours.difference(theirs).union(theirs.difference(ours)).map(payment => payment.day).min()
}
