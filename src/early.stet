// What to do if a client pays before the latest date.
import ./budget { Day, Invoice }
import ./plan { Plan }
import ./planner { Schedule }
import ./purchases { has_safe_purchases }
import ./weekends { friday_before }

// A better plan, which she can switch to if the invoice is paid by `begins_on`.
pub data EarlyPlan { invoice: Invoice, begins_on: Day, schedule: Schedule }

// She follows the calendar until `begins_on`, which is a day on which the client could pay, and no
// other invoice is counted on any sooner.
pub spec fn EarlyPlan.follows(self, calendar: Plan) -> Bool {
  invoices = calendar.budget.invoices
  if @begins_on < max(@invoice.early, calendar.budget.today) or @begins_on >= @invoice.late {
    return false
  }

  sooner = Invoice { ..@invoice, late: @begins_on }
  @schedule.leaves_least_unpaid(@begins_on)
    and has_safe_purchases(@schedule.plan, @begins_on)
    and any at, invoice in invoices {
      invoice == @invoice
        and @schedule.plan.revises(calendar, @begins_on, invoices.with_item_at(at, sooner))
    }
}

// What one invoice would change by coming early. It's `undecided` if a search was cut short, and no
// gain was found that needs the money early.
type Outcome = gain(EarlyPlan) | no_gain | undecided(Invoice)

// An early plan for each invoice whose early payment would help, in the order that they're needed,
// and the invoices that are undecided.
pub data EarlyPlans { plans: List<EarlyPlan>, undecided: List<Invoice> }

// Whether each invoice is mentioned, if its early payment could leave less unpaid on essential
// bills.
pub spec fn EarlyPlans.covers(self, calendar: Plan) -> Bool {
  every at, invoice in calendar.budget.invoices {
    @plans.any(early => early.invoice == invoice)
      or @undecided.has(invoice)
      or cannot_leave_less(calendar, at)
  }
}

spec fn cannot_leave_less(calendar: Plan, at: Int) -> Bool {
  invoices = calendar.budget.invoices
  invoice = invoices.get(at) else return false
  day = max(invoice.early, calendar.budget.today)
  if day >= invoice.late { return true }

  sooner = invoices.with_item_at(at, Invoice { ..invoice, late: day })
  every other: Plan {
    if other.revises(calendar, day, sooner) {
      other.unpaid_cents().is_at_least(calendar.unpaid_cents())
    }
  }
}

pub fn early_plans(schedule: Schedule, max_steps: Int = planner.max_search_steps) -> EarlyPlans {
  claim every early in result.plans { early.follows(schedule.plan) }
  claim result.covers(schedule.plan)
  claim schedule.is_cheapest or every early in result.plans {
    not early.schedule.plan.is_funded_by(schedule.plan.budget.invoices)
  }

  calendar = schedule.plan
  var plans = List<EarlyPlan>(), undecided = List<Invoice>()
  for at in 0..calendar.budget.invoices.size {
    invariant every done, invoice in calendar.budget.invoices[..at] {
      plans.any(early => early.invoice == invoice)
        or undecided.has(invoice)
        or cannot_leave_less(calendar, done)
    }

    match if_early(calendar, at, max_steps) {
      :gain(early) if may_be_luck(early, schedule) => undecided.push(early.invoice)
      :gain(early) => plans.push(early)
      :undecided(invoice) => undecided.push(invoice)
      :no_gain => {}
    }
  }

  EarlyPlans { plans: plans.sorted_by(plan => plan.begins_on), undecided }
}

// If the calendar's search was cut short, another search can beat it with no more money.
fn may_be_luck(early: EarlyPlan, calendar: Schedule) -> Bool {
  not calendar.is_cheapest and early.schedule.plan.keeps_floor_with(calendar.plan.budget.invoices)
}

fn if_early(calendar: Plan, at: Size, max_steps: Int) -> Outcome {
  claim match result {
    :gain(early) => early.invoice == calendar.budget.invoices[at] and early.follows(calendar)
    :undecided(invoice) => invoice == calendar.budget.invoices[at]
    :no_gain => cannot_leave_less(calendar, at)
  }

  invoice = calendar.budget.invoices[at]
  earliest = max(invoice.early, calendar.budget.today)
  if earliest >= invoice.late { return :no_gain }

  var best = plan_if_paid_on(calendar, at, earliest, max_steps)
  if not best.improves_on(calendar) {
    if not best.schedule.is_cheapest { return :undecided(invoice) }
    best = plan_for_a_purchase(calendar, at, earliest, max_steps) else return :no_gain
  }

  // Bisect for the last day that gains as much, so that she doesn't chase sooner than she has to.
  // Searches that were cut short can't be compared that finely.
  goal = best.schedule.plan.rank()
  var too_late = invoice.late
  while best.schedule.is_cheapest and too_late - best.begins_on > 1 {
    invariant best.invoice == invoice and best.follows(calendar) and too_late <= invoice.late

    midway = best.begins_on + (too_late - best.begins_on) / 2
    candidate = plan_if_paid_on(calendar, at, midway, max_steps)
    if candidate.schedule.plan.rank() <= goal {
      best = candidate
    } else {
      too_late = candidate.begins_on
    }
  }

  // Money that comes at a weekend is too late for her bank to pay that weekend's bills with.
  if calendar.budget.weekdays
      and friday_before(best.begins_on) is some(friday)
      and friday >= earliest {
    candidate = plan_if_paid_on(calendar, at, friday, max_steps)
    if candidate.schedule.plan.rank() <= best.schedule.plan.rank() { best = candidate }
  }

  :gain(best)
}

fn EarlyPlan.improves_on(self, calendar: Plan) -> Bool {
  claim result or @schedule.plan.unpaid_cents().is_at_least(calendar.unpaid_cents())

  @schedule.plan.rank() < calendar.rank()
}

// Money that comes sooner may go at once to something that could have waited, and so lose a
// purchase. This tries the later days on which it could still pay for one that the calendar skips.
fn plan_for_a_purchase(calendar: Plan, at: Size, earliest: Day, max_steps: Int) -> EarlyPlan? {
  proved require at < calendar.budget.invoices.size
  proved require earliest >= max(calendar.budget.invoices[at].early, calendar.budget.today)
  claim if result is some(early) {
    early.invoice == calendar.budget.invoices[at] and early.follows(calendar)
  }

  late = calendar.budget.invoices[at].late
  var last_chance = earliest
  for bill, terms in calendar.budget.bills {
    invariant last_chance == earliest or last_chance < late

    is_skipped = terms.importance is :optional and not calendar.buys(bill)
    if is_skipped and terms.grace_end < late and calendar.allows_purchases_on(terms.grace_end) {
      last_chance = max(last_chance, terms.grace_end)
    }
  }

  // Any other day is no better than the next of these.
  for day in calendar.budget.dates() {
    if not (earliest < day <= last_chance) { continue }
    candidate = plan_if_paid_on(calendar, at, day, max_steps)
    if candidate.improves_on(calendar) { return candidate }
  }

  none
}

fn plan_if_paid_on(calendar: Plan, at: Size, day: Day, max_steps: Int) -> EarlyPlan {
  proved require at < calendar.budget.invoices.size
  proved require calendar.budget.today <= day < calendar.budget.invoices[at].late
  claim result.begins_on == day and result.invoice == calendar.budget.invoices[at]
  claim result.follows(calendar)
  claim result.schedule.plan.budget.invoices
    == calendar.budget.invoices.with_item_at(at, Invoice { ..result.invoice, late: day })

  var invoices = calendar.budget.invoices
  invoices[at].late = day
  schedule = planner.revise(calendar, day, invoices, max_steps)
  EarlyPlan { invoice: calendar.budget.invoices[at], begins_on: day, schedule }
}
