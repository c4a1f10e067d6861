// Makes a plan: the calendar, or a revision of it from some day on. `complete` lists the steps that
// each goes through.
import ./budget { Budget, Day, Invoice }
import ./decision { decide }
import ./installments
import ./paydays { Paydays }
import ./payments { pay_bills }
import ./plan { Plan, has_same_past }
import ./purchases { add_purchases, has_safe_purchases }
import ./unreachable { ruled_out }
import ./weekends

// A count and not a time, so that a budget gets the same plan on every machine.
pub const max_search_steps = 5_000_000

// Essential bills come first even if the search was cut short.
pub data Schedule {
  plan: Plan,
  is_cheapest: Bool,                   // It's false if the search was cut short.
  skips_normal_bills: Bool = false,    // In case the essential ones could use their money.
  depend_on_clients: List<Size> = [],  // Purchases skipped only in case a client misses an invoice.
} where plan.puts_essentials_first()

// Rule 5: no payments from `start` on could leave less unpaid on essential bills, unless the
// schedule says that its search was cut short, and pays no normal bill.
pub spec fn Schedule.leaves_least_unpaid(self, start: Int) -> Bool {
  @plan.must_leave_unpaid(@plan.unpaid_cents(), start)
    or not (@is_cheapest or @plan.pays_normal_bills_from(start))
}

// The plan for when every client pays on the latest date.
pub fn schedule(budget: Budget, max_steps: Int = max_search_steps) -> Schedule {
  proved require budget.is_current()
  claim result.plan.budget == budget and result.plan.revised_on is none
  claim result.plan.horizon == budget.horizon()
  claim result.plan.payments_before(budget.today).is_empty()
  claim result.leaves_least_unpaid(budget.today) and has_safe_purchases(result.plan, budget.today)

  complete(Plan(budget, budget.horizon()), budget.today, max_steps)
}

// Plans again from `day` on, now counting on `invoices`.
pub fn revise(
  plan: Plan,
  day: Day,
  invoices: [Invoice],
  max_steps: Int = max_search_steps,
) -> Schedule {
  proved require plan.budget.today <= day <= plan.horizon.last_payday
  proved require every invoice in invoices {
    plan.budget.today <= invoice.late <= plan.horizon.last_payday
  }

  proved require plan.has_its_past_funded_by(invoices, day)
  claim result.plan.revises(plan, day, invoices)
  claim result.leaves_least_unpaid(day) and has_safe_purchases(result.plan, day)

  past = plan.carried_over(day, invoices) else ruled_out("a revision doesn't change the past")
  complete(past, day, max_steps)
}

// Adds payments from `start` on.
fn complete(past: Plan, start: Day, max_steps: Int) -> Schedule {
  proved require past.budget.today <= start <= past.horizon.last_payday
  proved require every payment in past.funds.payments { payment.day < start }
  proved require past.revised_on == Int(start) or past.funds.payments.is_empty()
  claim has_same_past(result.plan, past, start)
  claim result.leaves_least_unpaid(start)
  claim has_safe_purchases(result.plan, start)

  // Decide when each bill is settled, pay toward that, and put off any unsafe installments.
  paydays = Paydays(past, start)
  decision = decide(past, paydays, max_steps)
  draft = pay_bills(past, paydays, decision, pays_normal: true)
  var plan = installments.hold_back(draft, paydays.days, start)

  // Unless no plan could leave less unpaid on essential bills, a better one might need the money
  // that the normal bills took.
  leaves_least = plan.cost().unpaid_essentials <= decision.answer.least_unpaid
  skips_normal_bills = not leaves_least and plan.pays_normal_bills_from(start)
  if skips_normal_bills {
    plan = pay_bills(past, paydays, decision, pays_normal: false)
  }

  // Bills have Friday's money before purchases do, and a purchase has to be safe once they're paid.
  weekends.pay_on_fridays(edit plan, start)
  depend_on_clients = add_purchases(edit plan, paydays)

  // allow(slow-guard): checking a plan costs far less than searching for it.
  Schedule {
    plan,
    is_cheapest: decision.answer.is_cheapest and leaves_least,
    skips_normal_bills,
    depend_on_clients,
  }
}
