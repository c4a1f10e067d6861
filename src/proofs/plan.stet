// Lemmas for the claims in plan.stet.
part of plan

// A revision that has repeated the calendar's first `at` payments, or those that were before its
// day, accepts the next one.
proof fn past_payment_is_allowed(calendar: Plan, revision: Plan, at: Size, day: Int) {
  require at < calendar.funds.payments.size and calendar.funds.payments[at].day < day
  require revision.budget == Budget { ..calendar.budget, invoices: revision.budget.invoices }
  require revision.horizon == calendar.horizon
    and revision.revised_on is some(start)
    and start == day
  require revision.funds.payments == calendar.funds.payments[..at].filter(each => each.day < day)

  claim if calendar.has_its_past_funded_by(revision.budget.invoices, day) {
    revision.allows(calendar.funds.payments[at])
  }

  payments = calendar.funds.payments
  payment = payments[at]
  repeated = revision.funds.payments
  prove paid_toward(repeated, payment.bill) == paid_toward(payments[..at], payment.bill)
  prove may_follow(repeated, payment, calendar.budget.bills[payment.bill], calendar.horizon)
  if not calendar.has_its_past_funded_by(revision.budget.invoices, day) { return }

  prove every later: Day {
    if later >= payment.day {
      spent_by(repeated, later) + payment.amount.units
        <= funds.spendable_by(revision.funds.headroom, revision.funds.arrivals, later)
    }
  } by {
    last = min(later, day - 1)
    prove spent_by(repeated, later) == spent_by(payments[..at], last)
    prove spent_by(payments[..at + 1], last)
      == spent_by(payments[..at], last) + payment.amount.units
    prove spent_by(payments, last)
      <= funds.spendable_by(calendar.funds.headroom, calendar.funds.arrivals, last)
    prove revision.funds.headroom == calendar.funds.headroom
    prove spent_by(payments[..at + 1], last) <= spent_by(payments, last)
    prove funds.received_by(calendar.funds.arrivals, last)
      <= funds.received_by(revision.funds.arrivals, last)
    prove funds.received_by(revision.funds.arrivals, last)
      <= funds.received_by(revision.funds.arrivals, later)
  }
}
