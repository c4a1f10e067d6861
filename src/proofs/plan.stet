// Lemmas for the claims in plan.stet.
part of plan

// A revision that has repeated the calendar's first `at` payments, or those that were before its
// day, accepts the next one.
proof fn past_payment_is_allowed(calendar: Plan, revision: Plan, at: Size, day: Int) {
  require at < calendar.funds.payments.size and calendar.funds.payments[at].day < day
  require revision.budget == Budget { ..calendar.budget, invoices: revision.budget.invoices }
  require revision.horizon == calendar.horizon
    and revision.revised_on is some(start)
    and start == day
  require revision.funds.payments == calendar.funds.payments[..at].filter(each => each.day < day)

  claim if calendar.has_its_past_funded_by(revision.budget.invoices, day) {
    revision.allows(calendar.funds.payments[at])
  }

  payments = calendar.funds.payments
  payment = payments[at]
  repeated = revision.funds.payments
  prove paid_toward(repeated, payment.bill) == paid_toward(payments[..at], payment.bill)
  prove may_follow(repeated, payment, calendar.budget.bills[payment.bill], calendar.horizon)
  prove every older, bill in calendar.budget.bills {
    if bill.comes_before(calendar.budget.bills[payment.bill]) {
      revision.accounts[older].settled_on() is some(last) and last <= payment.day
    }
  } by {
    older_repeat_is_settled(calendar, revision, at, day, older)
  }

  if not calendar.has_its_past_funded_by(revision.budget.invoices, day) { return }

  prove every later: Day {
    if later >= payment.day {
      spent_by(repeated, later) + payment.amount.units
        <= funds.spendable_by(revision.funds.headroom, revision.funds.arrivals, later)
    }
  } by {
    last = min(later, day - 1)
    prove spent_by(repeated, later) == spent_by(payments[..at], last)
    prove spent_by(payments[..at + 1], last)
      == spent_by(payments[..at], last) + payment.amount.units
    prove spent_by(payments, last)
      <= funds.spendable_by(calendar.funds.headroom, calendar.funds.arrivals, last)
    prove revision.funds.headroom == calendar.funds.headroom
    prove spent_by(payments[..at + 1], last) <= spent_by(payments, last)
    prove funds.received_by(calendar.funds.arrivals, last)
      <= funds.received_by(revision.funds.arrivals, last)
    prove funds.received_by(revision.funds.arrivals, last)
      <= funds.received_by(revision.funds.arrivals, later)
  }
}

// All the payments on an earlier repeat have been repeated by then, so it's settled again.
proof fn older_repeat_is_settled(calendar: Plan, revision: Plan, at: Size, day: Int, older: Size) {
  require at < calendar.funds.payments.size and calendar.funds.payments[at].day < day
  require revision.budget.bills == calendar.budget.bills and older < calendar.budget.bills.size
  require revision.funds.payments == calendar.funds.payments[..at].filter(each => each.day < day)

  spec payments = calendar.funds.payments
  spec bills = calendar.budget.bills

  require bills[older].comes_before(bills[payments[at].bill])

  claim revision.accounts[older].unpaid == 0
  claim revision.accounts[older].last_paid_on is some(last) and last <= payments[at].day

  prove calendar.accounts[older].unpaid == 0
  last = calendar.accounts[older].last_paid_on else return
  prove last <= payments[at].day
  prove every each in payments[at..] { each.bill != older }
  prove paid_toward(payments[..at], older) == paid_toward(payments, older)
  prove every each in payments[..at] { each.bill != older or each.day <= last }
  prove revision.accounts[older].last_paid_on is some(repeated) and repeated <= last
}

// What's unpaid on essential bills depends on no other bill's account.
pub proof fn only_essentials_count(plan: Plan, other: Plan) {
  require plan.budget == other.budget
  require every i, bill in plan.budget.bills {
    if bill.importance is :essential { plan.accounts[i].unpaid == other.accounts[i].unpaid }
  }

  claim plan.unpaid_cents() == other.unpaid_cents()
}
