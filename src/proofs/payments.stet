// Why the plan accepts every payment that the slack allows. This holds whatever the search picked.
part of payments

// Whether the slack has fallen by just what the plan has spent.
spec fn is_in_step(
  slack: Slack,
  plan: Plan,
  old_slack: Slack,
  old_plan: Plan,
  paydays: Paydays,
) -> Bool {
  slack.left.size == old_slack.left.size and every period, left in slack.left {
    old_slack.left[period].units - left.units
      == unspent_in(old_plan, paydays, period) - unspent_in(plan, paydays, period)
  }
}

proof fn slack_leaves_room(
  slack: Slack,
  plan: Plan,
  paydays: Paydays,
  payment: Payment,
  period: Size,
) {
  require paydays.suits(plan) and is_backed(slack, plan, paydays)
  require period < paydays.days.size and paydays.days[period] <= payment.day
  require every later in period..slack.left.size { payment.amount <= slack.left[later] }

  claim plan.funds.has_room_for(payment.amount.units, payment.day)

  prove every day: Day {
    if day >= payment.day {
      spent_by(plan.funds.payments, day) + payment.amount.units
        <= spendable_by(plan.funds.headroom, plan.funds.arrivals, day)
    }
  } by {
    later = paydays.period_of(day)
    prove payment.amount.units <= unspent_in(plan, paydays, later)
  }
}

proof fn open_bill_accepts(plan: Plan, payment: Payment) {
  require is_open(plan, payment.bill, payment.day)
  require payment.day < plan.horizon.fees_stop_on(plan.budget.bills[payment.bill])
  require plan.funds.has_room_for(payment.amount.units, payment.day)
  require plan.is_turn_of(payment.bill, payment.day)

  spec terms = plan.budget.bills[payment.bill]
  spec owed = terms.total_on(payment.day) - plan.accounts[payment.bill].paid.units
  claim if payment.amount.units == owed or (terms.can_split and payment.amount.units < owed) {
    plan.allows(payment)
  }
}
