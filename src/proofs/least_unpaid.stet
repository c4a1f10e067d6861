// Why what the search says of its picks is true of every plan. Any plan settles each essential bill
// in some period or never, and those picks need no more money and leave no more unpaid than it
// does.
part of decision

import ../budget

// What `choices_for` gives an essential bill.
spec fn are_choices_for(choices: [Choice], plan: Plan, paydays: Paydays, bill: Int) -> Bool {
  if not is_open(plan, bill, paydays.start) { return false }

  terms = plan.budget.bills[bill]
  account = plan.accounts[bill]
  periods = paydays.days.size
  terms.importance is :essential
    and search.is_full_range(choices, periods)
    and choices[0].period == paydays.period_of(max(terms.grace_end, paydays.start))
    and (if choices[0].repeat is some(repeat) {
      terms.series == Int(repeat.series) and terms.grace_end == repeat.rank
    } else {
      terms.series is none
    })
    and choices[0].is_near == terms.is_near(plan.budget.today)
    and every choice in choices {
      if choice.period < periods {
        day = max(terms.grace_end, paydays.days[choice.period])
        choice.price.units == terms.total_on(day) - account.paid.units
      } else {
        choice.demand(:all) == account.unpaid.units
          and choice.out_of_reach(:all) == if terms.can_split { 0 } else { account.unpaid.units }
      }
    }
}

proof fn repeats_begin_in_order(plan: Plan, paydays: Paydays, bills: [Size], choices: [Choices]) {
  require choices.size == bills.size
    and every at, bill in bills { are_choices_for(choices[at], plan, paydays, bill) }

  claim search.are_full_ranges(choices, paydays.days.size)
}

// The cents of a payment, if it's made from `first` to `last`.
spec fn cents_between(payment: Payment, first: Int, last: Int) -> Int {
  if first <= payment.day <= last { payment.amount.units } else { 0 }
}

spec fn paid_between(plan: Plan, bill: Int, first: Int, last: Int) -> Int {
  plan.funds.payments.sum(payment => if payment.bill == bill {
    cents_between(payment, first, last)
  } else {
    0
  })
}

// The choice that stands for how a plan pays a bill.
spec fn pick_of(plan: Plan, bill: Int, choices: [Choice], paydays: Paydays) -> Choice? {
  account = try plan.accounts.get(bill)
  if account.unpaid > 0 { return choices.last() }

  settled_in = paydays.period_of(max(try account.last_paid_on, paydays.start))
  choices.get(max(settled_in - (try choices.first()).period, 0))
}

spec fn continues(other: Plan, past: Plan, start: Int) -> Bool {
  other.has_same_start(past, start) and past.funds.payments.all(payment => payment.day < start)
}

proof fn past_is_paid(other: Plan, past: Plan, start: Int, bill: Int) {
  require continues(other, past, start) and 0 <= bill < past.accounts.size

  claim other.accounts[bill].paid.units
    == past.accounts[bill].paid.units + paid_between(other, bill, start, max_day)

  prove past.funds.payments == other.funds.payments.filter(payment => payment.day < start)
}

// Whether the pick needs no more money than the plan pays on the bill, and leaves no more unpaid.
spec fn is_no_worse(pick: Choice, plan: Plan, bill: Int, paydays: Paydays) -> Bool {
  leaves_no_more(:near, pick, plan, bill, paydays.start)
    and leaves_no_more(:all, pick, plan, bill, paydays.start)
    and every period in 0..paydays.days.size {
      pick.held_in(period) <= paid_between(plan, bill, paydays.start, paydays.last_day_of(period))
    }
}

spec fn leaves_no_more(scope: Scope, pick: Choice, plan: Plan, bill: Int, start: Int) -> Bool {
  unpaid = plan.unpaid_cents_on(bill, scope)
  pick.out_of_reach(scope) <= unpaid
    and pick.demand(scope) <= unpaid + paid_between(plan, bill, start, max_day)
}

proof fn pick_is_no_worse(other: Plan, past: Plan, paydays: Paydays, bill: Int, choices: [Choice]) {
  require continues(other, past, paydays.start) and are_choices_for(choices, past, paydays, bill)

  claim pick_of(other, bill, choices, paydays) is some(pick)
    and choices.has(pick)
    and is_no_worse(pick, other, bill, paydays)

  past_is_paid(other, past, paydays.start, bill)
  terms = past.budget.bills[bill]
  account = other.accounts[bill]
  if account.unpaid > 0 {
    prove terms.can_split or account.paid == 0
    prove is_no_worse(search.never_of(choices), other, bill, paydays)
    return
  }

  last = account.last_paid_on else return
  prove last >= paydays.start by {
    prove past.funds.payments == other.funds.payments.filter(payment => payment.day < paydays.start)
    if last < paydays.start {
      prove past.accounts[bill].last_paid_on is some(before) and before <= last
    }
  }

  settled_in = paydays.period_of(last)
  pick = choices[max(settled_in - choices[0].period, 0)]
  prove terms.total_on(max(terms.grace_end, paydays.days[pick.period])) <= terms.total_on(last)
  prove every period in pick.period..paydays.days.size {
    paid_between(other, bill, paydays.start, paydays.last_day_of(period))
      == paid_between(other, bill, paydays.start, max_day)
  } by {
    prove last <= paydays.last_day_of(period)
  }
}

// Every plan settles repeats oldest first, so its picks are in turn.
proof fn picks_keep_turns(
  other: Plan,
  past: Plan,
  paydays: Paydays,
  older: Int,
  newer: Int,
  older_choices: [Choice],
  newer_choices: [Choice],
) {
  require continues(other, past, paydays.start)
  require are_choices_for(older_choices, past, paydays, older)
    and are_choices_for(newer_choices, past, paydays, newer)

  claim if pick_of(other, older, older_choices, paydays) is some(first)
      and pick_of(other, newer, newer_choices, paydays) is some(second)
      and first.comes_before(second) {
    first.period <= second.period
  }

  first = pick_of(other, older, older_choices, paydays) else return
  second = pick_of(other, newer, newer_choices, paydays) else return
  if not first.comes_before(second) or other.accounts[newer].unpaid > 0 { return }
  last = other.accounts[newer].last_paid_on else return

  // The newer repeat's last installment had to wait for the older one.
  prove other.is_turn_of(newer, last)
}

// By the end of a period, the plan has paid these bills no more than was unspent.
proof fn bills_share_the_money(
  other: Plan,
  past: Plan,
  paydays: Paydays,
  bills: [Size],
  period: Int,
) {
  require continues(other, past, paydays.start) and paydays.has_every_payday(past)
  require 0 <= period < paydays.days.size
  require every j, bill in bills {
    every i in 0..j { bills[i] != bill }
  }

  spec start = paydays.start
  spec last = paydays.last_day_of(period)
  claim bills.sum(bill => paid_between(other, bill, start, last))
    <= unspent_in(past, paydays, period)

  payments = other.funds.payments
  sum_over_keys(
    bills,
    payments,
    payment => payment.bill,
    payment => cents_between(payment, start, last),
  )
  prove past.funds.payments == payments.filter(payment => payment.day < start)
  prove start <= paydays.days[period] <= last
  prove payments.sum(payment => cents_between(payment, start, last))
      + spent_by(past.funds.payments, last)
    == spent_by(payments, last)
  prove spent_by(payments, last) <= spendable_by(past.funds.headroom, past.funds.arrivals, last)
  prove every arrival in past.funds.arrivals {
    (arrival.day <= last) == (arrival.day <= paydays.days[period])
  }

  prove funds.received_by(past.funds.arrivals, last)
    == funds.received_by(past.funds.arrivals, paydays.days[period])
}

proof fn some_bills_leave_no_more(scope: Scope, plan: Plan, bills: [Size]) {
  require every j, bill in bills {
    bill < plan.accounts.size and every i in 0..j { bills[i] != bill }
  }

  claim bills.sum(bill => plan.unpaid_cents_on(bill, scope)) <= plan.unpaid_cents_in(scope)

  all = range_list(0, plan.accounts.size)
  sum_over_keys(bills, all, bill => bill, bill => plan.unpaid_cents_on(bill, scope))
  prove every bill in bills {
    plan.unpaid_cents_on(bill, scope)
      <= all.sum(each => if each == bill { plan.unpaid_cents_on(each, scope) } else { 0 })
  } by {
    prove all[bill] == bill
  }
}

proof fn picks_leave_no_more(
  scope: Scope,
  picks: [Choice],
  slack: Slack,
  plan: Plan,
  bills: [Size],
  start: Int,
) {
  require every j, bill in bills {
    bill < plan.accounts.size and every i in 0..j { bills[i] != bill }
  }

  require picks.size == bills.size
    and every at, pick in picks { leaves_no_more(scope, pick, plan, bills[at], start) }
  require slack.left.last() is some(money)
    and bills.sum(bill => paid_between(plan, bill, start, max_day)) <= money.units

  claim search.left_unpaid_in(scope, picks, slack, 0) <= plan.unpaid_cents_in(scope)

  some_bills_leave_no_more(scope, plan, bills)

  // Both of the sums in `left_unpaid_in` are compared bill by bill.
  sum_le_by_position(
    picks,
    bills,
    pick => pick.out_of_reach(scope),
    bill => plan.unpaid_cents_on(bill, scope),
  )
  sum_le_by_position(
    picks,
    bills,
    pick => pick.demand(scope),
    bill => plan.unpaid_cents_on(bill, scope) + paid_between(plan, bill, start, max_day),
  )
}

proof fn no_plan_beats_the_search(
  cents: Cents,
  past: Plan,
  paydays: Paydays,
  slack: Slack,
  bills: [Size],
  choices: [Choices],
) {
  require paydays.has_every_payday(past)
    and past.funds.payments.all(payment => payment.day < paydays.start)
  require slack.left.size == paydays.days.size
    and every period, left in slack.left { left.units == unspent_in(past, paydays, period) }
  require choices.size == bills.size and every j, bill in bills {
    are_choices_for(choices[j], past, paydays, bill) and every i in 0..j { bills[i] != bill }
  }

  require search.is_least(cents, slack, choices)

  claim past.must_leave_unpaid(cents, paydays.start)

  prove every other: Plan {
    if other.has_same_start(past, paydays.start) { other.unpaid_cents().is_at_least(cents) }
  } by {
    picks = range_list(0, bills.size)
      .map(at => pick_of(other, bills[at], choices[at], paydays) else choices[at][0])
    prove every at, pick in picks {
      choices[at].has(pick) and is_no_worse(pick, other, bills[at], paydays)
    } by {
      pick_is_no_worse(other, past, paydays, bills[at], choices[at])
    }

    prove every period, left in slack.left {
      picks.sum(pick => pick.held_in(period)) <= left.units
    } by {
      sum_le_by_position(
        picks,
        bills,
        pick => pick.held_in(period),
        bill => paid_between(other, bill, paydays.start, paydays.last_day_of(period)),
      )
      bills_share_the_money(other, past, paydays, bills, period)
    }

    prove every i in 0..bills.size {
      every j in 0..bills.size {
        if picks[i].comes_before(picks[j]) { picks[i].period <= picks[j].period }
      }
    } by {
      pick_is_no_worse(other, past, paydays, bills[i], choices[i])
      pick_is_no_worse(other, past, paydays, bills[j], choices[j])
      picks_keep_turns(other, past, paydays, bills[i], bills[j], choices[i], choices[j])
    }

    prove search.keeps_turns(picks)
    prove search.is_possible(picks, slack, choices)

    bills_share_the_money(other, past, paydays, bills, paydays.days.size - 1)
    prove paydays.last_day_of(paydays.days.size - 1) == max_day
    prove bills.sum(bill => paid_between(other, bill, paydays.start, max_day))
      <= slack.left[slack.left.size - 1].units
    picks_leave_no_more(:near, picks, slack, other, bills, paydays.start)
    picks_leave_no_more(:all, picks, slack, other, bills, paydays.start)
  }
}
