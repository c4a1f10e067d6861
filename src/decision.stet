// Decides which bills are late and until when, by giving the search each open bill's choices.
import ./budget { max_day }
import ./cost { Cents, Cost, Scope, Unpaid }
import ./funds { Payment, spendable_by, spent_by }
import ./paydays { Paydays, is_backed, unspent_in }
import ./plan { Plan, is_open }
import ./proofs/sums { sum_le_by_position, sum_over_keys }
import ./search { Answer, Choice, Choices }
import ./slack { Slack }
import ./turns { Repeat }

part proofs/least_unpaid

pub data Decision {
  slack: Slack,      // The money that the open bills have to share.
  open: List<Size>,  // Their positions in the budget.
  answer: Answer,    // It has a pick for each of them.
}

// Whether the plan has that money, and each pick is for a different one of its open bills.
pub spec fn Decision.suits(self, plan: Plan, paydays: Paydays) -> Bool {
  is_backed(@slack, plan, paydays) and @answer.picks.size == @open.size and every j, bill in @open {
    is_open(plan, bill, paydays.start) and every i in 0..j { @open[i] != bill }
  }
}

// `past` has the payments that were made before the first of the paydays.
pub fn decide(past: Plan, paydays: Paydays, max_steps: Int) -> Decision {
  proved require paydays.suits(past) and paydays.has_every_payday(past)
  proved require every payment in past.funds.payments { payment.day < paydays.start }
  claim result.suits(past, paydays)
  claim past.must_leave_unpaid(result.answer.least_unpaid.cents(), paydays.start)

  slack = Slack(paydays.days.map(day => past.funds.spare_on(day)))
  open = open_bills(past)
  choices = open.map(bill => choices_for(past, paydays, bill))
  answer = search.cheapest(slack, choices, max_steps)

  // What the search says of its picks is true of every plan.
  spec least = answer.least_unpaid.cents()
  prove every period, left in slack.left { left.units == unspent_in(past, paydays, period) } by {
    funds.unspent_is_spare(past.funds, paydays.days[period])
  }

  prove past.must_leave_unpaid(least, paydays.start) by {
    count = search.essential_count(choices)
    repeats_begin_in_order(past, paydays, open[..count], choices[..count])
    no_plan_beats_the_search(least, past, paydays, slack, open[..count], choices[..count])
  }

  Decision { slack, open, answer }
}

// The bills that still have to be paid. Essential ones come first, and then those that are dearest
// to put off for their size. So a line's repeats are in date order.
fn open_bills(plan: Plan) -> List<Size> {
  claim every j, bill in result {
    bill < plan.accounts.size
      and plan.budget.bills[bill].importance is not :optional
      and plan.accounts[bill].unpaid > 0
      and every i in 0..j { result[i] != bill }
  }

  open = List.filled_by(plan.accounts.size, at => Size(at)).filter(at => {
    plan.budget.bills[at].importance is not :optional and plan.accounts[at].unpaid > 0
  })

  open.sorted_by(at => {
    bill = plan.budget.bills[at]
    (bill.importance.precedence, -F64(plan.accounts[at].fees) / F64(bill.amount), bill.grace_end)
  })
}

fn choices_for(plan: Plan, paydays: Paydays, bill: Size) -> Choices {
  proved require paydays.suits(plan) and is_open(plan, bill, paydays.start)
  claim every choice in result {
    choice.is_essential == (plan.budget.bills[bill].importance is :essential)
  }

  claim if plan.budget.bills[bill].importance is :essential {
    are_choices_for(result, plan, paydays, bill)
  }

  terms = plan.budget.bills[bill]
  account = plan.accounts[bill]
  today = plan.budget.today
  is_essential = terms.importance is :essential
  is_near = is_essential and terms.is_near(today)
  repeat = terms.series.map(series => Repeat { series: u32(series), rank: i32(terms.grace_end) })
  var choices = paydays.chances_from(terms.grace_end).map(day => Choice {
    period: paydays.period_of(day),
    price: plan.owed_on(bill, day),
    cost: Cost.of(terms, day, today, plan.horizon),
    is_essential,
    is_near,
    repeat,
  })

  cost = Cost.of(terms, none, today, plan.horizon, account.paid)
  choices.push(Choice {
    period: paydays.days.size,
    price: 0,
    cost,
    is_essential,
    is_near,
    can_absorb: if terms.can_split { cost.unpaid_essentials } else { Unpaid {} },
    repeat,
  })

  choices
}
