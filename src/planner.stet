// Chooses the payments for a plan. The search decides which bills are late and until when, and then
// each bill gets its dates and installments.
import ./budget { Bill, Budget, Day, Importance, Invoice }
import ./cost { Cents, Cost, Scope, Unpaid }
import ./funds { Payment, spendable_by, spent_by }
import ./installments
import ./paydays { Paydays, unspent_in }
import ./payments { pay_bills }
import ./plan { Plan, has_same_past, is_open }
import ./proofs/sums { sum_le_by_position, sum_over_keys }
import ./purchases { add_purchases, has_safe_purchases }
import ./search { Choice, Choices }
import ./slack { Slack }
import ./turns { Repeat }
import ./unreachable { ruled_out }
import ./weekends

part proofs/least_unpaid

// A count and not a time, so that a budget gets the same plan on every machine.
pub const max_search_steps = 5_000_000

// Essential bills come first even if the search was cut short.
pub data Schedule {
  plan: Plan,
  is_cheapest: Bool,  // It's false if the search was cut short.
  holds_money_back: Bool = false,  // From normal bills, in case the essential ones could use it.
  depend_on_clients: List<Size> = [],  // Purchases skipped only in case a client misses an invoice.
} where plan.puts_essentials_first()

// Rule 5: no payments from `start` on could leave less unpaid on essential bills, unless the
// schedule says that its search was cut short, and pays no normal bill.
pub spec fn Schedule.leaves_least_unpaid(self, start: Int) -> Bool {
  @plan.must_leave_unpaid(@plan.unpaid_cents(), start)
    or not (@is_cheapest or @plan.pays_normal_bills_from(start))
}

// The plan for when every client pays on the latest date.
pub fn schedule(budget: Budget, max_steps: Int = max_search_steps) -> Schedule {
  proved require budget.is_current()
  claim result.plan.budget == budget and result.plan.revised_on is none
  claim result.plan.horizon == budget.horizon()
  claim result.plan.payments_before(budget.today).is_empty()
  claim result.leaves_least_unpaid(budget.today) and has_safe_purchases(result.plan, budget.today)

  complete(Plan(budget, budget.horizon()), budget.today, max_steps)
}

// Plans again from `day` on, now counting on `invoices`.
pub fn revise(
  plan: Plan,
  day: Day,
  invoices: [Invoice],
  max_steps: Int = max_search_steps,
) -> Schedule {
  proved require plan.budget.today <= day <= plan.horizon.last_payday
  proved require every invoice in invoices {
    plan.budget.today <= invoice.late <= plan.horizon.last_payday
  }

  proved require plan.has_its_past_funded_by(invoices, day)
  claim result.plan.revises(plan, day, invoices)
  claim result.leaves_least_unpaid(day) and has_safe_purchases(result.plan, day)

  past = plan.carried_over(day, invoices) else ruled_out("a revision doesn't change the past")
  complete(past, day, max_steps)
}

// Adds payments from `start` on.
fn complete(past: Plan, start: Day, max_steps: Int) -> Schedule {
  proved require past.budget.today <= start <= past.horizon.last_payday
  proved require every payment in past.funds.payments { payment.day < start }
  proved require past.revised_on == Int(start) or past.funds.payments.is_empty()
  claim has_same_past(result.plan, past, start)
  claim result.leaves_least_unpaid(start)
  claim has_safe_purchases(result.plan, start)

  paydays = Paydays(past, start)
  slack = Slack(paydays.days.map(day => past.funds.spare_on(day)))
  open = open_bills(past)
  choices = open.map(bill => choices_for(past, paydays, bill))
  answer = search.cheapest(slack, choices, max_steps)

  // What the search says of its picks is true of every plan.
  spec least = answer.least_unpaid.cents()
  prove past.must_leave_unpaid(least, start) by {
    count = search.essential_count(choices)
    prove every period, left in slack.left { left.units == unspent_in(past, paydays, period) } by {
      funds.unspent_is_spare(past.funds, paydays.days[period])
    }

    prove every at, bill in open[..count] { are_choices_for(choices[at], past, paydays, bill) }
    repeats_begin_in_order(past, paydays, open[..count], choices[..count])
    no_plan_beats_the_search(least, past, paydays, slack, open[..count], choices[..count])
  }

  draft = pay_bills(past, slack, paydays, open, answer.picks, pays_normal: true)
  var plan = installments.hold_back(draft, paydays.days, start)

  // Unless no plan could leave less unpaid on essential bills, a better one might need the money
  // that the normal bills took.
  leaves_least = plan.cost().unpaid_essentials <= answer.least_unpaid
  holds_money_back = not leaves_least and plan.pays_normal_bills_from(start)
  if holds_money_back {
    plan = pay_bills(past, slack, paydays, open, answer.picks, pays_normal: false)
  }

  spec unpaid = plan.unpaid_cents()

  // Bills have Friday's money before purchases do, and a purchase has to be safe once they're paid.
  weekends.pay_on_fridays(edit plan, start)
  depend_on_clients = add_purchases(edit plan, paydays)
  prove plan.unpaid_cents() == unpaid
  prove if leaves_least { least.is_at_least(unpaid) }

  // allow(slow-guard): checking a plan costs far less than searching for it.
  Schedule {
    plan,
    is_cheapest: answer.is_cheapest and leaves_least,
    holds_money_back,
    depend_on_clients,
  }
}

// The bills that still have to be paid. Essential ones come first, and then those that are dearest
// to put off for their size. So a line's repeats are in date order.
fn open_bills(plan: Plan) -> List<Size> {
  claim every j, bill in result {
    bill < plan.accounts.size
      and plan.budget.bills[bill].importance is not :optional
      and plan.accounts[bill].unpaid > 0
      and every i in 0..j { result[i] != bill }
  }

  open = List.filled_by(plan.accounts.size, at => Size(at)).filter(at => {
    plan.budget.bills[at].importance is not :optional and plan.accounts[at].unpaid > 0
  })

  open.sorted_by(at => {
    bill = plan.budget.bills[at]
    (Int(bill.importance), -F64(plan.accounts[at].fees) / F64(bill.amount), bill.grace_end)
  })
}

fn choices_for(plan: Plan, paydays: Paydays, bill: Size) -> Choices {
  proved require paydays.suits(plan) and is_open(plan, bill, paydays.start)
  claim every choice in result {
    choice.is_essential == (plan.budget.bills[bill].importance is :essential)
  }

  claim if plan.budget.bills[bill].importance is :essential {
    are_choices_for(result, plan, paydays, bill)
  }

  terms = plan.budget.bills[bill]
  account = plan.accounts[bill]
  today = plan.budget.today
  is_essential = terms.importance is :essential
  is_near = is_essential and terms.is_near(today)
  repeat = terms.series.map(series => Repeat { series: u32(series), rank: i32(terms.grace_end) })
  var choices = paydays.chances_from(terms.grace_end).map(day => Choice {
    period: paydays.period_of(day),
    price: plan.owed_on(bill, day),
    cost: Cost.of(terms, day, today, plan.horizon),
    is_essential,
    is_near,
    repeat,
  })

  cost = Cost.of(terms, none, today, plan.horizon, account.paid)
  choices.push(Choice {
    period: paydays.days.size,
    price: 0,
    cost,
    is_essential,
    is_near,
    can_absorb: if terms.can_split { cost.unpaid_essentials } else { Unpaid {} },
    repeat,
  })

  choices
}
