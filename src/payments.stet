// Turns the period that the search picked for each bill into payments, with their days and amounts.
import ./budget { Bill, Day, Importance }
import ./decision { Decision }
import ./funds { Payment, spendable_by, spent_by }
import ./paydays { Paydays, is_backed, unspent_in }
import ./plan { Plan, has_same_past, is_open }
import ./search { Choice }
import ./slack { Slack }
import ./unreachable { ruled_out }

part proofs/payments

spec fn has_same_accounts(plan: Plan, earlier: Plan, importance: Importance) -> Bool {
  every i, bill in plan.budget.bills {
    if bill.importance == importance { earlier.accounts.get(i) == plan.accounts[i] }
  }
}

// Pays the open bills, or just the essential ones.
pub fn pay_bills(take plan: Plan, paydays: Paydays, decision: Decision, pays_normal: Bool) -> Plan {
  proved require paydays.suits(plan) and decision.suits(plan, paydays)
  claim has_same_past(result, old plan, paydays.start)
  claim pays_normal or has_same_accounts(result, old plan, :normal)
  claim has_same_accounts(result, old plan, :optional)

  open = decision.open
  var slack = copy decision.slack, picks = copy decision.answer.picks
  for at, pick in picks {
    invariant slack.left.size == paydays.days.size
    invariant every period, left in slack.left {
      left.units + picks[..at].sum(each => each.held_in(period))
        <= unspent_in(plan, paydays, period)
    }

    slack.reserve(pick.period, pick.price)
  }

  // What's left over is reserved too, if an essential bill can take it in installments.
  left_over = slack.left_over()
  if left_over > 0 and first_to_absorb(plan, open, picks) is some(at) {
    picks[at].period = paydays.days.size - 1
    picks[at].price = left_over
    slack.reserve(picks[at].period, picks[at].price)
  }

  // One by one, the bills trade the money that was reserved for them for real payments. Those that
  // can be split go last, so that an installment doesn't keep a whole bill from its due date.
  var order = List.filled_by(open.size, at => at)
  order.sort_by(at => paying_order(plan.budget.bills[open[at]]))

  // Those trades release no more than was reserved.
  prove every period, left in slack.left {
    left.units + order.sum(at => picks[at].held_in(period)) <= unspent_in(plan, paydays, period)
  } by {
    prove left.units + picks.sum(each => each.held_in(period)) <= unspent_in(plan, paydays, period)
  }

  for done, at in order {
    invariant every later in done..order.size { is_open(plan, open[order[later]], paydays.start) }
    invariant every period, left in slack.left {
      left.units + order[done..].sum(each => picks[each].held_in(period))
        <= unspent_in(plan, paydays, period)
    }

    slack.release(picks[at].period, picks[at].price)
    if pays_normal or plan.budget.bills[open[at]].importance is :essential {
      pay_soonest(edit plan, edit slack, paydays, open[at])
    }
  }

  plan
}

// Of the essential bills that can be split and are never paid off, the one that's due first, and
// then listed first. So it's a near one if there is one. The result is a position in `open`.
fn first_to_absorb(plan: Plan, open: [Size], picks: [Choice]) -> Size? {
  List
    .filled_by(open.size, at => at)
    .filter(at => picks[at].can_absorb.all > 0)
    .min_by(at => (plan.budget.bills[open[at]].due, open[at]))
}

fn paying_order(bill: Bill) -> (Bool, Int, Int) {
  (bill.can_split, bill.importance.precedence, bill.due)
}

// Pays the bill on its due date or as soon after as it can. Until then, a bill that can be split
// gets whatever no other bill needs. A repeat waits for the earlier ones, which have been dealt
// with.
fn pay_soonest(edit plan: Plan, edit slack: Slack, paydays: Paydays, bill: Size) {
  proved require paydays.suits(plan) and is_backed(slack, plan, paydays)
  proved require is_open(plan, bill, paydays.start)
  claim has_same_past(plan, old plan, paydays.start)
  claim every other, account in old plan.accounts {
    if other != bill { plan.accounts[other] == account }
  }

  claim is_in_step(slack, plan, old slack, old plan, paydays)

  first_day = plan.turn_begins(bill) else return
  can_split = plan.budget.bills[bill].can_split
  chances = paydays.chances_from(plan.budget.bills[bill].due)
  for at, day in chances {
    invariant has_same_past(plan, old plan, paydays.start)
    invariant every other, account in old plan.accounts {
      if other != bill { plan.accounts[other] == account }
    }

    invariant is_in_step(slack, plan, old slack, old plan, paydays)
    invariant plan.is_turn_of(bill, first_day)
    invariant every later in chances[at..] { is_open(plan, bill, later) }

    if day < first_day { continue }
    period = paydays.period_of(day)
    owed = plan.owed_on(bill, day)
    amount = min(owed, slack.available(period))
    if amount == owed or (can_split and amount > 0) {
      payment = Payment { bill, day, amount }
      proof slack_leaves_room(slack, plan, paydays, payment, period)
      proof open_bill_accepts(plan, payment)
      slack.reserve(period, amount)
      if not plan.try_pay(payment) { ruled_out("the slack allowed a bad payment") }
    }

    if amount == owed { return }
  }
}
