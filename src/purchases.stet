// Optional purchases are made last, from the money that a plan's bills leave.
import ./budget { Day }
import ./cushion { Cushions, has_cushion }
import ./funds { Payment }
import ./paydays { Paydays }
import ./plan { Plan, has_same_past, only_essentials_count }

// Whether each purchase from `start` on leaves enough for the essential bills, if any one invoice
// that's expected after it is missed.
pub spec fn has_safe_purchases(plan: Plan, start: Int) -> Bool {
  every payment in plan.funds.payments {
    if plan.budget.bills[payment.bill].importance is :optional and payment.day >= start {
      every invoice in plan.budget.invoices {
        if invoice.late > payment.day { has_cushion(plan, invoice, 0) }
      }
    }
  }
}

// Makes each optional purchase, in the order listed, on the first day that money is left over for
// it, and that no essential bill would need if a client then missed an invoice. Returns those that
// only that last condition stops.
pub fn add_purchases(edit plan: Plan, paydays: Paydays) -> List<Size> {
  proved require every payment in plan.funds.payments {
    plan.budget.bills[payment.bill].importance is not :optional or payment.day < paydays.start
  }

  claim has_same_past(plan, old plan, paydays.start) and has_safe_purchases(plan, paydays.start)

  // A purchase changes nothing about when another bill is settled, or what it costs.
  claim plan.unpaid_cents() == (old plan).unpaid_cents()
  claim every i, bill in plan.budget.bills {
    if bill.importance is not :optional { plan.accounts[i] == (old plan.accounts)[i] }
  }

  wanted = List
    .filled_by(plan.accounts.size, at => Size(at))
    .filter(at => can_afford(plan, at, paydays.start))
  if wanted.is_empty() { return [] }

  var cushions = Cushions(plan), stopped = List<Size>()
  for at in wanted {
    invariant cushions.are_left_by(plan)

    bill = plan.budget.bills[at]
    spec before = plan
    if buy_soonest(edit plan, paydays, at, cushions.first_safe_day(plan, bill)) is some(day) {
      purchase = Payment { bill: at, day, amount: bill.amount }
      proof cushion.purchase_takes_its_price(before, plan, purchase)

      // It waited for every invoice whose cushion it would have used up.
      prove every i, invoice in plan.budget.invoices {
        if invoice.late > day {
          cushions.by_invoice[i] >= bill.amount and has_cushion(plan, invoice, 0)
        }
      }

      cushions.take_out(plan, purchase)
    } else if can_afford(plan, at, paydays.start) {
      stopped.push(at)
    }
  }

  proof only_essentials_count(plan, old plan)
  stopped
}

// Whether the bill is a purchase that could still be made if every client could be trusted. Its
// last day is its best chance.
fn can_afford(plan: Plan, at: Size, start: Day) -> Bool {
  bill = plan.budget.bills[at]
  bill.importance is :optional
    and not plan.buys(at)
    and bill.grace_end >= start
    and bill.amount <= plan.funds.spare_on(bill.grace_end)
    and plan.allows_purchases_on(bill.grace_end)
}

// Returns the day of the purchase, if it's made.
fn buy_soonest(edit plan: Plan, paydays: Paydays, at: Size, first_day: Day) -> Day? {
  claim has_same_past(plan, old plan, paydays.start)
  claim every other, account in old plan.accounts {
    if other != at { plan.accounts[other] == account }
  }

  claim match result {
    some(day) => day >= max(first_day, paydays.start)
      and plan.funds.payments
        == old plan.funds.payments
          + [Payment { bill: at, day, amount: plan.budget.bills[at].amount }]
    none => plan.funds.payments == old plan.funds.payments
  }

  bill = plan.budget.bills[at]
  for day in paydays.chances_from(first_day) {
    if day > bill.grace_end { break }
    if plan.try_pay(Payment { bill: at, day, amount: bill.amount }) { return day }
  }

  none
}
