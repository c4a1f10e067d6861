// How much a purchase may cost, if the essential bills are to be safe from a client who then misses
// an invoice.
import ./budget { Bill, Day, Invoice, still_expected }
import ./funds { Payment }
import ./money { Money }
import ./plan { Plan, latest_arrival }

part proofs/cushion

// Whether each purchase from `start` on leaves enough for the essential bills, if any one invoice
// that's expected after it is missed.
pub spec fn has_safe_purchases(plan: Plan, start: Int) -> Bool {
  every payment in plan.funds.payments {
    if plan.budget.bills[payment.bill].importance is :optional and payment.day >= start {
      every invoice in plan.budget.invoices {
        if invoice.late > payment.day { has_cushion(plan, invoice, 0) }
      }
    }
  }
}

pub spec fn has_cushion(plan: Plan, missed: Invoice, cents: Int) -> Bool {
  every day: Int {
    if day >= missed.late { left_if_missed(plan, missed, day) >= cents }
  }
}

// The cents above the floor on `day`. She follows the plan until the invoice's latest date. From
// then on she counts on nothing from that client, and pays only the essential bills, each at the
// end of its grace.
pub spec fn left_if_missed(plan: Plan, missed: Invoice, day: Int) -> Int {
  arrivals = still_expected(plan.budget.invoices, missed).map(latest_arrival)
  plan.funds.headroom.units
    + funds.received_by(arrivals, day)
    - plan.funds.payments.sum(payment => needed_by(day, payment, plan.budget.bills, missed.late))
}

pub spec fn needed_by(day: Int, payment: Payment, bills: [Bill], start: Int) -> Int {
  bill = bills.get(payment.bill) else return 0
  is_needed = payment.day < start or (bill.importance is :essential and bill.grace_end <= day)
  if is_needed { payment.amount.units } else { 0 }
}

// An invoice, or a payment that could be put off until `last_day`. `change` is negative for a
// payment, which has no client.
type Entry { planned_on: Day, last_day: Day, change: Money, client_key: Text? = none }

// For each of the plan's invoices, the least that would be left above the floor if it were missed.
// That's negative if the essential bills need the client.
pub fn cushions(plan: Plan) -> List<Money> {
  claim result.size == plan.budget.invoices.size
  claim every at, invoice in plan.budget.invoices { has_cushion(plan, invoice, result[at].units) }

  entries = essential_entries(plan)
  plan.budget.invoices.map(invoice => cushion(plan, entries, invoice))
}

// The purchase's due date, or else the latest date of the last invoice that it has to wait for.
pub fn first_safe_day(purchase: Bill, invoices: [Invoice], cushions: [Money]) -> Day {
  claim every at, invoice in invoices {
    if invoice.late > result { cushions[at] >= purchase.amount }
  }

  var day = purchase.due
  for at, invoice in invoices {
    if cushions[at] < purchase.amount { day = max(day, invoice.late) }
  }

  day
}

// The sort is stable, so a day's invoices stay ahead of the payments that they fund.
fn essential_entries(plan: Plan) -> List<Entry> {
  claim are_entries_for(result, plan)

  bills = plan.budget.bills
  incoming = plan.budget.invoices.map(invoice => Entry {
    planned_on: invoice.late,
    last_day: invoice.late,
    change: invoice.amount,
    client_key: invoice.client_key(),
  })

  outgoing = plan.funds.payments
    .filter(payment => bills[payment.bill].importance is :essential)
    .map(payment => Entry {
      planned_on: payment.day,
      last_day: bills[payment.bill].grace_end,
      change: -payment.amount,
    })

  prove every missed in plan.budget.invoices {
    every day: Int {
      if day >= missed.late {
        plan.funds.cents_before(missed.late)
            + added_by(incoming, day, missed)
            + added_by(outgoing, day, missed)
          == left_if_missed(plan, missed, day)
      }
    }
  } by {
    prove funds.received_by(plan.funds.arrivals, missed.late - 1) + added_by(incoming, day, missed)
      == funds.received_by(still_expected(plan.budget.invoices, missed).map(latest_arrival), day)
    prove funds.spent_by(plan.funds.payments, missed.late - 1) - added_by(outgoing, day, missed)
      == plan.funds.payments.sum(payment => needed_by(day, payment, bills, missed.late))
  }

  (incoming + outgoing).sorted_by(entry => entry.last_day)
}

fn cushion(plan: Plan, entries: [Entry], missed: Invoice) -> Money {
  claim if are_entries_for(entries, plan) and plan.budget.invoices.has(missed) {
    has_cushion(plan, missed, result.units)
  }

  start = missed.late
  client_key = missed.client_key()
  var balance = plan.funds.balance_before(start), lowest = balance
  spec opening = balance.units
  for at, entry in entries {
    invariant balance.units == opening + added_by(entries[..at], funds.last_day, missed)
    invariant if are_entries_for(entries, plan) {
      every day: Int {
        lowest.units <= opening + added_by(entries[..at], day, missed)
      }
    }

    if entry.planned_on >= start and entry.client_key != client_key {
      balance += entry.change
      lowest = min(lowest, balance)
    }
  }

  lowest
}
