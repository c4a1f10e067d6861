// How much a purchase may cost, if the essential bills are to be safe from a client who then misses
// an invoice.
import ./budget { Day, Invoice }
import ./money { Money }
import ./plan { Plan }

// An invoice, or a payment that could be put off until `last_day`. `change` is negative for a
// payment, which has no client.
type Entry { planned_on: Day, last_day: Day, change: Money, client_key: Text? = none }

// For each of the plan's invoices, the least that would be left above the floor if it were missed.
// That's negative if the essential bills need the client.
pub fn cushions(plan: Plan) -> List<Money> {
  entries = essential_entries(plan)
  plan.budget.invoices.map(invoice => cushion(plan, entries, invoice))
}

// The sort is stable, so a day's invoices stay ahead of the payments that they fund.
fn essential_entries(plan: Plan) -> List<Entry> {
  bills = plan.budget.bills
  incoming = plan.budget.invoices.map(invoice => Entry {
    planned_on: invoice.late,
    last_day: invoice.late,
    change: invoice.amount,
    client_key: invoice.client_key(),
  })

  outgoing = plan.funds.payments
    .filter(payment => bills[payment.bill].importance is :essential)
    .map(payment => Entry {
      planned_on: payment.day,
      last_day: bills[payment.bill].grace_end,
      change: -payment.amount,
    })

  (incoming + outgoing).sorted_by(entry => entry.last_day)
}

fn cushion(plan: Plan, entries: [Entry], missed: Invoice) -> Money {
  start = missed.late
  client_key = missed.client_key()
  var balance = plan.funds.balance_before(start), lowest = balance
  for entry in entries {
    if entry.planned_on >= start and entry.client_key != client_key {
      balance += entry.change
      lowest = min(lowest, balance)
    }
  }

  lowest
}
