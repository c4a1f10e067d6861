// What may be spent while staying "safe from the clients": whichever one later invoice is missed,
// the essential bills can still be paid in time. An invoice's cushion is the least that she'd have
// above the floor if it were missed.
//
// Two kinds of payment have to be safe: purchases, and installments that don't settle a normal
// bill. Each takes from the cushions of the invoices that are expected after it. They differ in
// three ways:
// - A purchase is made whole, so it waits for its `first_safe_day`. An installment is cut to its
//   `safe_part`.
// - A purchase is extra to its plan. An installment is already in it, so it's `put_back` first, and
//   takes nothing from an invoice by whose date its bill is settled anyway.
// - Neither is safe while an essential bill is going to be late. A Plan refuses such a purchase by
//   itself, so only `safe_part` has to look.
import ./budget { Bill, Day, Invoice, max_day, still_expected }
import ./funds { Payment }
import ./money { Money }
import ./plan { Plan, latest_arrival }

part proofs/cushion

pub spec fn has_cushion(plan: Plan, missed: Invoice, cents: Int) -> Bool {
  every day: Int {
    if day >= missed.late { left_if_missed(plan, missed, day) >= cents }
  }
}

// Whether each essential bill is on time, or is settled before `day`.
pub spec fn no_essential_waits(plan: Plan, day: Int) -> Bool {
  every i, bill in plan.budget.bills {
    if bill.importance is :essential {
      plan.accounts[i].settled_on() is some(last) and (last <= bill.grace_end or last < day)
    }
  }
}

// The cents above the floor on `day`. She follows the plan until the invoice's latest date. From
// then on she counts on nothing from that client, and pays only the essential bills, each at the
// end of its grace.
pub spec fn left_if_missed(plan: Plan, missed: Invoice, day: Int) -> Int {
  arrivals = still_expected(plan.budget.invoices, missed).map(latest_arrival)
  plan.funds.headroom.units
    + funds.received_by(arrivals, day)
    - plan.funds.payments.sum(payment => needed_by(day, payment, plan.budget.bills, missed.late))
}

pub spec fn needed_by(day: Int, payment: Payment, bills: [Bill], start: Int) -> Int {
  bill = bills.get(payment.bill) else return 0
  is_needed = payment.day < start or (bill.importance is :essential and bill.grace_end <= day)
  if is_needed { payment.amount.units } else { 0 }
}

pub type Cushions {
  // One for each of the plan's invoices. It's negative if the essential bills need the client.
  pub readonly by_invoice: List<Money>,

  // No invoice that's expected by this day can be done without.
  pub readonly essentials_late_until: Int,
}

pub spec fn Cushions.are_left_by(self, plan: Plan) -> Bool {
  @by_invoice.size == plan.budget.invoices.size and every at, invoice in plan.budget.invoices {
    has_cushion(plan, invoice, @by_invoice[at].units)
  }
}

pub fn Cushions.new(plan: Plan) -> Cushions {
  claim result.are_left_by(plan)
  claim every invoice in plan.budget.invoices {
    if invoice.late > result.essentials_late_until { no_essential_waits(plan, invoice.late) }
  }

  entries = essential_entries(plan)
  by_invoice = plan.budget.invoices.map(invoice => cushion(plan, entries, invoice))
  Cushions { by_invoice, essentials_late_until: essentials_late_until(plan) }
}

// The purchase's due date, or else the latest date of the last invoice that it has to wait for.
pub fn Cushions.first_safe_day(self, plan: Plan, purchase: Bill) -> Day {
  claim every at, invoice in plan.budget.invoices {
    if invoice.late > result { @by_invoice[at] >= purchase.amount }
  }

  var day = purchase.due
  for at, invoice in plan.budget.invoices {
    if @by_invoice[at] < purchase.amount { day = max(day, invoice.late) }
  }

  day
}

// How much of the installment is safe on its day.
pub fn Cushions.safe_part(self, plan: Plan, installment: Payment) -> Money {
  proved require @by_invoice.size == plan.budget.invoices.size
  proved require installment.bill < plan.accounts.size
  claim 0 <= result <= installment.amount
  claim result == 0 or @allow(result, installment, plan)
  claim result == installment.amount
    or plan.budget.invoices.any(invoice => invoice.late > installment.day)

  var safe: Money = installment.amount
  for at, invoice in plan.budget.invoices {
    if invoice.late <= installment.day { continue }
    if invoice.late <= @essentials_late_until or @by_invoice[at] < 0 { return 0 }
    if is_at_stake(plan, installment, invoice) { safe = min(safe, @by_invoice[at]) }
  }

  safe
}

pub fn Cushions.take_out(edit self, plan: Plan, payment: Payment) {
  proved require @by_invoice.size == plan.budget.invoices.size
  proved require payment.bill < plan.accounts.size
  claim @has_paid(payment, old self, plan)

  for at, invoice in plan.budget.invoices {
    if is_at_stake(plan, payment, invoice) { @by_invoice[at] -= payment.amount }
  }
}

// Gives back what some of the plan's own installments have taken.
pub fn Cushions.put_back(edit self, plan: Plan, installments: [Payment]) {
  for at, invoice in plan.budget.invoices {
    @by_invoice[at] += installments.sum(payment => {
      if is_at_stake(plan, payment, invoice) { Money(payment.amount) } else { Money(0) }
    })
  }
}

// Whether the payment leaves her less when the invoice is missed. An installment doesn't if its
// bill is settled before then anyway.
pub fn is_at_stake(plan: Plan, payment: Payment, invoice: Invoice) -> Bool {
  payment.day < invoice.late
    and not (plan.accounts[payment.bill].settled_on() is some(day)
      and day < invoice.late
      and plan.budget.bills[payment.bill].importance is :normal)
}

// The last day on which an essential bill is paid late. It's the horizon's end if one is never paid
// off, and before today if they're all on time.
fn essentials_late_until(plan: Plan) -> Int {
  claim every invoice in plan.budget.invoices {
    if invoice.late > result { no_essential_waits(plan, invoice.late) }
  }

  var last = plan.budget.today - 1
  for at, bill in plan.budget.bills {
    invariant last >= plan.horizon.end or every i, each in plan.budget.bills[..at] {
      if each.importance is :essential {
        plan.accounts[i].settled_on() is some(settled) and settled <= max(each.grace_end, last)
      }
    }

    day: Int = plan.accounts[at].settled_on() else plan.horizon.end
    if bill.importance is :essential and day > bill.grace_end { last = max(last, day) }
  }

  last
}

// An invoice, or a payment that could be put off until `deadline`. `change` is negative for a
// payment, which has no client.
type Entry { planned_on: Day, deadline: Day, change: Money, client_key: Text? = none }

// The sort is stable, so a day's invoices stay ahead of the payments that they fund.
fn essential_entries(plan: Plan) -> List<Entry> {
  claim are_entries_for(result, plan)

  bills = plan.budget.bills
  incoming = plan.budget.invoices.map(invoice => Entry {
    planned_on: invoice.late,
    deadline: invoice.late,
    change: invoice.amount,
    client_key: invoice.client_key(),
  })

  outgoing = plan.funds.payments
    .filter(payment => bills[payment.bill].importance is :essential)
    .map(payment => Entry {
      planned_on: payment.day,
      deadline: bills[payment.bill].grace_end,
      change: -payment.amount,
    })

  prove every missed in plan.budget.invoices {
    every day: Int {
      if day >= missed.late {
        plan.funds.cents_before(missed.late)
            + added_by(incoming, day, missed)
            + added_by(outgoing, day, missed)
          == left_if_missed(plan, missed, day)
      }
    }
  } by {
    prove funds.received_by(plan.funds.arrivals, missed.late - 1) + added_by(incoming, day, missed)
      == funds.received_by(still_expected(plan.budget.invoices, missed).map(latest_arrival), day)
    prove funds.spent_by(plan.funds.payments, missed.late - 1) - added_by(outgoing, day, missed)
      == plan.funds.payments.sum(payment => needed_by(day, payment, bills, missed.late))
  }

  (incoming + outgoing).sorted_by(entry => entry.deadline)
}

fn cushion(plan: Plan, entries: [Entry], missed: Invoice) -> Money {
  claim if are_entries_for(entries, plan) and plan.budget.invoices.has(missed) {
    has_cushion(plan, missed, result.units)
  }

  start = missed.late
  client_key = missed.client_key()
  var balance = plan.funds.balance_before(start), lowest = balance
  spec opening = balance.units
  for at, entry in entries {
    invariant balance.units == opening + added_by(entries[..at], max_day, missed)
    invariant if are_entries_for(entries, plan) {
      every day: Int {
        lowest.units <= opening + added_by(entries[..at], day, missed)
      }
    }

    if entry.planned_on >= start and entry.client_key != client_key {
      balance += entry.change
      lowest = min(lowest, balance)
    }
  }

  lowest
}
