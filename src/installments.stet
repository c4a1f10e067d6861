// An installment that doesn't settle a normal bill saves nothing, so it waits until it's safe from
// the clients, as a purchase does.
import ./budget { Day, Invoice }
import ./cushion
import ./funds { Payment }
import ./money { Money }
import ./plan { Plan }
import ./unreachable { ruled_out }

// Makes the draft's payments again, with each such installment from `start` on cut to what's safe.
// The rest is paid on a later payday, or with the bill's next payment.
pub fn hold_back(take draft: Plan, paydays: [Day], start: Day) -> Plan {
  if not draft.funds.payments.any(payment => may_wait(draft, payment, start)) { return draft }

  var cushions = Cushions(draft, start), plan = draft.without_payments()
  var held = List.filled(draft.accounts.size, Money(0))
  for at, planned in draft.funds.payments {
    bill = planned.bill
    held[bill] += planned.amount
    if not may_wait(draft, planned, start) {
      pay(edit plan, Payment { ..planned, amount: held[bill] })
      held[bill] = 0
      continue
    }

    for day in chances(draft, at, paydays) {
      amount = cushions.safe_part(draft, Payment { bill, day, amount: held[bill] })
      if amount == 0 { continue }
      payment = Payment { bill, day, amount }
      pay(edit plan, payment)
      cushions.take_out(draft, payment)
      held[bill] -= amount
      if held[bill] == 0 { break }
    }
  }

  plan
}

fn may_wait(draft: Plan, payment: Payment, start: Day) -> Bool {
  payment.day >= start
    and draft.budget.bills[payment.bill].importance is :normal
    and draft.accounts[payment.bill].settled_on() != payment.day
}

// A payment's own day, and each later payday that's before its bill's next payment.
fn chances(draft: Plan, at: Size, paydays: [Day]) -> List<Day> {
  planned = draft.funds.payments[at]
  next = draft.funds.payments[at + 1..].first_where(later => later.bill == planned.bill)
  end: Int = next?.day else draft.horizon.end
  [planned.day] + paydays.filter(day => planned.day < day < end)
}

fn pay(edit plan: Plan, payment: Payment) {
  if not plan.try_pay(payment) { ruled_out("money that was there sooner is still there") }
}

// What installments may still take, if the essential bills are to be safe from each invoice.
type Cushions {
  by_invoice: List<Money>,
  essentials_late_until: Int,  // No invoice that's expected by this day can be done without.
}

// The draft's cushions, if all of its installments that may wait did so.
fn Cushions.new(draft: Plan, start: Day) -> Cushions {
  var by_invoice = cushion.cushions(draft)
  for payment in draft.funds.payments {
    if not may_wait(draft, payment, start) { continue }
    for at, invoice in draft.budget.invoices {
      if is_at_stake(draft, payment, invoice) { by_invoice[at] += payment.amount }
    }
  }

  Cushions { by_invoice, essentials_late_until: essentials_late_until(draft) }
}

fn Cushions.safe_part(self, draft: Plan, installment: Payment) -> Money {
  var safe: Money = installment.amount
  for at, invoice in draft.budget.invoices {
    if invoice.late <= installment.day { continue }
    if invoice.late <= @essentials_late_until or @by_invoice[at] < 0 { return 0 }
    if is_at_stake(draft, installment, invoice) { safe = min(safe, @by_invoice[at]) }
  }

  safe
}

fn Cushions.take_out(edit self, draft: Plan, installment: Payment) {
  for at, invoice in draft.budget.invoices {
    if is_at_stake(draft, installment, invoice) { @by_invoice[at] -= installment.amount }
  }
}

// Whether the installment leaves her less when the invoice is missed. It doesn't if its bill is
// settled before then anyway.
fn is_at_stake(draft: Plan, installment: Payment, invoice: Invoice) -> Bool {
  installment.day < invoice.late
    and not (draft.accounts[installment.bill].settled_on() is some(day) and day < invoice.late)
}

// The last day on which an essential bill is paid late. It's the horizon's end if one is never paid
// off, and before today if they're all on time.
fn essentials_late_until(plan: Plan) -> Int {
  var last = plan.budget.today - 1
  for at, bill in plan.budget.bills {
    day: Int = plan.accounts[at].settled_on() else plan.horizon.end
    if bill.importance is :essential and day > bill.grace_end { last = max(last, day) }
  }

  last
}
