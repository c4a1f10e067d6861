// An installment that doesn't settle a normal bill saves nothing, so it waits until it's safe from
// the clients, as a purchase does.
import ./budget { Day, Invoice, max_day }
import ./cushion { Cushions, has_cushion, is_at_stake, needed_by, no_essential_waits }
import ./funds { Payment, spent_by }
import ./money { Money }
import ./plan { Account, Plan, paid_toward }
import ./unreachable { ruled_out }

part proofs/installments

// Whether the payment is on a normal bill, from `start` on, and doesn't settle it.
spec fn is_installment(plan: Plan, payment: Payment, start: Int) -> Bool {
  account = plan.accounts.get(payment.bill) else return false
  plan.budget.bills[payment.bill].importance is :normal
    and payment.day >= start
    and not (account.unpaid == 0 and account.last_paid_on == payment.day)
}

// Whether she can do without any one invoice that's expected after such an installment.
spec fn has_safe_installments(plan: Plan, start: Int) -> Bool {
  every payment in plan.funds.payments {
    if is_installment(plan, payment, start) {
      every invoice in plan.budget.invoices {
        if invoice.late > payment.day {
          has_cushion(plan, invoice, 0) and no_essential_waits(plan, invoice.late)
        }
      }
    }
  }
}

spec fn ends_alike(account: Account, other: Account) -> Bool {
  account.fees == other.fees
    and account.unpaid == other.unpaid
    and account.settled_on() == other.settled_on()
}

// Makes the draft's payments again, with each such installment from `start` on cut to what's safe.
// The rest is paid on a later payday, or with the bill's next payment.
pub fn hold_back(draft: Plan, paydays: [Day], start: Day) -> Plan {
  proved require are_paydays_for(paydays, draft) and has_only_past_purchases(draft, start)
  claim has_same_terms(result, draft) and has_only_past_purchases(result, start)
  claim result.payments_before(start) == draft.payments_before(start)
  claim every i, account in result.accounts { ends_alike(account, draft.accounts[i]) }
  claim has_safe_installments(result, start)

  if not draft.funds.payments.any(payment => may_wait(draft, payment, start)) { return draft }

  var cushions = cushions_before_installments(draft, start), plan = draft.without_payments()
  var held = List.filled(draft.accounts.size, Money(0))
  for at, planned in draft.funds.payments {
    invariant has_same_terms(plan, draft) and has_only_past_purchases(plan, start)
    invariant is_never_ahead(plan.funds.payments, draft.funds.payments)
      and held.size == draft.accounts.size
    invariant every bill in 0..held.size { has_followed(plan, draft, bill, at) }
    invariant every bill, amount in held { is_held(amount, plan, draft, bill, at, start) }
    invariant plan.payments_before(start)
      == draft.funds.payments[..at].filter(each => each.day < start)
    invariant are_covered(cushions, plan.funds.payments, draft, start)

    amount = planned.amount + replace(edit held[planned.bill], 0)
    proof each_payment_leads_on(draft, at)
    prove plan.accounts[planned.bill].paid.units + amount.units == paid_through(draft, at)
    spec before = plan
    if may_wait(draft, planned, start) {
      held[planned.bill] =
        pay_safe_parts(edit plan, edit cushions, amount, draft, at, paydays, start)
    } else {
      payment = Payment { ..planned, amount }
      proof late_payment_is_allowed(plan, draft, at, payment)
      pay(edit plan, payment)
      proof caught_up_bill_has_followed(plan, draft, at)
      prove planned.day >= start or amount == planned.amount
    }

    proof other_bills_still_follow(before, plan, draft, at)
  }

  proof covered_installments_are_safe(plan, draft, cushions, start)
  plan
}

// Pays what it safely can of `amount`, in place of one of the draft's payments. Returns the rest.
fn pay_safe_parts(
  edit plan: Plan,
  edit cushions: Cushions,
  amount: Money,
  draft: Plan,
  at: Size,
  paydays: [Day],
  start: Day,
) -> Money {
  proved require at < draft.funds.payments.size and are_paydays_for(paydays, draft)
  spec planned = draft.funds.payments[at]
  proved require is_installment(draft, planned, start)
    and is_ready_for(plan, draft, at, planned.day)
  proved require amount > 0
    and plan.accounts[planned.bill].paid.units + amount.units == paid_through(draft, at)
  proved require cushions.by_invoice.size == draft.budget.invoices.size
  spec was_covered = are_covered(old cushions, old plan.funds.payments, draft, start)
  claim has_only_paid(plan, old plan, planned.bill, start)
    and is_never_ahead(plan.funds.payments, draft.funds.payments)
  claim result >= 0
    and plan.accounts[planned.bill].paid.units + result.units == paid_through(draft, at)
  claim has_followed(plan, draft, planned.bill, at + 1)
  claim if was_covered { are_covered(cushions, plan.funds.payments, draft, start) }

  bill = draft.funds.payments[at].bill
  days = chances(draft, at, paydays)
  var rest = amount
  proof each_payment_leads_on(draft, at)
  for done, day in days {
    // No other bill is touched, and nor is the past.
    invariant has_only_paid(plan, old plan, bill, start)
    invariant rest >= 0 and plan.accounts[bill].paid.units + rest.units == paid_through(draft, at)
    invariant is_ready_for(plan, draft, at, days[max(done - 1, 0)])
    invariant rest == 0 or every tried in days[..done] { tried < paydays[paydays.size - 1] }

    if rest == 0 { continue }
    safe = cushions.safe_part(draft, Payment { bill, day, amount: rest })
    if safe == 0 { continue }
    payment = Payment { bill, day, amount: safe }
    proof late_payment_is_allowed(plan, draft, at, payment)
    spec before = plan
    spec had = cushions
    pay(edit plan, payment)
    cushions.take_out(draft, payment)
    proof safe_part_stays_covered(had, cushions, before.funds.payments, payment, draft, start)
    rest -= safe
  }

  rest
}

fn may_wait(draft: Plan, payment: Payment, start: Day) -> Bool {
  payment.day >= start
    and draft.budget.bills[payment.bill].importance is :normal
    and draft.accounts[payment.bill].settled_on() != payment.day
}

// A payment's own day, and each later payday that's before its bill's next payment.
fn chances(draft: Plan, at: Size, paydays: [Day]) -> List<Day> {
  planned = draft.funds.payments[at]
  next = draft.funds.payments[at + 1..].first_where(later => later.bill == planned.bill)
  end: Int = next?.day else draft.horizon.end
  [planned.day] + paydays.filter(day => planned.day < day < end)
}

fn pay(edit plan: Plan, payment: Payment) {
  proved require plan.allows(payment)

  if not plan.try_pay(payment) { ruled_out("money that was there sooner is still there") }
}

// The draft's cushions, if all of its installments that may wait did so.
fn cushions_before_installments(draft: Plan, start: Day) -> Cushions {
  claim are_covered(result, [], draft, start)

  var cushions = Cushions(draft)
  cushions.put_back(draft, draft.funds.payments.filter(payment => may_wait(draft, payment, start)))
  cushions
}
