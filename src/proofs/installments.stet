// Why holding installments back breaks no rule and changes no bill's cost, and why those that are
// paid are safe. It all follows from no bill being paid ahead of the draft.
part of installments

spec fn are_paydays_for(paydays: [Day], plan: Plan) -> Bool {
  paydays.size > 0
    and paydays.all(day => day < plan.horizon.end)
    and plan.budget.invoices.all(invoice => invoice.late <= paydays[paydays.size - 1])
    and every j, day in paydays {
      every i in 0..j { paydays[i] < day }
    }
}

spec fn has_only_past_purchases(plan: Plan, start: Int) -> Bool {
  every payment in plan.funds.payments {
    if plan.budget.bills[payment.bill].importance is :optional {
      payment.day < start and plan.revised_on is some(day) and day == start
    }
  }
}

spec fn has_same_terms(plan: Plan, other: Plan) -> Bool {
  plan.budget == other.budget
    and plan.horizon == other.horizon
    and plan.revised_on == other.revised_on
}

// Whether all that was added to `before` is payments on one bill, from `start` on.
spec fn has_only_paid(plan: Plan, before: Plan, bill: Int, start: Int) -> Bool {
  has_same_terms(plan, before)
    and plan.payments_before(start) == before.payments_before(start)
    and (not has_only_past_purchases(before, start) or has_only_past_purchases(plan, start))
    and every i, account in before.accounts {
      if i != bill { plan.accounts[i] == account }
    }
}

spec fn paid_by(payments: [Payment], bill: Int, day: Int) -> Int {
  payments.sum(payment => if payment.bill == bill and payment.day <= day {
    payment.amount.units
  } else {
    0
  })
}

spec fn is_never_ahead(payments: [Payment], planned: [Payment]) -> Bool {
  every bill: Int {
    every day: Int { paid_by(payments, bill, day) <= paid_by(planned, bill, day) }
  }
}

// What the draft has paid on a payment's bill, up to and including that payment.
spec fn paid_through(draft: Plan, at: Int) -> Int {
  payment = draft.funds.payments.get(at) else return 0
  paid_toward(draft.funds.payments[..at], payment.bill) + payment.amount.units
}

// Whether the draft has a payment on the bill from this position on.
spec fn is_paid_from(draft: Plan, bill: Int, at: Int) -> Bool {
  any j, payment in draft.funds.payments { j >= at and payment.bill == bill }
}

// Whether the bill is open for the draft's payments from this position on, or has ended as it does
// in the draft if there are none.
spec fn has_followed(plan: Plan, draft: Plan, bill: Int, at: Int) -> Bool {
  account = plan.accounts.get(bill) else return false
  theirs = draft.accounts.get(bill) else return false
  if not is_paid_from(draft, bill, at) { return ends_alike(account, theirs) }
  account.unpaid > 0 and every j, later in draft.funds.payments {
    if j >= at and later.bill == bill { (account.last_paid_on else later.day) <= later.day }
  }
}

spec fn is_held(amount: Money, plan: Plan, draft: Plan, bill: Int, at: Int, start: Day) -> Bool {
  account = plan.accounts.get(bill) else return false
  0 <= at <= draft.funds.payments.size
    and amount >= 0
    and account.paid.units + amount.units == paid_toward(draft.funds.payments[..at], bill)
    and (amount == 0 or any j in 0..at {
      draft.funds.payments[j].bill == bill and draft.funds.payments[j].day >= start
    })
}

// Whether the plan can pay on the bill of the draft's payment at this position, on `day` or later.
spec fn is_ready_for(plan: Plan, draft: Plan, at: Int, day: Int) -> Bool {
  planned = draft.funds.payments.get(at) else return false
  has_same_terms(plan, draft)
    and is_never_ahead(plan.funds.payments, draft.funds.payments)
    and plan.accounts[planned.bill].unpaid > 0
    and (plan.accounts[planned.bill].last_paid_on else day) <= day
    and every i, earlier in draft.budget.bills {
      if earlier.comes_before(draft.budget.bills[planned.bill]) {
        ends_alike(plan.accounts[i], draft.accounts[i])
      }
    }
}

// A payment either settles its bill and is its last, or leaves it open.
proof fn each_payment_leads_on(draft: Plan, at: Size) {
  require at < draft.funds.payments.size

  spec payments = draft.funds.payments
  spec planned = payments[at]
  spec account = draft.accounts[planned.bill]
  spec terms = draft.budget.bills[planned.bill]
  spec is_last = not is_paid_from(draft, planned.bill, at + 1)
  claim if is_last {
    account.last_paid_on == planned.day and account.paid.units == paid_through(draft, at)
  }

  claim if is_last and account.unpaid == 0 {
    paid_through(draft, at) == terms.total_on(planned.day)
  } else {
    paid_through(draft, at) < terms.total_on(planned.day)
      and terms.can_split
      and planned.day < draft.horizon.fees_stop_on(terms)
  }

  claim every j, other in payments {
    if other.bill == planned.bill {
      if j <= at { other.day <= planned.day } else { other.day >= planned.day }
    }
  }

  claim every i, earlier in draft.budget.bills {
    if earlier.comes_before(terms) { not is_paid_from(draft, i, at) }
  }

  if payments[at + 1..].find_where(later => later.bill == planned.bill) is some(offset) {
    next = at + 1 + offset
    prove paid_toward(payments[..next], planned.bill) == paid_through(draft, at)
    prove every other in payments[..next] { other.bill != planned.bill or other.day <= planned.day }
    prove paid_through(draft, at) < terms.total_on(planned.day)
  }
}

// If each bill's payments only count until some day, those that are never ahead add up to no more.
proof fn totals_are_never_ahead(
  payments: [Payment],
  planned: [Payment],
  count: Int,
  cutoff: fn(Int) -> Int,
) {
  require count >= 0
    and payments.all(each => each.bill < count)
    and planned.all(each => each.bill < count)
  require is_never_ahead(payments, planned)

  claim payments.sum(each => if each.day <= cutoff(each.bill) { each.amount.units } else { 0 })
    <= planned.sum(each => if each.day <= cutoff(each.bill) { each.amount.units } else { 0 })

  sum_by_bill(payments, count, cutoff)
  sum_by_bill(planned, count, cutoff)
  sum_le(
    range_list(0, count),
    bill => paid_by(payments, bill, cutoff(bill)),
    bill => paid_by(planned, bill, cutoff(bill)),
  )
}

proof fn sum_by_bill(payments: [Payment], count: Int, cutoff: fn(Int) -> Int) {
  require count >= 0 and payments.all(each => each.bill < count)

  spec bills = range_list(0, count)
  claim bills.sum(bill => paid_by(payments, bill, cutoff(bill)))
    == payments.sum(each => if each.day <= cutoff(each.bill) { each.amount.units } else { 0 })

  prove every each in payments {
    bills.sum(bill => if each.bill == bill and each.day <= cutoff(bill) {
      each.amount.units
    } else {
      0
    }) == if each.day <= cutoff(each.bill) { each.amount.units } else { 0 }
  } by {
    sum_of_one(count, each.bill, bill => if each.bill == bill and each.day <= cutoff(bill) {
      each.amount.units
    } else {
      0
    })
  }

  sum_by_rows_or_columns(
    bills,
    payments,
    (bill, each) => if each.bill == bill and each.day <= cutoff(bill) {
      each.amount.units
    } else {
      0
    },
    bill => paid_by(payments, bill, cutoff(bill)),
    each => if each.day <= cutoff(each.bill) { each.amount.units } else { 0 },
  )
}

proof fn sum_of_one(count: Int, only: Int, f: fn(Int) -> Int) {
  require count >= 0 and every i in 0..count { i == only or f(i) == 0 }

  claim range_list(0, count).sum(f) == if 0 <= only < count { f(only) } else { 0 }

  if count > 0 { sum_of_one(count - 1, only, f) }
}

// The plan accepts any part of what it's behind by, on the draft's day or later.
proof fn late_payment_is_allowed(plan: Plan, draft: Plan, at: Size, payment: Payment) {
  require at < draft.funds.payments.size
  require is_ready_for(plan, draft, at, payment.day)

  spec planned = draft.funds.payments[at]
  spec terms = draft.budget.bills[planned.bill]
  spec paid = plan.accounts[planned.bill].paid.units + payment.amount.units

  require payment.bill == planned.bill
  require terms.importance is not :optional
    or (draft.revised_on is some(start) and planned.day < start)
  require (payment.day == planned.day and paid == paid_through(draft, at))
    or (terms.importance is :normal
      and planned.day <= payment.day < draft.horizon.end
      and terms.can_split
      and paid <= paid_through(draft, at))

  claim plan.allows(payment)
  claim is_never_ahead(plan.funds.payments + [payment], draft.funds.payments)

  each_payment_leads_on(draft, at)
  payments = draft.funds.payments
  longer = plan.funds.payments + [payment]
  prove every day: Int {
    if day >= payment.day {
      paid_by(longer, planned.bill, day) <= paid_by(payments, planned.bill, day)
    }
  } by {
    prove paid_by(payments[..at + 1], planned.bill, day)
      == paid_toward(payments[..at + 1], planned.bill)
    prove paid_by(payments[..at + 1], planned.bill, day) <= paid_by(payments, planned.bill, day)
  }

  prove every later: Day {
    if later >= payment.day {
      spent_by(plan.funds.payments, later) + payment.amount.units
        <= funds.spendable_by(plan.funds.headroom, plan.funds.arrivals, later)
    }
  } by {
    totals_are_never_ahead(longer, payments, plan.accounts.size, _ => later)
    prove spent_by(payments, later)
      <= funds.spendable_by(draft.funds.headroom, draft.funds.arrivals, later)
  }

  prove plan.funds.has_room_for(payment.amount.units, payment.day)
  prove draft.is_turn_of(planned.bill, planned.day)
  prove plan.is_turn_of(payment.bill, payment.day)
  prove terms.total_on(planned.day) <= terms.total_on(payment.day)
}

proof fn caught_up_bill_has_followed(plan: Plan, draft: Plan, at: Size) {
  require at < draft.funds.payments.size and has_same_terms(plan, draft)

  spec planned = draft.funds.payments[at]
  spec account = plan.accounts[planned.bill]

  require account.paid.units == paid_through(draft, at) and account.last_paid_on == planned.day
  require (account.unpaid == 0)
    == (account.paid.units == draft.budget.bills[planned.bill].total_on(planned.day))

  claim has_followed(plan, draft, planned.bill, at + 1)

  each_payment_leads_on(draft, at)
}

proof fn other_bills_still_follow(before: Plan, plan: Plan, draft: Plan, at: Size) {
  require at < draft.funds.payments.size and plan.accounts.size == before.accounts.size
  require every i, account in before.accounts {
    has_followed(before, draft, i, at)
      and (i == draft.funds.payments[at].bill or plan.accounts[i] == account)
  }

  claim every i in 0..plan.accounts.size {
    i == draft.funds.payments[at].bill or has_followed(plan, draft, i, at + 1)
  }
}

// The cents of the installments that leave her less when the invoice is missed.
spec fn at_stake(payments: [Payment], draft: Plan, invoice: Invoice, start: Day) -> Int {
  payments.sum(
    payment => if is_installment(draft, payment, start) and is_at_stake(draft, payment, invoice) {
      payment.amount.units
    } else {
      0
    }
  )
}

// Whether the cushions are no more than is left after these payments, and those that an installment
// relies on are still there.
spec fn are_covered(cushions: Cushions, payments: [Payment], draft: Plan, start: Day) -> Bool {
  cushions.by_invoice.size == draft.budget.invoices.size
    and every i, invoice in draft.budget.invoices {
      spare = cushions.by_invoice[i].units
        + at_stake(payments, draft, invoice, start)
        - at_stake(draft.funds.payments, draft, invoice, start)
      has_cushion(draft, invoice, spare)
        and (invoice.late <= cushions.essentials_late_until
          or no_essential_waits(draft, invoice.late))
        and every payment in payments {
          if is_installment(draft, payment, start) and payment.day < invoice.late {
            cushions.by_invoice[i] >= 0 and invoice.late > cushions.essentials_late_until
          }
        }
    }
}

proof fn safe_part_stays_covered(
  before: Cushions,
  after: Cushions,
  payments: [Payment],
  installment: Payment,
  draft: Plan,
  start: Day,
) {
  require before.allow(installment.amount, installment, draft)
  require after.has_paid(installment, before, draft)

  claim if are_covered(before, payments, draft, start) {
    are_covered(after, payments + [installment], draft, start)
  }
}

// The last day on which a bill's payments count against a cushion on `day`, apart from those that
// are at stake.
spec fn last_day_counted(draft: Plan, bill: Int, missed: Invoice, day: Int, start: Int) -> Int {
  terms = draft.budget.bills.get(bill) else return 0
  if terms.importance is :essential and terms.grace_end <= day { return max_day }
  is_settled = draft.accounts[bill].settled_on() is some(last) and last < missed.late
  if terms.importance is :normal and not is_settled {
    min(missed.late, start) - 1
  } else {
    missed.late - 1
  }
}

proof fn needs_are_at_stake_or_counted(
  payments: [Payment],
  draft: Plan,
  missed: Invoice,
  day: Int,
  start: Day,
) {
  require every payment in payments { payment.bill < draft.accounts.size }

  claim payments.sum(payment => needed_by(day, payment, draft.budget.bills, missed.late))
    == at_stake(payments, draft, missed, start)
      + payments.sum(each => if each.day <= last_day_counted(draft, each.bill, missed, day, start) {
        each.amount.units
      } else {
        0
      })
}

proof fn covered_installments_are_safe(plan: Plan, draft: Plan, cushions: Cushions, start: Day) {
  require has_same_terms(plan, draft) and is_never_ahead(plan.funds.payments, draft.funds.payments)
  require every i, account in plan.accounts { ends_alike(account, draft.accounts[i]) }
  require are_covered(cushions, plan.funds.payments, draft, start)

  claim has_safe_installments(plan, start)

  prove every i, invoice in plan.budget.invoices {
    every day: Int {
      if day >= invoice.late {
        cushion.left_if_missed(plan, invoice, day) >= cushions.by_invoice[i].units
      }
    }
  } by {
    needs_are_at_stake_or_counted(plan.funds.payments, draft, invoice, day, start)
    needs_are_at_stake_or_counted(draft.funds.payments, draft, invoice, day, start)
    totals_are_never_ahead(
      plan.funds.payments,
      draft.funds.payments,
      draft.accounts.size,
      bill => last_day_counted(draft, bill, invoice, day, start),
    )
  }
}
