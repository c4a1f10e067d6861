// Why one pass over the entries, in order, finds a cushion that holds on every day, and what a
// payment does to it.
part of cushion

// The cents that the entries have added by `day`, once the invoice is missed.
spec fn added_by(entries: [Entry], day: Int, missed: Invoice) -> Int {
  entries.sum(entry => {
    is_kept = entry.planned_on >= missed.late and entry.client_key != missed.client_key()
    if is_kept and entry.deadline <= day { entry.change.units } else { 0 }
  })
}

spec fn are_entries_for(entries: [Entry], plan: Plan) -> Bool {
  (every j, later in entries {
    every i in 0..j { entries[i].deadline <= later.deadline }
  })
    and every missed in plan.budget.invoices {
      every day: Int {
        if day >= missed.late {
          plan.funds.cents_before(missed.late) + added_by(entries, day, missed)
            == left_if_missed(plan, missed, day)
        }
      }
    }
}

pub spec fn Cushions.allow(self, amount: Money, installment: Payment, plan: Plan) -> Bool {
  @by_invoice.size == plan.budget.invoices.size
    and installment.bill < plan.accounts.size
    and every i, invoice in plan.budget.invoices {
      if invoice.late > installment.day {
        invoice.late > @essentials_late_until
          and @by_invoice[i] >= 0
          and (not is_at_stake(plan, installment, invoice) or @by_invoice[i] >= amount)
      }
    }
}

pub spec fn Cushions.has_paid(self, payment: Payment, before: Cushions, plan: Plan) -> Bool {
  @by_invoice.size == plan.budget.invoices.size
    and before.by_invoice.size == @by_invoice.size
    and payment.bill < plan.accounts.size
    and @essentials_late_until == before.essentials_late_until
    and every i, invoice in plan.budget.invoices {
      @by_invoice[i].units
        == before.by_invoice[i].units
          - if is_at_stake(plan, payment, invoice) { payment.amount.units } else { 0 }
    }
}

// A purchase comes out of the cushion of each invoice that's expected after it, and of no other.
pub proof fn purchase_takes_its_price(before: Plan, after: Plan, purchase: Payment) {
  require after.budget == before.budget
    and after.funds.payments == before.funds.payments + [purchase]
  require before.budget.bills.get(purchase.bill)?.importance == :optional

  claim every missed in before.budget.invoices {
    every day: Int {
      left_if_missed(after, missed, day)
        == left_if_missed(before, missed, day)
          - if purchase.day < missed.late { purchase.amount.units } else { 0 }
    }
  }
}
