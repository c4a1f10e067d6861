// Why one pass over the entries, in order, finds a cushion that holds on every day.
part of cushion

// The cents that the entries have added by `day`, once the invoice is missed.
spec fn added_by(entries: [Entry], day: Int, missed: Invoice) -> Int {
  entries.sum(entry => {
    is_kept = entry.planned_on >= missed.late and entry.client_key != missed.client_key()
    if is_kept and entry.last_day <= day { entry.change.units } else { 0 }
  })
}

spec fn are_entries_for(entries: [Entry], plan: Plan) -> Bool {
  (every j, later in entries {
    every i in 0..j { entries[i].last_day <= later.last_day }
  })
    and every missed in plan.budget.invoices {
      every day: Int {
        if day >= missed.late {
          plan.funds.cents_before(missed.late) + added_by(entries, day, missed)
            == left_if_missed(plan, missed, day)
        }
      }
    }
}

// A purchase comes out of the cushion of each invoice that's expected after it, and of no other.
pub proof fn purchase_takes_its_price(before: Plan, after: Plan, purchase: Payment) {
  require after.budget == before.budget
    and after.funds.payments == before.funds.payments + [purchase]
  require before.budget.bills.get(purchase.bill)?.importance == :optional

  claim every missed in before.budget.invoices {
    every day: Int {
      left_if_missed(after, missed, day)
        == left_if_missed(before, missed, day)
          - if purchase.day < missed.late { purchase.amount.units } else { 0 }
    }
  }
}
