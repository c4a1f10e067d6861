// A slow model of the rules, for the budgets that samples.tests draws. It calls nothing of the
// planner's, so that one slip can't change both.
import ./budget { Bill, Budget, Importance, Invoice }
import ./funds { Payment }
import ./money { Money }
import ./plan { Plan }
import ./samples { last_sample_day }

// Whether no payment goes below the floor when each client pays on the latest date.
pub fn keeps_the_floor(budget: Budget, payments: [Payment]) -> Bool {
  var cash = budget.cash
  for day in 0..=last_sample_day {
    for invoice in budget.invoices {
      if invoice.late == day { cash += invoice.amount }
    }

    for payment in payments.filter(payment => payment.day == day) {
      cash -= payment.amount
      if cash < budget.floor { return false }
    }
  }

  payments.all(payment => 0 <= payment.day <= last_sample_day)
}

pub fn model_fees(bill: Bill, settled_on: Int) -> Money {
  var fees = Money(0)
  for day in bill.grace_end + 1..=settled_on {
    fees += bill.daily_fee
    if day == bill.grace_end + 1 { fees += bill.late_fee }
  }

  fees
}

// The day after today, every invoice and the bills' grace.
fn model_day_after(budget: Budget, bills: [Bill]) -> Int {
  days = budget.invoices.map(invoice => invoice.late) + bills.map(bill => bill.grace_end)
  max(budget.today, days.max() else budget.today) + 1
}

fn model_horizon(budget: Budget) -> Int {
  model_day_after(budget, budget.bills.filter(bill => bill.importance is not :optional))
}

// The day to which a bill is charged if it's never paid off. `listed` is the budget as she wrote
// it, even for a revision.
pub fn model_fees_stop_on(listed: Budget, bill: Bill) -> Int {
  if bill.importance is :essential {
    model_day_after(listed, [bill])
  } else {
    model_horizon(listed)
  }
}

// The day on which the payments settle a bill, if they do.
pub fn model_settled_on(budget: Budget, payments: [Payment], bill: Int) -> Int? {
  own = payments.filter(payment => payment.bill == bill)
  last = try own.map(payment => Int(payment.day)).max()
  terms = budget.bills[bill]
  if own.sum(payment => payment.amount) == terms.amount + model_fees(terms, last) {
    last
  } else {
    none
  }
}

fn model_paid(payments: [Payment], bill: Int) -> Money {
  payments.filter(payment => payment.bill == bill).sum(payment => payment.amount)
}

// Whether the payments settle every earlier repeat of the bill's line by `day`.
pub fn model_is_in_turn(budget: Budget, payments: [Payment], bill: Int, day: Int) -> Bool {
  terms = budget.bills[bill]
  if terms.series is none { return true }
  for at, other in budget.bills {
    if other.series != terms.series or other.due >= terms.due { continue }
    if not (model_settled_on(budget, payments, at) is some(settled) and settled <= day) {
      return false
    }
  }

  true
}

pub fn model_is_oldest_first(budget: Budget, payments: [Payment]) -> Bool {
  payments.all(payment => model_is_in_turn(budget, payments, payment.bill, payment.day))
}

fn model_is_near(budget: Budget, bill: Int) -> Bool { budget.bills[bill].due - budget.today <= 30 }

// The cents left unpaid on near essential bills, and on all of them. Then fees, unpaid bills, late
// bills and days late: first for essential bills, and then for normal ones.
pub fn model_cost(listed: Budget, payments: [Payment]) -> List<Int> {
  var totals = List.filled(10, 0)
  for at, bill in listed.bills {
    if bill.importance is :optional { continue }
    first = if bill.importance is :essential { 2 } else { 6 }
    settled_on = model_settled_on(listed, payments, at)
    fees = model_fees(bill, settled_on else model_fees_stop_on(listed, bill))
    if bill.importance is :essential {
      unpaid = (bill.amount + fees - model_paid(payments, at)).units
      if model_is_near(listed, at) { totals[0] += unpaid }
      totals[1] += unpaid
    }

    totals[first] += fees.units
    if settled_on is none { totals[first + 1] += 1 }
    day = settled_on else model_horizon(listed)
    if day > bill.grace_end {
      totals[first + 2] += 1
      totals[first + 3] += day - bill.grace_end
    }
  }

  totals
}

// The least cost of any way to settle each bill on some day from `start` on, or never, after the
// payments that were `made`. What's left over may go toward a bill that can be split. Repeats
// are paid oldest first.
pub fn model_least_cost(budget: Budget, made: [Payment], start: Int, listed: Budget) -> List<Int> {
  var ways: List<List<Payment>> = [copy made]
  for at, bill in budget.bills {
    if bill.importance is :optional or model_settled_on(budget, made, at) is not none { continue }
    paid = model_paid(made, at)
    for way in copy ways {
      for day in start..model_horizon(listed) {
        if not model_is_in_turn(budget, way, at, day) { continue }
        longer =
          way + [Payment { bill: at, day, amount: bill.amount + model_fees(bill, day) - paid }]
        if keeps_the_floor(budget, longer) { ways.push(longer) }
      }
    }
  }

  for at, bill in budget.bills {
    if not bill.can_split { continue }
    day = model_fees_stop_on(listed, bill) - 1
    owed = bill.amount + model_fees(bill, day) - model_paid(made, at)
    for way in copy ways {
      if model_settled_on(budget, way, at) is not none { continue }
      left_over = budget.cash
        - budget.floor
        + budget.invoices.sum(invoice => invoice.amount)
        - way.sum(payment => payment.amount)
      if left_over > 0 and model_is_in_turn(budget, way, at, day) {
        ways.push(way + [Payment { bill: at, day, amount: min(left_over, owed) }])
      }
    }
  }

  ways.map(way => model_cost(listed, way)).min() else panic("paying nothing is a way")
}

// Whether an essential bill that's left unpaid could be paid, or a cent of it if it can be split,
// by dropping the payments on other kinds of bill from `start` on. A near bill could also have had
// what's spent on bills that aren't near.
pub fn model_shortchanges_essentials(budget: Budget, payments: [Payment], start: Int) -> Bool {
  for at, bill in budget.bills {
    kept = payments.filter(payment => {
      is_as_near = model_is_near(budget, payment.bill) or not model_is_near(budget, at)
      payment.day < start or (budget.bills[payment.bill].importance is :essential and is_as_near)
    })

    if bill.importance is not :essential or model_settled_on(budget, kept, at) is not none {
      continue
    }

    for day in start..=last_sample_day {
      if not model_is_in_turn(budget, kept, at, day) { continue }
      owed = bill.amount + model_fees(bill, day) - model_paid(kept, at)
      amount = if bill.can_split { Money.units(1) } else { owed }
      if keeps_the_floor(budget, kept + [Payment { bill: at, day, amount }]) { return true }
    }
  }

  false
}

// Whether each essential bill that's open when the invoice is missed can still be paid in time.
fn model_can_miss(budget: Budget, payments: [Payment], missed: Invoice) -> Bool {
  made = payments.filter(payment => payment.day < missed.late)
  var needed = copy made
  for at, bill in budget.bills {
    if bill.importance is not :essential or model_settled_on(budget, made, at) is not none {
      continue
    }

    if bill.grace_end < missed.late { return false }
    needed.push(Payment {
      bill: at,
      day: bill.grace_end,
      amount: bill.amount - model_paid(made, at),
    })
  }

  invoices = budget.invoices.filter(invoice => {
    invoice.late < missed.late or invoice.name.cut('(').0 != missed.name.cut('(').0
  })

  keeps_the_floor(Budget { ..budget, invoices }, needed)
}

// Whether she can do without any one invoice that's expected after `day`.
pub fn model_is_safe(budget: Budget, payments: [Payment], day: Int) -> Bool {
  budget.invoices.all(invoice => invoice.late <= day or model_can_miss(budget, payments, invoice))
}

// Whether there's money for the purchase, and no bill is late or going to be.
fn model_can_afford(budget: Budget, payments: [Payment], purchase: Payment) -> Bool {
  for at, bill in budget.bills {
    if bill.importance is :optional { continue }
    settled_on = model_settled_on(budget, payments, at) else return false
    if settled_on > bill.grace_end and settled_on > purchase.day { return false }
  }

  keeps_the_floor(budget, payments + [purchase])
}

// The plan's payments, with its purchases from `start` on chosen again by trying every day. Then
// the purchases that were skipped only because of a client.
pub fn model_purchases(plan: Plan, start: Int) -> (List<Payment>, List<Size>) {
  budget = plan.budget
  var stopped = List<Size>()
  var payments = plan.funds.payments.filter(payment => {
    payment.day < start or budget.bills[payment.bill].importance is not :optional
  })

  for at, bill in budget.bills {
    if bill.importance is not :optional or model_paid(payments, at) > 0 { continue }
    affordable = List
      .filled_by(last_sample_day + 1, day => Payment { bill: at, day, amount: bill.amount })
      .filter(purchase => max(bill.due, start) <= purchase.day <= bill.grace_end)
      .filter(purchase => model_can_afford(budget, payments, purchase))
    safe = affordable.filter(purchase => model_is_safe(budget, payments + [purchase], purchase.day))

    if safe.first() is some(purchase) {
      payments.push(purchase)
    } else if not affordable.is_empty() {
      stopped.push(at)
    }
  }

  (payments, stopped)
}

// Day 1 is a Friday, and the only weekend in a small budget follows it.
const friday = 1

// The payments once each that's on its bill's due date at the weekend has been tried on the Friday.
pub fn model_on_fridays(budget: Budget, take payments: List<Payment>, start: Int) -> List<Payment> {
  if friday < start { return payments }
  for importance in [Importance.essential, Importance.normal] {
    for due in [friday + 1, friday + 2] {
      for bill, terms in budget.bills {
        if terms.importance != importance or terms.due != due { continue }
        moved = payments.map(payment => {
          if payment.bill == bill and payment.day == due {
            Payment { ..payment, day: friday }
          } else {
            payment
          }
        })

        if keeps_the_floor(budget, moved) and model_is_oldest_first(budget, moved) {
          payments = moved
        }
      }
    }
  }

  payments
}
