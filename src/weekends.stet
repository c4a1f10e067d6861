// Her bank sends no transfers at weekends, so `weekdays` pays those bills on the Friday before.
import time
import ./budget { Budget, Day }
import ./funds { Payment }
import ./plan { Plan }

// Moves each payment that's on its bill's due date, if that's at a weekend. It stays if the Friday
// is before `start`, if its money isn't there yet, or if an earlier repeat is still open.
pub fn pay_on_fridays(edit plan: Plan, start: Day) {
  proved require plan.budget.today <= start
  claim plan.budget == old plan.budget and plan.horizon == old plan.horizon
  claim plan.revised_on == old plan.revised_on
  claim plan.payments_before(start) == (old plan).payments_before(start)

  // Rule 10: it adds no fee, and makes no bill late or unpaid.
  claim plan.is_as_good_as(old plan)
  claim plan.unpaid_cents() == (old plan).unpaid_cents()

  // A payment only ever moves to its Friday, and does so unless a rule stops it.
  claim plan.funds.payments.size == (old plan.funds.payments).size
  claim every at, payment in plan.funds.payments {
    is_kept_or_moved(payment, (old plan.funds.payments)[at], plan.budget, start)
  }

  claim every at in 0..plan.funds.payments.size { is_dealt_with(plan, old plan, at, start) }

  if not plan.budget.weekdays { return }

  order = due_date_payments(plan)
  for done, at in order {
    invariant plan.is_as_good_as(old plan)
    invariant every i, payment in plan.funds.payments {
      is_kept_or_moved(payment, (old plan.funds.payments)[i], plan.budget, start)
    }

    invariant every i in order[..done] { is_dealt_with(plan, old plan, i, start) }

    friday = friday_before(plan.funds.payments[at].day) else continue
    if friday >= start { _ = plan.try_pay_sooner(at, friday) }
  }
}

// The day on which `weekdays` wants the payment. Day 1, which is 1970-01-02, was a Friday.
spec fn wanted_day(payment: Payment, budget: Budget, start: Int) -> Int {
  bill = budget.bills.get(payment.bill) else return payment.day
  friday = bill.due - (bill.due - 1).floor_mod(7)
  is_weekend_bill = bill.importance is not :optional and bill.due - friday <= 2
  if budget.weekdays and is_weekend_bill and payment.day == bill.due and friday >= start {
    friday
  } else {
    payment.day
  }
}

spec fn is_kept_or_moved(payment: Payment, was: Payment, budget: Budget, start: Int) -> Bool {
  payment.bill == was.bill
    and payment.amount == was.amount
    and (payment.day == was.day or payment.day == wanted_day(was, budget, start))
}

// Whether the payment is where it's wanted, or moving it there would break a rule.
spec fn is_dealt_with(plan: Plan, before: Plan, at: Int, start: Int) -> Bool {
  payment = plan.funds.payments.get(at) else return false
  day = wanted_day(payment, plan.budget, start)
  day == payment.day
    or not before.is_next_from(at, day)
    or not plan.funds.can_do_without(payment.amount.units, day, payment.day)
}

// The positions of the payments that are on their bill's due date, apart from purchases. Friday's
// money may not cover them all, so essential bills come first, and then those that are due first.
fn due_date_payments(plan: Plan) -> List<Size> {
  claim every at: Size {
    result.has(at)
      == (plan.funds.payments.get(at) is some(payment)
        and plan.budget.bills[payment.bill].importance is not :optional
        and payment.day == plan.budget.bills[payment.bill].due)
  }

  payments = plan.funds.payments
  bills = plan.budget.bills
  List
    .filled_by(payments.size, at => Size(at))
    .filter(at => {
      bill = bills[payments[at].bill]
      bill.importance is not :optional and payments[at].day == bill.due
    })
    .sorted_by(at => {
      payment = payments[at]
      (bills[payment.bill].importance.precedence, payment.day, payment.bill)
    })
}

// Whether her bank won't send this payment on its day. Purchases aren't transfers.
pub fn is_unsendable(payment: Payment, budget: Budget) -> Bool {
  budget.weekdays
    and budget.bills[payment.bill].importance is not :optional
    and friday_before(payment.day) is not none
}

// It's none on a weekday. The first Day is a Saturday, so the result may not be a Day.
pub fn friday_before(day: Day) -> Int? {
  spec days = (day - 1).floor_mod(7)
  claim if days == 1 or days == 2 { result == day - days } else { result is none }

  days_since_friday = time.Date.from_day_number(day).weekday() - 5
  if days_since_friday > 0 { day - days_since_friday } else { none }
}
