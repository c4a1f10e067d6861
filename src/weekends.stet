// Her bank sends no transfers at weekends, so `weekdays` pays those bills on the Friday before.
import time
import ./budget { Bill, Day }
import ./plan { Plan }

// Moves each payment that's on its bill's due date, if that's at a weekend. It stays if the Friday
// is before `start`, if its money isn't there yet, or if an earlier repeat is still open.
pub fn pay_on_fridays(edit plan: Plan, start: Day) {
  proved require plan.budget.today <= start

  if not plan.budget.weekdays { return }

  for at in due_date_payments(plan) {
    friday = friday_before(plan.funds.payments[at].day) else continue
    if friday >= start { _ = plan.try_pay_sooner(at, friday) }
  }
}

// The positions of the payments that are on their bill's due date, apart from purchases. Friday's
// money may not cover them all, so essential bills come first, and then those that are due first.
fn due_date_payments(plan: Plan) -> List<Size> {
  payments = plan.funds.payments
  bills = plan.budget.bills
  List
    .filled_by(payments.size, at => Size(at))
    .filter(at => {
      bill = bills[payments[at].bill]
      bill.importance is not :optional and payments[at].day == bill.due
    })
    .sorted_by(at => {
      payment = payments[at]
      (Int(bills[payment.bill].importance), payment.day, payment.bill)
    })
}

// It's none on a weekday. The first Day is a Saturday, so the result may not be a Day.
fn friday_before(day: Day) -> Int? {
  days_since_friday = time.Date.from_day_number(day).weekday() - 5
  if days_since_friday > 0 { day - days_since_friday } else { none }
}
