// What to do if a client misses even the latest date.
import ./budget { Budget, Invoice, still_expected }
import ./funds { Payment }
import ./money { Money }
import ./plan { Plan }
import ./planner { Schedule }
import ./purchases { has_safe_purchases }

// `delayed` has the calendar's payments that the fallback can't make on their day.
pub data Fallback { invoice: Invoice, schedule: Schedule, delayed: List<Payment> }

// She follows the calendar until the day that's missed. From then on she counts on no money from
// that client, and on everyone else's as before.
pub spec fn Fallback.follows(self, calendar: Plan) -> Bool {
  @schedule.plan.revises(
    calendar,
    @invoice.late,
    still_expected(calendar.budget.invoices, @invoice),
  )
    and @schedule.leaves_least_unpaid(@invoice.late)
    and has_safe_purchases(@schedule.plan, @invoice.late)
}

// Whether she knows what to do if this invoice is missed: it has a fallback, or the calendar
// stands.
pub spec fn covers(fallbacks: [Fallback], calendar: Plan, missed: Invoice) -> Bool {
  fallbacks.any(fallback => fallback.invoice == missed)
    or calendar.is_funded_by(still_expected(calendar.budget.invoices, missed))
}

// A fallback for each invoice that the calendar can't do without, in order of their latest dates.
pub fn fallbacks(calendar: Plan) -> List<Fallback> {
  claim every fallback in result {
    calendar.budget.invoices.has(fallback.invoice) and fallback.follows(calendar)
  }

  claim every invoice in calendar.budget.invoices { covers(result, calendar, invoice) }

  in_order = calendar.budget.invoices.sorted_by(invoice => invoice.late)
  var found = List<Fallback>()
  for at, invoice in in_order {
    invariant every earlier in in_order[..at] { covers(found, calendar, earlier) }

    if if_missed(calendar, invoice) is some(fallback) { found.push(fallback) }
  }

  found
}

// On the day, she can't know how late the money will be, or whether the client's next invoice will
// be paid either. So the fallback counts on nothing more from that client.
fn if_missed(calendar: Plan, missed: Invoice) -> Fallback? {
  proved require calendar.budget.invoices.has(missed)
  claim if result is some(fallback) { fallback.invoice == missed and fallback.follows(calendar) }
  claim if result is none {
    calendar.is_funded_by(still_expected(calendar.budget.invoices, missed))
  }

  trusted = calendar.budget.invoices.filter(invoice => {
    invoice.late < missed.late or not invoice.has_same_client(missed)
  })

  if calendar.keeps_floor_with(trusted) { return none }

  schedule = planner.revise(calendar, missed.late, trusted)
  Fallback { invoice: missed, schedule, delayed: delayed_payments(calendar, schedule.plan) }
}

fn delayed_payments(calendar: Plan, revision: Plan) -> List<Payment> {
  planned = calendar.installments()
  revised = revision.installments()
  calendar.funds.payments.filter(payment => {
    paid_by(revised[payment.bill], payment.day) < paid_by(planned[payment.bill], payment.day)
  })
}

fn paid_by(installments: [Payment], day: Int) -> Money {
  installments.sum(payment => if payment.day <= day { Money(payment.amount) } else { Money(0) })
}
