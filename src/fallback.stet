// What to do if a client misses even the latest date.
import ./budget { Budget, Invoice }
import ./funds { Payment }
import ./money { Money }
import ./plan { Plan }
import ./planner { Schedule }

// `delayed` has the calendar's payments that the fallback can't make on their day.
pub data Fallback { invoice: Invoice, schedule: Schedule, delayed: List<Payment> }

// A fallback for each invoice that the calendar can't do without, in order of their latest dates.
pub fn fallbacks(calendar: Plan) -> List<Fallback> {
  in_order = calendar.budget.invoices.sorted_by(invoice => invoice.late)
  in_order.filter_map(invoice => if_missed(calendar, invoice))
}

// On the day, she can't know how late the money will be, or whether the client's next invoice will
// be paid either. So the fallback counts on nothing more from that client.
fn if_missed(calendar: Plan, missed: Invoice) -> Fallback? {
  claim if result is some(fallback) {
    plan = fallback.schedule.plan
    plan.payments_before(missed.late) == calendar.payments_before(missed.late)
      and plan.budget == Budget { ..calendar.budget, invoices: plan.budget.invoices }
      and every invoice in plan.budget.invoices {
        calendar.budget.invoices.has(invoice)
          and not (invoice.late >= missed.late and invoice.has_same_client(missed))
      }
  }

  trusted = calendar.budget.invoices.filter(invoice => {
    invoice.late < missed.late or not invoice.has_same_client(missed)
  })

  if calendar.carried_over(Int.max_value(), trusted) is not none { return none }

  schedule = planner.revise(calendar, missed.late, trusted)
  Fallback { invoice: missed, schedule, delayed: delayed_payments(calendar, schedule.plan) }
}

fn delayed_payments(calendar: Plan, revision: Plan) -> List<Payment> {
  planned = calendar.installments()
  revised = revision.installments()
  calendar.funds.payments.filter(payment => {
    paid_by(revised[payment.bill], payment.day) < paid_by(planned[payment.bill], payment.day)
  })
}

fn paid_by(installments: [Payment], day: Int) -> Money {
  installments.sum(payment => if payment.day <= day { Money(payment.amount) } else { Money(0) })
}
