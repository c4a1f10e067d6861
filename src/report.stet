// Writes plans for a person to read.
import time
import unicode { Align }
import zone
import ./advice { Advice }
import ./budget { Bill, Day, Invoice, near_days }
import ./early { EarlyPlans }
import ./fallback { Fallback }
import ./funds { Payment }
import ./money { Money, show }
import ./plan { Plan }
import ./planner { Schedule }
import ./weekends { is_unsendable }

pub fn write(advice: Advice) -> Text {
  plan = advice.schedule.plan
  var sections: List<Text> = [
    summary(advice.schedule),
    calendar(advice.schedule),
    bills(advice.schedule),
    dependent_payments(plan, advice.fallbacks),
    fallback_plans(plan, advice.fallbacks),
    early_plans(plan, advice.early),
    invoice_to_chase(advice),
  ]
  revisions = advice.fallbacks.size + advice.early.plans.size
  if revisions > 1 or (revisions == 1 and plan.budget.invoices.size > 1) {
    sections.push(one_change_at_a_time)
  }

  sections.join("\n")
}

// A revision may need an invoice that the calendar doesn't, and two may count on the same money.
// Either could break the floor.
const one_change_at_a_time =
  "Each \"If\" assumes that the other invoices are paid on their latest dates. Don't combine two:\n"
    + "once you've switched plans, update your budget and plan again.\n"

fn summary(schedule: Schedule) -> Text {
  plan = schedule.plan
  budget = plan.budget
  var text = "You have {show(budget.cash)} on {date(budget.today)}, and your floor is {show(budget.floor)}.\n"
  if budget.cash < budget.floor {
    text.add("You're below it, so nothing is paid until you're above it again.\n")
  }

  text.add("This calendar holds even if every client pays on the latest date.\n")
  if budget.repeats_until is some(until) { text.add("Repeats are planned until {date(until)}.\n") }

  fees = plan.cost().overall().fees
  unpaid = plan.unpaid(:essential) + plan.unpaid(:normal)
  if fees > 0 { text.add("Late fees come to {show(fees)}.\n") }
  if unpaid > 0 {
    text.add(
      "{show(unpaid)} is left unpaid, counting fees to the day after {date(plan.horizon.end - 1)}.\n"
    )
  }

  if stops_any_fee_sooner(plan) {
    text.add(
      "Essential bills count fees only to the day after {date(plan.horizon.last_payday)}, "
        + "or after their grace if that's later.\n"
    )
  }

  text + warnings(schedule, plan.funds.payments)
}

// Whether an unpaid bill is charged less than it would be by the end of the horizon.
fn stops_any_fee_sooner(plan: Plan) -> Bool {
  for at, bill in plan.budget.bills {
    account = plan.accounts[at]
    if account.unpaid > 0 and account.fees < bill.fees_on(plan.horizon.end) { return true }
  }

  false
}

// `shown` has the payments that are printed with the warnings.
fn warnings(schedule: Schedule, shown: [Payment]) -> Text {
  var text = ""
  if not schedule.is_cheapest { text.add(search_warning) }
  if schedule.skips_normal_bills {
    text.add("No normal bill is paid, since that plan might need the money for essential ones.\n")
  }

  if shown.any(payment => is_unsendable(payment, schedule.plan.budget)) {
    text.add("Some bill payments fall on a weekend, when your bank won't send them.\n")
  }

  text
}

const search_warning = "There were too many choices to try them all, so a cheaper plan may exist.\n"

// A line of the calendar. `change` is negative for a payment.
type Entry { day: Day, name: Text, change: Money, note: Text }

fn calendar(schedule: Schedule) -> Text {
  plan = schedule.plan
  var entries = plan.budget.invoices.map(invoice => {
    Entry { day: invoice.late, name: invoice.name, change: invoice.amount, note: "at the latest" }
  })

  for payment in plan.funds.payments.sorted_by(payment => payment.bill) {
    name = bill_label(plan.budget.bills[payment.bill])
    note = payment_note(schedule, payment)
    entries.push(Entry { day: payment.day, name, change: -payment.amount, note })
  }

  // The sort is stable, so a day's invoices stay ahead of the payments that they fund.
  entries.sort_by(entry => entry.day)
  var cash = plan.budget.cash
  var rows: List<List<Text>> = [
    ["Date", "What", "In", "Out", "Cash", "Note"],
    [weekday_and_date(plan.budget.today), "Cash in hand", "", "", show(cash)],
  ]
  for entry in entries {
    cash += entry.change
    (incoming, outgoing) = (show_if_positive(entry.change), show_if_positive(-entry.change))
    rows.push([weekday_and_date(entry.day), entry.name, incoming, outgoing, show(cash), entry.note])
  }

  "CALENDAR\n" + layout(rows, [:left, :left, :right, :right, :right])
}

fn payment_note(schedule: Schedule, payment: Payment) -> Text {
  bill = schedule.plan.budget.bills[payment.bill]
  account = schedule.plan.accounts[payment.bill]
  if bill.importance is :optional { return "optional" }

  var notes = List<Text>()
  if account.settled_on() != payment.day {
    notes.push("installment")
  } else {
    if payment.amount < account.paid { notes.push("last installment") }
    if payment.day > bill.due { notes.push(status(schedule, payment.bill)) }
  }

  if payment.day < bill.due { notes.push("before the weekend") }
  if is_unsendable(payment, schedule.plan.budget) { notes.push("at the weekend") }
  notes.join(", ")
}

fn bills(schedule: Schedule) -> Text {
  plan = schedule.plan
  if plan.accounts.is_empty() { return "BILLS\n  There are none.\n" }

  var rows: List<List<Text>> = [
    ["Bill", "Importance", "Due", "Amount", "Fees", "Paid", "Unpaid", "Status"],
  ]
  for at, bill in plan.budget.bills {
    account = plan.accounts[at]
    amounts = [bill.amount, account.fees, account.paid, account.unpaid].map(show)
    rows.push([bill.name, bill.importance.name, date(bill.due)] + amounts + [status(schedule, at)])
  }

  "BILLS\n" + layout(rows, [:left, :left, :left, :right, :right, :right, :right])
}

fn status(schedule: Schedule, at: Size) -> Text {
  plan = schedule.plan
  bill = plan.budget.bills[at]
  settled_on = plan.accounts[at].settled_on()
  if bill.importance is :optional {
    return if settled_on is none { "skipped: {reason_to_skip(schedule, at)}" } else { "bought" }
  }

  day = settled_on else return "{show(plan.accounts[at].unpaid)} left unpaid"
  if day <= bill.due { return "on time" }
  if day <= bill.grace_end { return "within grace" }
  "{bill.days_late(day).with_noun("day", "days")} late"
}

fn reason_to_skip(schedule: Schedule, at: Size) -> Text {
  plan = schedule.plan
  purchase = plan.budget.bills[at]
  if schedule.depend_on_clients.has(at) { return "essential bills depend on a client" }
  if purchase.grace_end < plan.budget.today { return "its date has passed" }
  if plan.allows_purchases_on(purchase.grace_end) { "not enough money" } else { "late bills first" }
}

// How a bill is named in a table that has no Due column.
fn bill_label(bill: Bill) -> Text {
  if bill.series is none { bill.name } else { "{bill.name} (due {date(bill.due)})" }
}

// The invoice's name, with its amount and latest date if the name could also mean another.
fn label(calendar: Plan, invoice: Invoice) -> Text {
  if calendar.budget.invoices.count(other => other.answers_to(invoice.name)) == 1 {
    return invoice.name
  }

  "{invoice.name} ({show(invoice.amount)} due {date(invoice.late)})"
}

fn dependent_payments(plan: Plan, fallbacks: [Fallback]) -> Text {
  heading = "PAYMENTS THAT DEPEND ON A CLIENT\n"
  var invoices_needed = Map<Payment, List<Text>>()
  for fallback in fallbacks {
    invoice = label(plan, fallback.invoice)
    for payment in fallback.delayed {
      invoices_needed.get_or_insert(payment, []).push_unique(invoice)
    }
  }

  if invoices_needed.is_empty() { return "{heading}  None needs any one client to pay.\n" }

  var rows: List<List<Text>> = [["Date", "Bill", "Amount", "Depends on"]]
  for payment in invoices_needed.keys().sorted_by(payment => (payment.day, payment.bill)) {
    name = bill_label(plan.budget.bills[payment.bill])
    needed = invoices_needed[payment].join(", ")
    rows.push([weekday_and_date(payment.day), name, show(payment.amount), needed])
  }

  heading + layout(rows, [:left, :left, :right])
}

fn fallback_plans(plan: Plan, fallbacks: [Fallback]) -> Text {
  heading = "IF A CLIENT MISSES THE LATEST DATE\n"
  if fallbacks.is_empty() {
    return "{heading}  The calendar stands, whichever one it is.\n"
  }

  heading
    + fallbacks
      .map(fallback => {
        invoice = fallback.invoice
        "  If {label(plan, invoice)} hasn't paid by {weekday_and_date(invoice.late)}, "
          + "count on nothing more from {invoice.client()}:\n"
          + changes(plan, fallback.schedule, invoice.late)
      })
      .join("\n")
}

fn early_plans(plan: Plan, found: EarlyPlans) -> Text {
  heading = "IF A CLIENT PAYS EARLY\n"
  var texts = found.plans.map(early => {
    "  If {label(plan, early.invoice)} has paid by {weekday_and_date(early.begins_on)}:\n"
      + changes(plan, early.schedule, early.begins_on)
  })

  if not found.undecided.is_empty() {
    names = found.undecided.map(invoice => label(plan, invoice)).join(", ")
    texts.push("  No better plan was found for {names}.\n" + indent(search_warning))
  }

  if texts.is_empty() {
    return "{heading}  The calendar stands, whichever one it is.\n"
  }

  heading + texts.join("\n")
}

fn invoice_to_chase(advice: Advice) -> Text {
  caveat = if advice.is_exact() {
    ""
  } else {
    "  This is a best guess, since a search was cut short.\n"
  }

  heading = "INVOICE MOST WORTH CHASING\n" + caveat
  chase = advice.chase() else return "{heading}  None. No one invoice changes what you can pay.\n"
  plan = advice.schedule.plan
  heading + indent(match chase {
    :for_gain(early) => "{label(plan, early.invoice)}, {show(early.invoice.amount)}. "
      + "If it's paid by {weekday_and_date(early.begins_on)}:\n"
      + indent(gains(plan, early.schedule.plan))
    :for_risk(fallback) => "{label(plan, fallback.invoice)}, {show(fallback.invoice.amount)}. "
      + "If it isn't paid by {weekday_and_date(fallback.invoice.late)}, "
      + "{show(fallback.delayed.sum(payment => payment.amount))} of your payments may have to wait."
  })
}

// A line for each measure on which two plans differ, and one for purchases that replace others.
fn gains(plan: Plan, better: Plan) -> Text {
  after = measures(better)
  var text = ""
  for name, before in measures(plan) {
    if after[name] != before { text.add("{name} go from {before} to {after[name]}.\n") }
  }

  (added, dropped) = (bought_only_in(better, plan), bought_only_in(plan, better))
  if not added.is_empty() and not dropped.is_empty() {
    text.add("You buy {added.join(", ")} instead of {dropped.join(", ")}.\n")
  }

  text
}

fn bought_only_in(plan: Plan, other: Plan) -> List<Text> {
  var names = List<Text>()
  for at, bill in plan.budget.bills {
    if plan.buys(at) and not other.buys(at) { names.push(bill.name) }
  }

  names
}

fn measures(plan: Plan) -> Map<Text, Text> {
  cost = plan.cost()
  overall = cost.overall()
  purchases = plan.funds.payments.count(payment => {
    plan.budget.bills[payment.bill].importance is :optional
  })

  var named = List<(Text, Text)>()
  if plan.budget.bills.any(
    bill => bill.importance is :essential and not bill.is_near(plan.budget.today)
  ) {
    name = "Unpaid essential amounts due within {near_days} days"
    named.push((name, show(cost.unpaid_essentials.near)))
  }

  Map.of_pairs(
    named + [
      ("Unpaid essential amounts", show(cost.unpaid_essentials.all)),
      ("Late essential bills", "{cost.essential.late_bills}"),
      ("Days late on essential bills", "{cost.essential.days_late}"),
      ("Fees on essential bills", show(cost.essential.fees)),
      ("Late fees", show(overall.fees)),
      ("Unpaid bills", "{overall.unpaid_bills}"),
      ("Late bills", "{overall.late_bills}"),
      ("Days late", "{overall.days_late}"),
      ("Optional purchases", "{purchases}"),
    ]
  )
}

// The bills that a revision pays differently, with their payments from `start` on.
fn changes(plan: Plan, revision: Schedule, start: Day) -> Text {
  planned = plan.installments()
  revised = revision.plan.installments()
  var shown = List<Payment>()
  var rows: List<List<Text>> = [["Bill", "Due", "Instead of", "Pay", "Fees", "Status"]]
  for at, bill in plan.budget.bills {
    if planned[at] == revised[at] { continue }
    account = revision.plan.accounts[at]
    to_pay = revised[at].filter(payment => payment.day >= start)
    shown.extend(to_pay)
    was = payment_cells(planned[at].filter(payment => payment.day >= start))
    now = payment_cells(to_pay)
    name = if bill.importance is :essential { "{bill.name} (essential)" } else { bill.name }
    fees = show_if_positive(account.fees)
    rows.push([name, date(bill.due), was[0], now[0], fees, status(revision, at)])
    for line in 1..max(was.size, now.size) {
      rows.push(["", "", was.get(line) else "", now.get(line) else ""])
    }
  }

  indent(layout(rows, [:left, :left, :right, :right, :right]) + indent(warnings(revision, shown)))
}

fn payment_cells(payments: [Payment]) -> List<Text> {
  if payments.is_empty() { return ["nothing"] }
  payments.map(payment => "{show(payment.amount)} on {date(payment.day)}")
}

fn layout(rows: [List<Text>], alignments: [Align]) -> Text {
  indent(unicode.format_table(rows, alignments))
}

fn indent(text: Str) -> Text { text.lines().map(line => "  {line.trim_end()}\n").join("") }

fn show_if_positive(amount: Money) -> Text {
  if amount > 0 { show(amount) } else { "" }
}

fn date(day: Day) -> Text { "{time.Date.from_day_number(day)}" }

fn weekday_and_date(day: Day) -> Text {
  zone.format("%a %F", time.Date.from_day_number(day).start_of_day())
}
