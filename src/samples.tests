// Budgets for tests, written out or drawn from a seed, and ways to look at their plans.
import random
import ./advice { Advice }
import ./budget { Bill, Budget, Day, Importance, Invoice }
import ./budget_file
import ./money { Money }
import ./plan { Plan }
import ./planner { Schedule }

// Reads a budget for January 1970, in which `@5` stands for day 5. Today is day 0.
pub fn budget_of(lines: [Str]) -> Budget {
  var text = "today @0\n" + lines.join("\n")
  for day in reverse 0..=30 {
    text = text.replace("@{day}", "1970-01-{(day + 1).zero_pad(2)}")
  }

  budget_file.parse(text)
}

// A plan's payments in order of their days, as in "Rent 300.00 @5".
pub fn payments_of(plan: Plan) -> Text {
  plan.funds.payments
    .sorted_by(payment => (payment.day, payment.bill))
    .map(payment => "{plan.budget.bills[payment.bill].name} {payment.amount} @{payment.day}")
    .join(", ")
}

// The calendar's payments for a budget that's written out.
pub fn planned(lines: [Str]) -> Text { payments_of(planner.schedule(budget_of(lines)).plan) }

// Each plan, and the day on which it begins.
pub fn all_plans(advice: Advice) -> List<(Schedule, Day)> {
  [(advice.schedule, advice.schedule.plan.budget.today)]
    + advice.fallbacks.map(fallback => (fallback.schedule, fallback.invoice.late))
    + advice.early.plans.map(early => (early.schedule, early.begins_on))
}

// Seeds for a test that draws several budgets in each run.
pub fn seeds(first: u64, count: Size) -> List<u64> {
  List.filled_by(count, offset => first +% u64(offset))
}

// The same, for a test that draws one budget for each of some settings.
pub fn with_seeds(first: u64, settings: [Int]) -> List<(u64, Int)> {
  drawn = seeds(first, settings.size)
  List.filled_by(settings.size, at => (drawn[at], settings[at]))
}

// No date in a drawn budget is after this.
pub const last_sample_day = 6

// A small budget in which money is usually tight.
pub fn small_budget(seed: u64) -> Budget {
  var rng = random.new(seed), invoices = List<Invoice>(), bills = List<Bill>()
  for at in 0..rng.between(0, 3) {
    late = rng.between(0, last_sample_day)
    name = "Client {rng.below(3)} ({at})"
    amount = Money.units(rng.between(1, 30))
    invoices.push(Invoice { name, amount, early: rng.between(-1, late), late })
  }

  for at in 0..rng.between(1, 4) {
    due = rng.between(-1, last_sample_day - 2)
    importance = Importance.all[rng.below(3)]
    is_purchase = importance is :optional
    bills.push(Bill {
      name: "Bill {at}",
      amount: Money.units(rng.between(1, 15)),
      due,
      grace_end: due + rng.below(3),
      late_fee: Money.units(if is_purchase { 0 } else { rng.below(4) }),
      daily_fee: Money.units(if is_purchase { 0 } else { rng.below(2) }),
      importance,
      can_split: not is_purchase and rng.chance(0.4),
    })
  }

  cash = Money.units(rng.between(-2, 25))
  Budget { today: 0, cash, floor: Money.units(rng.between(-2, 5)), invoices, bills }
}

// A small budget in which several purchases compete for the money.
pub fn shopping_budget(seed: u64) -> Budget {
  var rng = random.new(seed), budget = small_budget(seed)
  budget.bills.truncate(rng.below(3))
  for at in 0..rng.between(2, 4) {
    due = rng.between(0, last_sample_day - 2)
    budget.bills.push(Bill {
      name: "Purchase {at}",
      amount: Money.units(rng.between(1, 20)),
      due,
      grace_end: due + rng.below(3),
      importance: :optional,
    })
  }

  budget
}

// A small budget that can pay for some purchases, but whose bills often need a client's money.
pub fn risky_budget(seed: u64) -> Budget {
  var rng = random.new(seed), budget = shopping_budget(seed)
  for at in 0..rng.between(1, 2) {
    due = rng.between(1, last_sample_day)
    amount = Money.units(rng.between(1, 20))
    budget.bills.push(Bill {
      name: "Later {at}",
      amount,
      due,
      grace_end: rng.between(due, last_sample_day),
      importance: if rng.chance(0.8) { :essential } else { :normal },
      can_split: rng.chance(0.3),
    })

    late = rng.between(1, last_sample_day)
    name = "Client {rng.below(3)} (later {at})"
    budget.invoices.push(Invoice { name, amount, early: rng.between(0, late), late })
  }

  budget
}

// A small budget with normal bills that are often too large to pay at once.
pub fn installment_budget(seed: u64) -> Budget {
  var rng = random.new(seed), budget = risky_budget(seed)
  for at in 0..rng.between(1, 2) {
    (due, late) = (rng.between(-1, 2), rng.between(2, last_sample_day))
    amount = Money.units(rng.between(10, 40))
    budget.bills.push(Bill {
      name: "Tax {at}",
      amount,
      due,
      grace_end: due + rng.below(3),
      late_fee: Money.units(rng.below(4)),
      can_split: true,
    })

    budget.invoices.push(Invoice {
      name: "Client {rng.below(3)} (tax {at})",
      amount,
      early: 0,
      late,
    })
  }

  budget
}

// A budget with `count` bills, most of them essential, and about half the money that they need.
pub fn short_budget(seed: u64, count: Int, has_far_bills: Bool = false) -> Budget {
  var rng = random.new(seed), invoices = List<Invoice>(), bills = List<Bill>()
  for at in 0..rng.between(0, 3) {
    late = rng.between(0, last_sample_day)
    amount = Money.units(rng.between(1, 4 * count))
    invoices.push(Invoice { name: "Client {at}", amount, early: rng.between(-1, late), late })
  }

  split_chance = [0.0, 0.1, 0.5][rng.below(3)]
  for at in 0..count {
    due = rng.between(-1, last_sample_day - 2)
    is_essential = rng.chance(0.65)
    bills.push(Bill {
      name: "Bill {at}",
      amount: Money.units(rng.between(1, if is_essential { 15 } else { 5 })),
      due,
      grace_end: due + rng.below(3),
      late_fee: Money.units(rng.below(4)),
      daily_fee: Money.units(rng.below(2)),
      importance: if is_essential { :essential } else { :normal },
      can_split: rng.chance(split_chance),
    })
  }

  cash = Money.units(rng.between(0, 5 * count))
  budget = Budget { today: 0, cash, floor: Money.units(rng.between(-2, 2)), invoices, bills }
  if has_far_bills { seen_from(rng.between(-30, -27), budget) } else { budget }
}

// The budget on an earlier day, so that some of its bills aren't near. Nothing happens until day 0.
fn seen_from(today: Day, budget: Budget) -> Budget {
  invoices = budget.invoices.map(invoice => Invoice { ..invoice, early: max(invoice.early, 0) })
  bills = budget.bills.map(bill => {
    Bill { ..bill, due: max(bill.due, 0), grace_end: max(bill.grace_end, 0) }
  })

  Budget { ..budget, today, invoices, bills }
}

// The budget with most of its bills replaced by repeats of the one before, a day or two apart.
pub fn with_repeats(seed: u64, take budget: Budget) -> Budget {
  var rng = random.new(~seed)
  for at in 1..budget.bills.size {
    older = copy budget.bills[at - 1]
    gap = rng.between(1, 2)
    if older.importance is :optional
        or older.grace_end + gap > last_sample_day
        or rng.chance(0.25) {
      continue
    }

    series = older.series else at - 1
    budget.bills[at - 1].series = series
    budget.bills[at] = Bill {
      ..older,
      due: older.due + gap,
      grace_end: older.grace_end + gap,
      series,
    }
  }

  budget
}

// A short budget of one kind, for tests that try each.
pub table Kind  | has_far_bills: Bool | has_repeats: Bool {
  plain         | false               | false
  far           | true                | false
  repeating     | false               | true
  far_repeating | true                | true
}

pub fn Kind.budget(self, seed: u64, count: Int) -> Budget {
  budget = short_budget(seed, count, @has_far_bills)
  if @has_repeats { with_repeats(seed, budget) } else { budget }
}

// The invoices that are left if those that are due on `day` are missed.
pub fn without_those_due(budget: Budget, day: Day) -> List<Invoice> {
  budget.invoices.filter(invoice => invoice.late != day)
}

// What two revisions from `day` count on: one with less money, and one with all of it by that day.
pub fn revised_invoices(budget: Budget, day: Day) -> List<List<Invoice>> {
  sooner =
    budget.invoices.map(invoice => Invoice { ..invoice, early: -1, late: min(invoice.late, day) })
  [without_those_due(budget, day), sooner]
}
