import random
import ./model { model_shortchanges_essentials }
import ./samples { Kind }

// There's 100 to spend at first, and 500 more from day 20.
fn plan_for(bills: List<Bill>) -> Plan {
  invoices: List<Invoice> = [Invoice { name: "Acme", amount: 500, early: 5, late: 20 }]
  budget = Budget { today: 0, cash: 150, floor: 50, invoices, bills }
  Plan(budget, budget.horizon())
}

const rent = Bill { name: "Rent", amount: 300, due: 10, grace_end: 12, late_fee: 25, daily_fee: 1 }

test "an invoice isn't spent before its latest date" {
  var plan = plan_for([rent])
  expect not plan.try_pay(Payment { bill: 0, day: 10, amount: 300 })
  expect plan.accounts == [Account { paid: 0, fees: 34, unpaid: 334, last_paid_on: none }]
}

test "a late bill is settled with its fees, to the cent, and only once" {
  var plan = plan_for([rent])
  expect not plan.try_pay(Payment { bill: 0, day: 20, amount: each(300, 332.99, 333.01) })
  expect plan.try_pay(Payment { bill: 0, day: 20, amount: 333 })
  expect plan.accounts == [Account { paid: 333, fees: 33, unpaid: 0, last_paid_on: 20 }]
  expect not plan.try_pay(Payment { bill: 0, day: 20, amount: 0.01 })
}

test "a bill that can be split stays open until its last installment" {
  var plan = plan_for([Bill { ..rent, can_split: true }])
  expect plan.try_pay(Payment { bill: 0, day: 10, amount: 99.99 })
  expect plan.accounts[0].settled_on() is none and plan.accounts[0].unpaid == 234.01
  expect not plan.try_pay(Payment { bill: 0, day: 9, amount: 0.01 })
  expect plan.try_pay(Payment { bill: 0, day: 20, amount: 233.01 })
  expect plan.accounts[0].settled_on() == 20
}

test "nothing optional is bought before a late bill is settled" {
  var plan = plan_for([
    rent,
    Bill { name: "Lamp", amount: 10, due: 0, grace_end: 30, importance: :optional },
  ])
  expect not plan.try_pay(Payment { bill: 1, day: 20, amount: 10 })
  expect plan.try_pay(Payment { bill: 0, day: 20, amount: 333 })
  expect not plan.try_pay(Payment { bill: 1, day: 19, amount: 10 })
  expect plan.try_pay(Payment { bill: 1, day: 20, amount: 10 })
}

test "installments may pass a bill's amount and still leave some of its fees out of reach" {
  var plan = plan_for([Bill { ..rent, amount: 590, importance: :essential, can_split: true }])
  expect plan.try_pay(Payment { bill: 0, day: 20, amount: 599.99 })
  expect not plan.puts_essentials_first()
  expect plan.try_pay(Payment { bill: 0, day: 20, amount: 0.01 })
  expect plan.accounts[0].unpaid == 24 and plan.puts_essentials_first()
}

test "the check that essential bills come first agrees with the model, on any payments" (
  seed: u64,
) {
  var rng = random.new(seed)
  budget = each(Kind.all).budget(seed, 4)
  var plan = Plan(budget, budget.horizon())
  for _ in 0..20 {
    (bill, day) = (rng.below(4), rng.below(plan.horizon.end))
    amount = if rng.chance(0.5) { plan.owed_on(bill, day) } else { Money.units(1) }
    if amount > 0 { _ = plan.try_pay(Payment { bill, day, amount }) }
    expect plan.puts_essentials_first()
      != model_shortchanges_essentials(budget, plan.funds.payments, 0)

    revision = plan.carried_over(day, budget.invoices) else panic("the invoices are the same")
    expect revision.puts_essentials_first()
      != model_shortchanges_essentials(budget, revision.funds.payments, day)
  }
}

test "nothing is paid on a repeat until the earlier ones are settled, and the same day will do" {
  first = Bill { name: "Tax", amount: 10, due: 1, grace_end: 1, can_split: true, series: 0 }
  second = Bill { ..first, due: 8, grace_end: 8 }
  var plan = plan_for([first, second, Bill { ..second, series: each(none, 2) }])
  expect plan.try_pay(Payment { bill: 2, day: 8, amount: 10 })
  expect plan.try_pay(Payment { bill: 0, day: 1, amount: 9.99 })
  expect not plan.try_pay(Payment { bill: 1, day: 9, amount: 0.01 })
  expect plan.try_pay(Payment { bill: 0, day: 9, amount: 0.01 })
  expect not plan.try_pay(Payment { bill: 1, day: 8, amount: 10 })
  expect plan.try_pay(Payment { bill: 1, day: 9, amount: 10 })
}

test "a payment is moved back as far as the day that its money arrives" {
  var plan = plan_for([Bill { ..rent, due: 22, grace_end: 22 }])
  expect plan.try_pay(Payment { bill: 0, day: 22, amount: 300 })
  expect not plan.try_pay_sooner(0, 19) and plan.try_pay_sooner(0, 20)
  expect plan.funds.payments == [Payment { bill: 0, day: 20, amount: 300 }]
  expect plan.accounts == [Account { paid: 300, fees: 0, unpaid: 0, last_paid_on: 20 }]
}

test "installments that are moved stay in order, and the last one settles the bill" {
  var plan = plan_for([Bill { ..rent, amount: 30, can_split: true }])
  expect plan.try_pay(Payment { bill: 0, day: 10, amount: 10 })
  expect plan.try_pay(Payment { bill: 0, day: 12, amount: 20 })
  expect not plan.try_pay_sooner(1, 9)
  expect plan.try_pay_sooner(0, 8) and plan.accounts[0].settled_on() == 12
  expect plan.try_pay_sooner(1, 8) and plan.accounts[0].settled_on() == 8
}

test "a repeat isn't moved to before the earlier ones are settled" {
  first = Bill { name: "Tax", amount: 10, due: 1, grace_end: 1, series: 0 }
  var plan = plan_for([first, Bill { ..first, due: 8, grace_end: 8 }])
  expect plan.try_pay(Payment { bill: 0, day: 7, amount: 10 })
  expect plan.try_pay(Payment { bill: 1, day: 8, amount: 10 })
  expect not plan.try_pay_sooner(1, 6) and plan.try_pay_sooner(1, 7)
}
