// There's 100 to spend at first, and 500 more from day 20.
fn plan_for(bills: List<Bill>) -> Plan {
  invoices: List<Invoice> = [Invoice { name: "Acme", amount: 500, early: 5, late: 20 }]
  budget = Budget { today: 0, cash: 150, floor: 50, invoices, bills }
  Plan(budget, budget.horizon())
}

const rent = Bill { name: "Rent", amount: 300, due: 10, grace_end: 12, late_fee: 25, daily_fee: 1 }

test "an invoice isn't spent before its latest date" {
  var plan = plan_for([rent])
  expect not plan.try_pay(Payment { bill: 0, day: 10, amount: 300 })
  expect plan.accounts == [Account { paid: 0, fees: 34, unpaid: 334, last_paid_on: none }]
}

test "a late bill is settled with its fees, to the cent, and only once" {
  var plan = plan_for([rent])
  expect not plan.try_pay(Payment { bill: 0, day: 20, amount: each(300, 332.99, 333.01) })
  expect plan.try_pay(Payment { bill: 0, day: 20, amount: 333 })
  expect plan.accounts == [Account { paid: 333, fees: 33, unpaid: 0, last_paid_on: 20 }]
  expect not plan.try_pay(Payment { bill: 0, day: 20, amount: 0.01 })
}

test "a bill that can be split stays open until its last installment" {
  var plan = plan_for([Bill { ..rent, can_split: true }])
  expect plan.try_pay(Payment { bill: 0, day: 10, amount: 99.99 })
  expect plan.accounts[0].settled_on() is none and plan.accounts[0].unpaid == 234.01
  expect not plan.try_pay(Payment { bill: 0, day: 9, amount: 0.01 })
  expect plan.try_pay(Payment { bill: 0, day: 20, amount: 233.01 })
  expect plan.accounts[0].settled_on() == 20
}

test "nothing optional is bought before a late bill is settled" {
  var plan = plan_for([
    rent,
    Bill { name: "Lamp", amount: 10, due: 0, grace_end: 30, importance: :optional },
  ])
  expect not plan.try_pay(Payment { bill: 1, day: 20, amount: 10 })
  expect plan.try_pay(Payment { bill: 0, day: 20, amount: 333 })
  expect not plan.try_pay(Payment { bill: 1, day: 19, amount: 10 })
  expect plan.try_pay(Payment { bill: 1, day: 20, amount: 10 })
}
