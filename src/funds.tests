type SmallDay = Int where 0 <= it <= 5
type SmallAmount = Int where 1 <= it <= 9

test "a payment is accepted exactly if cash stays at or above the floor" (
  headroom: i8,
  incomes: List<(SmallDay, SmallAmount)>,
  attempts: List<(SmallDay, SmallAmount)>,
) {
  start = Money(Int(headroom) % 10)
  var funds =
    Funds(0, start, incomes.map(((day, amount)) => Arrival { day, amount: Money(amount) }))
  var balances = List.filled(6, start)
  for (day, amount) in incomes {
    for later in day..6 { balances[later] += Money(amount) }
  }

  for (day, amount) in attempts {
    fits = balances[day..].all(balance => balance >= Money(amount))
    expect funds.try_spend(Payment { bill: 0, day, amount: Money(amount) }) == fits
    if fits {
      for later in day..6 { balances[later] -= Money(amount) }
    }
  }
}

test "a later payment leaves older money for a sooner one" {
  var funds = Funds(0, 100, [Arrival { day: 5, amount: 100 }])
  expect funds.try_spend(Payment { bill: 0, day: 5, amount: 120 })
  expect funds.spare_on(0) == 80 and funds.spare_on(5) == 80
}

test "cash below the floor is made up before anything is spare" {
  funds = Funds(0, -150, [Arrival { day: 9, amount: 100 }, Arrival { day: 5, amount: 100 }])
  expect funds.spare_on(8) == 0 and funds.spare_on(9) == 50
}
