import random

type SmallDay = Int where 0 <= it <= 5
type SmallAmount = Int where 1 <= it <= 9

test "a payment is accepted exactly if cash stays at or above the floor" (
  headroom: i8,
  incomes: List<(SmallDay, SmallAmount)>,
  attempts: List<(SmallDay, SmallAmount)>,
) {
  start = Money(Int(headroom) % 10)
  var funds =
    Funds(0, start, incomes.map(((day, amount)) => Arrival { day, amount: Money(amount) }))
  var balances = List.filled(6, start)
  for (day, amount) in incomes {
    for later in day..6 { balances[later] += Money(amount) }
  }

  for (day, amount) in attempts {
    fits = balances[day..].all(balance => balance >= Money(amount))
    expect funds.try_spend(Payment { bill: 0, day, amount: Money(amount) }) == fits
    if fits {
      for later in day..6 { balances[later] -= Money(amount) }
    }
  }
}

test "a payment is moved exactly if cash stays at or above the floor, and no money is lost" (
  seed: u64,
) {
  var rng = random.new(seed)
  start = Money(rng.between(-5, 15))
  arrivals = List.filled_by(4, _ => Arrival { day: rng.below(6), amount: Money(rng.between(1, 9)) })
  var funds = Funds(0, start, arrivals)
  for bill in 0..8 {
    _ = funds.try_spend(Payment { bill, day: rng.below(6), amount: Money(rng.between(1, 5)) })
    if funds.payments.is_empty() { continue }

    at = rng.below(funds.payments.size)
    before = copy funds.payments
    var moved = copy before
    moved[at].day = rng.between(0, before[at].day)
    var afresh = Funds(0, start, arrivals)
    fits = moved.all(payment => afresh.try_spend(payment))
    expect funds.try_spend_sooner(at, moved[at].day) == fits
    expect funds.payments == if fits { moved } else { before }
    if fits {
      for day in 0..6 { expect funds.spare_on(day) == afresh.spare_on(day) }
    }
  }
}

test "a later payment leaves older money for a sooner one" {
  var funds = Funds(0, 100, [Arrival { day: 5, amount: 100 }])
  expect funds.try_spend(Payment { bill: 0, day: 5, amount: 120 })
  expect funds.spare_on(0) == 80 and funds.spare_on(5) == 80
}

test "cash below the floor is made up before anything is spare" {
  funds = Funds(0, -150, [Arrival { day: 9, amount: 100 }, Arrival { day: 5, amount: 100 }])
  expect funds.spare_on(8) == 0 and funds.spare_on(9) == 50
}
