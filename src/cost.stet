// How bad a plan is. Costs compare field by field, so the order of the fields is the
// order of what matters.
import ./budget { Bill, Day, Horizon }
import ./money { Money }

pub data Lateness {
  fees: Money = 0,
  unpaid_bills: Int = 0,
  late_bills: Int = 0,  // This counts the unpaid ones too.
  days_late: Int = 0,
}

// What's unpaid on the essential bills that are near, and on all of them. It includes their fees.
pub data Unpaid { near: Money = 0, all: Money = 0 }

// The essential bills that are near, or all of them.
pub type Scope = near | all

pub data Cost {
  unpaid_essentials: Unpaid = Unpaid {},
  essential: Lateness = Lateness {},
  normal: Lateness = Lateness {},
}

Unpaid is Ordered
Lateness is Ordered
Cost is Ordered

pub fn Scope.has(self, bill: Bill, today: Day) -> Bool {
  bill.importance is :essential and (self is :all or bill.is_near(today))
}

// An Unpaid for claims, which can't overflow.
pub spec data Cents { near: Int, all: Int }

pub spec fn no_cents() -> Cents { Cents { near: 0, all: 0 } }

pub spec fn Unpaid.cents(self) -> Cents { Cents { near: @near.units, all: @all.units } }

pub spec fn Cents.within(self, scope: Scope) -> Int {
  if scope is :near { @near } else { @all }
}

pub spec fn Cents.plus(self, other: Cents) -> Cents {
  Cents { near: @near + other.near, all: @all + other.all }
}

pub spec fn Cents.minus(self, other: Cents) -> Cents {
  Cents { near: @near - other.near, all: @all - other.all }
}

// The near bills decide, unless they tie.
pub spec fn Cents.is_at_least(self, other: Cents) -> Bool {
  @near > other.near or (@near == other.near and @all >= other.all)
}

// How much more this leaves unpaid than `other` does.
pub spec fn Cost.beyond(self, other: Cost) -> Cents {
  @unpaid_essentials.cents().minus(other.unpaid_essentials.cents())
}

// The cost of settling a bill on a day, or never, after `paid` has gone toward it. Skipping a
// purchase isn't lateness.
pub fn Cost.of(
  bill: Bill,
  settled_on: Day?,
  today: Day,
  horizon: Horizon,
  paid: Money = 0,
) -> Cost {
  days_late = bill.days_late(settled_on else horizon.end)
  lateness = Lateness {
    fees: bill.fees_on(settled_on else horizon.fees_stop_on(bill)),
    unpaid_bills: if settled_on is none { 1 } else { 0 },
    late_bills: if days_late > 0 { 1 } else { 0 },
    days_late,
  }

  unpaid = if settled_on is none { bill.amount + lateness.fees - paid } else { Money(0) }
  match bill.importance {
    :essential => Cost {
      unpaid_essentials: Unpaid { near: if bill.is_near(today) { unpaid } else { 0 }, all: unpaid },
      essential: lateness,
    }
    :normal => Cost { normal: lateness }
    :optional => Cost {}
  }
}

pub fn Unpaid.plus(self, other: Unpaid) -> Unpaid {
  Unpaid { near: @near + other.near, all: @all + other.all }
}

pub fn Unpaid.minus(self, other: Unpaid) -> Unpaid {
  Unpaid { near: @near - other.near, all: @all - other.all }
}

pub fn Lateness.plus(self, other: Lateness) -> Lateness {
  Lateness {
    fees: @fees + other.fees,
    unpaid_bills: @unpaid_bills + other.unpaid_bills,
    late_bills: @late_bills + other.late_bills,
    days_late: @days_late + other.days_late,
  }
}

pub fn Cost.plus(self, other: Cost) -> Cost {
  Cost {
    unpaid_essentials: @unpaid_essentials.plus(other.unpaid_essentials),
    essential: @essential.plus(other.essential),
    normal: @normal.plus(other.normal),
  }
}

pub fn Cost.overall(self) -> Lateness { @essential.plus(@normal) }

test "a day's lateness on an essential bill outweighs any fee on a normal one" {
  card = Bill { name: "Card", amount: 10, due: 0, grace_end: 0, late_fee: 1_000_000 }
  rent = Bill { ..card, late_fee: 0, importance: :essential }
  horizon = Horizon { last_payday: 8, end: 9 }
  expect Cost.of(rent, 0, 0, horizon) == Cost {}
  expect Cost.of(rent, 1, 0, horizon) > Cost.of(card, none, 0, horizon)
}

test "a cent unpaid on an essential bill outweighs any fee that's paid" {
  rent = Bill { name: "Rent", amount: 10, due: 0, grace_end: 0, importance: :essential }
  horizon = Horizon { last_payday: 8, end: 9 }
  expect Cost.of(rent, none, 0, horizon, paid: 9.99)
    > Cost.of(Bill { ..rent, late_fee: 1_000_000 }, 8, 0, horizon)
}

test "a cent unpaid on a near essential bill outweighs any amount on a later one" {
  rent = Bill { name: "Rent", amount: 0.01, due: 30, grace_end: 31, importance: :essential }
  later = Bill { ..rent, amount: 1_000_000, due: 31 }
  horizon = Horizon { last_payday: 98, end: 99 }
  expect Cost.of(rent, none, 0, horizon) > Cost.of(later, none, 0, horizon)
}

test "one fee outweighs any number of free days" {
  free = Bill { name: "Friend", amount: 10, due: 0, grace_end: 0 }
  horizon = Horizon { last_payday: 998, end: 999 }
  expect Cost.of(Bill { ..free, late_fee: 0.01 }, 1, 0, horizon) > Cost.of(free, 900, 0, horizon)
}
