// How bad a plan is. Costs compare field by field, so the order of the fields is the
// order of what matters.
import ./budget { Bill, Day }
import ./money { Money }

pub data Lateness {
  fees: Money = 0,
  unpaid_bills: Int = 0,
  late_bills: Int = 0,  // This counts the unpaid ones too.
  days_late: Int = 0,
}

pub data Cost {
  unpaid_essentials: Money = 0,  // This includes their fees.
  essential: Lateness = Lateness {},
  normal: Lateness = Lateness {},
}

Lateness is Ordered
Cost is Ordered

// The cost of settling a bill on a day, or never, after `paid` has gone toward it. Skipping a
// purchase isn't lateness.
pub fn Cost.of(bill: Bill, settled_on: Day?, horizon: Int, paid: Money = 0) -> Cost {
  day: Int = settled_on else horizon
  days_late = bill.days_late(day)
  lateness = Lateness {
    fees: bill.fees_on(day),
    unpaid_bills: if settled_on is none { 1 } else { 0 },
    late_bills: if days_late > 0 { 1 } else { 0 },
    days_late,
  }

  unpaid = if settled_on is none { bill.amount + lateness.fees - paid } else { Money(0) }
  match bill.importance {
    :essential => Cost { unpaid_essentials: unpaid, essential: lateness }
    :normal => Cost { normal: lateness }
    :optional => Cost {}
  }
}

pub fn Lateness.plus(self, other: Lateness) -> Lateness {
  Lateness {
    fees: @fees + other.fees,
    unpaid_bills: @unpaid_bills + other.unpaid_bills,
    late_bills: @late_bills + other.late_bills,
    days_late: @days_late + other.days_late,
  }
}

pub fn Cost.plus(self, other: Cost) -> Cost {
  Cost {
    unpaid_essentials: @unpaid_essentials + other.unpaid_essentials,
    essential: @essential.plus(other.essential),
    normal: @normal.plus(other.normal),
  }
}

pub fn Cost.overall(self) -> Lateness { @essential.plus(@normal) }

test "a day's lateness on an essential bill outweighs any fee on a normal one" {
  card = Bill { name: "Card", amount: 10, due: 0, grace_end: 0, late_fee: 1_000_000 }
  rent = Bill { ..card, late_fee: 0, importance: :essential }
  expect Cost.of(rent, 0, 9) == Cost {}
  expect Cost.of(rent, 1, 9) > Cost.of(card, none, 9)
}

test "a cent unpaid on an essential bill outweighs any fee that's paid" {
  rent = Bill { name: "Rent", amount: 10, due: 0, grace_end: 0, importance: :essential }
  expect Cost.of(rent, none, 9, paid: 9.99) > Cost.of(Bill { ..rent, late_fee: 1_000_000 }, 8, 9)
}

test "one fee outweighs any number of free days" {
  free = Bill { name: "Friend", amount: 10, due: 0, grace_end: 0 }
  expect Cost.of(Bill { ..free, late_fee: 0.01 }, 1, 999) > Cost.of(free, 900, 999)
}
