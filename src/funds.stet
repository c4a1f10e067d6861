// The money above the floor, and the payments that have been planned from it.
import ./budget { Amount, Day }
import ./money { Money }

// Money that arrives on a day can be spent on that day.
pub data Arrival { day: Day, amount: Amount }

// `bill` is a position in the budget's list of bills.
pub data Payment { bill: Size, day: Day, amount: Amount }

// Money that's there from `day` on, and that no payment has a claim to.
type Pot { day: Day, left: Money } where left >= 0

pub type Funds {
  pub readonly headroom: Money,  // Cash in hand less the floor. It may be negative.
  pub readonly arrivals: List<Arrival>,
  pub readonly payments: List<Payment>,
  pots: List<Pot>,  // In order of their days.
}
  claim every day: Int {
    spent_by(@payments, day) + left_by(@pots, day)
      <= max(0, @headroom.units + received_by(@arrivals, day))
  }

// These three are in cents.
pub spec fn received_by(arrivals: [Arrival], day: Int) -> Int {
  arrivals.sum(arrival => if arrival.day <= day { arrival.amount.units } else { 0 })
}

pub spec fn spent_by(payments: [Payment], day: Int) -> Int {
  payments.sum(payment => if payment.day <= day { payment.amount.units } else { 0 })
}

spec fn left_by(pots: [Pot], day: Int) -> Int {
  pots.sum(pot => if pot.day <= day { pot.left.units } else { 0 })
}

// No arrival may be before `today`.
pub fn Funds.new(today: Day, headroom: Money, arrivals: [Arrival]) -> Funds {
  claim result.headroom == headroom and result.arrivals == arrivals and result.payments.is_empty()

  in_order = arrivals.sorted_by(arrival => arrival.day)
  var pots: List<Pot> = [Pot { day: today, left: max(headroom, 0) }]

  // If cash starts below the floor, the first money to arrive makes that up.
  var shortfall = max(-headroom, 0)
  for at, arrival in in_order {
    invariant shortfall.units
      == max(0, -headroom.units - in_order[..at].sum(each => each.amount.units))
    invariant every day: Int {
      left_by(pots, day) <= max(0, headroom.units + received_by(in_order[..at], day))
    }

    made_up = min(shortfall, arrival.amount)
    shortfall -= made_up
    pots.push(Pot { day: arrival.day, left: arrival.amount - made_up })
  }

  Funds { headroom, arrivals, payments: [], pots }
}

// The most that can still be paid on `day`, without harm to a payment on any other day.
pub fn Funds.spare_on(self, day: Int) -> Money {
  claim result.units == left_by(@pots, day)

  @pots.sum(pot => if pot.day <= day { pot.left } else { Money(0) })
}

// Plans the payment and returns true, if there's money for it.
pub fn Funds.try_spend(edit self, payment: Payment) -> Bool {
  claim result == (payment.amount <= old @spare_on(payment.day))
  claim @payments == if result { old @payments + [payment] } else { old @payments }
  claim @headroom == old @headroom and @arrivals == old @arrivals

  if payment.amount > @spare_on(payment.day) { return false }

  // The newest money goes first, since older money could also pay for something sooner.
  var needed: Money = payment.amount
  for at in reverse 0..@pots.size {
    invariant 0 <= needed.units <= left_by(@pots[..at], payment.day)
    invariant every day: Int {
      left_by(@pots, day) + (if day >= payment.day { (payment.amount - needed).units } else { 0 })
        <= left_by(old @pots, day)
    }

    if @pots[at].day <= payment.day {
      drawn = min(needed, @pots[at].left)
      @pots[at].left -= drawn
      needed -= drawn
    }
  }

  @payments.push(payment)
  true
}

// On any day by which something has been paid, cash is at or above the floor. That holds for any
// `actual` arrivals that bring each amount no later than was assumed.
pub proof fn floor_holds(funds: Funds, actual: [Arrival], day: Int) {
  require actual.size == funds.arrivals.size
  require every i, assumed in funds.arrivals {
    actual[i].amount == assumed.amount and actual[i].day <= assumed.day
  }

  claim spent_by(funds.payments, day) <= max(0, funds.headroom.units + received_by(actual, day))
}
