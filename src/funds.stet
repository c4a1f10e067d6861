// The money above the floor, and the payments that have been planned from it.
import ./budget { Amount, Day, max_day }
import ./money { Money }

// Money that arrives on a day can be spent on that day.
pub data Arrival { day: Day, amount: Amount }

// `bill` is a position in the budget's list of bills.
pub data Payment { bill: Size, day: Day, amount: Amount }

// Money that's there from `day` on, and that no payment has a claim to.
type Pot { day: Day, left: Money } where left >= 0

pub type Funds {
  pub readonly today: Day,
  pub readonly headroom: Money,  // Cash in hand less the floor. It may be negative.
  pub readonly arrivals: List<Arrival>,
  pub readonly payments: List<Payment>,
  pots: List<Pot>,
}
  claim every j, pot in @pots {
    @today <= pot.day and every i in 0..j { @pots[i].day <= pot.day }
  }
  claim every payment in @payments { payment.day >= @today }
  claim every day: Int {
    spent_by(@payments, day) + left_by(@pots, day) <= spendable_by(@headroom, @arrivals, day)
  }

  // No money is lost: the pots hold all that's unspent, unless a later payment needs some of it.
  claim every day: Day {
    if day >= @today {
      holds_all_it_can(
        @pots,
        day,
        spendable_by(@headroom, @arrivals, day) - spent_by(@payments, day),
      )
    }
  }

spec fn are_in_order(pots: [Pot]) -> Bool {
  every j, pot in pots {
    every i in 0..j { pots[i].day <= pot.day }
  }
}

spec fn holds_all_it_can(pots: [Pot], day: Int, unspent: Int) -> Bool {
  left_by(pots, day) == unspent or (day < max_day and left_by(pots, day) == left_by(pots, day + 1))
}

// These four are in cents.
pub spec fn spendable_by(headroom: Money, arrivals: [Arrival], day: Int) -> Int {
  max(0, headroom.units + received_by(arrivals, day))
}

pub spec fn received_by(arrivals: [Arrival], day: Int) -> Int {
  arrivals.sum(arrival => if arrival.day <= day { arrival.amount.units } else { 0 })
}

pub spec fn spent_by(payments: [Payment], day: Int) -> Int {
  payments.sum(payment => if payment.day <= day { payment.amount.units } else { 0 })
}

spec fn left_by(pots: [Pot], day: Int) -> Int {
  pots.sum(pot => if pot.day <= day { pot.left.units } else { 0 })
}

// Money that arrived before `today` is there from today.
pub fn Funds.new(today: Day, headroom: Money, arrivals: [Arrival]) -> Funds {
  claim result.headroom == headroom and result.arrivals == arrivals and result.payments.is_empty()
  claim result.today == today

  in_order = arrivals.sorted_by(arrival => arrival.day)
  var pots: List<Pot> = [Pot { day: today, left: max(headroom, 0) }]

  // If cash starts below the floor, the first money to arrive makes that up.
  var shortfall = max(-headroom, 0)
  for at, arrival in in_order {
    invariant shortfall.units
      == max(0, -headroom.units - in_order[..at].sum(each => each.amount.units))
    invariant every day: Int {
      left_by(pots, day) <= max(0, headroom.units + received_by(in_order[..at], day))
    }

    invariant every day: Int {
      if day >= today {
        left_by(pots, day) == spendable_by(headroom, in_order[..at], day)
      }
    }

    invariant pots.size == at + 1 and pots[0].day == today
    invariant every i in 0..at { pots[i + 1].day == max(in_order[i].day, today) }

    made_up = min(shortfall, arrival.amount)
    shortfall -= made_up
    pots.push(Pot { day: max(arrival.day, today), left: arrival.amount - made_up })
  }

  Funds { today, headroom, arrivals, payments: [], pots }
}

// The most that can still be paid on `day`, without harm to a payment on any other day.
pub fn Funds.spare_on(self, day: Int) -> Money {
  claim result.units == left_by(@pots, day)

  @pots.sum(pot => if pot.day <= day { pot.left } else { Money(0) })
}

// Cash less the floor as `day` begins.
pub fn Funds.balance_before(self, day: Int) -> Money {
  claim result.units == @cents_before(day)

  var balance = @headroom
  for arrival in @arrivals {
    if arrival.day < day { balance += arrival.amount }
  }

  for payment in @payments {
    if payment.day < day { balance -= payment.amount }
  }

  balance
}

pub spec fn Funds.cents_before(self, day: Int) -> Int {
  @headroom.units + received_by(@arrivals, day - 1) - spent_by(@payments, day - 1)
}

// Plans the payment and returns true, if there's money for it.
pub fn Funds.try_spend(edit self, payment: Payment) -> Bool {
  claim result == (payment.amount <= old @spare_on(payment.day))
  claim result == (old self).has_room_for(payment.amount.units, payment.day)
  claim @payments == if result { old @payments + [payment] } else { old @payments }
  claim @today == old @today and @headroom == old @headroom and @arrivals == old @arrivals

  proof room_is_spare(self, payment.amount.units, payment.day)
  if payment.amount > @spare_on(payment.day) { return false }

  // The newest money goes first, since older money could also pay for something sooner.
  var needed: Money = payment.amount
  for at in reverse 0..@pots.size {
    invariant 0 <= needed.units <= left_by(@pots[..at], payment.day)
    invariant every day: Int {
      left_by(@pots, day) + (if day >= payment.day { (payment.amount - needed).units } else { 0 })
        <= left_by(old @pots, day)
    }

    invariant @pots.size == (old @pots).size
      and every i, pot in @pots { pot.day == (old @pots)[i].day }
    invariant needed == 0 or left_by(@pots[at..], payment.day) == 0
    invariant every day: Int {
      if day >= payment.day {
        left_by(@pots, day) + (payment.amount - needed).units == left_by(old @pots, day)
      } else {
        left_by(@pots, day) == left_by(old @pots, day)
          or left_by(@pots, day) == left_by(@pots, payment.day)
      }
    }

    if @pots[at].day <= payment.day {
      drawn = min(needed, @pots[at].left)
      @pots[at].left -= drawn
      needed -= drawn
    }
  }

  @payments.push(payment)
  true
}

// Moves a payment to an earlier day and returns true, if the money is there by then. It checks each
// day in between, so it's meant for short moves.
pub fn Funds.try_spend_sooner(edit self, at: Size, day: Day) -> Bool {
  proved require at < @payments.size and @today <= day <= @payments[at].day

  spec moved = Payment { ..(old @payments)[at], day }
  claim result == (old self).can_do_without(moved.amount.units, day, old @payments[at].day)
  claim @payments == if result { (old @payments).with_item_at(at, moved) } else { old @payments }
  claim @today == old @today and @headroom == old @headroom and @arrivals == old @arrivals

  for between in day..@payments[at].day {
    if @balance_before(between + 1) < @payments[at].amount { return false }
  }

  while @payments[at].day > day {
    invariant @can_do_without(moved.amount.units, day, @payments[at].day)

    @spend_a_day_sooner(at)
  }

  true
}

// Whether `amount` cents are above the floor as each day ends, from `first` until before `end`.
pub spec fn Funds.can_do_without(self, amount: Int, first: Int, end: Int) -> Bool {
  every day in first..end { @cents_before(day + 1) >= amount }
}

// Only the day that it moves to ends with less money. No more than that can be spare until then.
fn Funds.spend_a_day_sooner(edit self, at: Size) {
  proved require at < @payments.size and @payments[at].day > @today
  proved require @cents_before(@payments[at].day) >= @payments[at].amount.units

  spec payment = (old @payments)[at]
  claim @payments == (old @payments).with_item_at(at, Payment { ..payment, day: payment.day - 1 })
  claim @today == old @today and @headroom == old @headroom and @arrivals == old @arrivals

  day = @payments[at].day
  hold_until(edit @pots, day, @balance_before(day) - @payments[at].amount)
  @payments[at].day -= 1
}

// Leaves no more than `most` in the pots before `day`, and the oldest money stays. The rest is
// there from `day` on.
fn hold_until(edit pots: List<Pot>, day: Day, most: Money) {
  proved require are_in_order(pots) and most >= 0
  claim are_in_order(pots)
  claim every pot in pots { pot.day == day or (old pots).any(had => had.day == pot.day) }
  claim every each: Int {
    had = left_by(old pots, each)
    left_by(pots, each) == if each < day { min(had, most.units) } else { had }
  }

  count = pots.partition_point(pot => pot.day < day)
  var allowed = most, held = Money(0)
  for at in 0..count {
    invariant pots.size == (old pots).size and every i, pot in pots { pot.day == (old pots)[i].day }
    invariant pots[at..] == (old pots)[at..]
    invariant allowed.units == max(0, most.units - left_by((old pots)[..at], day))
    invariant held.units == max(0, left_by((old pots)[..at], day) - most.units)
    invariant every each: Int {
      left_by(pots[..at], each) == min(left_by((old pots)[..at], each), most.units)
    }

    stays = min(pots[at].left, allowed)
    allowed -= stays
    held += pots[at].left - stays
    pots[at].left = stays
  }

  if held > 0 { pots.insert(count, Pot { day, left: held }) }
}

// On any day by which something has been paid, cash is at or above the floor. That holds for any
// `actual` arrivals that bring each amount no later than was assumed.
pub proof fn floor_holds(funds: Funds, actual: [Arrival], day: Int) {
  require actual.size == funds.arrivals.size
  require every i, assumed in funds.arrivals {
    actual[i].amount == assumed.amount and actual[i].day <= assumed.day
  }

  claim spent_by(funds.payments, day) <= max(0, funds.headroom.units + received_by(actual, day))
}

// Whether `amount` cents could be paid on `day`, and still keep the floor on every later day.
pub spec fn Funds.has_room_for(self, amount: Int, day: Day) -> Bool {
  day >= @today and every later: Day {
    if later >= day {
      spent_by(@payments, later) + amount <= spendable_by(@headroom, @arrivals, later)
    }
  }
}

proof fn room_is_spare(funds: Funds, amount: Int, day: Day) {
  decreases max_day - day

  claim if funds.has_room_for(amount, day) { amount <= left_by(funds.pots, day) }

  if day < max_day { room_is_spare(funds, amount, day + 1) }
}

// After the last payment, all the money that's unspent is spare.
pub proof fn unspent_is_spare(funds: Funds, day: Day) {
  require day >= funds.today and every payment in funds.payments { payment.day <= day }

  spec unspent = spendable_by(funds.headroom, funds.arrivals, day) - spent_by(funds.payments, day)
  claim left_by(funds.pots, day) == unspent

  room_is_spare(funds, unspent, day)
}
