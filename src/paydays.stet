// Money only comes in on paydays, so a plan is worked out in periods from one to the next.
import ./budget { Day, max_day }
import ./funds { spendable_by, spent_by }
import ./plan { Plan }
import ./slack { Slack }

// The first day that's being planned, and then each later day on which money arrives.
pub type Paydays { pub readonly start: Day, pub readonly days: List<Day> }
  claim @days.size > 0 and @days[0] == @start
  claim every j, day in @days {
    every i in 0..j { @days[i] < day }
  }

pub fn Paydays.new(plan: Plan, start: Day) -> Paydays {
  claim result.start == start and result.has_every_payday(plan)
  claim every day in result.days {
    day == start or plan.funds.arrivals.any(arrival => arrival.day == day)
  }

  var days = plan.funds.arrivals.map(arrival => arrival.day).filter(day => day > start) + [start]
  days.sort()
  days.dedup()
  Paydays { start, days }
}

pub fn Paydays.period_of(self, day: Day) -> Size {
  require day >= @start
  claim never panics
  claim result < @days.size
  claim every period, payday in @days { (payday <= day) == (period <= result) }

  @days.partition_point(payday => payday <= day) - 1
}

// The days on which it's worth trying to pay: `wanted`, unless that has passed, and each payday
// after it.
pub fn Paydays.chances_from(self, wanted: Day) -> List<Day> {
  claim every day in result { day >= @start }
  claim every day in result { day == wanted or @days.has(day) }
  claim every j, day in result {
    every i in 0..j { result[i] < day }
  }

  claim result.size == @days.size - @period_of(max(wanted, @start))
  claim every at, day in result { day == max(wanted, @days[@days.size - result.size + at]) }

  first = max(wanted, @start)
  [first] + @days[@period_of(first) + 1..]
}

pub spec fn Paydays.has_every_payday(self, plan: Plan) -> Bool {
  every arrival in plan.funds.arrivals { arrival.day <= @start or @days.has(arrival.day) }
}

pub spec fn Paydays.suits(self, plan: Plan) -> Bool {
  plan.budget.today <= @start and @days.all(day => day <= plan.horizon.last_payday)
}

pub spec fn Paydays.last_day_of(self, period: Int) -> Int {
  if 0 <= period < @days.size - 1 { @days[period + 1] - 1 } else { max_day }
}

// The cents above the floor at the end of a period.
pub spec fn unspent_in(plan: Plan, paydays: Paydays, period: Int) -> Int {
  payday = paydays.days.get(period) else return 0
  spendable_by(plan.funds.headroom, plan.funds.arrivals, payday)
    - spent_by(plan.funds.payments, paydays.last_day_of(period))
}

// Whether the plan really has all the money that the slack shows.
pub spec fn is_backed(slack: Slack, plan: Plan, paydays: Paydays) -> Bool {
  slack.left.size == paydays.days.size
    and every period, left in slack.left { left.units <= unspent_in(plan, paydays, period) }
}
