// The terms in which the search's claims are made: which picks are possible, and what they leave
// unpaid. Nothing here runs.
part of search

// The cents that this choice has taken by the end of a period.
pub spec fn Choice.held_in(self, period: Int) -> Int {
  if @period <= period { @price.units } else { 0 }
}

// Whether this is for an earlier repeat of the same line.
pub spec fn Choice.comes_before(self, other: Choice) -> Bool {
  @repeat is some(mine)
    and other.repeat is some(theirs)
    and mine.series == theirs.series
    and mine.rank < theirs.rank
}

pub spec fn keeps_turns(picks: [Choice]) -> Bool {
  every older in picks {
    every newer in picks {
      if older.comes_before(newer) { older.period <= newer.period }
    }
  }
}

// The rule on `Choices` for an essential bill, as far as it's about prices and what's left unpaid.
pub spec fn is_full_range(choices: [Choice], periods: Int) -> Bool {
  choices.size > 1
    and is_in_order(choices, periods)
    and every at, choice in choices { choice.period == periods + 1 - choices.size + at }
}

// Whether each bill has its full range, and no repeat's begins before an earlier repeat's does.
pub spec fn are_full_ranges(bills: [Choices], periods: Int) -> Bool {
  (every choices in bills { is_full_range(choices, periods) }) and every older in bills {
    every newer in bills {
      if older[0].comes_before(newer[0]) { older[0].period <= newer[0].period }
    }
  }
}

// The part of a full range that still holds when some choices are left out.
pub spec fn is_in_order(choices: [Choice], periods: Int) -> Bool {
  every j, later in choices {
    later.is_essential
      and later.period <= periods
      and later.is_near == choices[0].is_near
      and later.repeat == choices[0].repeat
      and later.has_its_amounts_right(later.period == periods)
      and every i in 0..j {
        choices[i].period < later.period and choices[i].demand(:all) <= later.demand(:all)
      }
  }
}

// Only "never" leaves anything unpaid, and it has no price. A near bill counts in both scopes.
pub spec fn Choice.has_its_amounts_right(self, is_never: Bool) -> Bool {
  unpaid = @cost.unpaid_essentials
  (if is_never { @price == 0 } else { unpaid.all == 0 })
    and 0 <= @can_absorb.all <= unpaid.all
    and unpaid.near.units == (if @is_near { unpaid.all.units } else { 0 })
    and @can_absorb.near.units == (if @is_near { @can_absorb.all.units } else { 0 })
}

// The cents that this choice leaves unpaid, however much money is left over.
pub spec fn Choice.out_of_reach(self, scope: Scope) -> Int {
  @cost.unpaid_essentials.cents().within(scope) - @can_absorb.cents().within(scope)
}

// The cents that it either takes or leaves unpaid.
pub spec fn Choice.demand(self, scope: Scope) -> Int {
  @price.units + @cost.unpaid_essentials.cents().within(scope)
}

// Whether `picks` has one of each bill's choices, oldest first, and there's money for them all.
pub spec fn is_possible(picks: [Choice], slack: Slack, bills: [Choices]) -> Bool {
  picks.size == bills.size
    and (every at, pick in picks { bills[at].has(pick) })
    and keeps_turns(picks)
    and every period, left in slack.left { picks.sum(pick => pick.held_in(period)) <= left.units }
}

// The cents that the picks leave unpaid, once what's left over has gone to those that can absorb
// it. Bills that have already been picked can absorb `absorbable` more.
pub spec fn left_unpaid(picks: [Choice], slack: Slack, absorbable: Cents) -> Cents {
  Cents {
    near: left_unpaid_in(:near, picks, slack, absorbable.near),
    all: left_unpaid_in(:all, picks, slack, absorbable.all),
  }
}

pub spec fn left_unpaid_in(scope: Scope, picks: [Choice], slack: Slack, absorbable: Int) -> Int {
  money = slack.left.last()?.units else 0
  max(
    picks.sum(pick => pick.out_of_reach(scope)) - absorbable,
    picks.sum(pick => pick.demand(scope)) - money,
  )
}

// Whether there's no way to leave less than `cents` unpaid.
pub spec fn must_leave(cents: Cents, slack: Slack, bills: [Choices]) -> Bool {
  every picks: List<Choice> {
    if is_possible(picks, slack, bills) { left_unpaid(picks, slack, no_cents()).is_at_least(cents) }
  }
}

// The same for a whole search, which gives 0 if it knows nothing.
pub spec fn is_least(cents: Cents, slack: Slack, bills: [Choices]) -> Bool {
  cents == no_cents() or must_leave(cents, slack, bills)
}
