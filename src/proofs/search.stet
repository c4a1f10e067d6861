// Why no picks leave less unpaid than a search that finished says.
part of search

spec fn are_in_order(bills: [Choices], slack: Slack) -> Bool {
  every choices in bills { is_in_order(choices, slack.left.size) }
}

spec fn Answer.is_right_about(self, slack: Slack, bills: [Choices]) -> Bool {
  not are_in_order(bills, slack) or is_least(@least_unpaid.cents(), slack, bills)
}

spec fn Choice.fits_in(self, slack: Slack) -> Bool {
  every later in @period..slack.left.size { @price <= slack.left[later] }
}

// `is_possible` and `must_leave`, partway through a search.
spec fn can_follow(picks: [Choice], slack: Slack, turns: Turns, bills: [Choices]) -> Bool {
  is_possible(picks, slack, bills)
    and every pick in picks { pick.period >= turns.first_period(pick.repeat) }
}

spec fn rest_must_leave(
  cents: Cents,
  slack: Slack,
  turns: Turns,
  bills: [Choices],
  absorbable: Cents,
) -> Bool {
  every picks: List<Choice> {
    if can_follow(picks, slack, turns, bills) {
      left_unpaid(picks, slack, absorbable).is_at_least(cents)
    }
  }
}

spec fn add_up_to(scope: Scope, picks: [Choice], out_of_reach: Int, demand: Int) -> Bool {
  out_of_reach <= picks.sum(pick => pick.out_of_reach(scope))
    and demand <= picks.sum(pick => pick.demand(scope))
}

// Whether `sooner` is no worse. A bill that isn't near demands least of the near ones if it's never
// paid.
spec fn leaves_no_more(sooner: Choice, later: Choice) -> Bool {
  sooner.out_of_reach(:all) <= later.out_of_reach(:all)
    and sooner.out_of_reach(:near) <= later.out_of_reach(:near)
    and sooner.demand(:all) <= later.demand(:all)
    and (if sooner.is_near {
      sooner.demand(:near) <= later.demand(:near)
    } else {
      sooner.cost.unpaid_essentials.near == 0 and later.demand(:near) >= 0
    })
}

// The bound: a pick that fits beside the others fits by itself, so it's no sooner than the soonest.
proof fn soonest_leaves_least(
  slack: Slack,
  turns: Turns,
  bills: [Choices],
  bill: Int,
  soonest: Int,
) {
  require 0 <= bill < bills.size and 0 <= soonest < bills[bill].size
  require every choice in bills[bill][..soonest] {
    not choice.fits_in(slack) or choice.period < turns.first_period(choice.repeat)
  }

  claim every picks: List<Choice> {
    if are_in_order(bills, slack) and can_follow(picks, slack, turns, bills) {
      leaves_no_more(bills[bill][soonest], picks[bill])
    }
  }
}

// The branches: `rest_must_leave`, for the picks that begin with `first`.
spec fn must_leave_after(
  first: Choice,
  cents: Cents,
  slack: Slack,
  turns: Turns,
  bills: [Choices],
  absorbable: Cents,
) -> Bool {
  every picks: List<Choice> {
    if can_follow(picks, slack, turns, bills) and picks.first() == first {
      left_unpaid(picks, slack, absorbable).is_at_least(cents)
    }
  }
}

proof fn first_pick_leaves(
  first: Choice,
  cents: Cents,
  slack: Slack,
  rest: Slack,
  turns: Turns,
  next_turns: Turns,
  bills: [Choices],
  absorbable: Cents,
) {
  require bills.size > 0 and bills[0].has(first) and rest.left.size == slack.left.size > 0
  require every period, left in slack.left {
    rest.left[period].units == left.units - first.held_in(period)
  }

  require every later: Choice {
    next_turns.first_period(later.repeat) <= turns.first_period(later.repeat)
      or (first.comes_before(later) and next_turns.first_period(later.repeat) == first.period)
  }

  claim if are_in_order(bills, slack)
      and rest_must_leave(
        cents.minus(first.cost.unpaid_essentials.cents()),
        rest,
        next_turns,
        bills[1..],
        absorbable.plus(first.can_absorb.cents()),
      ) {
    must_leave_after(first, cents, slack, turns, bills, absorbable)
  }

  if not are_in_order(bills, slack) { return }
  prove every picks: List<Choice> {
    if can_follow(picks, slack, turns, bills) and picks.first() == first {
      can_follow(picks[1..], rest, next_turns, bills[1..])
        and left_unpaid(picks, slack, absorbable) == first.cost.unpaid_essentials.cents()
          .plus(left_unpaid(picks[1..], rest, absorbable.plus(first.can_absorb.cents())))
    }
  }
}

// The order of the bills.
proof fn order_makes_no_difference(cents: Cents, slack: Slack, bills: [Choices], order: [Int]) {
  require is_permutation(order, range_list(0, bills.size))
  require every at in order { 0 <= at < bills.size }

  claim if must_leave(cents, slack, order.map(at => bills[at])) { must_leave(cents, slack, bills) }

  if not must_leave(cents, slack, order.map(at => bills[at])) { return }
  prove every picks: List<Choice> {
    if is_possible(picks, slack, bills) { left_unpaid(picks, slack, no_cents()).is_at_least(cents) }
  } by {
    reordered = order.map(at => picks[at])
    prove is_permutation(reordered, picks)
  }
}

// The choices that are left out: those just after a period that has enough for every bill.
spec fn price_in(choices: [Choice], period: Int) -> Int {
  claim result >= 0

  choices.sum(choice => if choice.period == period { choice.price.units } else { 0 })
}

spec fn demand_in(bills: [Choices], period: Int) -> Int {
  bills.sum(choices => price_in(choices[..max(choices.size - 1, 0)], period))
}

spec fn has_enough_for_all(period: Int, slack: Slack, bills: [Choices]) -> Bool {
  0 <= period < slack.left.size and demand_in(bills, period) <= slack.left[period].units
}

spec fn is_trimmed(useful: [Choices], slack: Slack, bills: [Choices]) -> Bool {
  useful.size == bills.size and every at, choices in bills {
    useful[at] == choices.filter(
      choice => choice.period == choices[0].period
        or not has_enough_for_all(choice.period - 1, slack, bills)
    )
  }
}

// The last choice that's kept, of those up to `at`.
spec fn last_kept(choices: [Choice], at: Int, slack: Slack, bills: [Choices]) -> Int {
  claim 0 <= result <= max(at, 0)
  claim if at < choices.size {
    result == 0 or not has_enough_for_all(choices[result].period - 1, slack, bills)
  }

  claim if at < choices.size {
    every dropped in result + 1..=at {
      has_enough_for_all(choices[dropped].period - 1, slack, bills)
    }
  }

  if at <= 0 { return 0 }
  if at < choices.size and has_enough_for_all(choices[at].period - 1, slack, bills) {
    last_kept(choices, at - 1, slack, bills)
  } else {
    at
  }
}

spec fn without_delay(pick: Choice, choices: [Choice], slack: Slack, bills: [Choices]) -> Choice {
  at = choices.find(pick) else return pick
  choices[last_kept(choices, at, slack, bills)]
}

// Moving a pick back to a choice that's kept leaves no more unpaid, and takes more only in periods
// that have enough for all.
proof fn moving_back_does_no_harm(
  pick: Choice,
  bill: Int,
  slack: Slack,
  bills: [Choices],
  useful: [Choices],
) {
  require is_trimmed(useful, slack, bills) and 0 <= bill < bills.size
  require is_full_range(bills[bill], slack.left.size) and bills[bill].has(pick)

  spec choices = bills[bill]
  spec moved = without_delay(pick, choices, slack, bills)
  claim useful[bill].has(moved)
  claim leaves_no_more(moved, pick)
  claim if has_enough_for_all(slack.left.size - 1, slack, bills) {
    moved.period < slack.left.size
  } else {
    moved.demand(:near) <= pick.demand(:near)
  }

  claim every period in 0..slack.left.size {
    moved.held_in(period) <= price_in(choices[..choices.size - 1], period)
  } by {
    if moved.period <= period { prove choices[period - choices[0].period].period == period }
  }

  claim every period in 0..slack.left.size {
    has_enough_for_all(period, slack, bills) or moved.held_in(period) <= pick.held_in(period)
  } by {
    if moved.period <= period {
      prove choices[period + 1 - choices[0].period].period == period + 1
    }
  }
}

// A newer repeat stops no sooner than an older one, since the same periods are left out of both.
proof fn moving_back_keeps_turns(
  older: Choice,
  newer: Choice,
  older_bill: Int,
  newer_bill: Int,
  slack: Slack,
  bills: [Choices],
) {
  require are_full_ranges(bills, slack.left.size)
  require 0 <= older_bill < bills.size and bills[older_bill].has(older)
  require 0 <= newer_bill < bills.size and bills[newer_bill].has(newer)
  require not older.comes_before(newer) or older.period <= newer.period

  spec first = without_delay(older, bills[older_bill], slack, bills)
  spec second = without_delay(newer, bills[newer_bill], slack, bills)
  claim if first.comes_before(second) { first.period <= second.period }

  if not first.comes_before(second) { return }
  choices = bills[newer_bill]
  if first.period > second.period {
    prove choices[first.period - choices[0].period].period == first.period
  }
}

proof fn needless_delays_gain_nothing(
  cents: Cents,
  slack: Slack,
  bills: [Choices],
  useful: [Choices],
) {
  require is_trimmed(useful, slack, bills)

  spec are_full = are_full_ranges(bills, slack.left.size)
  claim if are_full { are_in_order(useful, slack) }
  claim if are_full and must_leave(cents, slack, useful) { must_leave(cents, slack, bills) }

  if not (are_full and must_leave(cents, slack, useful)) { return }
  prove every picks: List<Choice> {
    if is_possible(picks, slack, bills) { left_unpaid(picks, slack, no_cents()).is_at_least(cents) }
  } by {
    last = slack.left.size - 1
    moved = range_list(0, bills.size).map(at => without_delay(picks[at], bills[at], slack, bills))
    prove every at in 0..bills.size {
      useful[at].has(moved[at])
        and leaves_no_more(moved[at], picks[at])
        and if has_enough_for_all(last, slack, bills) {
          moved[at].demand(:near) <= moved[at].held_in(last)
        } else {
          moved[at].demand(:near) <= picks[at].demand(:near)
        }
    } by {
      // No bill is the worse for moving back to a choice that's kept.
      moving_back_does_no_harm(picks[at], at, slack, bills, useful)
    }

    prove every i in 0..bills.size {
      every j in 0..bills.size {
        if moved[i].comes_before(moved[j]) { moved[i].period <= moved[j].period }
      }
    } by {
      moving_back_keeps_turns(picks[i], picks[j], i, j, slack, bills)
    }

    prove keeps_turns(moved)
    prove every period, left in slack.left {
      moved.sum(pick => pick.held_in(period)) <= left.units
    } by {
      prove every at in 0..bills.size {
        moved[at].held_in(period) <= price_in(bills[at][..bills[at].size - 1], period)
          and (has_enough_for_all(period, slack, bills)
            or moved[at].held_in(period) <= picks[at].held_in(period))
      } by {
        moving_back_does_no_harm(picks[at], at, slack, bills, useful)
      }

      if has_enough_for_all(period, slack, bills) {
        sum_le_by_position(
          moved,
          bills,
          pick => pick.held_in(period),
          choices => price_in(choices[..max(choices.size - 1, 0)], period),
        )
      }
    }

    sum_le_by_position(
      moved,
      picks,
      pick => pick.out_of_reach(:all),
      pick => pick.out_of_reach(:all),
    )
    sum_le_by_position(
      moved,
      picks,
      pick => pick.out_of_reach(:near),
      pick => pick.out_of_reach(:near),
    )
    sum_le_by_position(moved, picks, pick => pick.demand(:all), pick => pick.demand(:all))

    // A later bill that's no longer left unpaid takes money that a near one might have absorbed.
    // But then there's enough for every bill.
    if has_enough_for_all(last, slack, bills) {
      sum_le_by_position(moved, moved, pick => pick.demand(:near), pick => pick.held_in(last))
      prove picks.sum(pick => pick.out_of_reach(:near)) >= 0
    } else {
      sum_le_by_position(moved, picks, pick => pick.demand(:near), pick => pick.demand(:near))
    }
  }
}
