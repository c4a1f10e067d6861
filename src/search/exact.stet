// The exact search, by branch and bound. If it finishes, no picks cost less than its answer.
part of search

// It only helps to put a bill off past a period in which money could run short.
fn without_needless_delays(slack: Slack, bills: [Choices]) -> List<Choices> {
  claim is_trimmed(result, slack, bills)

  var greatest_demand = List.filled(slack.left.size, Money(0))
  for at, choices in bills {
    invariant every period, demand in greatest_demand {
      demand.units == demand_in(bills[..at], period)
    }

    // The last choice is "never", which is in no period.
    for done, choice in choices[..choices.size - 1] {
      invariant every period, demand in greatest_demand {
        demand.units == demand_in(bills[..at], period) + price_in(choices[..done], period)
      }

      greatest_demand[choice.period] += choice.price
    }
  }

  bills.map(choices => choices.filter(choice => {
    choice.period == choices[0].period
      or greatest_demand[choice.period - 1] > slack.left[choice.period - 1]
  }))
}

// Looks for picks that cost less than `known`, by branch and bound. `others_absorb` is what the
// bills outside this search can absorb.
fn improve(
  slack: Slack,
  bills: [Choices],
  take known: List<Choice>,
  others_absorb: Unpaid,
  edit steps_left: Int,
) -> Answer {
  claim if known.size == bills.size { result.picks.size == bills.size }
  claim if others_absorb == Unpaid {} { result.is_right_about(slack, bills) }

  best_cost = cost_of(known, slack, others_absorb)
  var search = Search { slack, turns: no_turns(bills), best_cost, best: known, steps_left }
  is_cheapest = search.explore(bills, Cost {}, others_absorb)
  steps_left = search.steps_left
  least_unpaid = if is_cheapest { search.best_cost.unpaid_essentials } else { Unpaid {} }
  Answer { picks: search.best, is_cheapest, least_unpaid }
}

type Search {
  slack: Slack,  // What's left after `picks`.
  turns: Turns,
  picks: List<Choice> = [],
  best: List<Choice>,
  best_cost: Cost,
  steps_left: Int,
}

// Tries every way to settle the `undecided` bills. Returns false if it ran out of steps. Each level
// takes a step for each bill below it, so the depth is at most the square root of twice the steps.
fn Search.explore(edit self, undecided: [Choices], cost: Cost, can_absorb: Unpaid) -> Bool {
  claim @picks == old @picks
  claim if @picks.size + undecided.size == (old @best).size { @best.size == (old @best).size }
  claim @slack.left == old @slack.left and @turns == old @turns
  claim @best_cost.unpaid_essentials <= old @best_cost.unpaid_essentials
  claim if result and are_in_order(undecided, @slack) {
    rest_must_leave(@best_cost.beyond(cost), @slack, @turns, undecided, can_absorb.cents())
  }

  bound = @lower_bound(undecided, cost, can_absorb) else return true
  if bound >= @best_cost { return true }
  if undecided.is_empty() {
    @best = @picks
    @best_cost = bound
    return true
  }

  if @steps_left <= 0 { return false }
  for at, choice in undecided[0] {
    invariant @slack.left == old @slack.left and @turns == old @turns
    invariant if are_in_order(undecided, @slack) {
      every tried in undecided[0][..at] {
        must_leave_after(
          tried,
          @best_cost.beyond(cost),
          old @slack,
          old @turns,
          undecided,
          can_absorb.cents(),
        )
      }
    }

    if not @slack.fits(choice.period, choice.price) { continue }
    if choice.period < @turns.first_period(choice.repeat) { continue }
    @slack.reserve(choice.period, choice.price)
    previous_turn = @turns.record(choice.repeat, choice.period)
    @picks.push(choice)
    is_finished =
      @explore(undecided[1..], cost.plus(choice.cost), can_absorb.plus(choice.can_absorb))
    proof first_pick_leaves(
      choice,
      @best_cost.beyond(cost),
      old @slack,
      @slack,
      old @turns,
      @turns,
      undecided,
      can_absorb.cents(),
    )
    _ = @picks.pop()
    @turns.take_back(choice.repeat, previous_turn)
    @slack.release(choice.period, choice.price)
    if not is_finished { return false }
  }

  true
}

// The total cost if each undecided bill could have all of the remaining money to itself. But if the
// essential ones need more than there is between them, at least the difference is left unpaid, so
// what's left over may be negative. The same goes for the near ones alone. It's none if a repeat
// has no choice left that fits between its neighbors.
fn Search.lower_bound(edit self, undecided: [Choices], cost: Cost, can_absorb: Unpaid) -> Cost? {
  claim @slack == old @slack
    and @turns == old @turns
    and @picks == old @picks
    and @best == old @best
    and @best_cost == old @best_cost
  claim if are_in_order(undecided, @slack) and result is some(bound) {
    rest_must_leave(bound.beyond(cost), @slack, @turns, undecided, can_absorb.cents())
  }

  claim every picks: List<Choice> {
    if result is none { not can_follow(picks, @slack, @turns, undecided) }
  }

  available = @slack.all_available()
  var bound = cost, absorbable = can_absorb
  var left_for_near = @slack.left_over(), left_for_all = left_for_near
  for done, choices in undecided {
    invariant every picks: List<Choice> {
      if are_in_order(undecided, @slack) and can_follow(picks, @slack, @turns, undecided) {
        added = bound.beyond(cost)
        absorbed = absorbable.cents().minus(can_absorb.cents())
        money = @slack.left[@slack.left.size - 1].units
        add_up_to(
          :near,
          picks[..done],
          added.near - absorbed.near,
          added.near + money - left_for_near.units,
        )
          and add_up_to(
            :all,
            picks[..done],
            added.all - absorbed.all,
            added.all + money - left_for_all.units,
          )
      }
    }

    at = try soonest_fit(available, @turns, choices)
    proof soonest_leaves_least(@slack, @turns, undecided, done, at)
    bound = bound.plus(choices[at].cost)
    absorbable = absorbable.plus(choices[at].can_absorb)
    if choices[at].is_near { left_for_near -= choices[at].price }
    if choices[at].is_essential { left_for_all -= choices[at].price }
    @steps_left -= at + 1
  }

  after_installments(bound, absorbable, left_for_near, left_for_all)
}
