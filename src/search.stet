// Chooses the period in which to settle each bill, at the least cost. That's a knapsack problem, so
// the search has a limit on its effort, and says whether it finished.
import random
import ./cost { Cents, Cost, Scope, Unpaid, no_cents }
import ./money { Money }
import ./proofs/sums { sum_le_by_position }
import ./slack { Slack }
import ./turns { Repeat, Turns }

part proofs/search

pub type Price = Money where it >= 0

// One way to settle a bill. `price` includes its fees.
pub data Choice {
  period: Size,
  price: Price,
  cost: Cost,
  is_essential: Bool = false,
  is_near: Bool = false,           // It's only set if the bill is essential.
  can_absorb: Unpaid = Unpaid {},  // How much of `cost.unpaid_essentials` installments could pay.
  repeat: Repeat? = none,
}

// The cents that this choice has taken by the end of a period.
pub spec fn Choice.held_in(self, period: Int) -> Int {
  if @period <= period { @price.units } else { 0 }
}

// Whether this is for an earlier repeat of the same line.
pub spec fn Choice.comes_before(self, other: Choice) -> Bool {
  @repeat is some(mine)
    and other.repeat is some(theirs)
    and mine.series == theirs.series
    and mine.rank < theirs.rank
}

pub spec fn keeps_turns(picks: [Choice]) -> Bool {
  every older in picks {
    every newer in picks {
      if older.comes_before(newer) { older.period <= newer.period }
    }
  }
}

// A bill's choices: one for each period from the last in which it's on time, and then "never".
// Neither the price nor the cost may fall from one period to the next, but "never" has no price.
pub type Choices = List<Choice>

// That rule for an essential bill, as far as it's about prices and what's left unpaid.
pub spec fn is_full_range(choices: [Choice], periods: Int) -> Bool {
  choices.size > 1
    and is_in_order(choices, periods)
    and every at, choice in choices { choice.period == periods + 1 - choices.size + at }
}

// Whether each bill has its full range, and no repeat's begins before an earlier repeat's does.
pub spec fn are_full_ranges(bills: [Choices], periods: Int) -> Bool {
  (every choices in bills { is_full_range(choices, periods) }) and every older in bills {
    every newer in bills {
      if older[0].comes_before(newer[0]) { older[0].period <= newer[0].period }
    }
  }
}

// The part of a full range that still holds when some choices are left out.
pub spec fn is_in_order(choices: [Choice], periods: Int) -> Bool {
  every j, later in choices {
    later.is_essential
      and later.period <= periods
      and later.is_near == choices[0].is_near
      and later.repeat == choices[0].repeat
      and later.has_its_amounts_right(later.period == periods)
      and every i in 0..j {
        choices[i].period < later.period and choices[i].demand(:all) <= later.demand(:all)
      }
  }
}

// Only "never" leaves anything unpaid, and it has no price. A near bill counts in both scopes.
pub spec fn Choice.has_its_amounts_right(self, is_never: Bool) -> Bool {
  unpaid = @cost.unpaid_essentials
  (if is_never { @price == 0 } else { unpaid.all == 0 })
    and 0 <= @can_absorb.all <= unpaid.all
    and unpaid.near.units == (if @is_near { unpaid.all.units } else { 0 })
    and @can_absorb.near.units == (if @is_near { @can_absorb.all.units } else { 0 })
}

// The cents that this choice leaves unpaid, however much money is left over.
pub spec fn Choice.out_of_reach(self, scope: Scope) -> Int {
  @cost.unpaid_essentials.cents().within(scope) - @can_absorb.cents().within(scope)
}

// The cents that it either takes or leaves unpaid.
pub spec fn Choice.demand(self, scope: Scope) -> Int {
  @price.units + @cost.unpaid_essentials.cents().within(scope)
}

// Whether `picks` has one of each bill's choices, oldest first, and there's money for them all.
pub spec fn is_possible(picks: [Choice], slack: Slack, bills: [Choices]) -> Bool {
  picks.size == bills.size
    and (every at, pick in picks { bills[at].has(pick) })
    and keeps_turns(picks)
    and every period, left in slack.left { picks.sum(pick => pick.held_in(period)) <= left.units }
}

// The cents that the picks leave unpaid, once what's left over has gone to those that can absorb
// it. Bills that have already been picked can absorb `absorbable` more.
pub spec fn left_unpaid(picks: [Choice], slack: Slack, absorbable: Cents) -> Cents {
  Cents {
    near: left_unpaid_in(:near, picks, slack, absorbable.near),
    all: left_unpaid_in(:all, picks, slack, absorbable.all),
  }
}

pub spec fn left_unpaid_in(scope: Scope, picks: [Choice], slack: Slack, absorbable: Int) -> Int {
  money = slack.left.last()?.units else 0
  max(
    picks.sum(pick => pick.out_of_reach(scope)) - absorbable,
    picks.sum(pick => pick.demand(scope)) - money,
  )
}

// Whether there's no way to leave less than `cents` unpaid.
pub spec fn must_leave(cents: Cents, slack: Slack, bills: [Choices]) -> Bool {
  every picks: List<Choice> {
    if is_possible(picks, slack, bills) { left_unpaid(picks, slack, no_cents()).is_at_least(cents) }
  }
}

// The same for a whole search, which gives 0 if it knows nothing.
pub spec fn is_least(cents: Cents, slack: Slack, bills: [Choices]) -> Bool {
  cents == no_cents() or must_leave(cents, slack, bills)
}

// How many of the first bills are essential.
pub fn essential_count(bills: [Choices]) -> Size {
  claim result <= bills.size
  claim every choices in bills[..result] { choices.any(choice => choice.is_essential) }

  bills.find_where(choices => not choices.any(choice => choice.is_essential)) else bills.size
}

// No picks leave less than `least_unpaid` on the essential bills. It's 0 if nothing more is known.
pub data Answer { picks: List<Choice>, is_cheapest: Bool, least_unpaid: Unpaid = Unpaid {} }

// The answer is never worse than giving each bill in turn its soonest choice that fits, so the
// bills that matter most should come first, and the essential ones have to. The money that's left
// over is counted as going to the picks that can absorb it. Normal bills are picked for a period
// only if the essential ones are known to be left with the least unpaid. A line's repeats have to
// be listed oldest first, and none is picked for an earlier period than the one before it.
pub fn cheapest(slack: Slack, bills: [Choices], max_steps: Int) -> Answer {
  claim result.picks.size == bills.size
  claim if are_full_ranges(bills[..essential_count(bills)], slack.left.size) {
    is_least(result.least_unpaid.cents(), slack, bills[..essential_count(bills)])
  }

  // The essential bills are searched alone, so that they come first even if a search is cut short.
  count = essential_count(bills)
  alone = search_essentials(slack, bills[..count], max_steps)
  may_leave_less = total_cost(alone.picks).unpaid_essentials > alone.least_unpaid
  if may_leave_less or alone.picks.any(pick => pick.can_absorb.all > 0) {
    never_paid = bills[count..].map(choices => choices[choices.size - 1])
    return Answer { ..alone, picks: alone.picks + never_paid }
  }

  var rest = slack
  for pick in alone.picks { rest.reserve(pick.period, pick.price) }
  if not alone.is_cheapest {
    normal = without_needless_delays(rest, bills[count..])
    answer = search_from(rest, normal, first_fit(rest, normal), max_steps)
    return Answer { ..alone, picks: alone.picks + answer.picks }
  }

  // Other picks that are as good for the essential bills may be better for the normal ones.
  useful = without_needless_delays(slack, bills)
  all = search_from(slack, useful, alone.picks + first_fit(rest, useful[count..]), max_steps)
  Answer { ..all, least_unpaid: alone.least_unpaid }
}

fn search_essentials(slack: Slack, bills: [Choices], max_steps: Int) -> Answer {
  claim result.picks.size == bills.size
  claim if are_full_ranges(bills, slack.left.size) {
    is_least(result.least_unpaid.cents(), slack, bills)
  }

  useful = without_needless_delays(slack, bills)
  guess = first_guess(slack, useful, max_steps / 20)
  var answer = search_from(slack, useful, guess.picks, max_steps)
  if not answer.is_cheapest and answer.picks.all(pick => pick.can_absorb.all == 0) {
    answer = search_largest_first(slack, useful, answer.picks, max_steps / 20)
  }

  proof needless_delays_gain_nothing(answer.least_unpaid.cents(), slack, bills, useful)
  var picks = brought_forward(slack, useful, answer.picks)

  // Unless the near bills are known to be left with the least unpaid, they may be short of money
  // that a later bill has.
  if cost_of(picks, slack).unpaid_essentials.near
      > max(guess.least_unpaid, answer.least_unpaid).near {
    picks = search_near_alone(slack, useful, picks, 0).picks
  }

  Answer { ..answer, picks }
}

// Each essential bill's soonest choice that fits, unless the near ones would do better by going
// first.
fn first_guess(slack: Slack, bills: [Choices], max_steps: Int) -> Answer {
  claim result.picks.size == bills.size

  picks = first_fit(slack, bills)
  unpaid = cost_of(picks, slack).unpaid_essentials
  if unpaid.near == 0 or picks.all(pick => pick.is_near) {
    return Answer { picks, is_cheapest: false }
  }

  near = search_near_alone(slack, bills, picks, max_steps)
  if cost_of(near.picks, slack).unpaid_essentials.near < unpaid.near {
    near
  } else {
    Answer { ..near, picks }
  }
}

// Takes the money back from the bills that aren't near, and improves on the near ones' picks. The
// others then get what's left. `known` leaves something unpaid, so every bill still has "never" as
// its last choice.
fn search_near_alone(slack: Slack, bills: [Choices], known: [Choice], max_steps: Int) -> Answer {
  claim result.picks.size == bills.size

  near = List.filled_by(bills.size, at => at).filter(at => known[at].is_near)
  near_bills = near.map(at => bills[at])
  alone = search_largest_first(slack, near_bills, near.map(at => known[at]), max_steps)
  var picks = bills.map(choices => choices[choices.size - 1])
  for member, pick in brought_forward(slack, near_bills, alone.picks) { picks[near[member]] = pick }
  Answer { ..alone, picks: brought_forward(slack, bills, picks) }
}

// Looks only for picks that leave less unpaid. With no ties to break, and the largest bills decided
// first, this often finishes where the whole search didn't. It usually does so in few steps.
fn search_largest_first(
  slack: Slack,
  bills: [Choices],
  take picks: List<Choice>,
  max_steps: Int,
) -> Answer {
  claim result.picks.size == (old picks).size
  claim result.is_right_about(slack, bills)

  sizes = sizes_by_line(bills)
  order = List.filled_by(bills.size, at => at).sorted_by(at => -sizes[at])
  best_cost = Cost { unpaid_essentials: cost_of(picks, slack).unpaid_essentials }
  best = order.map(at => picks[at])
  var search = Search { slack, turns: no_turns(bills), best_cost, best, steps_left: max_steps }
  is_finished = search.explore(order.map(at => bills[at]), Cost {}, Unpaid {})
  proof order_makes_no_difference(search.best_cost.unpaid_essentials.cents(), slack, bills, order)
  for member, pick in search.best { picks[order[member]] = pick }
  least_unpaid = if is_finished { search.best_cost.unpaid_essentials } else { Unpaid {} }
  Answer { picks, is_cheapest: false, least_unpaid }
}

// Each bill's lowest price. A line's repeats all get the highest of theirs, so that a stable sort
// keeps them in order.
fn sizes_by_line(bills: [Choices]) -> List<Money> {
  var largest = Map<Size, Money>()
  for choices in bills {
    repeat = choices[0].repeat else continue
    edit size = largest.get_or_insert(repeat.series, 0)
    size = max(size, choices[0].price)
  }

  bills.map(choices => {
    if choices[0].repeat is some(repeat) { largest[repeat.series] } else { Money(choices[0].price) }
  })
}

fn no_turns(bills: [Choices]) -> Turns {
  claim every repeat: Repeat? { result.first_period(repeat) == 0 }

  var series_count: Size = 0
  for choices in bills {
    if choices[0].repeat is some(repeat) { series_count = max(series_count, repeat.series + 1) }
  }

  Turns(series_count)
}

fn search_from(slack: Slack, bills: [Choices], take known: List<Choice>, max_steps: Int) -> Answer {
  claim if known.size == bills.size { result.picks.size == bills.size }
  claim result.is_right_about(slack, bills)

  var steps_left = max_steps
  answer = improve(slack, bills, known, Unpaid {}, edit steps_left)
  if answer.is_cheapest { return answer }

  Answer { picks: improve_in_groups(slack, bills, answer.picks, max_steps), is_cheapest: false }
}

// A search that's cut short may leave a bill waiting for money that's there. This moves bills to
// their soonest choices that fit, until the fees that it saves make room for no more.
fn brought_forward(take slack: Slack, bills: [Choices], take picks: List<Choice>) -> List<Choice> {
  for pick in picks { slack.reserve(pick.period, pick.price) }

  loop {
    // What's left over isn't free for a later bill if a near one can absorb it.
    is_near_only = picks.any(pick => pick.can_absorb.near > 0)
    var has_moved = false, turns = no_turns(bills)
    for at, choices in bills {
      if is_near_only and not picks[at].is_near { continue }
      slack.release(picks[at].period, picks[at].price)
      soonest = pick_soonest(edit slack, edit turns, choices)
      if soonest.period < picks[at].period { has_moved = true }
      picks[at] = soonest
    }

    if not has_moved { return picks }
  }
}

const group_size = 12

// A search that's cut short has only varied its last bills. This frees a few bills at a time from
// anywhere in the list, and searches those while the others stay as they are.
fn improve_in_groups(
  take slack: Slack,
  bills: [Choices],
  take picks: List<Choice>,
  max_steps: Int,
) -> List<Choice> {
  for pick in picks { slack.reserve(pick.period, pick.price) }

  contested = List.filled_by(bills.size, at => at).filter(at => bills[at].size > 1)
  neighbors = find_neighbors(picks)
  var rng = random.new(1), steps_left = max_steps
  while steps_left > 0 {
    group = rng.sample(contested, min(group_size, contested.size)).sorted()
    for at in group { slack.release(picks[at].period, picks[at].price) }
    known = group.map(at => picks[at])
    others_absorb = total_absorbable(picks).minus(total_absorbable(known))
    freed = group.map(at => choices_between(bills[at], neighbors[at], picks, group))
    answer = improve(slack, freed, known, others_absorb, edit steps_left)
    for member, pick in answer.picks {
      picks[group[member]] = pick
      slack.reserve(pick.period, pick.price)
    }

    // Choosing a group and copying its choices is work too.
    steps_left -= contested.size + group_size * slack.left.size
  }

  picks
}

// The positions of the repeats just before and after a bill in its line.
type Neighbors { older: Size? = none, newer: Size? = none }

fn find_neighbors(picks: [Choice]) -> List<Neighbors> {
  var neighbors = List.filled(picks.size, Neighbors {}), last_seen = Map<Size, Size>()
  for at, pick in picks {
    if pick.repeat is some(repeat) and last_seen.put(repeat.series, at) is some(older) {
      neighbors[at].older = older
      neighbors[older].newer = at
    }
  }

  neighbors
}

// The choices that keep a bill in turn with its neighbors outside the group.
fn choices_between(
  choices: Choices,
  neighbors: Neighbors,
  picks: [Choice],
  group: [Int],
) -> Choices {
  var kept = choices
  if neighbors.older is some(older) and not group.has(older) {
    kept.retain(choice => choice.period >= picks[older].period)
  }

  if neighbors.newer is some(newer) and not group.has(newer) {
    kept.retain(choice => choice.period <= picks[newer].period)
  }

  kept
}

// It only helps to put a bill off past a period in which money could run short.
fn without_needless_delays(slack: Slack, bills: [Choices]) -> List<Choices> {
  claim is_trimmed(result, slack, bills)

  var greatest_demand = List.filled(slack.left.size, Money(0))
  for at, choices in bills {
    invariant every period, demand in greatest_demand {
      demand.units == demand_in(bills[..at], period)
    }

    for done, choice in choices[..choices.size - 1] {
      invariant every period, demand in greatest_demand {
        demand.units == demand_in(bills[..at], period) + price_in(choices[..done], period)
      }

      greatest_demand[choice.period] += choice.price
    }
  }

  bills.map(choices => choices.filter(choice => {
    choice.period == choices[0].period
      or greatest_demand[choice.period - 1] > slack.left[choice.period - 1]
  }))
}

// `available` has the most that can be paid in each period.
fn soonest_fit(available: [Money], turns: Turns, choices: [Choice]) -> Size? {
  claim if result is some(at) { at < choices.size }
  claim every choice in choices[..result else choices.size] {
    choice.period < turns.first_period(choice.repeat)
      or (choice.period < available.size and choice.price > available[choice.period])
  }

  // This is the search's busiest loop, so budgets without repeats get their own.
  if turns.by_series.is_empty() {
    return choices.find_where(choice => choice.is_within(available))
  }

  choices.find_where(
    choice => choice.is_within(available) and choice.period >= turns.first_period(choice.repeat)
  )
}

fn Choice.is_within(self, available: [Money]) -> Bool {
  @period >= available.size or @price <= available[@period]
}

fn pick_soonest(edit slack: Slack, edit turns: Turns, choices: [Choice]) -> Choice {
  at = soonest_fit(slack.all_available(), turns, choices)
    else panic("a bill's last choice always fits")
  pick = choices[at]
  slack.reserve(pick.period, pick.price)
  _ = turns.record(pick.repeat, pick.period)
  pick
}

fn first_fit(take slack: Slack, bills: [Choices]) -> List<Choice> {
  var picks = List<Choice>(), turns = no_turns(bills)
  for choices in bills { picks.push(pick_soonest(edit slack, edit turns, choices)) }
  picks
}

fn total_cost(picks: [Choice]) -> Cost {
  var total = Cost {}
  for pick in picks { total = total.plus(pick.cost) }
  total
}

fn total_absorbable(picks: [Choice]) -> Unpaid {
  var total = Unpaid {}
  for pick in picks { total = total.plus(pick.can_absorb) }
  total
}

// The picks' cost after installments. `others_absorb` is what the other bills can absorb.
fn cost_of(picks: [Choice], slack: Slack, others_absorb: Unpaid = Unpaid {}) -> Cost {
  left_over = slack.left_over() - picks.sum(pick => pick.price)
  can_absorb = others_absorb.plus(total_absorbable(picks))
  after_installments(total_cost(picks), can_absorb, left_over, left_over)
}

// The cost once the money that's left over has gone to the bills that can absorb it, near ones
// first.
fn after_installments(
  cost: Cost,
  can_absorb: Unpaid,
  left_for_near: Money,
  left_for_all: Money,
) -> Cost {
  paid = Unpaid {
    near: min(can_absorb.near, left_for_near),
    all: min(can_absorb.all, left_for_all),
  }

  Cost { ..cost, unpaid_essentials: cost.unpaid_essentials.minus(paid) }
}

// Looks for picks that cost less than `known`, by branch and bound. `others_absorb` is what the
// bills outside this search can absorb.
fn improve(
  slack: Slack,
  bills: [Choices],
  take known: List<Choice>,
  others_absorb: Unpaid,
  edit steps_left: Int,
) -> Answer {
  claim if known.size == bills.size { result.picks.size == bills.size }
  claim if others_absorb == Unpaid {} { result.is_right_about(slack, bills) }

  best_cost = cost_of(known, slack, others_absorb)
  var search = Search { slack, turns: no_turns(bills), best_cost, best: known, steps_left }
  is_cheapest = search.explore(bills, Cost {}, others_absorb)
  steps_left = search.steps_left
  least_unpaid = if is_cheapest { search.best_cost.unpaid_essentials } else { Unpaid {} }
  Answer { picks: search.best, is_cheapest, least_unpaid }
}

type Search {
  slack: Slack,  // What's left after `picks`.
  turns: Turns,
  picks: List<Choice> = [],
  best: List<Choice>,
  best_cost: Cost,
  steps_left: Int,
}

// Tries every way to settle the `undecided` bills. Returns false if it ran out of steps. Each level
// takes a step for each bill below it, so the depth is at most the square root of twice the steps.
fn Search.explore(edit self, undecided: [Choices], cost: Cost, can_absorb: Unpaid) -> Bool {
  claim @picks == old @picks
  claim if @picks.size + undecided.size == (old @best).size { @best.size == (old @best).size }
  claim @slack.left == old @slack.left and @turns == old @turns
  claim @best_cost.unpaid_essentials <= old @best_cost.unpaid_essentials
  claim if result and are_in_order(undecided, @slack) {
    rest_must_leave(@best_cost.beyond(cost), @slack, @turns, undecided, can_absorb.cents())
  }

  bound = @lower_bound(undecided, cost, can_absorb) else return true
  if bound >= @best_cost { return true }
  if undecided.is_empty() {
    @best = @picks
    @best_cost = bound
    return true
  }

  if @steps_left <= 0 { return false }
  for at, choice in undecided[0] {
    invariant @slack.left == old @slack.left and @turns == old @turns
    invariant if are_in_order(undecided, @slack) {
      every tried in undecided[0][..at] {
        must_leave_after(
          tried,
          @best_cost.beyond(cost),
          old @slack,
          old @turns,
          undecided,
          can_absorb.cents(),
        )
      }
    }

    if not @slack.fits(choice.period, choice.price) { continue }
    if choice.period < @turns.first_period(choice.repeat) { continue }
    @slack.reserve(choice.period, choice.price)
    previous_turn = @turns.record(choice.repeat, choice.period)
    @picks.push(choice)
    is_finished =
      @explore(undecided[1..], cost.plus(choice.cost), can_absorb.plus(choice.can_absorb))
    proof first_pick_leaves(
      choice,
      @best_cost.beyond(cost),
      old @slack,
      @slack,
      old @turns,
      @turns,
      undecided,
      can_absorb.cents(),
    )
    _ = @picks.pop()
    @turns.take_back(choice.repeat, previous_turn)
    @slack.release(choice.period, choice.price)
    if not is_finished { return false }
  }

  true
}

// The total cost if each undecided bill could have all of the remaining money to itself. But if the
// essential ones need more than there is between them, at least the difference is left unpaid, so
// what's left over may be negative. The same goes for the near ones alone. It's none if a repeat
// has no choice left that fits between its neighbors.
fn Search.lower_bound(edit self, undecided: [Choices], cost: Cost, can_absorb: Unpaid) -> Cost? {
  claim @slack == old @slack
    and @turns == old @turns
    and @picks == old @picks
    and @best == old @best
    and @best_cost == old @best_cost
  claim if are_in_order(undecided, @slack) and result is some(bound) {
    rest_must_leave(bound.beyond(cost), @slack, @turns, undecided, can_absorb.cents())
  }

  claim every picks: List<Choice> {
    if result is none { not can_follow(picks, @slack, @turns, undecided) }
  }

  available = @slack.all_available()
  var bound = cost, absorbable = can_absorb
  var left_for_near = @slack.left_over(), left_for_all = left_for_near
  for done, choices in undecided {
    invariant every picks: List<Choice> {
      if are_in_order(undecided, @slack) and can_follow(picks, @slack, @turns, undecided) {
        added = bound.beyond(cost)
        absorbed = absorbable.cents().minus(can_absorb.cents())
        money = @slack.left[@slack.left.size - 1].units
        add_up_to(
          :near,
          picks[..done],
          added.near - absorbed.near,
          added.near + money - left_for_near.units,
        )
          and add_up_to(
            :all,
            picks[..done],
            added.all - absorbed.all,
            added.all + money - left_for_all.units,
          )
      }
    }

    at = try soonest_fit(available, @turns, choices)
    proof soonest_leaves_least(@slack, @turns, undecided, done, at)
    bound = bound.plus(choices[at].cost)
    absorbable = absorbable.plus(choices[at].can_absorb)
    if choices[at].is_near { left_for_near -= choices[at].price }
    if choices[at].is_essential { left_for_all -= choices[at].price }
    @steps_left -= at + 1
  }

  after_installments(bound, absorbable, left_for_near, left_for_all)
}
