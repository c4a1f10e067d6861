// Chooses the period in which to settle each bill, at the least cost. That's a knapsack problem, so
// the search has a limit on its effort, and says whether it finished.
//
// `cheapest` searches the essential bills alone, by `search_essentials`, and then adds the normal
// ones. Both times it calls `search_from`, which runs the exact search, `improve`. If that
// finishes, the answer is the cheapest. In case it doesn't, the essential bills go through five
// stages, which use the functions in search/rescues.stet:
//
// 1. `first_guess` gives the picks to beat. If a later bill may have left a near one short, it
//    tries `search_near_alone`, which is `search_largest_first` on just the near bills.
// 2. `search_from` improves on them, and if it's cut short, goes on by `improve_in_groups`.
// 3. `search_largest_first` follows a search that was cut short, and asks only how little can be
//    left unpaid. If it finds out, normal bills may still be paid.
// 4. `brought_forward` leaves no bill waiting for money that's there.
// 5. `with_near_first` takes money back from later bills, if a near one may still be short of it.
//
// An answer that's cut short depends on how steps are counted and shared out, and on the order in
// which bills and choices are tried. So a change to any of those changes some plans.
import random
import ./cost { Cents, Cost, Scope, Unpaid, no_cents }
import ./money { Money }
import ./proofs/sums { sum_le_by_position }
import ./slack { Slack }
import ./turns { Repeat, Turns }

part search/specification, search/picks, search/exact, search/rescues, proofs/search

pub type Price = Money where it >= 0

// One way to settle a bill. `price` includes its fees.
pub data Choice {
  period: Size,
  price: Price,
  cost: Cost,
  is_essential: Bool = false,
  is_near: Bool = false,           // It's only set if the bill is essential.
  can_absorb: Unpaid = Unpaid {},  // How much of `cost.unpaid_essentials` installments could pay.
  repeat: Repeat? = none,
}

// A bill's choices: one for each period from the last in which it's on time, and then "never".
// Neither the price nor the cost may fall from one period to the next, but "never" has no price.
pub type Choices = List<Choice>

// The choice of never paying a bill. `without_needless_delays` drops it only if there's enough
// money for every bill, so it's still there whenever some bill has to go unpaid.
pub fn never_of(choices: [Choice]) -> Choice { choices[choices.size - 1] }

// How many of the first bills are essential.
pub fn essential_count(bills: [Choices]) -> Size {
  claim result <= bills.size
  claim every choices in bills[..result] { choices.any(choice => choice.is_essential) }

  bills.find_where(choices => not choices.any(choice => choice.is_essential)) else bills.size
}

// No picks leave less than `least_unpaid` on the essential bills. It's 0 if nothing more is known.
pub data Answer { picks: List<Choice>, is_cheapest: Bool, least_unpaid: Unpaid = Unpaid {} }

// The answer is never worse than giving one bill after another its soonest choice that fits, so the
// bills that matter most should come first, and the essential ones have to. The money that's left
// over is counted as going to the picks that can absorb it. Normal bills are picked for a period
// only if the essential ones are known to be left with the least unpaid. A line's repeats have to
// be listed oldest first, and none is picked for an earlier period than the one before it.
pub fn cheapest(slack: Slack, bills: [Choices], max_steps: Int) -> Answer {
  claim result.picks.size == bills.size
  claim if are_full_ranges(bills[..essential_count(bills)], slack.left.size) {
    is_least(result.least_unpaid.cents(), slack, bills[..essential_count(bills)])
  }

  // The essential bills are searched alone, so that they come first even if a search is cut short.
  count = essential_count(bills)
  alone = search_essentials(slack, bills[..count], max_steps)
  may_leave_less = total_cost(alone.picks).unpaid_essentials > alone.least_unpaid
  if may_leave_less or alone.picks.any(pick => pick.can_absorb.all > 0) {
    never_paid = bills[count..].map(never_of)
    return Answer { ..alone, picks: alone.picks + never_paid }
  }

  var rest = slack
  for pick in alone.picks { rest.reserve(pick.period, pick.price) }
  if not alone.is_cheapest {
    normal = without_needless_delays(rest, bills[count..])
    answer = search_from(rest, normal, first_fit(rest, normal), max_steps)
    return Answer { ..alone, picks: alone.picks + answer.picks }
  }

  // Other picks that are as good for the essential bills may be better for the normal ones.
  useful = without_needless_delays(slack, bills)
  all = search_from(slack, useful, alone.picks + first_fit(rest, useful[count..]), max_steps)
  Answer { ..all, least_unpaid: alone.least_unpaid }
}

// The five stages that are listed at the top.
fn search_essentials(slack: Slack, bills: [Choices], max_steps: Int) -> Answer {
  claim result.picks.size == bills.size
  claim if are_full_ranges(bills, slack.left.size) {
    is_least(result.least_unpaid.cents(), slack, bills)
  }

  useful = without_needless_delays(slack, bills)
  guess = first_guess(slack, useful, rescue_steps(max_steps))
  var answer = search_from(slack, useful, guess.picks, max_steps)
  if not answer.is_cheapest and answer.picks.all(pick => pick.can_absorb.all == 0) {
    answer = search_largest_first(slack, useful, answer.picks, rescue_steps(max_steps))
  }

  proof needless_delays_gain_nothing(answer.least_unpaid.cents(), slack, bills, useful)
  var picks = brought_forward(slack, useful, answer.picks)

  // Unless the near bills are known to be left with the least unpaid, they may be short of money
  // that a later bill has.
  if cost_of(picks, slack).unpaid_essentials.near
      > max(guess.least_unpaid, answer.least_unpaid).near {
    picks = with_near_first(slack, useful, picks.filter(pick => pick.is_near))
  }

  Answer { ..answer, picks }
}

// Improves on `known`: exactly if that takes at most `max_steps`, and otherwise a few bills at a
// time, for as many steps again.
fn search_from(slack: Slack, bills: [Choices], take known: List<Choice>, max_steps: Int) -> Answer {
  claim if known.size == bills.size { result.picks.size == bills.size }
  claim result.is_right_about(slack, bills)

  var steps_left = max_steps
  answer = improve(slack, bills, known, Unpaid {}, edit steps_left)
  if answer.is_cheapest { return answer }

  Answer { picks: improve_in_groups(slack, bills, answer.picks, max_steps), is_cheapest: false }
}
