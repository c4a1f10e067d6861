// Ways to get good picks even if the exact search is cut short. search.stet says when each is used.
part of search

// The limit for a search that only asks what's left unpaid. One that finishes at all usually does
// so soon. With the full limit, a large budget took 20% longer, and normal bills were paid no more
// often.
fn rescue_steps(max_steps: Int) -> Int { max_steps / 20 }

// Each essential bill's soonest choice that fits, unless the near ones would do better by going
// first.
fn first_guess(slack: Slack, bills: [Choices], max_steps: Int) -> Answer {
  claim result.picks.size == bills.size

  picks = first_fit(slack, bills)
  unpaid = cost_of(picks, slack).unpaid_essentials
  if unpaid.near == 0 or picks.all(pick => pick.is_near) {
    return Answer { picks, is_cheapest: false }
  }

  near = search_near_alone(slack, bills, picks, max_steps)
  if cost_of(near.picks, slack).unpaid_essentials.near < unpaid.near {
    near
  } else {
    Answer { ..near, picks }
  }
}

// Improves on the near bills' picks as if there were no others, which then get what's left.
fn search_near_alone(slack: Slack, bills: [Choices], known: [Choice], max_steps: Int) -> Answer {
  claim result.picks.size == bills.size

  near_bills = bills.filter(choices => choices[0].is_near)
  alone = search_largest_first(slack, near_bills, known.filter(pick => pick.is_near), max_steps)
  Answer { ..alone, picks: with_near_first(slack, bills, alone.picks) }
}

// Takes the money back from the bills that aren't near, and brings the near ones' picks forward
// with it. The others then get what's left. It's only for when some near bill is left unpaid, so
// every bill still has "never".
fn with_near_first(slack: Slack, bills: [Choices], take near_picks: List<Choice>) -> List<Choice> {
  claim result.size == bills.size

  near = List.filled_by(bills.size, at => at).filter(at => bills[at][0].is_near)
  var picks = bills.map(never_of)
  for member, pick in brought_forward(slack, near.map(at => bills[at]), near_picks) {
    picks[near[member]] = pick
  }

  brought_forward(slack, bills, picks)
}

// Looks only for picks that leave less unpaid. With no ties to break, and the largest bills decided
// first, this often finishes where the whole search didn't. It usually does so in few steps.
fn search_largest_first(
  slack: Slack,
  bills: [Choices],
  take picks: List<Choice>,
  max_steps: Int,
) -> Answer {
  claim result.picks.size == (old picks).size
  claim result.is_right_about(slack, bills)

  sizes = sizes_by_line(bills)
  order = List.filled_by(bills.size, at => at).sorted_by(at => -sizes[at])
  best_cost = Cost { unpaid_essentials: cost_of(picks, slack).unpaid_essentials }
  best = order.map(at => picks[at])
  var search = Search { slack, turns: no_turns(bills), best_cost, best, steps_left: max_steps }
  is_finished = search.explore(order.map(at => bills[at]), Cost {}, Unpaid {})
  proof order_makes_no_difference(search.best_cost.unpaid_essentials.cents(), slack, bills, order)
  for member, pick in search.best { picks[order[member]] = pick }
  least_unpaid = if is_finished { search.best_cost.unpaid_essentials } else { Unpaid {} }
  Answer { picks, is_cheapest: false, least_unpaid }
}

// Each bill's lowest price. A line's repeats all get the highest of theirs, so that a stable sort
// keeps them in order.
fn sizes_by_line(bills: [Choices]) -> List<Money> {
  var largest = Map<Size, Money>()
  for choices in bills {
    repeat = choices[0].repeat else continue
    edit size = largest.get_or_insert(repeat.series, 0)
    size = max(size, choices[0].price)
  }

  bills.map(choices => {
    if choices[0].repeat is some(repeat) { largest[repeat.series] } else { Money(choices[0].price) }
  })
}

// A search that's cut short may leave a bill waiting for money that's there. This moves bills to
// their soonest choices that fit, until the fees that it saves make room for no more.
fn brought_forward(take slack: Slack, bills: [Choices], take picks: List<Choice>) -> List<Choice> {
  for pick in picks { slack.reserve(pick.period, pick.price) }

  loop {
    // What's left over isn't free for a later bill if a near one can absorb it.
    is_near_only = picks.any(pick => pick.can_absorb.near > 0)
    var has_moved = false, turns = no_turns(bills)
    for at, choices in bills {
      if is_near_only and not picks[at].is_near { continue }
      slack.release(picks[at].period, picks[at].price)
      soonest = pick_soonest(edit slack, edit turns, choices)
      if soonest.period < picks[at].period { has_moved = true }
      picks[at] = soonest
    }

    if not has_moved { return picks }
  }
}

const group_size = 12

// A search that's cut short has only varied its last bills. This frees a few bills at a time from
// anywhere in the list, and searches those while the others stay as they are.
fn improve_in_groups(
  take slack: Slack,
  bills: [Choices],
  take picks: List<Choice>,
  max_steps: Int,
) -> List<Choice> {
  for pick in picks { slack.reserve(pick.period, pick.price) }

  contested = List.filled_by(bills.size, at => at).filter(at => bills[at].size > 1)
  neighbors = find_neighbors(picks)
  var rng = random.new(1), steps_left = max_steps
  while steps_left > 0 {
    group = rng.sample(contested, min(group_size, contested.size)).sorted()
    for at in group { slack.release(picks[at].period, picks[at].price) }
    known = group.map(at => picks[at])
    others_absorb = total_absorbable(picks).minus(total_absorbable(known))
    freed = group.map(at => choices_between(bills[at], neighbors[at], picks, group))
    answer = improve(slack, freed, known, others_absorb, edit steps_left)
    for member, pick in answer.picks {
      picks[group[member]] = pick
      slack.reserve(pick.period, pick.price)
    }

    // Choosing a group and copying its choices is work too.
    steps_left -= contested.size + group_size * slack.left.size
  }

  picks
}

// The positions of the repeats just before and after a bill in its line.
type Neighbors { older: Size? = none, newer: Size? = none }

fn find_neighbors(picks: [Choice]) -> List<Neighbors> {
  var neighbors = List.filled(picks.size, Neighbors {}), last_seen = Map<Size, Size>()
  for at, pick in picks {
    if pick.repeat is some(repeat) and last_seen.put(repeat.series, at) is some(older) {
      neighbors[at].older = older
      neighbors[older].newer = at
    }
  }

  neighbors
}

// The choices that keep a bill in turn with its neighbors outside the group.
fn choices_between(
  choices: Choices,
  neighbors: Neighbors,
  picks: [Choice],
  group: [Int],
) -> Choices {
  var kept = choices
  if neighbors.older is some(older) and not group.has(older) {
    kept.retain(choice => choice.period >= picks[older].period)
  }

  if neighbors.newer is some(newer) and not group.has(newer) {
    kept.retain(choice => choice.period <= picks[newer].period)
  }

  kept
}
