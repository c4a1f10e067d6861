// Chooses the period in which to settle each bill, at the least cost. That's a knapsack problem, so
// the search has a limit on its effort, and says whether it finished.
import random
import ./cost { Cost }
import ./money { Money }
import ./slack { Slack }

// One way to settle a bill. `price` includes its fees.
pub data Choice { period: Size, price: Money, cost: Cost }

// A bill's choices: one for each period from the last in which it's on time, and then "never".
// Neither the price nor the cost may fall from one period to the next.
pub type Choices = List<Choice>

pub data Answer { picks: List<Choice>, is_cheapest: Bool }

// The answer is never worse than giving each bill in turn its soonest choice that fits, so the
// bills that matter most should come first.
pub fn cheapest(slack: Slack, bills: [Choices], max_steps: Int) -> Answer {
  useful = without_needless_delays(slack, bills)
  var steps_left = max_steps
  answer = improve(slack, useful, first_fit(slack, useful), edit steps_left)
  if answer.is_cheapest { return answer }

  Answer { picks: improve_in_groups(slack, useful, answer.picks, max_steps), is_cheapest: false }
}

const group_size = 12

// A search that's cut short has only varied its last bills. This frees a few bills at a time from
// anywhere in the list, and searches those while the others stay as they are.
fn improve_in_groups(
  take slack: Slack,
  bills: [Choices],
  take picks: List<Choice>,
  max_steps: Int,
) -> List<Choice> {
  for pick in picks { slack.reserve(pick.period, pick.price) }

  contested = List.filled_by(bills.size, at => at).filter(at => bills[at].size > 1)
  var rng = random.new(1), steps_left = max_steps
  while steps_left > 0 {
    group = rng.sample(contested, min(group_size, contested.size)).sorted()
    for at in group { slack.release(picks[at].period, picks[at].price) }
    answer = improve(slack, group.map(at => bills[at]), group.map(at => picks[at]), edit steps_left)
    for member, pick in answer.picks {
      picks[group[member]] = pick
      slack.reserve(pick.period, pick.price)
    }

    // Choosing a group and copying its choices is work too.
    steps_left -= contested.size + group_size * slack.left.size
  }

  picks
}

// It only helps to put a bill off past a period in which money could run short.
fn without_needless_delays(slack: Slack, bills: [Choices]) -> List<Choices> {
  var greatest_demand = List.filled(slack.left.size, Money(0))
  for choices in bills {
    for choice in choices[..choices.size - 1] { greatest_demand[choice.period] += choice.price }
  }

  bills.map(choices => choices.filter(choice => {
    choice.period == choices[0].period
      or greatest_demand[choice.period - 1] > slack.left[choice.period - 1]
  }))
}

fn first_fit(take slack: Slack, bills: [Choices]) -> List<Choice> {
  var picks = List<Choice>()
  for choices in bills {
    pick = choices.first_where(choice => slack.fits(choice.period, choice.price))
      else panic("a bill's last choice always fits")
    slack.reserve(pick.period, pick.price)
    picks.push(pick)
  }

  picks
}

fn total_cost(picks: [Choice]) -> Cost {
  var total = Cost {}
  for pick in picks { total = total.plus(pick.cost) }
  total
}

// Looks for picks that cost less than `known`, by branch and bound.
fn improve(
  slack: Slack,
  bills: [Choices],
  take known: List<Choice>,
  edit steps_left: Int,
) -> Answer {
  var search = Search { slack, best_cost: total_cost(known), best: known, steps_left }
  is_cheapest = search.explore(bills, Cost {})
  steps_left = search.steps_left
  Answer { picks: search.best, is_cheapest }
}

type Search {
  slack: Slack,  // What's left after `picks`.
  picks: List<Choice> = [],
  best: List<Choice>,
  best_cost: Cost,
  steps_left: Int,
}

// Tries every way to settle the `undecided` bills. Returns false if it ran out of steps. Each level
// takes a step for each bill below it, so the depth is at most the square root of twice the steps.
fn Search.explore(edit self, undecided: [Choices], cost: Cost) -> Bool {
  if @lower_bound(undecided, cost) >= @best_cost { return true }
  if undecided.is_empty() {
    @best = @picks
    @best_cost = cost
    return true
  }

  if @steps_left <= 0 { return false }
  for choice in undecided[0] {
    if not @slack.fits(choice.period, choice.price) { continue }
    @slack.reserve(choice.period, choice.price)
    @picks.push(choice)
    is_finished = @explore(undecided[1..], cost.plus(choice.cost))
    _ = @picks.pop()
    @slack.release(choice.period, choice.price)
    if not is_finished { return false }
  }

  true
}

// The total cost if each undecided bill could have all of the remaining money to itself.
fn Search.lower_bound(edit self, undecided: [Choices], cost: Cost) -> Cost {
  var bound = cost
  for choices in undecided {
    at = choices.find_where(choice => @slack.fits(choice.period, choice.price))
      else panic("a bill's last choice always fits")
    bound = bound.plus(choices[at].cost)
    @steps_left -= at + 1
  }

  bound
}
