// What every search needs: making picks that fit, and adding up their cost.
part of search

fn no_turns(bills: [Choices]) -> Turns {
  claim every repeat: Repeat? { result.first_period(repeat) == 0 }

  var series_count: Size = 0
  for choices in bills {
    if choices[0].repeat is some(repeat) { series_count = max(series_count, repeat.series + 1) }
  }

  Turns(series_count)
}

// `available` has the most that can be paid in each period.
fn soonest_fit(available: [Money], turns: Turns, choices: [Choice]) -> Size? {
  claim if result is some(at) { at < choices.size }
  claim every choice in choices[..result else choices.size] {
    choice.period < turns.first_period(choice.repeat)
      or (choice.period < available.size and choice.price > available[choice.period])
  }

  // This is the search's busiest loop, so budgets without repeats get their own.
  if turns.by_series.is_empty() {
    return choices.find_where(choice => choice.is_within(available))
  }

  choices.find_where(
    choice => choice.is_within(available) and choice.period >= turns.first_period(choice.repeat)
  )
}

fn Choice.is_within(self, available: [Money]) -> Bool {
  @period >= available.size or @price <= available[@period]
}

fn pick_soonest(edit slack: Slack, edit turns: Turns, choices: [Choice]) -> Choice {
  at = soonest_fit(slack.all_available(), turns, choices)
    else panic("a bill's last choice always fits")
  pick = choices[at]
  slack.reserve(pick.period, pick.price)
  _ = turns.record(pick.repeat, pick.period)
  pick
}

fn first_fit(take slack: Slack, bills: [Choices]) -> List<Choice> {
  var picks = List<Choice>(), turns = no_turns(bills)
  for choices in bills { picks.push(pick_soonest(edit slack, edit turns, choices)) }
  picks
}

fn total_cost(picks: [Choice]) -> Cost {
  var total = Cost {}
  for pick in picks { total = total.plus(pick.cost) }
  total
}

fn total_absorbable(picks: [Choice]) -> Unpaid {
  var total = Unpaid {}
  for pick in picks { total = total.plus(pick.can_absorb) }
  total
}

// The picks' cost after installments. `others_absorb` is what the other bills can absorb.
fn cost_of(picks: [Choice], slack: Slack, others_absorb: Unpaid = Unpaid {}) -> Cost {
  left_over = slack.left_over() - picks.sum(pick => pick.price)
  can_absorb = others_absorb.plus(total_absorbable(picks))
  after_installments(total_cost(picks), can_absorb, left_over, left_over)
}

// The cost once the money that's left over has gone to the bills that can absorb it, near ones
// first.
fn after_installments(
  cost: Cost,
  can_absorb: Unpaid,
  left_for_near: Money,
  left_for_all: Money,
) -> Cost {
  paid = Unpaid {
    near: min(can_absorb.near, left_for_near),
    all: min(can_absorb.all, left_for_all),
  }

  Cost { ..cost, unpaid_essentials: cost.unpaid_essentials.minus(paid) }
}
