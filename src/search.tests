import ./cost { Lateness }

type Digit = Int where 0 <= it <= 9
type Period = Int where 0 <= it <= 2
data Sample { period: Period, amount: Digit, fee: Digit, is_essential: Bool }
type Samples = List<Sample> where it.size <= 6

// The choices for a bill whose fee is charged for each period that it's late. As in the planner,
// "never" has no price.
fn Sample.choices(self, periods: Size) -> Choices {
  var choices = List<Choice>()
  for period in @period..=periods {
    fees = Money(@fee * (period - @period))
    lateness = Lateness { fees, days_late: period - @period }
    cost = if @is_essential { Cost { essential: lateness } } else { Cost { normal: lateness } }
    price = if period == periods { Money(0) } else { Money(@amount + 1) + fees }
    choices.push(Choice { period, price, cost })
  }

  choices
}

fn is_affordable(income_so_far: [Money], picks: [Choice]) -> Bool {
  for period, income in income_so_far {
    if picks.filter(pick => pick.period <= period).sum(pick => pick.price) > income { return false }
  }

  true
}

fn every_combination(bills: [Choices]) -> List<List<Choice>> {
  last = bills.last() else return [[]]
  every_combination(bills[..bills.size - 1]).flat_map(picks => last.map(pick => picks + [pick]))
}

test "the search agrees with trying every combination" (incomes: [Digit; 3], samples: Samples) {
  totals = [1, 2, 3].map(count => Money(2 * incomes[..count].sum()))
  bills = samples.map(sample => sample.choices(3))
  answer = cheapest(Slack(totals), bills, 1_000_000)
  affordable = every_combination(bills).filter(picks => is_affordable(totals, picks))
  expect answer.is_cheapest and affordable.has(answer.picks)
  expect affordable.all(picks => total_cost(picks) >= total_cost(answer.picks))
}

// There's 10 now. One bill of 6 has a fee of 4, and two bills of 5 have a fee of 3 each.
fn knapsack() -> List<Choices> {
  large = Sample { period: 0, amount: 5, fee: 4, is_essential: false }
  small = Sample { ..large, amount: 4, fee: 3 }
  [large.choices(2), small.choices(2), small.choices(2)]
}

test "two small bills can be worth more than the one with the dearest fee" {
  answer = cheapest(Slack([10, 99]), knapsack(), 1000)
  expect answer.is_cheapest and answer.picks.map(pick => pick.period) == [1, 0, 0]
}

test "a search that runs out of steps says so, and still has an answer" {
  answer = cheapest(Slack([10, 99]), knapsack(), 0)
  expect not answer.is_cheapest and answer.picks.map(pick => pick.period) == [0, 1, 1]
}

// The search spends its steps on the many ways to order the last 30 bills, which all cost the same.
fn knapsack_before_a_crowd() -> List<Choices> {
  late = Choice { period: 2, price: 1, cost: Cost { normal: Lateness { days_late: 1 } } }
  crowd: Choices = [Choice { period: 1, price: 1, cost: Cost {} }, late]
  knapsack() + List.filled(30, crowd)
}

test "a search that's cut short still reconsiders its first bills" {
  answer = cheapest(Slack([10, 35]), knapsack_before_a_crowd(), 1_000_000)
  expect not answer.is_cheapest and is_affordable([10, 35], answer.picks)
  expect answer.picks[..3].map(pick => pick.period) == [1, 0, 0]
}

test "with any number of steps, the answer is affordable and no worse than the first fit" (
  incomes: [Digit; 3],
  samples: List<Sample>,
  max_steps: u8,
) {
  totals = [1, 2, 3].map(count => Money(2 * incomes[..count].sum()))
  bills = samples.map(sample => sample.choices(3))
  picks = cheapest(Slack(totals), bills, max_steps).picks
  expect is_affordable(totals, picks)
  expect total_cost(picks) <= total_cost(first_fit(Slack(totals), bills))
  for at, pick in picks { expect bills[at].has(pick) }
}

// An essential bill that's on time only in period 0, of two.
fn essential_choices(amount: Money, fee: Money) -> Choices {
  late = Cost { essential: Lateness { fees: fee, days_late: 1 } }
  on_time = Choice { period: 0, price: amount, cost: Cost {}, is_essential: true }
  [
    on_time,
    Choice { ..on_time, period: 1, price: amount + fee, cost: late },
    Choice {
      ..on_time,
      period: 2,
      price: 0,
      cost: Cost { ..late, unpaid_essentials: Unpaid { all: amount + fee } },
    },
  ]
}

test "a fee that's saved by bringing one bill forward can pay for an earlier one" {
  bills = [essential_choices(5, 0), essential_choices(4, 3)]
  picks = brought_forward(Slack([4, 9]), bills, [bills[0][2], bills[1][1]])
  expect picks.map(pick => pick.period) == [1, 0]
}

// Paying either essential bill costs the same, but only the second leaves money in period 0.
test "a tie between essential bills is decided by the normal ones" {
  sooner = essential_choices(10, 0)
  later: Choices = [Choice { ..sooner[0], period: 1 }, sooner[2]]
  normal = Sample { period: 0, amount: 4, fee: 1, is_essential: false }.choices(2)
  answer = cheapest(Slack([10, 16]), [sooner, later, normal], 1000)
  expect answer.is_cheapest and answer.picks.map(pick => pick.period) == [2, 1, 0]
}

// Each sample is a line, whose repeats are due one period after another, or in the same one.
fn repeats_of(samples: [Sample], count: Int) -> List<Choices> {
  var bills = List<Choices>()
  for series, sample in samples {
    for rank in 0..count {
      later = Sample {
        ..sample,
        period: min(sample.period + rank / 2 + rank % 2 * (series % 2), 2),
      }

      bills.push(later.choices(3).map(choice => Choice {
        ..choice,
        repeat: Repeat { series: u32(series), rank: i32(rank) },
      }))
    }
  }

  bills
}

fn is_oldest_first(picks: [Choice]) -> Bool {
  picks
    .chunks_by(pick => pick.repeat?.series)
    .all(line => line.map(pick => pick.period).is_sorted())
}

test "with repeats, the search agrees with trying every combination that's oldest first" (
  incomes: [Digit; 3],
  samples: Samples,
) {
  totals = [1, 2, 3].map(count => Money(2 * incomes[..count].sum()))
  count = each(2, 3)
  bills = repeats_of(samples.first_items(6 / count), count)
  answer = cheapest(Slack(totals), bills, 1_000_000)
  allowed = every_combination(bills)
    .filter(picks => is_affordable(totals, picks) and is_oldest_first(picks))
  expect answer.is_cheapest and allowed.has(answer.picks)
  expect allowed.all(picks => total_cost(picks) >= total_cost(answer.picks))
}

test "with any number of steps, repeats are picked oldest first" (
  incomes: [Digit; 3],
  samples: Samples,
  steps: u8,
) {
  totals = [1, 2, 3].map(count => Money(8 * incomes[..count].sum()))
  bills = repeats_of(samples, 5)
  picks = cheapest(Slack(totals), bills, 20 * Int(steps)).picks
  expect is_affordable(totals, picks) and is_oldest_first(picks)
  expect total_cost(picks) <= total_cost(first_fit(Slack(totals), bills))
}
