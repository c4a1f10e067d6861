import random

fn day(text: Str) -> Day { Date.read(text)?.day_number() else panic("it's a date") }

fn Recurrence.days(self, first: Day, until: Day) -> List<Day> {
  (start, end) = @kept(first, until)
  List.filled_by(end - start, offset => @moved(first, start + offset))
}

fn Recurrence.dates(self, first: Str, until: Str) -> Text {
  @days(day(first), day(until)).map(each => "{Date.from_day_number(each)}").join(" ")
}

const weekly = Recurrence { interval: 1, unit: :week }
const monthly = Recurrence { interval: 1, unit: :month }

test "months count from the written date, and a short month uses its last day" {
  expect monthly.dates("2027-01-31", "2027-04-30") == "2027-01-31 2027-02-28 2027-03-31 2027-04-30"
  expect Recurrence { ..monthly, interval: 24 }.dates("2028-02-29", "2032-02-29")
    == "2028-02-29 2030-02-28 2032-02-29"
}

test "a repeat after `until` is left out, even a first one" {
  expect weekly.dates("2027-03-05", "2027-03-12") == "2027-03-05 2027-03-12"
  expect weekly.dates("2027-03-05", "2027-03-11") == "2027-03-05"
  expect each(weekly, monthly).dates("2027-03-05", "2027-03-04") == ""
}

test "repeats that are paid are left out, but count toward `times`" {
  loan = Recurrence { ..monthly, times: 3, paid_through: day("2027-02-28") }
  expect loan.dates("2027-01-31", "2027-12-31") == "2027-03-31"
  expect loan.dates("2026-01-31", "2027-12-31") == ""
}

test "the largest numbers and the furthest dates don't overflow" {
  rare = Recurrence { ..each(weekly, monthly), interval: Int.max_value(), times: Int.max_value() }
  expect rare.dates("0000-01-01", "9999-12-31") == "0000-01-01"
  expect Recurrence { ..monthly, paid_through: day("9999-11-30") }.dates("0000-01-31", "9999-12-31")
    == "9999-12-31"
}

// Walks through the calendar a day at a time.
fn model_days(rule: Recurrence, first: Day, until: Day) -> List<Day> {
  written = Date.from_day_number(first).day
  var days = List<Day>(), units = 0
  for today in first..=until {
    day_of_month = Date.from_day_number(today).day
    ends_month = Date.from_day_number(today + 1).day == 1
    is_anniversary = match rule.unit {
      :week => (today - first) % 7 == 0
      :month => day_of_month == written or (ends_month and day_of_month < written)
    }

    if not is_anniversary { continue }
    if units % rule.interval == 0 { days.push(today) }
    units += 1
  }

  if rule.times is some(times) { days.truncate(times) }
  days.filter(each => not (rule.paid_through is some(paid) and each <= paid))
}

test "the dates are those that a walk through the calendar finds" (seed: u64) {
  var rng = random.new(seed)
  for _ in 0..50 {
    // Half are near the end of a month, in the years around 2100, which isn't a leap year.
    month = Date.of(rng.between(2095, 2101), rng.between(1, 12), 1) else panic("it's a date")
    first = month.day_number() + if rng.chance(0.5) { rng.between(-4, 0) } else { rng.below(31) }
    rule = Recurrence {
      interval: rng.between(1, 4),
      unit: Unit.all[rng.below(2)],
      times: if rng.chance(0.5) { rng.between(1, 12) } else { none },
      paid_through: if rng.chance(0.5) { Day(first + rng.between(-40, 130)) } else { none },
    }

    until = first + rng.between(-40, 400)
    expect rule.days(first, until) == model_days(rule, first, until)
  }
}
