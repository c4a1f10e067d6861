// The dates on which a bill or an invoice repeats. The written date is repeat number 0.
import time { Date }
import ./budget { Day }

pub type Count = Int where it >= 1
pub type Unit = week | month

// `every 3 months times 4 paid through 2027-02-28`.
pub data Recurrence { interval: Count, unit: Unit, times: Count? = none, paid_through: Day? = none }

// The numbers of the repeats that aren't left out are from `start` until before `end`. They're
// worked out and not counted off, since there may be half a million.
pub fn Recurrence.kept(self, first: Day, until: Day) -> (Int, Int) {
  claim 0 <= result.0 <= result.1
  claim every number: Size {
    (result.0 <= number < result.1)
      == (@is_dated_by(first, number, until)
        and not (@paid_through is some(paid) and @is_dated_by(first, number, paid))
        and not (@times is some(times) and number >= times))
  }

  start = if @paid_through is some(paid) { @count_through(first, paid) } else { 0 }
  var end = @count_through(first, until)
  if @times is some(times) { end = min(end, times) }
  (start, max(start, end))
}

// Whether a repeat's date is on or before `day`.
pub spec fn Recurrence.is_dated_by(self, first: Day, number: Int, day: Day) -> Bool {
  is_reached_by(first, @interval * number, @unit, day)
}

spec fn is_reached_by(first: Day, units: Int, unit: Unit, day: Day) -> Bool {
  if unit is :week { return first + 7 * units <= day }

  (from, to) = (Date.from_day_number(first), Date.from_day_number(day))
  months = 12 * (to.year - from.year) + to.month - from.month
  units < months
    or (units == months and min(from.day, time.month_length(to.year, to.month)) <= to.day)
}

// How many repeats are dated on or before `day`, if they never end.
fn Recurrence.count_through(self, first: Day, day: Day) -> Int {
  claim result >= 0
  claim every number: Size { (number < result) == @is_dated_by(first, number, day) }

  units = match @unit {
    :week => (day - first).floor_div(7)
    :month => whole_months(Date.from_day_number(first), Date.from_day_number(day))
  }

  if units < 0 { 0 } else { units / @interval + 1 }
}

// Unlike in `Date.months_until`, January 31 to February 28 is a month.
fn whole_months(from: Date, to: Date) -> Int {
  months = 12 * (Int(to.year) - from.year) + to.month - from.month
  if to.with_day(from.day).day <= to.day { months } else { months - 1 }
}

// Where a date that's written on the line falls in one of the repeats that are kept.
pub fn Recurrence.moved(self, written: Day, number: Int) -> Day {
  claim if @unit is :week { result == written + 7 * @interval * number }
  claim if @unit is :month {
    (from, to) = (Date.from_day_number(written), Date.from_day_number(result))
    12 * (to.year - from.year) + to.month - from.month == @interval * number
      and to.day == min(from.day, time.month_length(to.year, to.month))
  }

  date = Date.from_day_number(written)
  later = match @unit {
    :week => date.plus_days(number * @interval * 7)
    :month => date.plus_months(number * @interval)
  }

  later?.day_number() else panic("a repeat that's kept is no later than `until`")
}
