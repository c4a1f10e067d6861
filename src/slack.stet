// A worksheet for trying payments and taking them back. Money only comes in on paydays, so it's
// enough to know what's left at the end of each period from one payday to the next.
import ./money { Money }
import ./unreachable { ruled_out }

pub type Slack { pub readonly left: List<Money> }
  claim @left.size > 0

// `left` has all the money that's there by each period, including what earlier ones brought.
pub fn Slack.new(take left: List<Money>) -> Slack {
  proved require left.size > 0

  Slack { left }
}

// The most that can be paid in a period without leaving a later one short.
pub fn Slack.available(self, period: Size) -> Money {
  proved require period < @left.size
  claim every later in period..@left.size { result <= @left[later] }

  @left[period..].min() else ruled_out("there is no such period")
}

// The same for each period, in one pass.
pub fn Slack.all_available(self) -> List<Money> {
  claim result.size == @left.size
  claim every period, most in result {
    any later in period..@left.size { @left[later] <= most }
  }

  var available = @left
  for period in reverse 0..available.size - 1 {
    available[period] = min(available[period], available[period + 1])
  }

  available
}

// What's still there at the end of the last period.
pub fn Slack.left_over(self) -> Money {
  claim @left.last() == result

  @available(@left.size - 1)
}

// The period after the last one stands for "never", and anything fits there.
pub fn Slack.fits(self, period: Size, price: Money) -> Bool {
  claim result == every later in period..@left.size { price <= @left[later] }

  @left[period..].all(left => left >= price)
}

pub fn Slack.reserve(edit self, period: Size, price: Money) {
  claim @left.size == (old @left).size
  claim every at, left in old @left {
    @left[at].units == left.units - if at >= period { price.units } else { 0 }
  }

  for edit left in @left[period..] { left -= price }
}

pub fn Slack.release(edit self, period: Size, price: Money) { @reserve(period, -price) }

test "money that's reserved for later can't be spent sooner" {
  var slack = Slack([100, 150])
  slack.reserve(1, 120)
  expect slack.available(0) == 30 and slack.fits(0, 30) and not slack.fits(0, 30.01)
  expect slack.all_available() == [30, 30]
  slack.release(1, 120)
  expect slack.available(0) == 100 and slack.fits(2, 999)
}
