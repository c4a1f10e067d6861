// What the freelancer knows: her cash, what she is owed and what she owes.
import time
import unicode
import ./money { Money }

pub type Day = time.DayNumber
pub type Amount = Money where it > 0
pub type Fee = Money where it >= 0

pub const max_day: Day = 2_932_896  // 9999-12-31, after which there is no Day.

// The client pays all of `amount` on some day from `early` to `late`.
pub data Invoice { name: Text, amount: Amount, early: Day, late: Day } where early <= late

// An optional bill is a purchase: it's made by the end of its grace period, or not at all. Where
// bills compete for money, those with the lower `precedence` are tried first.
pub table Importance | precedence: Int {
  essential          | 0
  normal             | 1
  optional           | 2
}

pub data Bill {
  name: Text,
  amount: Amount,
  due: Day,
  grace_end: Day,      // The last day on which a payment is on time.
  late_fee: Fee = 0,   // Charged once.
  daily_fee: Fee = 0,  // Charged for each day after the grace period.
  importance: Importance = :normal,
  can_split: Bool = false,
  series: Size? = none,  // For a repeat, the position of its line's first in the list of bills.
} where due <= grace_end

pub data Budget {
  today: Day,
  cash: Money,
  floor: Money,
  invoices: List<Invoice>,
  bills: List<Bill>,
  repeats_until: Day? = none,  // It's none if no line repeats.
  weekdays: Bool = false,      // Whether to pay weekend bills on the Friday before.
}

// "Acme (logo)" and "ACME (site)" are two invoices to the same client.
pub fn Invoice.client(self) -> Str { unicode.trim(@name.cut('(').0) }

pub fn Invoice.client_key(self) -> Text { unicode.name_key(@client()) }

pub fn Invoice.has_same_client(self, other: Invoice) -> Bool { @client_key() == other.client_key() }

// The invoices that she still counts on once one of them is missed.
pub spec fn still_expected(invoices: [Invoice], missed: Invoice) -> [Invoice] {
  invoices.filter(invoice => not (invoice.late >= missed.late and invoice.has_same_client(missed)))
}

// Whether someone who reads `name` could think of this invoice.
pub fn Invoice.answers_to(self, name: Str) -> Bool {
  key = unicode.name_key(name)
  unicode.name_key(@name) == key or @client_key() == key
}

// Whether this is an earlier repeat of the other bill's line. A line's repeats have the same grace,
// so their grace periods end in the order that they're due.
pub fn Bill.comes_before(self, other: Bill) -> Bool {
  @series is not none and @series == other.series and @grace_end < other.grace_end
}

pub const near_days = 30

// Whether the bill is overdue or due soon. Its grace period doesn't count.
pub fn Bill.is_near(self, today: Day) -> Bool {
  claim result == (@due <= today + 30)

  @due - today <= near_days
}

// How late the bill is if its last installment is paid on `day`.
pub fn Bill.days_late(self, day: Int) -> Int { max(day - @grace_end, 0) }

// The fees that the bill has run up if its last installment is paid on `day`.
pub fn Bill.fees_on(self, day: Int) -> Money {
  claim if day <= @grace_end { result == 0 }
  claim if day > @grace_end { result == @late_fee + @daily_fee * (day - @grace_end) }
  claim result >= 0

  days = @days_late(day)
  if days == 0 { 0 } else { @late_fee + @daily_fee * days }
}

// The same fees in cents, and the bill's amount with them. Unlike `fees_on`, these can't overflow.
pub spec fn Bill.fee_cents_on(self, day: Int) -> Int {
  if day <= @grace_end { 0 } else { @late_fee.units + @daily_fee.units * (day - @grace_end) }
}

pub spec fn Bill.total_on(self, day: Int) -> Int { @amount.units + @fee_cents_on(day) }

// Whether no invoice's latest date has passed.
pub spec fn Budget.is_current(self) -> Bool { @invoices.all(invoice => invoice.late >= @today) }

// How far ahead a budget looks. Its fallbacks and early plans have the same horizon.
pub data Horizon {
  last_payday: Day,  // The last invoice's latest date, or today.
  end: Int,          // The day after that, and after the last grace period.
}

// A bill that's never paid off is charged fees as if it were paid on this day. No other bill has a
// say in it for an essential one.
pub fn Horizon.fees_stop_on(self, bill: Bill) -> Int {
  if bill.importance is :essential { max(@last_payday, bill.grace_end) + 1 } else { @end }
}

// Whether all that a plan has to look at is from today until the horizon.
pub spec fn Budget.fits_before(self, horizon: Horizon) -> Bool {
  @today <= horizon.last_payday < horizon.end
    and @invoices.all(invoice => @today <= invoice.late <= horizon.last_payday)
    and @bills.all(bill => bill.importance is :optional or bill.grace_end < horizon.end)
}

// Purchases are left out, so that listing one can't change a bill's plan.
pub fn Budget.horizon(self) -> Horizon {
  claim if @is_current() { @fits_before(result) }
  claim result.last_payday == @today or @invoices.any(invoice => invoice.late == result.last_payday)

  var last_payday: Day = @today
  for invoice in @invoices { last_payday = max(last_payday, invoice.late) }

  var last = last_payday
  for bill in @bills {
    if bill.importance is not :optional { last = max(last, bill.grace_end) }
  }

  Horizon { last_payday, end: last + 1 }
}

// Each day on which an invoice is counted on, a bill is due or a grace period ends, in order.
pub fn Budget.dates(self) -> List<Day> {
  var days = @invoices.map(invoice => invoice.late)
  for bill in @bills { days.extend([bill.due, bill.grace_end]) }
  days.sort()
  days.dedup()
  days
}

test "fees begin on the day after the grace period" {
  rent = Bill { name: "Rent", amount: 900, due: 10, grace_end: 15, late_fee: 50, daily_fee: 2 }
  expect rent.fees_on(each(0, 10, 15)) == 0
  expect rent.fees_on(16) == 52 and rent.fees_on(25) == 70
}

test "a bill is near if it's overdue or due within 30 days, whatever its grace" {
  rent = Bill { name: "Rent", amount: 900, due: 40, grace_end: 99 }
  expect rent.is_near(each(10, 40, 500)) and not rent.is_near(9)
}

test "an invoice's client is its name up to a parenthesis" {
  logo = Invoice { name: "Acme (logo)", amount: 1, early: 0, late: 0 }
  expect logo.client() == "Acme"
  expect logo.has_same_client(Invoice { ..logo, name: "ACME" })
  expect not logo.has_same_client(Invoice { ..logo, name: "Acme Labs (logo)" })
}

test "the horizon is past every invoice and every grace period" {
  invoices: List<Invoice> = [Invoice { name: "Acme", amount: 1, early: 5, late: 20 }]
  bills: List<Bill> = [Bill { name: "Rent", amount: 1, due: 10, grace_end: 15 }]
  budget = Budget { today: 1, cash: 0, floor: 0, invoices, bills }
  expect budget.horizon() == Horizon { last_payday: 20, end: 21 }
  expect Budget { ..budget, invoices: [] }.horizon() == Horizon { last_payday: 1, end: 16 }
  expect Budget {
    ..budget,
    invoices: [],
    bills: [Bill { ..bills[0], importance: :optional }],
  }.horizon() == Horizon { last_payday: 1, end: 2 }
}
