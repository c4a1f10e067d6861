// Reads a budget from the text format that README.md describes. This reads the lines, and
// listing.stet turns those that repeat into bills and invoices.
import printf
import time
import unicode
import ./budget { Amount, Bill, Budget, Day, Fee, Importance, Invoice, max_day }
import ./listing { Line, end_of_grace, list_bills, list_invoices }
import ./mistake { BadLine, Mistake }
import ./money { Money }
import ./repeats { Count, Recurrence, Unit }

// Everything in a budget may add up to this, which leaves room for any sum that planning makes.
const max_total: Money = 1_000_000_000_000_000

const default_days_ahead = 60

// The lines that have been read so far.
type Draft {
  today: Day? = none,
  cash: Money? = none,
  floor: Money? = none,
  until: Day? = none,
  weekdays: Bool = false,
  invoices: List<Line<Invoice>> = [],
  bills: List<Line<Bill>> = [],
}

pub fn parse(text: Str) -> Budget {
  claim if succeeds { result.is_current() }

  var draft = Draft {}
  for index, line in text.trim_prefix("\u{feff}").lines() {
    draft.add(index + 1, line.trim()) catch e { fail e.on_line(index + 1) }
  }

  today = draft.today else fail missing_line("today 2027-03-01")
  cash = draft.cash else fail missing_line("cash 1200")
  until = draft.until else min(today + default_days_ahead, max_day)
  if until < today {
    fail Mistake { line: none, message: "'until' is before 'today'" }
  }

  invoices = list_invoices(draft.invoices, until)
  bills = list_bills(draft.bills, until, draft.weekdays)
  if invoices.first_where(invoice => invoice.late < today) is some(overdue) {
    message = "the late date of {overdue.name} has passed: give a new one, or remove the invoice"
    fail Mistake { line: none, message }
  }

  floor = draft.floor else 0
  repeats_until: Day? = if draft.has_repeats() { until } else { none }
  budget = Budget { today, cash, floor, invoices, bills, repeats_until, weekdays: draft.weekdays }
  if total_cents(budget) > max_total.units {
    message = "the amounts and possible fees add up to more than {money.show(max_total)}"
    fail Mistake { line: none, message }
  }

  budget
}

fn Draft.has_repeats(self) -> Bool {
  @invoices.any(line => line.recurrence is not none)
    or @bills.any(line => line.recurrence is not none)
}

fn missing_line(example: Str) -> Mistake {
  Mistake { line: none, message: "a line such as '{example}' is missing" }
}

fn total_cents(budget: Budget) -> i128 {
  horizon = budget.horizon()
  var total: i128 = 0
  for balance in [budget.cash, budget.floor] {
    total += max(i128(balance.units), -i128(balance.units))
  }

  for invoice in budget.invoices { total += invoice.amount.units }
  for bill in budget.bills {
    total += i128(bill.amount.units) + bill.late_fee.units
    total += i128(bill.daily_fee.units) * bill.days_late(horizon.end)
  }

  total
}

fn Draft.add(edit self, number: Int, line: Str) {
  keyword = line.words().first() else return
  if keyword.starts_with("#") { return }

  rest = line.trim_prefix(keyword)
  match keyword {
    "invoice" => @invoices.push(parse_invoice(number, rest))
    "bill" => @bills.push(parse_bill(number, rest))
    "today" | "cash" | "floor" | "until" | "weekdays" => @set(keyword, rest)
    else => fail expected("today, cash, floor, until, weekdays, invoice or bill", keyword)
  }
}

fn Draft.set(edit self, keyword: Str, text: Str) {
  var words = Words.new(text)
  is_given_twice = match keyword {
    "today" => replace(edit @today, words.date()) is not none
    "until" => replace(edit @until, words.date()) is not none
    "weekdays" => replace(edit @weekdays, true)
    "cash" => replace(edit @cash, words.balance()) is not none
    else => replace(edit @floor, words.balance()) is not none
  }

  if is_given_twice { fail given_twice(keyword) }
  if words.next() is some(extra) { fail expected("the end of the line", extra) }
}

fn parse_invoice(number: Int, text: Str) -> Line<Invoice> {
  (name, details) = split_name(text)
  if name.starts_with("(") {
    fail BadLine { message: "an invoice's name begins with its client, as in 'Acme (logo)'" }
  }

  var words = Words.new(details), early: Day? = none, late: Day? = none
  var repeating = Repeating {}
  amount = words.amount()
  while words.next_keyword() is some(keyword) {
    match keyword {
      "early" => early = words.date()
      "late" => late = words.date()
      "every" | "times" | "paid" => repeating.set(keyword, edit words)
      else => fail expected("early, late, every, times or paid through", keyword)
    }
  }

  last = late else fail BadLine { message: "an invoice needs a 'late' date" }
  first = early else last
  if first > last {
    fail BadLine { message: "the early date is after the late date" }
  }

  invoice = Invoice { name, amount, early: first, late: last }
  Line { number, item: invoice, recurrence: repeating.recurrence() }
}

fn parse_bill(number: Int, text: Str) -> Line<Bill> {
  (name, details) = split_name(text)
  var words = Words.new(details), due_day: Day? = none, grace_days = 0, can_split = false
  var late_fee: Fee = 0, daily_fee: Fee = 0, given_importance: Importance? = none
  var repeating = Repeating {}
  amount = words.amount()
  while words.next_keyword() is some(keyword) {
    match keyword {
      "due" => due_day = words.date()
      "grace" => grace_days = words.days()
      "fee" => late_fee = words.fee()
      "daily" => daily_fee = words.fee()
      "split" => can_split = true
      "every" | "times" | "paid" => repeating.set(keyword, edit words)
      else => {
        level = Importance.from_name(keyword) else fail expected(
          "due, grace, fee, daily, split, essential, normal, optional, every, times or paid through",
          keyword,
        )
        if given_importance is not none { fail BadLine { message: "a bill has one importance" } }
        given_importance = level
      }
    }
  }

  due = due_day else fail BadLine { message: "a bill needs a 'due' date" }
  grace_end = end_of_grace(due, grace_days)
  importance = given_importance else :normal
  if importance is :optional and (late_fee > 0 or daily_fee > 0 or can_split) {
    fail BadLine {
      message: "an optional purchase is bought whole or skipped, so it takes no fee, daily or split",
    }
  }

  recurrence = repeating.recurrence()
  if importance is :optional and recurrence is not none {
    fail BadLine { message: "an optional purchase can't repeat" }
  }

  bill = Bill { name, amount, due, grace_end, late_fee, daily_fee, importance, can_split }
  Line { number, item: bill, recurrence }
}

// What a line has said so far about repeating.
type Repeating { interval: (Count, Unit)? = none, times: Count? = none, paid_through: Day? = none }

fn Repeating.set(edit self, keyword: Str, edit words: Words) {
  match keyword {
    "every" => @interval = words.interval()
    "times" => @times = words.count()
    else => {
      _ = words.value("'through'", word => if word == "through" { true } else { none })
      @paid_through = words.date()
    }
  }
}

fn Repeating.recurrence(self) -> Recurrence? {
  if @interval is some((interval, unit)) {
    return Recurrence { interval, unit, times: @times, paid_through: @paid_through }
  }

  if @times is not none { fail BadLine { message: "'times' needs 'every'" } }
  if @paid_through is not none { fail BadLine { message: "'paid through' needs 'every'" } }
  none
}

// Returns the name, made safe to print, and what follows its colon.
fn split_name(text: Str) -> (Text, Str) {
  (name, some(details)) = text.cut(':') else fail BadLine { message: "expected a name and a colon" }
  if unicode.trim(name).is_empty() { fail BadLine { message: "the name is blank" } }
  (printf.replace_control_chars(unicode.trim(name)), details)
}

// The words of a line up to any comment. A comma after a word is ignored.
type Words { items: List<Text>, position: Size = 0, keywords_seen: Set<Text> = Set() }

fn Words.new(text: Str) -> Words {
  Words { items: text.cut('#').0.words().map(word => Text(word.trim_suffix(","))) }
}

fn Words.next(edit self) -> Text? {
  word = try @items.get(@position)
  @position += 1
  word
}

fn Words.next_keyword(edit self) -> Text? {
  keyword = try @next()
  if not @keywords_seen.add(keyword) { fail given_twice(keyword) }
  keyword
}

// Reads the next word with `convert`. `description` says what it should have been.
fn Words.value<T: Owned>(edit self, description: Str, convert: fn(Str) -> T?) -> T {
  word = @next() else fail BadLine { message: "expected {description}, but the line ends" }
  convert(word) else fail expected(description, word)
}

fn Words.date(edit self) -> Day {
  @value("a date such as 2027-03-01", word => time.Date.read(word)?.day_number())
}

fn Words.days(edit self) -> Int {
  @value("a number of days", word => Int.of(try word.to_u64()))
}

fn Words.count(edit self) -> Count { @value("a count of 1 or more", parse_count) }

fn parse_count(word: Str) -> Count? { Count.of(try Int.of(try word.to_u64())) }

// Reads "week" or "3 months".
fn Words.interval(edit self) -> (Count, Unit) {
  if @items.get(@position) is some(word) and Unit.from_name(word) is some(unit) {
    @position += 1
    return (1, unit)
  }

  count = @value("week, month or a count of 1 or more", parse_count)
  (count, @value("weeks or months", word => Unit.from_name(word.trim_suffix("s"))))
}

fn Words.balance(edit self) -> Money { @value("an amount such as 1,200.50", money.parse) }

fn Words.amount(edit self) -> Amount {
  @value("an amount above zero, such as 1,200.50", word => Amount.of(try money.parse(word)))
}

fn Words.fee(edit self) -> Fee {
  @value("a fee such as 25 or 1.50", word => Fee.of(try money.parse(word)))
}

fn expected(description: Str, found: Str) -> BadLine {
  BadLine { message: "expected {description}, but found '{found}'" }
}

fn given_twice(keyword: Str) -> BadLine { BadLine { message: "'{keyword}' is given twice" } }
