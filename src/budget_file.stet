// Reads a budget from the text format that README.md describes.
import printf
import time
import unicode
import ./budget { Amount, Bill, Budget, Day, Fee, Importance, Invoice }
import ./money { Money }

// `line` is none if no single line is at fault.
pub data Mistake { line: Int?, message: Text }

// A mistake whose line isn't known yet.
type BadLine { message: Text }

// Everything in a budget may add up to this, which leaves room for any sum that planning makes.
const max_total: Money = 1_000_000_000_000_000

// The lines that have been read so far.
type Draft {
  today: Day? = none,
  cash: Money? = none,
  floor: Money? = none,
  invoices: List<Invoice> = [],
  bills: List<Bill> = [],
}

pub fn parse(text: Str) -> Budget {
  claim if succeeds { result.is_current() }

  var draft = Draft {}
  for index, line in text.trim_prefix("\u{feff}").lines() {
    draft.add(line.trim()) catch e { fail Mistake { line: index + 1, message: e.message } }
  }

  today = draft.today else fail missing_line("today 2027-03-01")
  cash = draft.cash else fail missing_line("cash 1200")
  if draft.invoices.first_where(invoice => invoice.late < today) is some(overdue) {
    message = "the late date of {overdue.name} has passed: give a new one, or remove the invoice"
    fail Mistake { line: none, message }
  }

  floor = draft.floor else 0
  budget = Budget { today, cash, floor, invoices: draft.invoices, bills: draft.bills }
  if total_cents(budget) > max_total.units {
    message = "the amounts and possible fees add up to more than {money.show(max_total)}"
    fail Mistake { line: none, message }
  }

  budget
}

fn missing_line(example: Str) -> Mistake {
  Mistake { line: none, message: "a line such as '{example}' is missing" }
}

fn total_cents(budget: Budget) -> i128 {
  horizon = budget.horizon()
  var total: i128 = 0
  for balance in [budget.cash, budget.floor] {
    total += max(i128(balance.units), -i128(balance.units))
  }

  for invoice in budget.invoices { total += invoice.amount.units }
  for bill in budget.bills {
    total += i128(bill.amount.units) + bill.late_fee.units
    total += i128(bill.daily_fee.units) * bill.days_late(horizon)
  }

  total
}

fn Draft.add(edit self, line: Str) {
  keyword = line.words().first() else return
  if keyword.starts_with("#") { return }

  rest = line.trim_prefix(keyword)
  match keyword {
    "invoice" => @invoices.push(parse_invoice(rest))
    "bill" => @bills.push(parse_bill(rest))
    "today" | "cash" | "floor" => @set(keyword, rest)
    else => fail expected("today, cash, floor, invoice or bill", keyword)
  }
}

fn Draft.set(edit self, keyword: Str, text: Str) {
  var words = Words.new(text)
  is_repeat = match keyword {
    "today" => replace(edit @today, words.date()) is not none
    "cash" => replace(edit @cash, words.balance()) is not none
    else => replace(edit @floor, words.balance()) is not none
  }

  if is_repeat { fail given_twice(keyword) }
  if words.next() is some(extra) { fail expected("the end of the line", extra) }
}

fn parse_invoice(text: Str) -> Invoice {
  (name, details) = split_name(text)
  if name.starts_with("(") {
    fail BadLine { message: "an invoice's name begins with its client, as in 'Acme (logo)'" }
  }

  var words = Words.new(details), early: Day? = none, late: Day? = none
  amount = words.amount()
  while words.next_keyword() is some(keyword) {
    match keyword {
      "early" => early = words.date()
      "late" => late = words.date()
      else => fail expected("early or late", keyword)
    }
  }

  last = late else fail BadLine { message: "an invoice needs a 'late' date" }
  first = early else last
  if first > last {
    fail BadLine { message: "the early date is after the late date" }
  }

  Invoice { name, amount, early: first, late: last }
}

fn parse_bill(text: Str) -> Bill {
  (name, details) = split_name(text)
  var words = Words.new(details), due_day: Day? = none, grace_days = 0, can_split = false
  var late_fee: Fee = 0, daily_fee: Fee = 0, given_importance: Importance? = none
  amount = words.amount()
  while words.next_keyword() is some(keyword) {
    match keyword {
      "due" => due_day = words.date()
      "grace" => grace_days = words.days()
      "fee" => late_fee = words.fee()
      "daily" => daily_fee = words.fee()
      "split" => can_split = true
      else => {
        level = Importance.from_name(keyword) else fail expected(
          "due, grace, fee, daily, split, essential, normal or optional",
          keyword,
        )
        if given_importance is not none { fail BadLine { message: "a bill has one importance" } }
        given_importance = level
      }
    }
  }

  due = due_day else fail BadLine { message: "a bill needs a 'due' date" }
  grace_end = time.Date.from_day_number(due).plus_days(grace_days)?.day_number()
    else fail BadLine { message: "the grace period ends after the year 9999" }
  importance = given_importance else :normal
  if importance is :optional and (late_fee > 0 or daily_fee > 0 or can_split) {
    fail BadLine {
      message: "an optional purchase is bought whole or skipped, so it takes no fee, daily or split",
    }
  }

  Bill { name, amount, due, grace_end, late_fee, daily_fee, importance, can_split }
}

// Returns the name, made safe to print, and what follows its colon.
fn split_name(text: Str) -> (Text, Str) {
  (name, some(details)) = text.cut(':') else fail BadLine { message: "expected a name and a colon" }
  if unicode.trim(name).is_empty() { fail BadLine { message: "the name is blank" } }
  (printf.replace_control_chars(unicode.trim(name)), details)
}

// The words of a line up to any comment. A comma after a word is ignored.
type Words { items: List<Text>, position: Size = 0, keywords_seen: Set<Text> = Set() }

fn Words.new(text: Str) -> Words {
  Words { items: text.cut('#').0.words().map(word => Text(word.trim_suffix(","))) }
}

fn Words.next(edit self) -> Text? {
  word = try @items.get(@position)
  @position += 1
  word
}

fn Words.next_keyword(edit self) -> Text? {
  keyword = try @next()
  if not @keywords_seen.add(keyword) { fail given_twice(keyword) }
  keyword
}

// Reads the next word with `convert`. `description` says what it should have been.
fn Words.value<T: Owned>(edit self, description: Str, convert: fn(Str) -> T?) -> T {
  word = @next() else fail BadLine { message: "expected {description}, but the line ends" }
  convert(word) else fail expected(description, word)
}

fn Words.date(edit self) -> Day {
  @value("a date such as 2027-03-01", word => time.Date.read(word)?.day_number())
}

fn Words.days(edit self) -> Int {
  @value("a number of days", word => Int.of(try word.to_u64()))
}

fn Words.balance(edit self) -> Money { @value("an amount such as 1,200.50", money.parse) }

fn Words.amount(edit self) -> Amount {
  @value("an amount above zero, such as 1,200.50", word => Amount.of(try money.parse(word)))
}

fn Words.fee(edit self) -> Fee {
  @value("a fee such as 25 or 1.50", word => Fee.of(try money.parse(word)))
}

fn expected(description: Str, found: Str) -> BadLine {
  BadLine { message: "expected {description}, but found '{found}'" }
}

fn given_twice(keyword: Str) -> BadLine { BadLine { message: "'{keyword}' is given twice" } }
