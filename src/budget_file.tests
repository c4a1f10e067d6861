import random

// Days count from 1970-01-01, so dates in that January are easy to read as numbers.
const start = "today 1970-01-01\ncash 100\n"

fn mistake_in(text: Str) -> Text {
  _ = parse(text) catch e {
    return if e.line is some(line) { "{line}: {e.message}" } else { e.message }
  }

  "no mistake"
}

test "every part of the format is read" {
  text = """
    # March
    today 1970-01-02
    cash 1,200.50  # checking
    floor -300

    invoice Acme (#42): 2,400, early 1970-01-05, late 1970-01-25
    bill Rent: 1400 essential split daily 1.50 fee 75 grace 5 due 1970-01-11
    """
  expect parse(text) == Budget {
    today: 1,
    cash: 1200.50,
    floor: -300,
    invoices: [Invoice { name: "Acme (#42)", amount: 2400, early: 4, late: 24 }],
    bills: [
      Bill {
        name: "Rent",
        amount: 1400,
        due: 10,
        grace_end: 15,
        late_fee: 75,
        daily_fee: 1.50,
        importance: :essential,
        can_split: true,
      },
    ],
  }
}

test "what is left out has a default" {
  budget = parse("{start}invoice A: 5 late 1970-01-03\nbill B: 7 due 1970-01-04")
  expect budget.floor == 0
  expect budget.invoices == [Invoice { name: "A", amount: 5, early: 2, late: 2 }]
  expect budget.bills == [Bill { name: "B", amount: 7, due: 3, grace_end: 3 }]
}

test "a file from Windows is read" {
  expect parse("\u{feff}today 1970-01-01\r\ncash 100\r\n") == parse(start)
}

test "a name can't control the terminal" {
  expect parse("{start}bill a\u{1b}b: 7 due 1970-01-04").bills[0].name == "a\u{fffd}b"
}

fn mistake_in_third_line(line: Str) -> Text { mistake_in("{start}{line}") }

test mistake_in_third_line {
  "bil A: 5"                                      => "3: expected today, cash, floor, until, weekdays, invoice or bill, but found 'bil'"
  "cash 5"                                        => "3: 'cash' is given twice"
  "floor 5 6"                                     => "3: expected the end of the line, but found '6'"
  "floor"                                         => "3: expected an amount such as 1,200.50, but the line ends"
  "bill A 5"                                      => "3: expected a name and a colon"
  "bill : 5"                                      => "3: the name is blank"
  "bill A: 0"                                     => "3: expected an amount above zero, such as 1,200.50, but found '0'"
  "bill A: 5"                                     => "3: a bill needs a 'due' date"
  "bill A: 5 due 1970-02-30"                      => "3: expected a date such as 2027-03-01, but found '1970-02-30'"
  "bill A: 5 fee -1"                              => "3: expected a fee such as 25 or 1.50, but found '-1'"
  "bill A: 5 fee 1 fee 2"                         => "3: 'fee' is given twice"
  "bill A: 5 grace -1"                            => "3: expected a number of days, but found '-1'"
  "bill A: 5 essential optional"                  => "3: a bill has one importance"
  "bill A: 5 due 9999-12-31 grace 1"              => "3: the grace period ends after the year 9999"
  "invoice A: 5 due 1970-01-02"                   => "3: expected early, late, every, times or paid through, but found 'due'"
  "invoice A: 5 early 1970-01-02"                 => "3: an invoice needs a 'late' date"
  "invoice A: 5 early 1970-01-03 late 1970-01-02" => "3: the early date is after the late date"
}

test "an optional purchase can't be late or split" {
  expect mistake_in("{start}bill A: 5 due 1970-01-02 optional {each("fee 1", "daily 1", "split")}")
    .starts_with("3: an optional purchase is bought whole or skipped")
}

test "mistakes in the file as a whole" {
  expect mistake_in("") == "a line such as 'today 2027-03-01' is missing"
  expect mistake_in("today 1970-01-01") == "a line such as 'cash 1200' is missing"
  expect mistake_in("{start}invoice Acme: 5 late 1969-12-31")
    == "the late date of Acme has passed: give a new one, or remove the invoice"
}

test "amounts that could overflow are refused" {
  line = each(
    "floor -92233720368547758.08",
    "invoice A: 999,999,999,999,900.01 late 1970-01-01",
    "bill A: 1 due 0000-01-01 daily 92233720368547758.07",
  )
  expect mistake_in("{start}{line}")
    == "the amounts and possible fees add up to more than 1,000,000,000,000,000.00"
}

test "a misspelled word in a bill isn't ignored" {
  expect mistake_in_third_line("bill A: 5 due 1970-01-02 esential")
    == "3: expected due, grace, fee, daily, split, essential, normal, optional, every, times or paid through, but found 'esential'"
}

// Both of these would have the same client, with no name.
test "an invoice's number can't come before its client" {
  expect mistake_in(
    "{start}invoice (1042) Acme: 5 late 1970-01-02\ninvoice (1043) Birch: 5 late 1970-01-03"
  ) == "3: an invoice's name begins with its client, as in 'Acme (logo)'"
}

test "an invoice is accepted only if its client has a name" (name: Text) {
  line = "invoice {each("", "(", "\u{a0}(", "A (")}{name}: 5 late 1970-01-02"
  budget = parse("{start}{line}") catch _ { return }
  for invoice in budget.invoices { expect not unicode.trim(invoice.client()).is_empty() }
}

test "repeats take their line's place, with its amount and terms" {
  budget = parse("""
    {start}bill A: 1 due 1980-01-01
    bill B: 7 times 3 grace 2 paid through 1969-12-27, fee 5 every 2 weeks split due 1969-12-27
    bill B: 7 due 1970-03-01 every month
    """)
  repeat = Bill {
    name: "B",
    amount: 7,
    due: 9,
    grace_end: 11,
    late_fee: 5,
    can_split: true,
    series: 1,
  }

  expect budget.bills == [
    Bill { name: "A", amount: 1, due: 3652, grace_end: 3652 },
    repeat,
    Bill { ..repeat, due: 23, grace_end: 25 },
    Bill { name: "B", amount: 7, due: 59, grace_end: 59, series: 3 },
  ]
}

test "both of an invoice's dates move, and its late date decides whether it's left out" {
  acme = "invoice A: 5 early 1969-12-31 late 1970-01-15 every month"
  expect parse("{start}{acme}\nuntil 1970-04-14").invoices.map(each => (each.early, each.late))
    == [(-1, 14), (30, 45), (58, 73)]
  expect parse("{start}{acme} paid through 1970-02-14").invoices.map(each => each.late) == [45]
}

test "a grace period keeps its length in a short month" {
  bills = parse("{start}bill A: 5 due 1970-01-28 grace 5 every month").bills
  expect bills.map(bill => (bill.due, bill.grace_end)) == [(27, 32), (58, 63)]
}

test "`until` is 60 days ahead unless it's given, and only matters if a line repeats" {
  left_out = each("bill A: 5 due", "invoice A: 5 late") + " 1971-01-01 every week"
  expect parse("{start}{left_out}") == Budget { ..parse(start), repeats_until: 60 }
  expect parse("until 1970-01-01\n{start}{left_out}").repeats_until == 0
  expect parse("today 9999-12-30\ncash 0\nbill A: 5 due 9999-12-31 every week").repeats_until
    == max_day

  once = "{start}bill A: 5 due 1971-01-01\ninvoice A: 5 late 1971-01-01"
  expect parse("{once}\nuntil 1970-01-02") == parse(once)
}

fn mistake_in_repeats(words: Str) -> Text {
  on_bill = mistake_in_third_line("bill A: 5 due 1970-01-02 {words}")
  expect mistake_in_third_line("invoice A: 5 late 1970-01-02 {words}") == on_bill
  on_bill
}

test mistake_in_repeats {
  "every 1 month"              => "no mistake"
  "times 2"                    => "3: 'times' needs 'every'"
  "paid through 1970-01-01"    => "3: 'paid through' needs 'every'"
  "every week times 0"         => "3: expected a count of 1 or more, but found '0'"
  "every week times -1"        => "3: expected a count of 1 or more, but found '-1'"
  "every 0 weeks"              => "3: expected week, month or a count of 1 or more, but found '0'"
  "every months"               => "3: expected week, month or a count of 1 or more, but found 'months'"
  "every"                      => "3: expected week, month or a count of 1 or more, but the line ends"
  "every 2 days"               => "3: expected weeks or months, but found 'days'"
  "every week every month"     => "3: 'every' is given twice"
  "every week paid 1970-01-01" => "3: expected 'through', but found '1970-01-01'"
}

test "other mistakes with repeats" {
  expect mistake_in_third_line("bill A: 5 due 1971-01-01 optional every week")
    == "3: an optional purchase can't repeat"
  expect mistake_in("{start}until 1970-01-05\nuntil 1970-01-05") == "4: 'until' is given twice"
  expect mistake_in("{start}until 1969-12-31") == "'until' is before 'today'"
  expect mistake_in("{start}invoice Acme: 5 late 1969-11-20 every month paid through 1969-11-20")
    == "the late date of Acme has passed: give a new one, or remove the invoice"
  expect mistake_in("{start}bill A: 5 due 9999-12-24 grace 1 every week\nuntil 9999-12-31")
    == "3: the grace period ends after the year 9999"
  expect mistake_in("{start}bill A: 600,000,000,000,000 due 1970-01-02 every month")
    .starts_with("the amounts and possible fees add up to more")
}

test "the limits count the repeats of all lines, but not those left out or single lines" {
  (head, limit, message) = each(
    ("bill A: 5 due", 1000, "there are more than 1,000 repeats of bills"),
    ("invoice A: 5 late", 100, "there are more than 100 repeats of invoices"),
  )
  full = """
    {start}until 9999-12-31
    {head} 1970-01-01
    {head} 1970-01-01 every week times {limit - 1}
    {head} 0000-01-01 every month paid through 9999-11-01
    """
  expect mistake_in(full) == "no mistake"
  expect mistake_in("{full}\n{head} 1970-01-01 every week {each("times 1", "")}")
    .starts_with(message)
}

test "`weekdays` is one word, and is given once" {
  expect not parse(start).weekdays
  expect parse("weekdays  # no transfers\n{start}") == Budget { ..parse(start), weekdays: true }
  expect mistake_in("{start}weekdays\nweekdays") == "4: 'weekdays' is given twice"
  expect mistake_in("{start}weekdays only") == "3: expected the end of the line, but found 'only'"
}

fn date(day: Day) -> Text { "{time.Date.from_day_number(day)}" }

// Days 2 and 3 are a Saturday and a Sunday, whose bills `weekdays` pays on day 1.
fn first_day_to_pay(bill: Bill) -> Int {
  days = (bill.due - 1).floor_mod(7)
  if days <= 2 { bill.due - days } else { bill.due }
}

test "with `weekdays`, a bill is refused just if a planned repeat could be paid already" (
  seed: u64,
) {
  var rng = random.new(seed)
  for _ in 0..50 {
    (first, paid) = (rng.between(-30, 10), rng.between(-10, 20))
    terms = "{date(first)} every {["week", "2 weeks", "month"][rng.below(3)]} "
      + "times {rng.between(1, 8)} paid through {date(paid)}"
    text = "{start}bill A: 5 due {terms}\nuntil {date(rng.between(0, 30))}\n"
    plain = parse(text)
    if plain.bills.first_where(bill => first_day_to_pay(bill) <= paid) is some(repeat) {
      expect mistake_in("{text}weekdays").starts_with("3: the repeat due {date(repeat.due)} ")
    } else {
      expect parse("{text}weekdays") == Budget { ..plain, weekdays: true }
    }
  }
}

test "`weekdays` doesn't change what an invoice's `paid through` may be" {
  acme = "invoice A: 5 late 1970-01-04 every week paid through 1970-01-02"
  expect parse("{start}weekdays\n{acme}").invoices[0].late == 3
}
