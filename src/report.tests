import random
import ./budget { Budget }
import ./model { keeps_the_floor }
import ./samples { budget_of, installment_budget, seeds, shopping_budget, small_budget }

fn report_on(lines: [Str]) -> Text { write(advice.advise(budget_of(lines))) }

test "the summary owns up to low cash and to what can't be paid" {
  text = report_on([
    "cash 10",
    "floor 50",
    "invoice A: 100 late @3",
    "bill Tax: 90 due @5 daily 2 split",
  ])
  expect text.contains("You're below it, so nothing is paid until you're above it again.\n")
  expect text.contains("32.00 is left unpaid, counting fees to the day after 1970-01-06.\n")
  expect text.contains("Tue 1970-01-06  Tax                   60.00   50.00  installment\n")
  expect text.contains(
    "Tax   normal      1970-01-06   90.00  2.00  60.00   32.00  32.00 left unpaid\n"
  )
}

test "the summary says where essential bills' fees stop, but only if that lowers one" {
  (terms, count) = each(
    ("999 daily 1 essential", 1),
    ("999 fee 5 essential", 0),
    ("999 daily 1", 0),
    ("9 daily 1 essential", 0),
    ("999 daily 1 essential grace 8", 0),
  )
  text =
    report_on(["cash 0", "invoice A: 50 late @3", "bill Gym: 1 due @9", "bill Tax: {terms} due @1"])
  expect text.count("Essential bills count fees") == count
  expect text.count("1970-01-10.\nEssential bills count fees only to the day after 1970-01-04, or")
    == count
}

test "a search that was cut short is mentioned, for each plan" {
  budget = budget_of(["cash 0", "invoice A: 9 early @1 late @5", "bill B: 9 due @2"])
  var result = advice.advise(budget)
  expect write(result).count("a cheaper plan may exist") == 0
  expect not write(result).contains("best guess")
  result.schedule.is_cheapest = false
  result.fallbacks[0].schedule.is_cheapest = false
  result.early.plans[0].schedule.is_cheapest = false
  expect write(result).count("a cheaper plan may exist") == 3
  expect write(result).contains("This is a best guess")
}

test "skipping the normal bills is mentioned, for each plan" {
  var result =
    advice.advise(budget_of(["cash 0", "invoice A: 9 early @1 late @5", "bill B: 9 due @2"]))
  expect write(result).count("No normal bill is paid") == 0
  result.schedule.skips_normal_bills = true
  result.fallbacks[0].schedule.skips_normal_bills = true
  result.early.plans[0].schedule.skips_normal_bills = true
  expect write(result).count("No normal bill is paid") == 3
}

test "an early plan that may have been missed is mentioned, even if every other search finished" {
  var result = advice.advise(budget_of(["cash 0", "invoice A: 9 late @5", "invoice B: 9 late @5"]))
  result.early.undecided = result.schedule.plan.budget.invoices
  expect write(result).ends_with("""
    IF A CLIENT PAYS EARLY
      No better plan was found for A, B.
      There were too many choices to try them all, so a cheaper plan may exist.

    INVOICE MOST WORTH CHASING
      This is a best guess, since a search was cut short.
      None. No one invoice changes what you can pay.

    """)
}

test "a skipped purchase has its reason" {
  text = report_on([
    "cash 50",
    "invoice A: 100 late @9",
    "bill Rent: 100 due @2",
    "bill Ticket: 1 due 1969-12-31 optional",
    "bill Lamp: 1 due @8 optional",
    "bill Desk: 51 due @9 optional",
  ])
  statuses = text.lines().filter_map(line => line.cut_text("skipped: ").1)
  expect statuses.join("; ") == "its date has passed; late bills first; not enough money"
}

// The lamp takes money that the chair could have had, but only after the chair has been tried.
test "a purchase's reason is the one that stopped it when it was tried" {
  text = report_on([
    "cash 500",
    "invoice A: 400 late @9",
    "bill Rent: 400 due @10 essential",
    "bill Chair: 450 due @2 optional",
    "bill Lamp: 100 due @2 optional",
    "bill Desk: 450 due @2 optional",
  ])
  statuses = text.lines().filter_map(line => line.cut_text("skipped: ").1)
  expect statuses.join("; ") == "essential bills depend on a client; not enough money"
}

test "a payment that either of two clients could fund depends on neither" {
  text =
    report_on(["cash 0", "invoice A: 90 late @3", "invoice B: 90 late @4", "bill Tax: 90 due @5"])
  expect text.contains("None needs any one client to pay.")
  expect text.contains("The calendar stands, whichever one it is.")
}

test "a payment that needs two clients names both" {
  text =
    report_on(["cash 0", "invoice A: 50 late @3", "invoice B: 40 late @4", "bill Tax: 90 due @5"])
  expect text.contains("Tue 1970-01-06  Tax    90.00  A, B\n")
}

test "an invoice that's chased for its risk says what's at stake" {
  expect report_on(["cash 0", "invoice A: 50 late @3", "bill Tax: 40 due @5"]).ends_with(
    "A, 50.00. If it isn't paid by Sun 1970-01-04, 40.00 of your payments may have to wait.\n"
  )
}

test "an invoice that's chased for a better purchase says which one it replaces" {
  expect report_on([
    "cash 500",
    "invoice A: 1,500 early @4 late @29",
    "bill Laptop: 1,900 due @5 optional",
    "bill Chair: 450 due @19 optional",
  ]).ends_with("If it's paid by Tue 1970-01-06:\n    You buy Laptop instead of Chair.\n")
}

test "the near amount is given only if it changes, and some essential bill isn't near" {
  (other, count) = each(("essential", 1), ("normal", 0))
  lines: List<Str> = [
    "cash 0",
    "invoice A: 95 early @1 late @9",
    "bill Rent: 90 due @2 fee 9 essential",
  ]
  expect report_on(lines + ["bill Tax: 999 due 1970-02-01 {other}"]).count("within 30 days")
    == count
  expect not report_on(lines + ["invoice B: 4 late @9", "bill Tax: 999 due 1970-02-01 {other}"])
    .contains("within 30 days")
}

test "any budget gets a whole report, which gives a reason for chasing" (seed: u64) {
  budget = if each(true, false) { small_budget(seed) } else { shopping_budget(seed) }
  text = write(advice.advise(budget))
  expect not text.contains(":\n\n")
  expect text.contains("INVOICE MOST WORTH CHASING") and text.ends_with(".\n")
}

test "a budget with no bills or invoices says so" {
  text = report_on(["cash 5"])
  expect text.contains("BILLS\n  There are none.\n")
  expect text.ends_with("None. No one invoice changes what you can pay.\n")
}

test "the largest amounts that a budget may have are planned without overflow" {
  text = report_on([
    "cash {each("-", "")}100,000,000,000,000",
    "invoice A: 200,000,000,000,000 early @1 late @9",
    "invoice B: 100,000,000,000,000 early @1 late @5",
    "bill Rent: 250,000,000,000,000 due @2 fee 50,000,000,000,000 essential {each("split", "")}",
    "bill Tax: 200,000,000,000,000 due @0 daily 10,000,000,000,000 {each("essential", "split")}",
  ])
  expect text.contains("INVOICE MOST WORTH CHASING")
}

// Acme's 500 is in by day 4, but it's only the 3,000 that can pay the rent.
test "an early plan says which of a client's invoices it waits for" {
  text = report_on([
    "cash 0",
    "invoice {each("Acme", "ACME", "Acme (logo)")}: 500 late @4",
    "invoice Acme: 3,000 early @7 late @30",
    "bill Rent: 1,450 due @11 fee 75 essential",
  ])
  expect text.contains("If Acme (3,000.00 due 1970-01-31) has paid by Mon 1970-01-12:\n")
}

// Whether a reader could take these words for this invoice.
fn could_mean(words: Str, invoice: Invoice) -> Bool {
  in_full = "{invoice.name} ({show(invoice.amount)} due {date(invoice.late)})"
  [invoice.name[..], invoice.client(), in_full].any(name => name.equals_no_case_ascii(words))
}

// The words by which the report refers to invoices, outside its calendar.
fn mentions_in(text: Str) -> List<Text> {
  var mentions = List<Text>(), heading = ""
  for line in text.lines() {
    if not line.starts_with(" ") {
      heading = line
    } else if line.strip_prefix("  If ") is some(rest) {
      mentions.push(rest.cut_text(" has").0)
    } else if line.strip_prefix("  No better plan was found for ") is some(names) {
      for name in names.trim_suffix(".").split_text(", ") { mentions.push(name) }
    } else if heading.starts_with("PAYMENTS") and line.contains("1970") {
      for name in line.split_text("  ").list().last_items(1)[0].split_text(", ") {
        mentions.push(name)
      }
    } else if heading.starts_with("INVOICE") and line.contains(". If it") {
      mentions.push(line.trim().cut_text(", ").0)
    }
  }

  mentions
}

test "however invoices are named, none can be taken for one with another amount or date" (
  seed: u64,
) {
  var rng = random.new(seed), budget = small_budget(seed)
  for edit invoice in budget.invoices {
    invoice.name = ["Acme", "ACME", "Acme (logo)", "acme (Logo)", "Birch"][rng.below(5)]
  }

  var result = advice.advise(budget)
  result.early.undecided = budget.invoices
  mentions = mentions_in(write(result))
  expect mentions.size >= budget.invoices.size + result.fallbacks.size + result.early.plans.size
  for words in mentions {
    meant = budget.invoices.filter(invoice => could_mean(words, invoice))
    expect Set.of(meant.map(invoice => (invoice.amount, invoice.late))).size == 1
  }
}

const assumption = "assumes that the other invoices are paid on their latest dates"

// The calendar can do without Birch, but Acme's fallback pays the rent with Birch's money.
test "a report's only fallback says that it counts on the other invoices" {
  text = report_on([
    "cash 0",
    "invoice Birch: 600 late @2",
    "invoice Acme: 1,000 late @4",
    "bill Rent: 600 due @11 essential",
    "bill Card: 400 due @12",
  ])
  expect text.count("  If ") == 1 and text.contains(assumption)
}

test "if a fallback or an early plan needs another invoice, the report says so" (first_seed: u64) {
  for seed in seeds(first_seed, 10) {
    result = advice.advise(small_budget(seed))
    revisions = result.fallbacks.map(fallback => (fallback.invoice.name, fallback.schedule.plan))
      + result.early.plans.map(early => (early.invoice.name, early.schedule.plan))
    for (name, plan) in revisions {
      own = plan.budget.invoices.filter(invoice => invoice.name == name)
      if not keeps_the_floor(Budget { ..plan.budget, invoices: own }, plan.funds.payments) {
        expect write(result).contains(assumption)
      }
    }
  }
}

const bank_warning = "Some bill payments fall on a weekend, when your bank won't send them."

// These two read the printed text as she would. Each returns whether it has a bill to pay on
// 1970-01-03 or 1970-01-04, which is a small budget's only weekend.
fn calendar_pays_at_weekend(calendar: Str, weekdays: Bool) -> Bool {
  var is_found = false
  for row in calendar.lines() {
    is_bill = not ["Cash in hand", "at the latest", "optional"].any(words => row.contains(words))
    is_at_weekend = is_bill and (row.starts_with("  Sat") or row.starts_with("  Sun"))
    has_note = row.ends_with("  at the weekend") or row.ends_with(", at the weekend")
    expect has_note == (weekdays and is_at_weekend)
    if is_at_weekend { is_found = true }
  }

  is_found
}

fn table_pays_at_weekend(header: Str, rows: [Str]) -> Bool {
  end = header.cut_text(" Pay ").0.size + " Pay".size
  rows.any(row => {
    not row.ends_with("bought") and row.slice(end - 10, end) is some("1970-01-03" | "1970-01-04")
  })
}

test "with `weekdays`, just the plans that pay a bill at a weekend end with a warning" (
  first_seed: u64,
) {
  (weekdays, is_cheapest) = (each(false, true), each(false, true))
  for seed in seeds(first_seed, 10) {
    var result = advice.advise(Budget { ..installment_budget(seed), weekdays })
    result.schedule.is_cheapest = is_cheapest
    for edit fallback in result.fallbacks { fallback.schedule.is_cheapest = is_cheapest }
    for edit early in result.early.plans { early.schedule.is_cheapest = is_cheapest }

    text = write(result)
    paragraphs = text.split_text("\n\n").list()
    expect paragraphs[0].ends_with("\n{bank_warning}")
      == (calendar_pays_at_weekend(paragraphs[1], weekdays) and weekdays)
    for paragraph in paragraphs {
      lines = paragraph.lines()
      at = lines.find_where(line => line.contains("Instead of")) else continue
      expect paragraph.ends_with("\n    {bank_warning}")
        == (weekdays and table_pays_at_weekend(lines[at], lines[at + 1..]))
    }
  }
}
