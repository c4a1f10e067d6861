// Lists a budget's invoices and bills, with each line's repeats in its place.
import time
import ./budget { Bill, Day, Invoice }
import ./mistake { BadLine, Mistake }
import ./repeats { Recurrence }
import ./weekends { friday_before }

// An invoice or a bill as it's written.
pub data Line<T> { number: Int, item: T, recurrence: Recurrence? }

table Kind | max_repeats: Int {
  invoices | 100
  bills    | 1000
}

// A line's repeats that aren't left out. The first will have the position `series` in the list.
type Kept { recurrence: Recurrence, numbers: List<Int>, series: Size }

pub fn list_invoices(lines: [Line<Invoice>], until: Day) -> List<Invoice> {
  list(:invoices, lines, until, invoice => invoice.late, repeat_invoice)
}

pub fn list_bills(lines: [Line<Bill>], until: Day, weekdays: Bool) -> List<Bill> {
  list(
    :bills,
    lines,
    until,
    bill => bill.due,
    (bill, kept) => {
      if weekdays { refuse_if_maybe_paid(bill, kept) }
      repeat_bill(bill, kept)
    },
  )
}

// `date_of` gives the date that `until` and `paid through` go by.
fn list<T: Copy + Owned>(
  kind: Kind,
  lines: [Line<T>],
  until: Day,
  date_of: fn(T) -> Day,
  repeat: fn(T, Kept) -> List<T> fails BadLine,
) -> List<T> {
  var items = List<T>(), repeat_count = 0
  for line in lines {
    recurrence = line.recurrence else {
      items.push(line.item)
      continue
    }

    (start, end) = recurrence.kept(date_of(line.item), until)
    repeat_count += end - start
    if repeat_count > kind.max_repeats { fail too_many(kind) }

    numbers = List.filled_by(end - start, offset => start + offset)
    repeats = repeat(line.item, Kept { recurrence, numbers, series: items.size }) catch e {
      fail e.on_line(line.number)
    }

    items.append(repeats)
  }

  items
}

fn too_many(kind: Kind) -> Mistake {
  message = "there are more than {kind.max_repeats.with_commas()} repeats of {kind.name}: "
    + "give an earlier 'until', or a later 'paid through'"
  Mistake { line: none, message }
}

fn repeat_invoice(written: Invoice, kept: Kept) -> List<Invoice> {
  kept.numbers.map(number => Invoice {
    ..written,
    early: kept.recurrence.moved(written.early, number),
    late: kept.recurrence.moved(written.late, number),
  })
}

fn repeat_bill(written: Bill, kept: Kept) -> List<Bill> {
  kept.numbers.map(number => {
    due = kept.recurrence.moved(written.due, number)
    grace_end = end_of_grace(due, written.grace_end - written.due)
    Bill { ..written, due, grace_end, series: kept.series }
  })
}

pub fn end_of_grace(due: Day, grace_days: Int) -> Day {
  time.Date.from_day_number(due).plus_days(grace_days)?.day_number()
    else fail BadLine { message: "the grace period ends after the year 9999" }
}

// With `weekdays`, `paid through` could be the day on which she paid a weekend repeat, and not a
// due date. Repeats are at least a week apart, so only the first that's kept can be in doubt.
fn refuse_if_maybe_paid(written: Bill, kept: Kept) {
  paid_through = kept.recurrence.paid_through else return
  first = kept.numbers.first() else return
  due = kept.recurrence.moved(written.due, first)
  if friday_before(due) is some(friday) and paid_through >= friday {
    message = "the repeat due {time.Date.from_day_number(due)} may have been paid before the "
      + "weekend, but 'paid through' takes the due date of the last repeat paid"
    fail BadLine { message }
  }
}
