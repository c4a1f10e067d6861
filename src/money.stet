// Exact amounts of money, and how people write them.

pub type Money = Decimal(2)

// Reads an amount such as 1400, 1,400.50 or -20. A comma has to come before three digits, so that
// "12,50" is refused and isn't taken for 1,250.
pub fn parse(text: Str) -> Money? {
  (whole, cents) = text.trim_prefix("-").cut('.')
  if cents is some(digits) and not (is_digits(digits) and digits.size <= 2) { return none }

  groups = whole.split(',').list()
  if not groups.all(group => is_digits(group)) { return none }
  if groups.size > 1 and (groups[0].size > 3 or groups[1..].any(group => group.size != 3)) {
    return none
  }

  Money.read(text.replace(",", ""))
}

fn is_digits(text: Str) -> Bool {
  not text.is_empty() and text.bytes.all(byte => byte.is_digit())
}

pub fn show(amount: Money) -> Text { amount.text().with_commas() }

test "an amount is read exactly" {
  expect parse("1400") == Money(1400)
  expect parse("1,234,567.8") == Money.units(123_456_780)
  expect parse("-0.05") == Money.units(-5)
}

test "an amount that could be misread is refused" {
  expect parse(each("", "-", "12,50", "1234,567", ",100", "1.005", "1.", ".5", "1e3", "--1"))
    is none
  expect parse("99999999999999999999") is none
}

test "what is shown reads back the same" (amount: Money) { expect parse(show(amount)) == amount }
