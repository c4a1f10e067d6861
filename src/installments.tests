import ./planner
import ./samples { budget_of, payments_of }

fn planned(lines: [Str]) -> Text { payments_of(planner.schedule(budget_of(lines)).plan) }

const acme = "invoice Acme: 1000 late @20"
const rent = "bill Rent: 400 due @25 essential"

test "an installment takes what the essential bills wouldn't need, to the cent" {
  tax = "bill Tax: 900 due @5 split"
  expect planned(["cash 400", acme, tax, rent]) == "Tax 900.00 @20, Rent 400.00 @25"
  expect planned(["cash 400.01", acme, tax, rent]) == "Tax 0.01 @5, Tax 899.99 @20, Rent 400.00 @25"
}

test "an essential bill's installment, or a payment that settles a bill, needn't be safe" {
  expect planned(["cash 400", acme, "bill Tax: 900 due @5 split essential", rent])
    == "Tax 400.00 @5, Tax 500.00 @20, Rent 400.00 @25"
  expect planned(["cash 400", acme, "bill Tax: 400 due @5 split", rent])
    == "Tax 400.00 @5, Rent 400.00 @25"
}

// Beta's money is all for the power, so the tax had no installment on that day.
test "what's held back is paid once the client that it waited for has paid" {
  expect planned([
    "cash 400",
    "invoice Beta: 300 late @10",
    acme,
    "bill Tax: 900 due @5 split",
    "bill Power: 300 due @12 essential",
  ]) == "Tax 100.00 @5, Tax 300.00 @10, Power 300.00 @12, Tax 500.00 @20"
}

test "a bill that's never paid off still gets all that's left, on the last payday" {
  expect planned(["cash 400", acme, "bill Tax: 5000 due @5 split", rent])
    == "Tax 1000.00 @20, Rent 400.00 @25"
}

test "an installment waits while an essential bill is going to be late, or is never paid" {
  (amount, expected) = each((1000, "Tax 400.00 @20, Rent 1000.00 @20"), (9000, "Tax 1400.00 @20"))
  expect planned([
    "cash 400",
    acme,
    "bill Tax: 5000 due @5 split",
    "bill Rent: {amount} due @10 essential",
  ]) == expected
}

test "the bill that's due first has what's safe, and no other bill gets what it holds back" {
  expect planned([
    "cash 500",
    acme,
    "bill Loan: 50 due @6 grace 20 split",
    "bill Tax: 900 due @5 split",
    rent,
  ]) == "Tax 100.00 @5, Loan 50.00 @20, Tax 800.00 @20, Rent 400.00 @25"
}

// The tax is settled on day 10 either way, and then the rent needs Acme.
test "an installment waits for a client even if that wouldn't save the essential bills" {
  expect planned([
    "cash 500",
    "invoice Beta: 400 late @10",
    acme,
    "bill Tax: 900 due @5 split",
    rent,
  ]) == "Tax 900.00 @10, Rent 400.00 @25"
}

// On Saturday, the installment comes after Beta's money. On Friday, it's made before it.
test "an installment is judged before it's moved to a Friday" {
  expect planned([
    "weekdays",
    "cash 400",
    "invoice Beta: 300 late @9",
    acme,
    "bill Tax: 900 due @9 split",
    rent,
  ]) == "Tax 300.00 @8, Tax 600.00 @20, Rent 400.00 @25"
}
