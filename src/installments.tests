import ./advice { advise }
import ./model { keeps_the_floor, model_is_in_turn, model_is_safe, model_settled_on }
import ./samples { all_plans, installment_budget, planned, seeds, with_repeats }

const acme = "invoice Acme: 1000 late @20"
const rent = "bill Rent: 400 due @25 essential"

test "an installment takes what the essential bills wouldn't need, to the cent" {
  tax = "bill Tax: 900 due @5 split"
  expect planned(["cash 400", acme, tax, rent]) == "Tax 900.00 @20, Rent 400.00 @25"
  expect planned(["cash 400.01", acme, tax, rent]) == "Tax 0.01 @5, Tax 899.99 @20, Rent 400.00 @25"
}

test "an essential bill's installment, or a payment that settles a bill, needn't be safe" {
  expect planned(["cash 400", acme, "bill Tax: 900 due @5 split essential", rent])
    == "Tax 400.00 @5, Tax 500.00 @20, Rent 400.00 @25"
  expect planned(["cash 400", acme, "bill Tax: 400 due @5 split", rent])
    == "Tax 400.00 @5, Rent 400.00 @25"
}

// Beta's money is all for the power, so the tax had no installment on that day.
test "what's held back is paid once the client that it waited for has paid" {
  expect planned([
    "cash 400",
    "invoice Beta: 300 late @10",
    acme,
    "bill Tax: 900 due @5 split",
    "bill Power: 300 due @12 essential",
  ]) == "Tax 100.00 @5, Tax 300.00 @10, Power 300.00 @12, Tax 500.00 @20"
}

test "a bill that's never paid off still gets all that's left, on the last payday" {
  expect planned(["cash 400", acme, "bill Tax: 5000 due @5 split", rent])
    == "Tax 1000.00 @20, Rent 400.00 @25"
}

test "an installment waits while an essential bill is going to be late, or is never paid" {
  (amount, expected) = each((1000, "Tax 400.00 @20, Rent 1000.00 @20"), (9000, "Tax 1400.00 @20"))
  expect planned([
    "cash 400",
    acme,
    "bill Tax: 5000 due @5 split",
    "bill Rent: {amount} due @10 essential",
  ]) == expected
}

test "the bill that's due first has what's safe, and no other bill gets what it holds back" {
  expect planned([
    "cash 500",
    acme,
    "bill Loan: 50 due @6 grace 20 split",
    "bill Tax: 900 due @5 split",
    rent,
  ]) == "Tax 100.00 @5, Loan 50.00 @20, Tax 800.00 @20, Rent 400.00 @25"
}

// The tax is settled on day 10 either way, and then the rent needs Acme.
test "an installment waits for a client even if that wouldn't save the essential bills" {
  expect planned([
    "cash 500",
    "invoice Beta: 400 late @10",
    acme,
    "bill Tax: 900 due @5 split",
    rent,
  ]) == "Tax 900.00 @10, Rent 400.00 @25"
}

// On Saturday, the installment comes after Beta's money. On Friday, it's made before it.
test "an installment is judged before it's moved to a Friday" {
  expect planned([
    "weekdays",
    "cash 400",
    "invoice Beta: 300 late @9",
    acme,
    "bill Tax: 900 due @9 split",
    rent,
  ]) == "Tax 300.00 @8, Tax 600.00 @20, Rent 400.00 @25"
}

fn expect_safe_installments(plan: Plan, start: Int) {
  (budget, payments) = (plan.budget, plan.funds.payments)
  for payment in payments {
    settles = model_settled_on(budget, payments, payment.bill) == Int(payment.day)
    if budget.bills[payment.bill].importance is :normal and payment.day >= start and not settles {
      expect model_is_safe(budget, payments, payment.day)
    }
  }
}

// The normal bill that has the first claim on installments couldn't have had a cent any sooner.
fn expect_no_needless_wait(plan: Plan, start: Int) {
  budget = plan.budget
  payments = plan.funds.payments.filter(payment => {
    payment.day < start or budget.bills[payment.bill].importance is not :optional
  })

  first = List
      .filled_by(budget.bills.size, at => at)
      .filter(at => budget.bills[at].importance is :normal and budget.bills[at].can_split)
      .min_by(at => budget.bills[at].due)
    else return
  due = budget.bills[first].due
  if budget.bills.count(bill => bill.can_split and bill.due == due) > 1 { return }
  for at, payment in payments {
    if payment.bill != first or payment.amount == 0.01 { continue }
    for day in max(due, start)..payment.day {
      var sooner = payments + [Payment { bill: first, day, amount: 0.01 }]
      sooner[at].amount -= 0.01
      expect not (keeps_the_floor(budget, sooner)
        and model_is_in_turn(budget, payments, first, day)
        and model_is_safe(budget, sooner, day))
    }
  }
}

test "in every plan, a normal bill's installments take what's safe from the clients, and no more" (
  first_seed: u64,
) {
  has_repeats = each(false, true)
  for seed in seeds(first_seed, 20) {
    budget = installment_budget(seed)
    advice = advise(if has_repeats { with_repeats(seed, budget) } else { budget })
    for (schedule, start) in all_plans(advice) {
      expect_safe_installments(schedule.plan, start)
      expect_no_needless_wait(schedule.plan, start)
    }
  }
}
