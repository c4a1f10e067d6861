// A set of payments for a budget. Every Plan keeps the rules below, whatever code chose its
// payments.
import ./budget { Bill, Budget, Day, Horizon, Importance, Invoice }
import ./cost { Cents, Cost, Scope }
import ./funds { Arrival, Funds, Payment, spent_by }
import ./money { Money }
import ./unreachable { ruled_out }

part proofs/plan

// Where one bill stands after all of a plan's payments.
pub data Account { paid: Money, fees: Money, unpaid: Money, last_paid_on: Day? }

pub type Plan {
  pub readonly budget: Budget,
  pub readonly horizon: Horizon,
  pub readonly revised_on: Int? = none,  // Payments before this day came from an earlier plan.
  pub readonly funds: Funds,
  pub readonly accounts: List<Account>,  // One for each bill.
}
  claim @budget.fits_before(@horizon)

  // A plan counts on each invoice only from its latest date.
  claim @funds.today == @budget.today
  claim @funds.headroom == @budget.cash - @budget.floor
  claim @funds.arrivals == @budget.invoices.map(latest_arrival)

  claim @accounts.size == @budget.bills.size
  claim every payment in @funds.payments { payment.bill < @accounts.size }

  // A bill's installments and its unpaid remainder add up to its amount and its fees.
  claim every i, account in @accounts {
    account.paid.units == paid_toward(@funds.payments, i)
      and account.paid + account.unpaid == @budget.bills[i].amount + account.fees
      and account.unpaid >= 0
  }

  // Fees run until the last installment, or until the horizon stops them if something is left
  // unpaid.
  claim every payment in @funds.payments {
    @accounts[payment.bill].last_paid_on is some(last) and payment.day <= last
  }
  claim every i, account in @accounts {
    if account.last_paid_on is some(last) {
      @funds.payments.any(payment => payment.bill == i and payment.day == last)
    }
  }
  claim every i, account in @accounts {
    if account.unpaid > 0 {
      account.fees.units == @budget.bills[i].fee_cents_on(@horizon.fees_stop_on(@budget.bills[i]))
    } else {
      account.last_paid_on is some(last)
        and account.fees.units == @budget.bills[i].fee_cents_on(last)
    }
  }

  // Each payment was in order when it was made, and a bill stays open until one settles it.
  claim every at, payment in @funds.payments {
    may_follow(@funds.payments[..at], payment, @budget.bills[payment.bill], @horizon)
  }
  claim every i, account in @accounts {
    if account.unpaid > 0 and account.last_paid_on is some(last) {
      account.paid.units < @budget.bills[i].total_on(last)
    }
  }

  // A bill that can't be split is paid all at once, or not at all.
  claim every i, bill in @budget.bills {
    if not bill.can_split {
      @funds.payments.count(payment => payment.bill == i)
        == if @accounts[i].unpaid == 0 { 1 } else { 0 }
    }
  }

  // If anything optional is bought, each other bill is either on time or was settled by that day.
  // So no late bill ever waits for money that a purchase took. A revision can't undo a purchase
  // that was made before it.
  claim every payment in @funds.payments {
    if @budget.bills[payment.bill].importance is :optional and not is_past(payment, @revised_on) {
      no_bill_waits(@budget.bills, @accounts, payment.day)
    }
  }

  // Nothing is paid on a repeat until every earlier repeat of its line is settled.
  claim every payment in @funds.payments {
    is_in_turn(@budget.bills, @accounts, @budget.bills[payment.bill], payment.day)
  }

  // Payments are listed in that order too, so a revision can repeat them one by one.
  claim every j, later in @funds.payments {
    every i in 0..j {
      not @budget.bills[later.bill].comes_before(@budget.bills[@funds.payments[i].bill])
    }
  }

spec fn is_in_turn(bills: [Bill], accounts: [Account], bill: Bill, day: Int) -> Bool {
  accounts.size == bills.size and every i, earlier in bills {
    if earlier.comes_before(bill) {
      accounts[i].unpaid == 0 and accounts[i].last_paid_on is some(last) and last <= day
    }
  }
}

fn is_past(payment: Payment, revised_on: Int?) -> Bool {
  claim result == (revised_on is some(day) and payment.day < day)

  revised_on is some(day) and payment.day < day
}

spec fn no_bill_waits(bills: [Bill], accounts: [Account], day: Int) -> Bool {
  accounts.size == bills.size and every i, bill in bills {
    if bill.importance is not :optional {
      accounts[i].unpaid == 0
        and accounts[i].last_paid_on is some(last)
        and (last <= bill.grace_end or last <= day)
    }
  }
}

// Whether the bill is still open after the `earlier` payments, and `payment` either settles it or
// is an installment that its terms allow.
spec fn may_follow(earlier: [Payment], payment: Payment, bill: Bill, horizon: Horizon) -> Bool {
  paid = paid_toward(earlier, payment.bill)
  owed = bill.total_on(payment.day) - paid
  earlier.all(other => other.bill != payment.bill or other.day <= payment.day)
    and (paid == 0
      or earlier.any(other => other.bill == payment.bill and paid < bill.total_on(other.day)))
    and (payment.amount.units == owed
      or (payment.amount.units < owed
        and bill.can_split
        and payment.day < horizon.fees_stop_on(bill)))
}

pub spec fn paid_toward(payments: [Payment], bill: Int) -> Int {
  payments.sum(payment => if payment.bill == bill { payment.amount.units } else { 0 })
}

pub fn latest_arrival(invoice: Invoice) -> Arrival {
  claim result.day == invoice.late and result.amount == invoice.amount

  Arrival { day: invoice.late, amount: invoice.amount }
}

// A plan in which nothing is paid yet.
pub fn Plan.new(budget: Budget, horizon: Horizon) -> Plan {
  proved require budget.fits_before(horizon)
  claim result.budget == budget and result.funds.payments.is_empty()
  claim result.horizon == horizon and result.revised_on is none

  funds = Funds(budget.today, budget.cash - budget.floor, budget.invoices.map(latest_arrival))
  accounts = budget.bills.map(bill => untouched_account(bill, horizon))
  Plan { budget, horizon, funds, accounts }
}

pub fn Plan.without_payments(self) -> Plan {
  claim result.budget == @budget and result.horizon == @horizon and result.revised_on == @revised_on
  claim result.funds.payments.is_empty()

  var empty = Plan(@budget, @horizon)
  empty.revised_on = @revised_on
  empty
}

// Whether this plan takes over from `calendar` on `day`, and counts on `invoices` instead. It keeps
// the cash, the floor, the bills and all that was paid before that day.
pub spec fn Plan.revises(self, calendar: Plan, day: Int, invoices: [Invoice]) -> Bool {
  @budget.today == calendar.budget.today
    and @budget.cash == calendar.budget.cash
    and @budget.floor == calendar.budget.floor
    and @budget.bills == calendar.budget.bills
    and @budget.repeats_until == calendar.budget.repeats_until
    and @budget.weekdays == calendar.budget.weekdays
    and @budget.invoices == invoices
    and @horizon == calendar.horizon
    and @revised_on is some(start)
    and start == day
    and @payments_before(day) == calendar.payments_before(day)
}

// Whether this plan's payments would keep the floor with only these invoices.
pub spec fn Plan.is_funded_by(self, invoices: [Invoice]) -> Bool {
  opaque
  every day: Int {
    spent_by(@funds.payments, day)
      <= max(0, @funds.headroom.units + funds.received_by(invoices.map(latest_arrival), day))
  }
}

pub fn Plan.keeps_floor_with(self, invoices: [Invoice]) -> Bool {
  claim result == @is_funded_by(invoices)

  var money = Funds(@budget.today, @funds.headroom, invoices.map(latest_arrival))
  for at, payment in @funds.payments {
    invariant money.payments == @funds.payments[..at]

    prove if @is_funded_by(invoices) { money.has_room_for(payment.amount.units, payment.day) } by {
      prove every day: Day {
        if day >= payment.day {
          spent_by(money.payments, day) + payment.amount.units <= spent_by(@funds.payments, day)
        }
      } by {
        prove spent_by(@funds.payments[..at + 1], day) <= spent_by(@funds.payments, day)
      }
    }

    if not money.try_spend(payment) { return false }
  }

  true
}

// Whether the invoices bring at least as much as this plan's do, by each day before `day`.
pub spec fn Plan.has_its_past_funded_by(self, invoices: [Invoice], day: Int) -> Bool {
  every earlier: Int {
    if earlier < day {
      funds.received_by(@funds.arrivals, earlier)
        <= funds.received_by(invoices.map(latest_arrival), earlier)
    }
  }
}

// The payments that this plan makes before `day`, as the start of a plan that counts on other
// invoices. It's none if those invoices can't fund them.
pub fn Plan.carried_over(self, day: Int, invoices: [Invoice]) -> Plan? {
  proved require every invoice in invoices { @budget.today <= invoice.late <= @horizon.last_payday }
  claim if result is some(revision) {
    revision.revises(self, day, invoices) and revision.funds.payments == @payments_before(day)
  }

  claim if @has_its_past_funded_by(invoices, day) { result is not none }

  var revision = Plan(Budget { ..@budget, invoices }, @horizon)
  revision.revised_on = day
  for at, payment in @funds.payments {
    // The revision has repeated the payments so far, in the calendar's order.
    invariant revision.funds.payments == @funds.payments[..at].filter(each => each.day < day)

    if payment.day >= day { continue }
    proof past_payment_is_allowed(self, revision, at, day)
    if not revision.try_pay(payment) { return none }
  }

  revision
}

pub fn Plan.payments_before(self, day: Int) -> List<Payment> {
  @funds.payments.filter(payment => payment.day < day)
}

// Each bill's payments, in order.
pub fn Plan.installments(self) -> List<List<Payment>> {
  var by_bill = List.filled(@accounts.size, List<Payment>())
  for payment in @funds.payments { by_bill[payment.bill].push(payment) }
  by_bill
}

// What's left unpaid on the bills of one importance.
pub fn Plan.unpaid(self, importance: Importance) -> Money {
  var total = Money(0)
  for at, bill in @budget.bills {
    if bill.importance == importance { total += @accounts[at].unpaid }
  }

  total
}

// What's left unpaid on essential bills.
pub spec fn Plan.unpaid_cents(self) -> Cents {
  Cents { near: @unpaid_cents_in(:near), all: @unpaid_cents_in(:all) }
}

pub spec fn Plan.unpaid_cents_in(self, scope: Scope) -> Int {
  range_list(0, @accounts.size).sum(bill => @unpaid_cents_on(bill, scope))
}

pub spec fn Plan.unpaid_cents_on(self, bill: Int, scope: Scope) -> Int {
  terms = @budget.bills.get(bill) else return 0
  if scope.has(terms, @budget.today) { @accounts[bill].unpaid.units } else { 0 }
}

// Whether the two plans are for the same budget, and make the same payments before `day`.
pub spec fn Plan.has_same_start(self, other: Plan, day: Int) -> Bool {
  @budget == other.budget
    and @horizon == other.horizon
    and @payments_before(day) == other.payments_before(day)
}

// The same, for a plan that was made by adding to the `earlier` one.
pub spec fn has_same_past(plan: Plan, earlier: Plan, start: Int) -> Bool {
  plan.budget == earlier.budget
    and plan.horizon == earlier.horizon
    and plan.revised_on == earlier.revised_on
    and plan.payments_before(start) == earlier.payments_before(start)
}

// Whether at least `cents` is left unpaid on essential bills, whatever is paid from `day` on. The
// other plan can be any that keeps the rules on Plan, and not just one that the planner would try.
pub spec fn Plan.must_leave_unpaid(self, cents: Cents, day: Int) -> Bool {
  every other: Plan {
    if other.has_same_start(self, day) { other.unpaid_cents().is_at_least(cents) }
  }
}

pub fn Plan.pays_normal_bills_from(self, day: Int) -> Bool {
  claim result == any i, account in @accounts {
    @budget.bills[i].importance is :normal and account.last_paid_on is some(last) and last >= day
  }

  @funds.payments.any(
    payment => payment.day >= day and @budget.bills[payment.bill].importance is :normal
  )
}

// Whether every essential bill that's left unpaid is out of reach, even with the money that this
// plan leaves idle or spends on other kinds of bill. Payments before a revision can't be undone.
// A near bill has to be out of reach even with what's spent on essential bills that aren't near.
// A repeat is out of reach until the earlier ones are settled.
pub fn Plan.puts_essentials_first(self) -> Bool { @puts_first(:near) and @puts_first(:all) }

fn Plan.puts_first(self, scope: Scope) -> Bool {
  var within_reach = Funds(@budget.today, @funds.headroom, @funds.arrivals)
  for at, payment in @funds.payments {
    invariant every day: Int {
      spent_by(within_reach.payments, day) <= spent_by(@funds.payments[..at], day)
    }

    if scope.has(@budget.bills[payment.bill], @budget.today) or is_past(payment, @revised_on) {
      if not within_reach.try_spend(payment) { ruled_out("fewer payments always fit") }
    }
  }

  // Fees never fall, so the best chances are the first day and the days on which money arrives.
  start: Int = @revised_on else @budget.today
  days = [start] + @funds.arrivals.map(arrival => Int(arrival.day)).filter(day => day > start)
  spares = days.map(day => within_reach.spare_on(day))
  for at, bill in @budget.bills {
    if not scope.has(bill, @budget.today) or @accounts[at].unpaid == 0 { continue }
    turn = @turn_begins(at) else continue
    if turn > start and @could_pay(at, turn, within_reach.spare_on(turn)) { return false }
    for chance, day in days {
      if day >= turn and @could_pay(at, day, spares[chance]) { return false }
    }
  }

  true
}

// Whether `spare` is enough for any payment on an open bill.
fn Plan.could_pay(self, bill: Size, day: Int, spare: Money) -> Bool {
  if @budget.bills[bill].can_split { spare > 0 } else { spare >= @owed_on(bill, day) }
}

pub fn Plan.cost(self) -> Cost {
  claim result.unpaid_essentials.cents() == @unpaid_cents()

  var total = Cost {}
  for at, bill in @budget.bills {
    invariant total.unpaid_essentials.near.units
      == range_list(0, at).sum(each => @unpaid_cents_on(each, :near))
    invariant total.unpaid_essentials.all.units
      == range_list(0, at).sum(each => @unpaid_cents_on(each, :all))

    account = @accounts[at]
    total = total.plus(Cost.of(bill, account.settled_on(), @budget.today, @horizon, account.paid))
  }

  total
}

// Lower is better. Of two plans with the same lateness, the better one makes the first purchase on
// which they differ, since purchases are tried in the order listed.
pub fn Plan.rank(self) -> (Cost, List<Bool>) {
  claim result.0.unpaid_essentials.cents() == @unpaid_cents()

  (@cost(), List.filled_by(@accounts.size, bill => not @buys(bill)))
}

// Whether the bill is an optional purchase that this plan makes.
pub fn Plan.buys(self, bill: Size) -> Bool {
  @budget.bills[bill].importance is :optional and @accounts[bill].unpaid == 0
}

fn untouched_account(bill: Bill, horizon: Horizon) -> Account {
  fees = bill.fees_on(horizon.fees_stop_on(bill))
  Account { paid: 0, fees, unpaid: bill.amount + fees, last_paid_on: none }
}

// The day of the bill's last installment, or none if some of it is never paid.
pub fn Account.settled_on(self) -> Day? {
  if @unpaid == 0 { @last_paid_on } else { none }
}

// Whether the bill still has to be paid, and has no installment after `day`.
pub spec fn is_open(plan: Plan, bill: Int, day: Int) -> Bool {
  0 <= bill < plan.accounts.size
    and plan.budget.bills[bill].importance is not :optional
    and plan.accounts[bill].unpaid > 0
    and (plan.accounts[bill].last_paid_on else day) <= day
}

// What it would take to settle an open bill on `day`.
pub fn Plan.owed_on(self, bill: Size, day: Int) -> Money {
  terms = @budget.bills[bill]
  terms.amount + terms.fees_on(day) - @accounts[bill].paid
}

// Whether every bill that's late has been settled by `day`.
pub fn Plan.allows_purchases_on(self, day: Day) -> Bool {
  claim result == no_bill_waits(@budget.bills, @accounts, day)

  for at, bill in @budget.bills {
    if bill.importance is :optional { continue }
    settled_on = @accounts[at].settled_on() else return false
    if settled_on > max(bill.grace_end, day) { return false }
  }

  true
}

pub spec fn Plan.is_turn_of(self, bill: Int, day: Int) -> Bool {
  @budget.bills.get(bill) is some(terms) and is_in_turn(@budget.bills, @accounts, terms, day)
}

// The first day, from today on, by which every earlier repeat of the bill's line is settled. It's
// none while one of them is open.
pub fn Plan.turn_begins(self, bill: Size) -> Day? {
  claim every day: Int {
    (result is some(first) and first <= day) == (day >= @budget.today and @is_turn_of(bill, day))
  }

  terms = @budget.bills[bill]
  var first = @budget.today
  if terms.series is none { return first }
  for at, earlier in @budget.bills {
    if earlier.comes_before(terms) { first = max(first, try @accounts[at].settled_on()) }
  }

  first
}

// Whether the payment would keep every rule.
pub spec fn Plan.allows(self, payment: Payment) -> Bool {
  bill = @budget.bills.get(payment.bill) else return false
  may_follow(@funds.payments, payment, bill, @horizon)
    and @funds.has_room_for(payment.amount.units, payment.day)
    and @is_turn_of(payment.bill, payment.day)
    and (bill.importance is not :optional
      or is_past(payment, @revised_on)
      or no_bill_waits(@budget.bills, @accounts, payment.day))
}

// Adds the payment and returns true, unless it would break a rule. A bill's installments have to be
// added in order.
pub fn Plan.try_pay(edit self, payment: Payment) -> Bool {
  claim result == (old self).allows(payment)
  claim @budget == old @budget and @horizon == old @horizon and @revised_on == old @revised_on
  claim every i, account in old @accounts {
    if i != payment.bill { @accounts[i] == account }
  }

  claim @funds.payments
    == if result { old @funds.payments + [payment] } else { old @funds.payments }

  bill = @budget.bills[payment.bill]
  account = @accounts[payment.bill]
  if account.unpaid == 0 { return false }
  is_new_purchase = bill.importance is :optional and not is_past(payment, @revised_on)
  if is_new_purchase and not @allows_purchases_on(payment.day) { return false }
  if account.last_paid_on is some(last) and payment.day < last { return false }
  if not (@turn_begins(payment.bill) is some(turn) and turn <= payment.day) { return false }

  owed = @owed_on(payment.bill, payment.day)
  fees_stop_on = @horizon.fees_stop_on(bill)
  if payment.amount > owed { return false }
  if payment.amount < owed and (not bill.can_split or payment.day >= fees_stop_on) { return false }
  if not @funds.try_spend(payment) { return false }

  paid = account.paid + payment.amount
  fees = bill.fees_on(if payment.amount == owed { payment.day } else { fees_stop_on })
  unpaid = bill.amount + fees - paid
  @accounts[payment.bill] = Account { paid, fees, unpaid, last_paid_on: payment.day }
  true
}

// Whether all that has to be paid before this payment is paid by `day`: its bill's earlier
// installments, and the earlier repeats of its line.
pub spec fn Plan.is_next_from(self, at: Int, day: Int) -> Bool {
  payment = @funds.payments.get(at) else return false
  @funds.payments[..at].all(other => other.bill != payment.bill or other.day <= day)
    and @is_turn_of(payment.bill, day)
}

// Whether each bill has the same fees and remainder as in the other plan, and is paid no later.
pub spec fn Plan.is_as_good_as(self, other: Plan) -> Bool {
  @accounts.size == other.accounts.size and every i, account in @accounts {
    theirs = other.accounts[i]
    account.fees == theirs.fees
      and account.unpaid == theirs.unpaid
      and if account.last_paid_on is some(last) {
        theirs.last_paid_on is some(their_last) and last <= their_last
      } else {
        theirs.last_paid_on is none
      }
  }
}

// Moves an on-time payment to an earlier day and returns true, unless that would break a rule.
pub fn Plan.try_pay_sooner(edit self, at: Size, day: Day) -> Bool {
  proved require at < @funds.payments.size and @budget.today <= day <= @funds.payments[at].day
  proved require @budget.bills[@funds.payments[at].bill].importance is not :optional
  proved require @funds.payments[at].day <= @budget.bills[@funds.payments[at].bill].grace_end

  spec was = (old @funds.payments)[at]
  claim result
    == ((old self).is_next_from(at, day)
      and (old @funds).can_do_without(was.amount.units, day, was.day))
  claim @budget == old @budget and @horizon == old @horizon and @revised_on == old @revised_on
  claim @funds.payments
    == if result {
      (old @funds.payments).with_item_at(at, Payment { ..was, day })
    } else {
      old @funds.payments
    }

  claim @is_as_good_as(old self)

  payment = @funds.payments[at]
  if @funds.payments[..at].any(other => other.bill == payment.bill and other.day > day) {
    return false
  }

  if not (@turn_begins(payment.bill) is some(turn) and turn <= day) { return false }
  if not @funds.try_spend_sooner(at, day) { return false }

  is_last = @funds.payments[at + 1..].all(other => other.bill != payment.bill)
  if is_last { @accounts[payment.bill].last_paid_on = day }

  // No bill is settled any later, so each repeat's turn still comes in time.
  prove every each in @funds.payments {
    is_in_turn(@budget.bills, old @accounts, @budget.bills[each.bill], each.day)
  }

  true
}

// Whenever each client pays, up to the latest date, cash is at or above the floor on every day. The
// one exception is cash that started below the floor, and from which nothing has been paid yet.
pub proof fn cash_keeps_the_floor(plan: Plan, actual: [Arrival], day: Int) {
  require actual.size == plan.budget.invoices.size
  require every i, invoice in plan.budget.invoices {
    actual[i].amount == invoice.amount and actual[i].day <= invoice.late
  }

  claim if plan.budget.cash >= plan.budget.floor or spent_by(plan.funds.payments, day) > 0 {
    plan.budget.cash.units + funds.received_by(actual, day) - spent_by(plan.funds.payments, day)
      >= plan.budget.floor.units
  }

  funds.floor_holds(plan.funds, actual, day)
}
