#!/usr/bin/env python3
# Runs the built program on generated budgets, up to far more than a freelancer has, and checks the
# rules on what it prints: the calendar, and each fallback and early plan as she would follow it.
import datetime
import os
import random
import re
import subprocess
from calendar import monthrange
from collections import defaultdict, namedtuple
from concurrent.futures import ThreadPoolExecutor
from itertools import accumulate, count, takewhile

TODAY = datetime.date(2027, 3, 1)
FLOOR = 30_000
NEVER = float("inf")
DAYS_EARLY = 20
BANK_WARNING = "Some bill payments fall on a weekend, when your bank won't send them."
Invoice = namedtuple("Invoice", "amount late")

# `after` names the repeat just before this one. `lines` is the text of a budget that has repeats.
Bill = namedtuple("Bill", "amount due grace fee daily importance can_split after", defaults=[None])
Budget = namedtuple("Budget", "cash invoices bills horizon lines weekdays", defaults=[None, False])
Horizon = namedtuple("Horizon", "last_payday end")


def date(day):
    return TODAY + datetime.timedelta(day)


def day_of(text):
    return (datetime.date.fromisoformat(text[-10:]) - TODAY).days


def money(amount):
    return f"{amount // 100}.{amount % 100:02}"


def cents(text):
    return int(re.sub("[,.]", "", text))


def random_bill(rng, days, split_chance):
    importance = rng.choice(["essential"] * 2 + ["normal"] * 5 + ["optional"])
    fees = (rng.choice([0, 500, 3500]), rng.choice([0, 0, 75]))
    terms = (*fees, importance, rng.random() < split_chance)
    if importance == "optional":
        terms = (0, 0, importance, False)
    return Bill(rng.randint(1000, 90_000), rng.randint(0, days), rng.choice([0, 5, 40]), *terms)


def random_budget(seed, bill_count, invoice_count, days, income=100, split_chance=0.3, jobs=1):
    rng = random.Random(seed)
    bills = {f"B{at}": random_bill(rng, days, split_chance) for at in range(bill_count)}
    return with_invoices(rng, bills, invoice_count, days, income, jobs)


# `income` is a percentage. At 100, the invoices can pay nearly all of the bills.
def with_invoices(rng, bills, invoice_count, days, income, jobs=1):
    share = sum(bill.amount for bill in bills.values()) * income // 100 // invoice_count
    invoices = {
        f"C{at // jobs} (job {at})":
            Invoice(rng.randint(share // 2, share * 5 // 4), rng.randint(0, days + 25))
        for at in range(invoice_count)
    }
    return Budget(FLOOR + share, invoices, bills, horizon_of(invoices, bills))


def horizon_of(invoices, bills):
    ends = [bill.due + bill.grace for bill in bills.values() if bill.importance != "optional"]
    last_payday = max((invoice.late for invoice in invoices.values()), default=0)
    return Horizon(last_payday, max(ends + [last_payday]) + 1)


# The same bills every month. So many are alike that the search is often cut short.
def monthly_budget(seed, months, invoice_count, income):
    rng = random.Random(seed)
    bills = {}
    for name, amount, grace, fee, importance in [
        ("Rent", 145_000, 5, 7500, "essential"),
        ("Health", 38_000, 10, 0, "essential"),
        ("Power", 9000, 0, 1000, "essential"),
        ("Phone", 4500, 0, 500, "essential"),
        ("Card", 42_000, 0, 3500, "normal"),
        ("Software", 6000, 0, 0, "normal"),
        ("Gym", 4000, 0, 0, "normal"),
    ]:
        first = rng.randint(0, 27)
        for month in range(months):
            due = first + 30 * month
            bills[f"{name}{month}"] = Bill(amount, due, grace, fee, 0, importance, False)
    return with_invoices(rng, bills, invoice_count, 30 * months, income)


def months_after(day, month_count):
    first = date(day)
    year, month = divmod(first.year * 12 + first.month - 1 + month_count, 12)
    last = monthrange(year, month + 1)[1]
    return (datetime.date(year, month + 1, min(first.day, last)) - TODAY).days


# Bills that repeat every `unit`, apart from purchases, and clients who pay every few weeks. Each
# repeat has the name that the report gives it.
def repeating_budget(seed, line_count, unit, clients, weeks, until, income=100, split_chance=0.3):
    rng = random.Random(seed)
    bills, invoices, lines = {}, {}, [f"until {date(until)}"]
    for at in range(line_count):
        bill = random_bill(rng, 6 if unit == "week" else 30, split_chance)
        if bill.importance == "optional":
            bills[f"B{at}"] = bill
            lines.append(bill_line(f"B{at}", bill))
            continue
        lines.append(f"{bill_line(f'B{at}', bill)} every {unit}")
        dues = (bill.due + 7 * n if unit == "week" else months_after(bill.due, n) for n in count())
        after = None
        for due in takewhile(lambda day: day <= until, dues):
            name = f"B{at} (due {date(due)})"
            bills[name], after = bill._replace(due=due, after=after), name

    total = sum(bill.amount for bill in bills.values())
    share = total * income // 100 * 7 * weeks // (until + 1) // clients
    for at in range(clients):
        amount, first = rng.randint(share // 2, share * 5 // 4), rng.randrange(7 * weeks)
        lines.append(f"{invoice_line(f'C{at}', amount, first)} every {weeks} weeks")
        for late in range(first, until + 1, 7 * weeks):
            shown = f"{amount // 100:,}.{amount % 100:02}"
            invoices[f"C{at} ({shown} due {date(late)})"] = Invoice(amount, late)
    return Budget(FLOOR + share, invoices, bills, horizon_of(invoices, bills), lines)


def invoice_line(name, amount, late):
    return f"invoice {name}: {money(amount)} early {date(late - DAYS_EARLY)} late {date(late)}"


def bill_line(name, bill):
    return (
        f"bill {name}: {money(bill.amount)} due {date(bill.due)} grace {bill.grace}"
        f" fee {money(bill.fee)} daily {money(bill.daily)} {bill.importance}"
        + " split" * bill.can_split
    )


def budget_text(budget):
    lines = budget.lines or (
        [invoice_line(name, *invoice) for name, invoice in budget.invoices.items()]
        + [bill_line(name, bill) for name, bill in budget.bills.items()]
    )
    start = [f"today {TODAY}", f"cash {money(budget.cash)}", f"floor {money(FLOOR)}"]
    return "\n".join(start + ["weekdays"] * budget.weekdays + lines)


# The rules. A plan maps each bill's name to its payments, as (day, amount), in order.


def days_late(bill, day):
    return max(day - bill.due - bill.grace, 0)


def fees_on(bill, day):
    return bill.fee + bill.daily * days_late(bill, day) if days_late(bill, day) else 0


def is_near(bill):
    return bill.due <= 30


# The due date, or the Friday before it if `weekdays` applies to the bill.
def first_day(budget, bill):
    if not budget.weekdays or bill.importance == "optional":
        return bill.due
    return bill.due - {"Sat": 1, "Sun": 2}.get(date(bill.due).ctime()[:3], 0)


def needs_warning(budget, name, day):
    is_bill = budget.bills[name].importance != "optional"
    return budget.weekdays and is_bill and date(day).ctime()[:3] in ["Sat", "Sun"]


def paid_by(payments, day=NEVER):
    return sum(amount for when, amount in payments if when <= day)


def settled_on(bill, payments):
    last = payments[-1][0] if payments else NEVER
    return last if payments and paid_by(payments) == bill.amount + fees_on(bill, last) else NEVER


# The first day on which a repeat may be paid, since the one before it is settled.
def turn_begins(budget, plan, bill):
    return settled_on(budget.bills[bill.after], plan[bill.after]) if bill.after else 0


# The bill's fees, and what's left unpaid.
def account(budget, name, payments):
    bill = budget.bills[name]
    own_end = max(budget.horizon.last_payday, bill.due + bill.grace) + 1
    end = own_end if bill.importance == "essential" else budget.horizon.end
    fees = fees_on(bill, min(settled_on(bill, payments), end))
    return fees, bill.amount + fees - paid_by(payments)


# The money above the floor at the end of each day.
def headroom(budget, payments):
    changes = defaultdict(int, {0: budget.cash - FLOOR})
    for amount, late in budget.invoices.values():
        changes[late] += amount
    for day, amount in payments:
        changes[day] -= amount
    return list(accumulate(changes[day] for day in range(max(*changes, budget.horizon.end) + 1)))


def keeps_the_floor(budget, plan):
    return min(headroom(budget, [part for parts in plan.values() for part in parts])) >= 0


# Lower is better, in README.md's order, and then by whether each purchase is skipped.
def rank(budget, plan):
    totals = [0] * 10
    for name, bill in budget.bills.items():
        fees, unpaid = account(budget, name, plan[name])
        if bill.importance == "optional":
            totals.append(unpaid > 0)
            continue
        late = days_late(bill, min(settled_on(bill, plan[name]), budget.horizon.end))
        totals[0] += unpaid if bill.importance == "essential" and is_near(bill) else 0
        totals[1] += unpaid if bill.importance == "essential" else 0
        first = 2 if bill.importance == "essential" else 6
        for at, measure in enumerate([fees, unpaid > 0, late > 0, late], first):
            totals[at] += measure
    return totals


# The money above the floor if only the named bills are paid from `start` on.
def headroom_for(budget, plan, start, names):
    return headroom(budget, [
        part for name, parts in plan.items() for part in parts if name in names or part[0] < start
    ])


# None of the named bills is left unpaid if it could have had the money that they don't take.
def check_come_first(budget, plan, start, names):
    unpaid = [budget.bills[name] for name in names if account(budget, name, plan[name])[1] > 0]
    unpaid = [(bill, turn_begins(budget, plan, bill)) for bill in unpaid]
    spare, balances = NEVER, headroom_for(budget, plan, start, names)
    for day in reversed(range(start, len(balances))):
        spare = min(spare, balances[day])
        for bill, turn in unpaid:
            assert day < turn or spare < (1 if bill.can_split else bill.amount + fees_on(bill, day))


# The budget once an invoice is missed, and nothing more is expected from its client.
def without_client(budget, missed):
    return budget._replace(invoices={
        name: invoice for name, invoice in budget.invoices.items()
        if invoice.late < budget.invoices[missed].late or name.split()[0] != missed.split()[0]
    })


# Whether the essential bills that are open when an invoice is missed can still be paid in time.
def can_miss(budget, plan, missed):
    late, needed = budget.invoices[missed].late, {}
    for name, bill in budget.bills.items():
        made = needed[name] = [part for part in plan[name] if part[0] < late]
        if bill.importance == "essential" and settled_on(bill, made) == NEVER:
            if days_late(bill, late):
                return False
            made.append((bill.due + bill.grace, bill.amount - paid_by(made)))
    return keeps_the_floor(without_client(budget, missed), needed)


# She can do without any one invoice that's expected after one of these days.
def check_safe(budget, plan, days):
    for name, invoice in budget.invoices.items():
        assert invoice.late <= min(days, default=NEVER) or can_miss(budget, plan, name)


# A payment is on a weekend due date only if it couldn't be made on the Friday, purchases or not.
def check_weekends(budget, plan, start):
    names = {name for name, bill in budget.bills.items() if bill.importance != "optional"}
    balances = headroom_for(budget, plan, start, names)
    for name, bill in budget.bills.items():
        friday = first_day(budget, bill)
        for day, amount in plan[name]:
            if day == bill.due and max(start, turn_begins(budget, plan, bill)) <= friday < day:
                assert min(balances[friday:day]) < amount


# Installments that don't settle a normal bill are safe, once the moves to Friday are taken back.
def check_installments(budget, plan, start):
    unmoved = {
        name: [(max(day, bill.due) if day >= start else day, part) for day, part in plan[name]]
        for name, bill in budget.bills.items()
    }
    days = [
        day for name, bill in budget.bills.items() for day, _ in unmoved[name]
        if bill.importance == "normal" and start <= day < settled_on(bill, unmoved[name])
    ]
    check_safe(budget, unmoved, days)


# A bill's payments are in order, none is before its due date but for `weekdays`, and none is zero.
def check_payments(budget, plan):
    for name, bill in budget.bills.items():
        days = [day for day, _ in plan[name]]
        assert days == sorted(days)
        assert all(day >= bill.due or day == first_day(budget, bill) for day in days)
        assert all(part > 0 for _, part in plan[name])


def check_oldest_first(budget, plan):
    for name, bill in budget.bills.items():
        assert all(day >= turn_begins(budget, plan, bill) for day, _ in plan[name])


# A bill is settled or has something left unpaid. Without `split`, it's paid at once or not at all.
def check_amounts(budget, plan):
    for name, bill in budget.bills.items():
        is_settled = settled_on(bill, plan[name]) != NEVER
        assert (account(budget, name, plan[name])[1] > 0) != is_settled
        assert bill.can_split or len(plan[name]) == is_settled


# A purchase is made within its grace, once no bill is waiting, and when it's safe from the clients.
def check_purchases(budget, plan, start):
    last_late, purchases = 0, []
    for name, bill in budget.bills.items():
        days, settled = [day for day, _ in plan[name]], settled_on(bill, plan[name])
        if bill.importance == "optional":
            assert not any(days_late(bill, day) for day in days)
            purchases += [day for day in days if day >= start]
        elif days_late(bill, settled):
            last_late = max(last_late, settled)

    assert all(day >= last_late for day in purchases)
    check_safe(budget, plan, purchases)


# No late essential bill could have been settled any sooner with the other bills' money.
def check_no_needless_lateness(budget, plan, start, essential):
    balances = headroom_for(budget, plan, start, essential)
    for name in essential:
        bill = budget.bills[name]
        spare, settled = NEVER, settled_on(bill, plan[name])
        if settled == NEVER:
            continue
        first = max(start, bill.due + bill.grace, turn_begins(budget, plan, bill))
        for day in reversed(range(first, settled)):
            spare = min(spare, balances[day] + paid_by(plan[name], day))
            assert spare < bill.amount + fees_on(bill, day)


def check_essentials_first(budget, plan, start):
    essential = {name for name, bill in budget.bills.items() if bill.importance == "essential"}
    near = {name for name in essential if is_near(budget.bills[name])}
    check_come_first(budget, plan, start, near)
    check_come_first(budget, plan, start, essential)
    check_no_needless_lateness(budget, plan, start, essential)


# Payments before `start` were made under the calendar.
def check_rules(budget, plan, start):
    assert keeps_the_floor(budget, plan)
    check_payments(budget, plan)
    check_amounts(budget, plan)
    check_oldest_first(budget, plan)
    check_essentials_first(budget, plan, start)
    check_installments(budget, plan, start)
    check_weekends(budget, plan, start)
    check_purchases(budget, plan, start)


def check_status(budget, name, payments, fees, status):
    bill, settled = budget.bills[name], settled_on(budget.bills[name], payments)
    expected_fees, unpaid = account(budget, name, payments)
    assert cents(fees or "0") == expected_fees
    if bill.importance == "optional":
        assert status.startswith("skipped: " if unpaid else "bought")
    elif unpaid:
        assert cents(status.removesuffix(" left unpaid")) == unpaid
    elif days_late(bill, settled):
        assert re.fullmatch(f"{days_late(bill, settled)} days? late", status)
    else:
        assert status == ("on time" if settled <= bill.due else "within grace")


# Reading the report.


def section(report, heading):
    return re.split("\n\n(?! )", report.split(f"\n{heading}\n")[1])[0]


def is_cut_short(report):
    return "too many choices" in report.split("\nCALENDAR\n")[0]


def table(report, heading):
    return [re.split(" {2,}", line.strip()) for line in section(report, heading).splitlines()[1:]]


# The key of the bill that has this name in a table with a Due column.
def bill_key(budget, name, due):
    return name if name in budget.bills else f"{name} (due {due})"


def read_calendar(budget, report):
    cash, plan, received = budget.cash, {name: [] for name in budget.bills}, {}
    for when, name, amount, balance, *note in table(report, "CALENDAR")[1:]:
        if name not in budget.bills:
            key = name if name in budget.invoices else f"{name} ({amount} due {when[-10:]})"
            received[key] = (cents(amount), day_of(when))
            cash += cents(amount)
        else:
            plan[name].append((day_of(when), cents(amount)))
            cash -= cents(amount)
            day, note = day_of(when), "".join(note)
            assert note.endswith("before the weekend") == (day < budget.bills[name].due)
            assert note.endswith("at the weekend") == needs_warning(budget, name, day)
        assert cash == cents(balance) and cash >= FLOOR
    assert received == budget.invoices
    assert (f"{BANK_WARNING}\n\nCALENDAR\n" in report) == any(
        needs_warning(budget, name, day) for name in plan for day, _ in plan[name]
    )

    rows = [[bill_key(budget, row[0], row[2]), *row[1:]] for row in table(report, "BILLS")]
    assert [row[0] for row in rows] == list(budget.bills)
    for name, _, _, amount, fees, paid, unpaid, status in rows:
        assert cents(amount) == budget.bills[name].amount and cents(paid) == paid_by(plan[name])
        assert cents(paid) + cents(unpaid) == cents(amount) + cents(fees)
        check_status(budget, name, plan[name], fees, status)
    return plan


def read_payment(cell):
    return [(day_of(day), cents(amount)) for amount, day in re.findall(r"(\S+) on (\S+)", cell)]


# The plan that she gets by making the changes in a table to the calendar, from `start` on.
def follow_changes(budget, calendar, start, text):
    header, *lines = [line for line in text.splitlines() if not line.endswith(".")]

    # A bill's later payments have a line each, with the other cells blank, so go by position.
    edges = [0, header.index("Due"), header.index("Due") + len("2027-03-01")]
    edges += [header.index(title) + len(title) for title in ["Instead of", "Pay", "Fees"]]
    rows = []
    for line in lines:
        name, due, old, new, fees, status = [
            line[left:right].strip() for left, right in zip(edges, edges[1:] + [None])
        ]
        if name:
            key = bill_key(budget, name.removesuffix(" (essential)"), due)
            rows.append((key, [], [], fees, status))
        rows[-1][1].extend(read_payment(old))
        rows[-1][2].extend(read_payment(new))

    plan = dict(calendar)
    for name, old, new, fees, status in rows:
        made = [part for part in calendar[name] if part[0] < start]
        assert made + old == calendar[name] and new != old and all(day >= start for day, _ in new)
        plan[name] = made + new
        check_status(budget, name, plan[name], fees, status)
    assert text.endswith(f"\n    {BANK_WARNING}\n") == any(
        needs_warning(budget, name, day) for name, _, new, _, _ in rows for day, _ in new
    )
    return plan


# Maps the name of each invoice that has a plan under this heading to the plan's day and payments.
def read_revisions(budget, calendar, report, heading):
    pattern = r"^  If (.+) has(?:n't)? paid by \w+ ([\d-]+).*:\n((?:    .*\n)+)"
    text = section(report, heading) + "\n"
    found = re.findall(pattern, text, re.MULTILINE)
    assert len(found) == text.count(" paid by ") == len({name for name, _, _ in found})
    return {
        name: (day_of(when), follow_changes(budget, calendar, day_of(when), changes))
        for name, when, changes in found
    }


def check_fallbacks(budget, calendar, report):
    fallbacks = read_revisions(budget, calendar, report, "IF A CLIENT MISSES THE LATEST DATE")
    depends_on = defaultdict(set)
    for missed, (_, late) in budget.invoices.items():
        without = without_client(budget, missed)
        assert (missed in fallbacks) != keeps_the_floor(without, calendar)
        if missed not in fallbacks:
            continue

        start, plan = fallbacks[missed]
        assert start == late
        check_rules(without, plan, start)
        for name, parts in calendar.items():
            for day, amount in parts:
                if paid_by(plan[name], day) < paid_by(parts, day):
                    depends_on[name, day, amount].add(missed)

    assert depends_on == {
        (name, day_of(when), cents(amount)): set(invoices.split(", "))
        for when, name, amount, invoices in table(report, "PAYMENTS THAT DEPEND ON A CLIENT")
    }
    return len(fallbacks)


def check_early_plans(budget, calendar, report):
    early_plans = read_revisions(budget, calendar, report, "IF A CLIENT PAYS EARLY")
    for name, (start, plan) in early_plans.items():
        amount, late = budget.invoices[name]
        assert max(late - DAYS_EARLY, 0) <= start < late
        sooner = budget._replace(invoices={**budget.invoices, name: Invoice(amount, start)})
        check_rules(sooner, plan, start)
        assert rank(budget, plan) < rank(budget, calendar)
        assert not (is_cut_short(report) and keeps_the_floor(budget, plan))
    return len(early_plans)


def run(budget):
    return subprocess.run(
        [os.environ["PROGRAM"]], input=budget_text(budget),
        text=True, capture_output=True, check=True, timeout=300,
    ).stdout


# With its moved payments put back, the calendar pays the bills just as it does without `weekdays`.
def check_only_moves(budget, calendar):
    plain = budget._replace(weekdays=False)
    without = read_calendar(plain, run(plain))
    for name, bill in budget.bills.items():
        if bill.importance != "optional":
            assert [(max(day, bill.due), part) for day, part in calendar[name]] == without[name]
            assert account(budget, name, calendar[name]) == account(plain, name, without[name])


# Returns how many fallbacks and early plans it followed.
def check(budget):
    report = run(budget)
    calendar = read_calendar(budget, report)
    check_rules(budget, calendar, 0)
    if budget.weekdays:
        check_only_moves(budget, calendar)

    # An essential bill is late only if the essential bills alone are more than she can pay in time.
    # And no bill is late if all can be on time.
    for kinds in [["essential"], ["essential", "normal"]]:
        bills = {name: bill for name, bill in budget.bills.items() if bill.importance in kinds}
        on_time = {name: [(bill.due + bill.grace, bill.amount)] for name, bill in bills.items()}
        assert keeps_the_floor(budget, on_time) == all(
            days_late(bill, settled_on(bill, calendar[name])) == 0 for name, bill in bills.items()
        )

    return check_fallbacks(budget, calendar, report), check_early_plans(budget, calendar, report)


# With no invoices and one due date, the least unpaid is a knapsack problem, which is solved exactly
# here. The program's search is usually cut short, and then may only pay the gym if it's right.
def check_knapsack(seed):
    rng = random.Random(seed)
    amounts = [rng.randint(100, 2000) * 100 + rng.choice([0, 0, 50, 99]) for _ in range(60)]
    bills = {
        f"B{at}": Bill(amount, 4, 0, rng.choice([0, 10, 25, 50, 75]) * 100, 0, "essential", False)
        for at, amount in enumerate(amounts)
    }
    spare = sum(amounts) // 200 * 100
    cleared = [(0, 0)]  # What's spent, and the most that it takes off the unpaid total.
    for bill in bills.values():
        more = [(spent + bill.amount, gain + bill.amount + bill.fee) for spent, gain in cleared]
        ways, cleared = sorted(cleared + more), []
        for spent, gain in ways:
            if spent <= spare and (not cleared or gain > cleared[-1][1]):
                cleared.append((spent, gain))
    least_unpaid = sum(bill.amount + bill.fee for bill in bills.values()) - cleared[-1][1]

    bills["Gym"] = Bill(300, 4, 0, 0, 0, "normal", False)
    budget = Budget(FLOOR + spare, {}, bills, horizon_of({}, bills))
    report = run(budget)
    calendar = read_calendar(budget, report)
    check_rules(budget, calendar, 0)
    if calendar["Gym"] or not is_cut_short(report):
        assert rank(budget, calendar)[0] == least_unpaid


for seed in range(15):
    check_knapsack(seed)

budgets = [
    random_budget(0, bill_count=1000, invoice_count=100, days=365),
    random_budget(0, bill_count=1000, invoice_count=100, days=365, income=20, split_chance=0),
    # These have as many repeats as are allowed.
    repeating_budget(0, 22, "week", clients=4, weeks=2, until=349),
    repeating_budget(1, 21, "week", clients=4, weeks=2, until=349, income=40, split_chance=0),
]
for seed in range(30):
    budgets += [
        random_budget(seed, bill_count=25, invoice_count=5, days=60),
        random_budget(seed, bill_count=12, invoice_count=6, days=60, jobs=3),
        random_budget(seed, bill_count=100, invoice_count=4, days=60, income=170),
        random_budget(seed, 60, invoice_count=5, days=60, income=15, split_chance=seed % 2 * 0.3),
    ]
for seed in range(10):
    budgets += [
        repeating_budget(seed, 10, "month", clients=3, weeks=4, until=91),
        repeating_budget(seed, 12, "month", 2, 4, 365, income=30, split_chance=seed % 2 * 0.3),
        repeating_budget(seed, 8, "week", clients=2, weeks=3, until=60, income=70),
    ]
    budgets.append(monthly_budget(seed, months=6 + seed % 2 * 6, invoice_count=8, income=100))

# The first of these has as many repeats as are allowed.
budgets += [budget._replace(weekdays=True) for budget in budgets[2:3] + budgets[4::3]]

with ThreadPoolExecutor(3) as pool:
    fallback_counts, early_plan_counts = zip(*pool.map(check, budgets))
assert sum(fallback_counts) >= len(budgets) and sum(early_plan_counts) >= len(budgets)
