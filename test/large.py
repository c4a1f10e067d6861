#!/usr/bin/env python3
# Runs the built program on generated budgets, up to far more than a freelancer has, and checks the
# rules on what it prints.
import datetime
import os
import random
import re
import subprocess
from collections import defaultdict, namedtuple

TODAY = datetime.date(2027, 3, 1)
FLOOR = 30_000
Invoice = namedtuple("Invoice", "amount late")
Bill = namedtuple("Bill", "amount due grace fee daily importance can_split")


def date(day):
    return TODAY + datetime.timedelta(day)


def day_of(text):
    return (datetime.date.fromisoformat(text[-10:]) - TODAY).days


def money(amount):
    return f"{amount // 100}.{amount % 100:02}"


def cents(text):
    return int(re.sub("[,.]", "", text))


def random_bill(rng, days, split_chance):
    importance = rng.choice(["essential"] * 2 + ["normal"] * 5 + ["optional"])
    fees = (rng.choice([0, 500, 3500]), rng.choice([0, 0, 75]))
    terms = (*fees, importance, rng.random() < split_chance)
    if importance == "optional":
        terms = (0, 0, importance, False)
    return Bill(rng.randint(1000, 90_000), rng.randint(0, days), rng.choice([0, 5, 40]), *terms)


def budget_text(cash, invoices, bills):
    lines = [f"today {TODAY}", f"cash {money(cash)}", f"floor {money(FLOOR)}"]
    for name, (amount, late) in invoices.items():
        lines.append(f"invoice {name}: {money(amount)} early {date(late - 20)} late {date(late)}")
    for name, bill in bills.items():
        lines.append(
            f"bill {name}: {money(bill.amount)} due {date(bill.due)} grace {bill.grace}"
            f" fee {money(bill.fee)} daily {money(bill.daily)} {bill.importance}"
            + " split" * bill.can_split
        )
    return "\n".join(lines)


def table(report, heading):
    lines = report.split(f"\n{heading}\n")[1].split("\n\n")[0].splitlines()
    return [re.split(" {2,}", line.strip()) for line in lines[1:]]


# `income` is a percentage. At 100, the invoices can pay nearly all of the bills.
def check(seed, bill_count, invoice_count, days, income=100, split_chance=0.3):
    rng = random.Random(seed)
    bills = {f"B{at}": random_bill(rng, days, split_chance) for at in range(bill_count)}
    share = sum(bill.amount for bill in bills.values()) * income // 100 // invoice_count
    invoices = {
        f"C{at}": Invoice(rng.randint(share // 2, share * 5 // 4), rng.randint(0, days + 25))
        for at in range(invoice_count)
    }
    opening_cash = FLOOR + share
    report = subprocess.run(
        [os.environ["PROGRAM"]], input=budget_text(opening_cash, invoices, bills),
        text=True, capture_output=True, check=True, timeout=300,
    ).stdout

    cash, installments = opening_cash, defaultdict(list)
    for when, name, amount, balance, *_ in table(report, "CALENDAR")[1:]:
        if name in invoices:
            assert invoices[name] == (cents(amount), day_of(when))
            cash += cents(amount)
        else:
            installments[name].append((day_of(when), cents(amount)))
            cash -= cents(amount)
        assert cash == cents(balance) and cash >= FLOOR

    rows = table(report, "BILLS")
    assert [row[0] for row in rows] == list(bills)
    late_essentials, unpaid_essentials = [], []
    for name, _, _, amount, fees, paid, unpaid, _ in rows:
        bill, parts = bills[name], installments[name]
        assert cents(amount) == bill.amount and cents(paid) == sum(part for _, part in parts)
        assert cents(paid) + cents(unpaid) == bill.amount + cents(fees)
        assert bill.can_split or len(parts) <= 1
        settled_on = parts[-1][0] if cents(unpaid) == 0 else float("inf")
        days_late = settled_on - bill.due - bill.grace
        if cents(unpaid) == 0:
            assert cents(fees) == (bill.fee + bill.daily * days_late if days_late > 0 else 0)
        if bill.importance == "essential" and days_late > 0:
            late_essentials.append(settled_on)
        if bill.importance == "essential" and cents(unpaid) > 0:
            unpaid_essentials.append(bill)

    for name, bill in bills.items():
        if bill.importance == "optional":
            assert all(day >= settled for day, _ in installments[name] for settled in late_essentials)

    # No unpaid essential bill could have had the money that the essential bills don't take.
    changes = [(late, amount) for amount, late in invoices.values()] + [
        (day, -part)
        for name, bill in bills.items() if bill.importance == "essential"
        for day, part in installments[name]
    ]
    spare = float("inf")
    for day in reversed(range(days + 41)):
        balance = opening_cash + sum(change for when, change in changes if when <= day)
        spare = min(spare, balance - FLOOR)
        for bill in unpaid_essentials:
            days_late = day - bill.due - bill.grace
            owed = bill.amount + (bill.fee + bill.daily * days_late if days_late > 0 else 0)
            assert spare < (1 if bill.can_split else owed)

    # An essential bill is late only if the essential bills alone are more than she can pay in time.
    essentials = [bill for bill in bills.values() if bill.importance == "essential"]
    assert bool(late_essentials) == any(
        sum(bill.amount for bill in essentials if bill.due + bill.grace <= day)
        > opening_cash - FLOOR + sum(amount for amount, late in invoices.values() if late <= day)
        for day in range(days + 41)
    )


for seed in range(30):
    check(seed, bill_count=25, invoice_count=5, days=60)
    check(seed, bill_count=60, invoice_count=5, days=60, income=15, split_chance=seed % 2 * 0.3)
check(0, bill_count=1000, invoice_count=100, days=365)
check(0, bill_count=1000, invoice_count=100, days=365, income=20, split_chance=0)
