#!/usr/bin/env python3
"""Runs the built program, $PROGRAM, on ten years of touring by 60 performers in 300 cities."""
import csv
import io
import os
import random
import subprocess
from collections import Counter
from datetime import date, timedelta
from decimal import ROUND_HALF_UP, Decimal

WEEKS = 520
CAST = [f"Performer {number}" for number in range(60)]
random.seed(1)


def day(week, weekday):
    return date(2020, 1, 6) + timedelta(weeks=week, days=weekday)


def place(number):
    return f"City {number % 300},J{number % 30}"


def save(name, header, rows):
    with open(name, "w") as file:
        file.write("\n".join([header, *rows]))


def export(table):
    run = subprocess.run([os.environ["PROGRAM"], ".", "--csv", table], capture_output=True)
    assert run.returncode == 0, run.stderr
    return list(csv.DictReader(io.StringIO(run.stdout.decode("utf-8-sig"))))


def totals(rows, column):
    by_performer = Counter()
    for row in rows:
        by_performer[row["performer"]] += Decimal(row[column])
    return by_performer


itinerary, absences, slips, received = [], [], [], Counter()
allowed, withheld = Counter(), Counter()
for week in range(WEEKS):
    itinerary.append(f"{day(week, 0)},,travel,{place(week)}")
    itinerary.append(f"{day(week, 1)},{day(week, 6)},show,{place(week)}")
    for name in CAST:
        salary = Decimal(random.randrange(100_000, 300_000)) / 100
        slips.append(f"{name},{day(week, 10)},salary,{day(week, -3)},{day(week, 3)},{salary},,")
        slips.append(f"{name},{day(week, 10)},fee,{day(week, 5)},,99.99,,")
        received[name] += salary + Decimal("99.99")

        # Each allowance line overlaps the next by a day.
        allowance, tax = round(salary / 3, 2), round(salary / 20, 2)
        dates = f"{day(week, 0)},{day(week, 7)}"
        slips.append(f"{name},{day(week, 10)},allowance,{dates},{allowance},,")
        slips.append(f"{name},{day(week, 10)},tax,{dates},{tax},{place(week)}")
        slips.append(f"{name},{day(week, 10)},tax,{dates},{tax},,J1")
        allowed[name] += allowance
        withheld[name] += 2 * tax
        if random.random() < 0.1:
            absences.append(f"{name},{day(week, 2)},,sick,,")

save("itinerary.csv", "from,to,activity,city,jurisdiction", itinerary)
save("absences.csv", "performer,from,to,reason,city,jurisdiction", absences)
save("payslips.csv", "performer,paid,kind,from,to,amount,city,jurisdiction", slips)
save("cast.csv", "performer,home_city,home_jurisdiction,joined,left",
     [f"{name},{place(1)},," for name in CAST])
save("rules.csv", "jurisdiction,city,from,counting,daily_allowance,travel_allowance",
     [f"J{number},,,any_part,80,60" for number in range(30)])
save("limits.csv", "name,jurisdictions,counting,max_days,window_days,warn_at,applies_to",
     ["Stay,J0,any_part,7,180,6,everyone"])

cities, settlement = export("cities"), export("settlement")
assert totals(cities, "earnings") == totals(settlement, "earnings") == received
assert totals(settlement, "allowances_paid") == allowed
assert totals(settlement, "withheld") == withheld
assert totals(settlement, "covered") == totals(cities, "allowances")

returns = export("returns")
for column in ["earnings", "excess", "withheld"]:
    exact = Counter()
    for row in settlement:
        exact[row["performer"], row["jurisdiction"]] += Decimal(row[column])
    assert [(row["performer"], row["jurisdiction"]) for row in returns] == list(exact)
    assert all(abs(int(row[column]) - amount) < 1 for row, amount in zip(returns, exact.values()))
    assert totals(returns, column) == {
        name: total.quantize(1, ROUND_HALF_UP) for name, total in totals(settlement, column).items()
    }

# The tour visits J0 every thirtieth week, and each visit touches eight days.
assert [row["first_over"] for row in export("notices")] == [
    str(day(week, 7)) for _ in CAST for week in range(0, WEEKS, 30)
]
