#!/usr/bin/env python3
"""Compares the built program, $PROGRAM, with a plain version, on random records that have gaps.

It has Python's calendar and fractions, and works backward from the last day, so it shares neither
code nor method with the program.
"""
import calendar
import os
import random
import subprocess
from collections import Counter
from datetime import date, timedelta
from fractions import Fraction
from functools import cache

TYPES = ["dry", "normal", "wet"]


def classify(rain, first_month, month_count):
    """Returns each classed year's type, by the year in which its season starts."""
    totals = {}
    for year in range(1995, 2010):
        total = 0
        for later in range(month_count):
            y, m = divmod(year * 12 + first_month - 1 + later, 12)
            days = [date(y, m + 1, d + 1) for d in range(calendar.monthrange(y, m + 1)[1])]
            amounts = [rain[day] for day in days if day in rain]
            if Fraction(len(amounts), len(days)) < Fraction(80, 100):
                break
            total += Fraction(sum(amounts), len(amounts)) * len(days)
        else:
            totals[year] = total

    ranked = sorted(totals.values())
    types = {}
    for year, total in totals.items():
        place = (ranked.index(total) + Fraction(ranked.count(total), 2)) / len(ranked)
        types[year] = "dry" if 3 * place < 1 else "wet" if 3 * place > 2 else "normal"
    return types


def nearest_season(day, first_month, month_count):
    def distance(year):
        since_start = (day.year - year) * 12 + day.month - first_month
        return max(-since_start, since_start - (month_count - 1), 0)

    return min([day.year - 2, day.year - 1, day.year, day.year + 1], key=distance)


def chance_in(kind, counts, periods, months):
    @cache
    def from_day(age, run):
        if age == len(months):
            return Fraction(0)
        befores = [True, False] if age == 0 else [run > 0]
        dry, wet = (sum(counts[kind, months[age], b, a] for b in befores) for a in [True, False])
        harms = any(first <= age <= last and run + 1 >= limit for first, last, limit in periods)
        if_dry = 1 if harms else from_day(age + 1, run + 1)
        return (dry * if_dry + wet * from_day(age + 1, 0)) / (dry + wet)

    return from_day(0, 0)


def check(seed, seen):
    rng = random.Random(seed)
    days = [date(1997, 1, 1) + timedelta(n) for n in range(rng.choice([800, 2500, 4000]))]
    gaps = rng.choice([0, 0.05, 0.12])
    wetness = {month: rng.choice([0.05, 0.3, 0.5, 0.6]) for month in range(1, 13)}
    rain = {
        day: rng.choice([2, 3]) if rng.random() < wetness[day.month] else rng.choice([0, 1])
        for day in days
        if rng.random() >= gaps
    }
    rows = [f"{day},{rain.get(day, '')}\n" for day in days if day in rain or rng.random() < 0.5]
    rng.shuffle(rows)
    periods = []
    for _ in range(rng.randint(1, 3)):
        first, last = sorted([rng.randint(0, 50), rng.randint(0, 50)])
        periods.append((first, last, rng.randint(1, min(last + 1, 12))))
    season = first_month, month_count = rng.randint(1, 12), rng.choice([1, 2, 3, 6, 11, 12])
    weights = rng.choice([[45, 35, 20], [1, 1, 1], [0, 1, 0], [7, 0, 2]])
    start = date(2027, 6, 1) + timedelta(rng.randrange(365))
    dates = [start + timedelta(n) for n in range(45)]
    length, min_pairs = rng.randint(1, 8), rng.choice([1, 8, 15, 25])

    with open("rain.csv", "w") as file:
        file.write("date,rain_mm\n" + "".join(rows))
    with open("crop.csv", "w") as file:
        file.write("first_day,last_day,dry_days\n" + "".join("%d,%d,%d\n" % p for p in periods))
    arguments = f"""--rain rain.csv --crop crop.csv --exact --wet-mm 2 --window {length}
        --season {first_month}-{(first_month + month_count - 2) % 12 + 1} --min-pairs {min_pairs}
        --outlook {"/".join(map(str, weights))} --from {dates[0]} --to {dates[-1]}"""
    ran = subprocess.run([os.environ["PROGRAM"], *arguments.split()], capture_output=True, text=True)
    *_, exact, recommendation = ran.stdout.split("\n\n")

    types = classify(rain, *season)
    counts = Counter(
        (types.get(nearest_season(day, *season)), day.month, rain[before] < 2, rain[day] < 2)
        for before, day in zip(days, days[1:])
        if before in rain and day in rain
    )
    shares = {kind: Fraction(w, sum(weights)) for kind, w in zip(TYPES, weights) if w}
    lines, trusted = ["Exact chances"], []
    for planted in dates:
        months = [(planted + timedelta(n)).month for n in range(max(p[1] for p in periods) + 1)]
        fewest = min(
            counts[kind, month, before, True] + counts[kind, month, before, False]
            for kind in shares
            for month in months
            for before in [True, False]
        )
        chance, shown = None, "-"
        if fewest > 0:
            chance = sum(shares[k] * chance_in(k, counts, periods, months) for k in shares)
            shown = f"{chance.numerator}/{chance.denominator}"
        lines.append(f"{planted}  {shown}" + ("  excluded" if fewest < min_pairs else ""))
        trusted.append(chance if fewest >= min_pairs else None)
        seen.add("unknown" if fewest == 0 else "thin" if fewest < min_pairs else "trusted")
    assert exact.split("\n") == lines, f"seed {seed}: the chances differ"

    windows = [(trusted[at : at + length], at) for at in range(len(dates) - length + 1)]
    allowed = [(max(chances), at) for chances, at in windows if None not in chances]
    assert ran.returncode == (0 if allowed else 1), f"seed {seed}: the exit code differs"
    if allowed:
        _, at = min(allowed)
        expected = f"{dates[at]} to {dates[at + length - 1]}"
        assert expected in recommendation, f"seed {seed}: the window differs"
        seen.add("all windows" if len(allowed) == len(windows) else "some windows")


seen = set()
for seed in range(40):
    check(seed, seen)
assert seen == {"unknown", "thin", "trusted", "all windows", "some windows"}, seen
