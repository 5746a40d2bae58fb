#!/usr/bin/env python3
"""Compares all that $PROGRAM prints with a plain version, on random records that have gaps.

It has Python's calendar and fractions, and works backward from the last day, so it shares neither
code nor method with the program.
"""
import calendar
import math
import os
import random
import subprocess
from collections import Counter
from datetime import date, timedelta
from fractions import Fraction
from functools import cache
from itertools import groupby, zip_longest

TYPES = ["dry", "normal", "wet"]
WEATHER = {True: "dry", False: "wet"}
VERDICTS = ["damaged", "spared", "unknown"]
STRETCH_COUNTS = ["no stretch", "one stretch", "several stretches"]
DEFAULTS = {"wet-mm": 1, "min-pairs": 20, "min-coverage": 80, "window": 10}


def month_without_zeros(rain):
    """Returns the name of the first month for which the record is refused, or None."""
    first, last = min(rain), max(rain)
    days = [first + timedelta(n) for n in range((last - first).days + 1)]
    for month in range(1, 13):
        amounts = [rain.get(day) for day in days if day.month == month]
        missing = amounts.count(None)
        if len(amounts) - missing >= 20 and 0 not in amounts and missing >= 20:
            return calendar.month_name[month]
    return None


def classify(rain, min_coverage, first_month, month_count):
    """Returns each classed year's type, by the year in which its season starts."""
    totals = {}
    for year in range(1995, 2010):
        total = 0
        for later in range(month_count):
            y, m = divmod(year * 12 + first_month - 1 + later, 12)
            days = [date(y, m + 1, d + 1) for d in range(calendar.monthrange(y, m + 1)[1])]
            amounts = [rain[day] for day in days if day in rain]
            if Fraction(len(amounts), len(days)) < Fraction(min_coverage, 100):
                break
            total += Fraction(sum(amounts), len(amounts)) * len(days)
        else:
            totals[year] = total

    ranked = sorted(totals.values())
    types = {}
    for year, total in totals.items():
        place = (ranked.index(total) + Fraction(ranked.count(total), 2)) / len(ranked)
        types[year] = "dry" if 3 * place < 1 else "wet" if 3 * place > 2 else "normal"
    return types


def nearest_season(day, first_month, month_count):
    def distance(year):
        since_start = (day.year - year) * 12 + day.month - first_month
        return max(-since_start, since_start - (month_count - 1), 0)

    return min([day.year - 2, day.year - 1, day.year, day.year + 1], key=distance)


def chance_in(kind, counts, periods, months):
    """Returns the chance, or None if it's unknown, and the samples that it took to work it out."""
    used = set()

    def harms(age, run):
        return any(first <= age <= last and run >= limit for first, last, limit in periods)

    @cache
    def from_day(age, run):
        if not any(harms(age + n, run + n + 1) for n in range(len(months) - age)):
            return Fraction(0)
        befores = [True, False] if age == 0 else [run > 0]
        dry, wet = (sum(counts[kind, months[age], b, a] for b in befores) for a in [True, False])
        after = "" if age == 0 else f" after a {WEATHER[run > 0]} day"
        name = f"{after} in {calendar.month_name[months[age]]} of {kind} years"
        used.add((dry + wet, TYPES.index(kind), age, name))
        if_dry = dry and (1 if harms(age, run + 1) else from_day(age + 1, run + 1))
        if_wet = wet and from_day(age + 1, 0)
        return Fraction(dry * if_dry + wet * if_wet, dry + wet or 1)

    chance = from_day(0, 0)
    return chance if min(used)[0] > 0 else None, used


def percent(chance):
    if chance is None:
        return "-"
    if 0 < chance < Fraction(1, 20_000):
        return "<0.01%"
    if 1 - Fraction(1, 20_000) <= chance < 1:
        return ">99.99%"
    return "%d.%02d%%" % divmod(math.floor(chance * 10_000 + Fraction(1, 2)), 100)


def year_name(year, first_month, month_count):
    return f"{year}/{(year + 1) % 100:02}" if first_month + month_count > 13 else str(year)


def year_lines(types, on_record, first_month, month_count):
    def names(years):
        return " ".join(year_name(year, first_month, month_count) for year in sorted(years))

    lines = [
        f"Years classed as {kind}: {names(y for y in types if types[y] == kind) or 'none'}"
        for kind in TYPES
    ]
    left_out = on_record - types.keys()
    return lines + ([f"Years left out for gaps: {names(left_out)}"] if left_out else [])


def count_lines(counts):
    return ["Pairs of days", "years month dry>dry dry>wet wet>dry wet>wet"] + [
        f"{kind} {calendar.month_name[month]} "
        + " ".join(str(counts[kind, month, a, b]) for a in WEATHER for b in WEATHER)
        for kind in TYPES
        for month in range(1, 13)
    ]


def planting_in(year, planted, season):
    months = [date(y, planted.month, 1) for y in range(year - 2, year + 3)]
    [month] = [month for month in months if nearest_season(month, *season) == year]
    is_absent = (planted.month, planted.day) == (2, 29) and not calendar.isleap(month.year)
    return month.replace(day=28 if is_absent else planted.day)


def replay(is_dry, periods, planted):
    """Returns the verdict and any first damage, by following every weather that fits the record."""
    unharmed_runs, some_were_harmed = {0}, False
    for age in range(max(last for _, last, _ in periods) + 1):
        day = planted + timedelta(age)
        ways = [is_dry[day]] if day in is_dry else [True, False]
        runs = {run + 1 if dry else 0 for run in unharmed_runs for dry in ways}
        limits = [limit for first, last, limit in periods if first <= age <= last]
        unharmed_runs = {run for run in runs if all(run < limit for limit in limits)}
        if not unharmed_runs:
            return "damaged", day
        some_were_harmed |= unharmed_runs != runs
    return "unknown" if some_were_harmed else "spared", None


def history_parts(is_dry, periods, season, types, shares, dates, window, seen):
    verdicts, damage = {}, {}
    for year in types:
        for day in dates:
            planted = planting_in(year, day, season)
            verdicts[year, day], damage[year, day] = replay(is_dry, periods, planted)
    seen.update(f"replay {verdict}" for verdict in verdicts.values())

    def tally(years, days):
        found = Counter(verdicts[year, day] for year in years for day in days)
        return " ".join(str(found[verdict]) for verdict in VERDICTS)

    def share(day, counted):
        sizes = Counter(types.values())
        if any(shares[kind] and not sizes[kind] for kind in TYPES):
            return None
        return sum(shares[k] / sizes[k] for y, k in types.items() if verdicts[y, day] in counted)

    by_date = ["Past years by planting date", "planting damaged spared unknown at least at most"]
    for day in dates:
        least, most = share(day, ["damaged"]), share(day, ["damaged", "unknown"])
        by_date.append(f"{day} {tally(types, [day])} {percent(least)} {percent(most)}")
    by_year = ["Past years in the safest window", "year type damaged spared unknown first damage"]
    for year in sorted(types):
        first = min(filter(None, (damage[year, day] for day in window)), default="-")
        by_year.append(f"{year_name(year, *season)} {types[year]} {tally([year], window)} {first}")
    return [by_date, by_year] if window else [by_date]


def stretch_lines(dates, trusted, limit, seen):
    chances = dict(zip(dates, trusted))

    def is_recommended(day):
        return chances[day] not in (None, 1) and chances[day] <= limit

    stretches = [list(days) for is_kept, days in groupby(dates, is_recommended) if is_kept]
    seen.add(STRETCH_COUNTS[min(len(stretches), 2)])
    rows = [f"{s[0]} {s[-1]} {len(s)} {percent(max(map(chances.get, s)))}" for s in stretches]
    table = ["from to days highest chance", *rows] if rows else ["none"]
    return [f"Recommended dates (chance at most {percent(limit)})", *table]


def expected(rain, periods, season, weights, dates, options, seen):
    """Returns the exit code, the lines of each part of the output, those that --history adds, and
    each date's chance, which is None if the date is excluded."""
    types = classify(rain, options["min-coverage"], *season)
    is_dry = {day: amount < options["wet-mm"] for day, amount in rain.items()}
    counts = Counter(
        (types.get(nearest_season(day, *season)), day.month, is_dry[before], is_dry[day])
        for day in rain
        if (before := day - timedelta(1)) in rain
    )
    shares = {kind: Fraction(weight, sum(weights)) for kind, weight in zip(TYPES, weights)}
    outlook = ", ".join(f"{percent(share)} {kind}" for kind, share in shares.items())
    table = [
        f"Chance of a damaging dry spell (outlook: {outlook})",
        "planting if dry if normal if wet chance",
    ]
    exact, trusted = ["Exact chances"], []
    for planted in dates:
        months = [(planted + timedelta(n)).month for n in range(max(p[1] for p in periods) + 1)]
        results = {kind: chance_in(kind, counts, periods, months) for kind in TYPES if shares[kind]}
        by_type = {kind: chance for kind, (chance, _) in results.items()}
        fewest, _, _, name = min(min(used) for _, used in results.values())
        chance = sum(shares[k] * by_type[k] for k in by_type) if fewest > 0 else None
        is_excluded = fewest < options["min-pairs"]
        row = [str(planted), *(percent(by_type.get(k)) for k in TYPES), percent(chance)]
        if is_excluded:
            row.append(f"excluded: {fewest} pair{'s' * (fewest != 1)}{name}")
        table.append(" ".join(row))
        shown = "-" if chance is None else f"{chance.numerator}/{chance.denominator}"
        exact.append(f"{planted} {shown}" + " excluded" * is_excluded)
        trusted.append(None if is_excluded else chance)
        seen.add("unknown" if fewest == 0 else "thin" if is_excluded else "trusted")

    length = options["window"]
    windows = [(trusted[at : at + length], at) for at in range(len(dates) - length + 1)]
    allowed = [(max(chances), at) for chances, at in windows if None not in chances]
    advice = f"No recommendation: every {length}-day window has a date with too little data."
    hopeful = [(worst, at) for worst, at in allowed if 1 not in trusted[at : at + length]]
    window = []
    if hopeful:
        worst, at = min(hopeful)
        window = dates[at : at + length]
        advice = f"Safest {length}-day window: {dates[at]} to {dates[at + length - 1]}"
        advice += f" (highest chance {percent(worst)})"
        seen.add("all windows" if len(allowed) == len(windows) else "some windows")
    elif allowed:
        advice = f"No recommendation: every {length}-day window with enough data"
        advice += " has a date of certain damage."
        seen.add("certain")

    years = year_lines(types, {nearest_season(day, *season) for day in rain}, *season)
    history = history_parts(is_dry, periods, season, types, shares, dates, window, seen)
    parts = [years, count_lines(counts), table, exact, [advice]]
    return 0 if hopeful else 1, parts, history, trusted


def check(seed, seen, months_without_zeros=0):
    rng = random.Random(seed)
    choices = {
        "wet-mm": Fraction(rng.choice(["0.2", "2", "5"])),
        "min-pairs": rng.choice([1, 8, 15, 25]),
        "min-coverage": rng.choice([50, 75, 90]),
        "window": rng.randint(1, 8),
    }
    given = {name: value for name, value in choices.items() if rng.random() < 0.7}
    options = DEFAULTS | given

    # The amounts are halves of the threshold, so that many days are just on it, and years can tie.
    days = [date(1997, 1, 1) + timedelta(n) for n in range(rng.choice([800, 2500, 4000]))]
    gaps = rng.choice([0, 0.05, 0.12])
    wetness = {month: rng.choice([0, 0.05, 0.3, 0.5, 0.6]) for month in range(1, 13)}
    rain = {
        day: Fraction(options["wet-mm"], 2)
        * rng.choice([2, 3] if rng.random() < wetness[day.month] else [0, 1])
        for day in days
        if rng.random() >= gaps
    }
    for month in rng.sample(range(1, 13), months_without_zeros):
        rain = {day: amount for day, amount in rain.items() if amount or day.month != month}
    rows = [
        f"{day},{float(rain[day]) if day in rain else rng.choice(['', 'NA', '999.0', '-9999'])}\n"
        for day in days
        if day in rain or rng.random() < 0.5
    ]
    rng.shuffle(rows)
    periods = []
    for _ in range(rng.randint(1, 3)):
        first, last = sorted([rng.randint(0, 50), rng.randint(0, 50)])
        periods.append((first, last, rng.randint(1, min(last + 1, 12))))
    season = first_month, month_count = rng.randint(1, 12), rng.choice([1, 2, 3, 6, 11, 12])
    weights = rng.choice([[45, 35, 20], [1, 1, 1], [0, 1, 0], [7, 0, 2]])
    start = date(2027, 6, 1) + timedelta(rng.randrange(365))
    dates = [start + timedelta(n) for n in range(45)]

    with open("rain.csv", "w") as file:
        file.write("date,rain_mm\n" + "".join(rows))
    with open("crop.csv", "w") as file:
        file.write("first_day,last_day,dry_days\n" + "".join("%d,%d,%d\n" % p for p in periods))
    arguments = f"""--rain rain.csv --crop crop.csv --exact --counts --missing 999 --missing -9999
        --season {first_month}-{(first_month + month_count - 2) % 12 + 1}
        --outlook {"/".join(map(str, weights))} --from {dates[0]} --to {dates[-1]}
        {" ".join(f"--{name} {float(value):g}" for name, value in given.items())}"""
    if month := month_without_zeros(rain):
        ran = run(arguments)
        assert (ran.returncode, ran.stdout) == (2, ""), f"seed {seed}: {month} wasn't refused"
        assert ran.stderr.startswith(f"dryspell: rain.csv: {month} "), f"seed {seed}: {ran.stderr}"
        seen.add("unwritten zeros")
        return

    code, parts, history, trusted = expected(rain, periods, season, weights, dates, options, seen)
    cells = {row.strip().split(",")[1] for row in rows}
    unmatched = [name for name, cell in [("999", "999.0"), ("-9999", "-9999")] if cell not in cells]
    seen.add("warning" if unmatched else "no warning")
    compare(seed, arguments, code, parts, unmatched)
    compare(seed, f"{arguments} --history", code, parts[:-1] + history + parts[-1:], unmatched)

    # The limits are in millionths of a percent: both ends, and the nearest two to a date's chance.
    edge = rng.choice([chance for chance in trusted if chance is not None] or [0]) * 10**8
    for limit in sorted({0, math.floor(edge), math.ceil(edge), 10**8}):
        option = "--max-chance %d.%06d" % divmod(limit, 10**6)
        added = stretch_lines(dates, trusted, Fraction(limit, 10**8), seen)
        compare(seed, f"{arguments} {option}", code, parts[:-1] + [added] + parts[-1:], unmatched)


def run(arguments):
    return subprocess.run([os.environ["PROGRAM"], *arguments.split()], capture_output=True, text=True)


def compare(seed, arguments, code, parts, unmatched):
    ran = run(arguments)

    # The tests in src/ check how the columns are spaced.
    printed = [" ".join(line.split()) for line in ran.stdout.splitlines()]
    lines = "\n\n".join("\n".join(part) for part in parts).split("\n")
    assert ran.returncode == code, f"seed {seed}: it exited with {ran.returncode}. {ran.stderr}"
    for got, wanted in zip_longest(printed, lines):
        assert got == wanted, f"seed {seed}: it printed\n{got}\nin place of\n{wanted}"
    warnings = [f'dryspell: warning: --missing "{name}" matches no cell' for name in unmatched]
    assert ran.stderr.splitlines() == warnings, f"seed {seed}: it warned {ran.stderr!r}"


seen = set()
for seed in range(60):
    check(seed, seen)
for seed in range(60, 80):
    check(seed, seen, months_without_zeros=2)
cases = {"unknown", "thin", "trusted", "all windows", "some windows", "certain", *STRETCH_COUNTS}
cases |= {"unwritten zeros", "warning", "no warning"}
assert seen == cases | {f"replay {verdict}" for verdict in VERDICTS}, seen
