#!/usr/bin/env python3
"""Issues a year of notices with weekdays and weekly hours through the built program, $PROGRAM.

Half of their sentences run until further notice. The last summary is compared with a plain model
that types out every week, and the time that a key takes is printed.
"""
import datetime
import random
import re

from driver import FIRST_DAY, GEAR, PLACES, Office, written

NOTICES = 52
WEEKDAYS = ["Monday", "Tuesday", "Wednesday", "Thursday", "Friday", "Saturday", "Sunday"]
TIMES = ["12 am", *(f"{n} am" for n in range(1, 12)), "noon", *(f"{n} pm" for n in range(1, 12))]
TIMES.append("midnight")

# Hours count from FIRST_DAY, and a set of them is the bits of a number. The model stops long after
# the last date that's typed.
DAYS = 80 * 7
END = DAYS * 24


def span(start, end):
    return (1 << end) - (1 << start)


def within(stretches, start, end):
    """Adds up the stretches, cut off at these hours."""
    return sum(span(max(a, start), min(b, end)) for a, b in stretches if a < end and start < b)


def typed_out(weekdays, opens, length):
    days = [day for day in range(-7, DAYS) if (FIRST_DAY.weekday() + day) % 7 in weekdays]
    return [(day * 24 + opens, day * 24 + opens + length) for day in days]


def stretches_in(words):
    """Every stretch of a phrase such as "on Mondays", and its dates' first and last hours."""
    if weekly := re.fullmatch(r"weekly from (.+) (\w+) to (.+) (\w+)", words):
        opens, closes = TIMES.index(weekly[1]), TIMES.index(weekly[3])
        first, last = WEEKDAYS.index(weekly[2]), WEEKDAYS.index(weekly[4])
        return typed_out([first], opens, ((last - first) * 24 + closes - opens) % 168), 0, 24

    times, _, names = f" {words}".partition(" on ")
    weekdays = [WEEKDAYS.index(name) for name in re.findall(r"\w+day", names)] or range(7)
    if " through " in names:
        weekdays = [(weekdays[0] + n) % 7 for n in range((weekdays[1] - weekdays[0]) % 7 + 1)]
    daily = re.search(r"from (.+) to (.+)", times)
    opens, closes = (TIMES.index(daily[1]), TIMES.index(daily[2])) if daily else (0, 24)
    length = (closes - opens) % 24 or 24
    return typed_out(weekdays, opens, length), opens, opens + length


def hour_of(words, unsaid):
    """Reads a date. If it has no time before it, that's `unsaid`."""
    clock, date = re.fullmatch(r"(?:(.+) )?(\w{3} \w{3} \d+, \d{4})", words).groups()
    day = (datetime.datetime.strptime(date, "%a %b %d, %Y").date() - FIRST_DAY).days
    return day * 24 + (TIMES.index(clock) if clock else unsaid)


def ends_in(words, opens, closes):
    if one_day := re.fullmatch(r"(?:from (.+) to (.+) )?on (.+)", words):
        first, last, date = one_day.groups()
        return hour_of(date, TIMES.index(first or "12 am")), hour_of(date, TIMES.index(last or "midnight"))
    first, last = re.fullmatch(r"from (.+) (?:to|through|until) (.+)", words).groups()
    return hour_of(first, opens), END if last == "further notice" else hour_of(last, closes)


def hours_in(line):
    cycle, comma, dates = line.rpartition(", from ")
    if not comma:
        return span(*ends_in(line, 0, 24))

    stretches, opens, closes = stretches_in(cycle)
    start, end = ends_in(f"from {dates}", opens, closes)
    hours, uncut = within(stretches, start, end), within(stretches, 0, END)
    assert hours >> start & 1 and not (start and uncut >> start - 1 & 1), line
    assert end == END or (hours >> end - 1 & 1 and not uncut >> end & 1), line
    assert bin(hours & ~(hours << 1)).count("1") >= 3, line
    return hours


# The model: for each place and gear, the hours that each notice and sentence has open.
model = {(place, gear): {} for place in PLACES for gear in GEAR}
office = Office()
rng = random.Random(1)
for notice in range(1, NOTICES + 1):
    lines = []
    places = rng.sample(PLACES, 20)
    for sentence in range(1, 5):
        mine, gear = places[sentence - 1 :: 4], rng.sample(GEAR, 4)
        (early, late), (one, other) = rng.sample(TIMES[:24], 2), rng.sample(WEEKDAYS, 2)
        cycle = rng.choice([
            f"on {one}s and {other}s",
            f"daily from {early} to {late} on {one} through {other}",
            f"weekly from {early} {one} to {late} {other}",
        ])
        first = notice * 7 + rng.randrange(14)
        last = rng.choice([first + rng.randrange(7, 60), None])
        opens = rng.random() < 0.7
        lines.append(
            f"{', '.join(mine)} are {'open' if opens else 'closed'} to {' and '.join(gear)} {cycle},"
            f" from {written(first)} {f'through {written(last)}' if last else 'until further notice'}."
        )

        stretches, start, end = stretches_in(cycle)
        covered = within(stretches, first * 24 + start, last * 24 + end if last else END)
        for key in [(p, g) for p in mine for g in gear]:
            model[key] = {cited: hours & ~covered for cited, hours in model[key].items()}
            model[key][notice, sentence] = covered if opens else 0
    office.issue(notice, lines)

office.time_keys_after("All places are closed weekly from 6 am Monday to 6 pm Thursday, until further notice")
office.quit()

listed = {key: {} for key in model}
with open(f"office/summary-{NOTICES:03}.txt") as summary:
    for line in summary.read().splitlines():
        if period := re.fullmatch(r" +(.*) \(notice (\d+), sentence (\d+)\)", line):
            hours, cited = hours_in(period[1]), (int(period[2]), int(period[3]))
            for said in [listed[place, g] for g in gear]:
                assert not said.get(cited, 0) & hours, line
                said[cited] = said.get(cited, 0) | hours
        elif line.startswith("  Open to "):
            gear = re.findall(r"net \d", line)
        else:
            place = line
for key, opened in model.items():
    assert listed[key] == {cited: hours for cited, hours in opened.items() if hours}, key
