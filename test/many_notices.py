#!/usr/bin/env python3
"""Issues two years of weekly notices through the built program, $PROGRAM, on a pseudo-terminal.

It's the hard case: all of them are still in force, over a long list. The last summary is compared
with a plain day-by-day model, and the time that a key takes is printed.
"""
import datetime
import os
import random
import re

from driver import FIRST_DAY, GEAR, PLACES, Office, written

NOTICES = 100


def day_of(text):
    return (datetime.datetime.strptime(text, "%a %b %d, %Y").date() - FIRST_DAY).days


# The model: for each place, gear and day that's open, the notice and sentence that say so.
model = {}
office = Office()
rng = random.Random(1)
for notice in range(1, NOTICES + 1):
    lines = []
    places = rng.sample(PLACES, 20)
    for sentence in range(1, 5):
        mine, gear = places[sentence - 1 :: 4], rng.sample(GEAR, 4)
        first = notice * 7 + rng.randrange(14)
        last = first + rng.randrange(1, 30)
        opens = rng.random() < 0.7
        lines.append(
            f"{', '.join(mine)} are {'open' if opens else 'closed'} to {' and '.join(gear)}"
            f" from {written(first)} through {written(last)}, except {mine[0]} on {written(last)}."
        )
        for key in [(p, g, d) for p in mine for g in gear for d in range(first, last + 1)]:
            if (key[0], key[2]) != (mine[0], last):
                model[key] = (notice, sentence) if opens else None
    office.issue(notice, lines)

office.time_keys_after("All places are closed until further notice")
office.quit()
assert len(os.listdir("office")) == 2 * NOTICES + 1

listed = {}
with open(f"office/summary-{NOTICES:03}.txt") as summary:
    for line in summary.read().splitlines():
        period = re.fullmatch(r" +(?:on|from) (.*) \(notice (\d+), sentence (\d+)\)", line)
        if period:
            ends = [day_of(end) for end in period[1].split(" through ")]
            for key in [(place, g, d) for g in gear for d in range(ends[0], ends[-1] + 1)]:
                assert key not in listed, key
                listed[key] = (int(period[2]), int(period[3]))
        elif line.startswith("  Open to "):
            gear = re.findall(r"net \d", line)
        else:
            place = line
assert listed == {key: source for key, source in model.items() if source}
