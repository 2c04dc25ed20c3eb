#!/usr/bin/env python3
"""Issues 100 notices through the built program, $PROGRAM, and renames all of a long list four times.

The last summary has to be that of an office that renamed nothing, but for its headings. The time
that a key takes is printed for each.
"""
import json
import os
import random
import re

from driver import GEAR, PLACES, Office, written

ROUNDS, NOTICES_EACH = 5, 20


def called(name, changes):
    return "New " * changes + name


def formerly(name, changes):
    return [f"formerly {called(name, earlier)}" for earlier in reversed(range(changes))]


def rename_all(changes):
    with open("office/office.json") as file:
        records = json.load(file)
    places, gear = (
        [", ".join([called(name, changes), *formerly(name, changes)]) for name in names]
        for names in (PLACES, GEAR)
    )
    records["list_text"] = "\n".join(["Places:", *places, "Gear:", *gear])
    with open("office/office.json", "w") as file:
        json.dump(records, file)


def sentences(notice, changes):
    rng = random.Random(notice)
    places = [called(name, changes) for name in rng.sample(PLACES, 20)]
    for mine in (places[at::4] for at in range(4)):
        gear = [called(name, changes) for name in rng.sample(GEAR, 4)]
        first = notice * 7 + rng.randrange(14)
        last = first + rng.randrange(1, 30)
        yield (
            f"{', '.join(mine)} are {'open' if rng.random() < 0.7 else 'closed'}"
            f" to {' and '.join(gear)} from {written(first)} through {written(last)},"
            f" except {mine[0]} on {written(last)}."
        )


def last_summary(is_renaming):
    Office().quit()
    for batch in range(ROUNDS):
        changes = batch if is_renaming else 0
        rename_all(changes)
        office = Office(is_new=False)
        for notice in range(batch * NOTICES_EACH + 1, (batch + 1) * NOTICES_EACH + 1):
            office.issue(notice, sentences(notice, changes))
        if batch == ROUNDS - 1:
            office.time_keys_after("All places are closed until further notice")
        office.quit()

    with open(f"office/summary-{ROUNDS * NOTICES_EACH:03}.txt") as summary:
        text = summary.read()
    os.rename("office", "renamed" if is_renaming else "plain")
    return text.split("\n\n", 1)[1]


def heading(found):
    return f"{called(found[0], ROUNDS - 1)} ({', '.join(formerly(found[0], ROUNDS - 1))})"


plain = last_summary(is_renaming=False)
assert "Open to" in plain
assert last_summary(is_renaming=True) == re.sub(r"(Reach|net) \d+", heading, plain)
