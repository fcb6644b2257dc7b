#!/usr/bin/env python3
"""Audits productions in which many scenes have no day yet, and many orders pass through them."""
import collections
import datetime
import json
import os
import random
import subprocess
import sys

sys.dont_write_bytecode = True
from audit import audit_plan
from model import Production


def make_production(rng):
    """A scene may be on two days. Most orders follow the days, and the rest are broken or in circles."""
    story = [str(n) for n in range(rng.randint(6, 16))]
    days = [{"date": f"2027-03-{n + 1:02}", "scenes": []} for n in range(rng.randint(3, 8))]
    for at, id in enumerate(story):
        for _ in range(rng.choice([0, 0, 0, 1, 1, 2])):
            days[min(at * len(days) // len(story) + rng.choice([0, 0, 0, 1]), len(days) - 1)]["scenes"].append(id)

    cast = [{"name": name, "contract": {"work_rate": 900, "wait_rate": rng.randint(1, 450)}} for name in "ABCD"]
    scenes = []
    for at, id in enumerate(story):
        others = story[:at] * 4 + story[at + 1 :] * (rng.random() < 0.5)
        after = rng.choices(others, k=rng.choice([0, 1, 1, 2, 3])) if others else []
        scenes.append({"id": id, "cast": rng.sample("ABCD", rng.randrange(3)), "after": after})
    rng.shuffle(scenes)
    return {"cast": cast, "scenes": scenes, "days": days}


def can_be_finished(production):
    """Gives each scene that's on no day the earliest date that it can have, and tries the written orders."""
    dates = {id: [day for day, shoot in production.shoots.items() if id in shoot.scenes] for id in production.scenes}
    dates |= {id: [datetime.date.min] for id in production.unscheduled}
    for id in production.unscheduled * len(production.unscheduled):
        dates[id] = [max(day for other in [id, *production.after.get(id, [])] for day in dates[other])]
    return all(min(dates[id]) >= max(dates[named]) for id, after in production.after.items() for named in after)


seen = collections.Counter()
for seed in range(600):
    source = make_production(random.Random(seed))
    stage = given = Production(source)
    try:
        swaps = audit_plan(source, "production.json", 9)
        for swap in swaps:
            before, stage = stage, stage.with_swap(*swap)
            assert can_be_finished(stage) or not can_be_finished(before), f"{swap} leaves a scene no date"
        assert swaps == given.plan(9), f"it plans {swaps}, and should plan {given.plan(9)}"
    except Exception:
        print(f"in seed {seed} production: {json.dumps(source)}", file=sys.stderr)
        raise

    written = Production(source)
    written.orders = [(id, named) for id, named in given.orders if named in given.after[id]]
    chained = collections.Counter(id for id, named in given.broken_orders(given.shoots) if named not in given.after[id])
    seen["a plan that a chain changes"] += swaps != written.plan(9)
    seen["a swap that has to leave dates for the rest"] += bool(swaps) and can_be_finished(given)
    seen["a scene with several broken chains"] += max(chained.values(), default=0) > 1
    seen["a circle back to a scene on two days"] += any(
        id in given.after.get(link, []) and sum(id in shoot.scenes for shoot in given.shoots.values()) > 1
        for id, link in given.orders
        if link in given.unscheduled
    )

assert min(seen.values()) >= 10, seen

# Each of 100,000 scenes on no day comes after the two before it, so there are countless chains.
ids = [str(n) for n in range(100_002)]
ladder = {
    "cast": [],
    "scenes": [{"id": id, "cast": [], "after": ids[max(n - 2, 0) : n]} for n, id in enumerate(ids)],
    "days": [{"date": "2027-03-01", "scenes": [ids[-1]]}, {"date": "2027-03-02", "scenes": [ids[0]]}],
}
run = subprocess.run([os.environ["PROGRAM"], "--list"], input=json.dumps(ladder), capture_output=True, text=True, check=True)
assert run.stderr.splitlines()[100_000:] == ["cast-days: warning: scene 100001 starts before scene 0 is finished"]
