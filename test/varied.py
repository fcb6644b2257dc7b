#!/usr/bin/env python3
"""Audits the charts of many different productions, and checks each swap by trying all the others."""
import collections
import datetime
import itertools
import json
import pathlib
import random
import re
import sys

sys.dont_write_bytecode = True
from audit import audit, audit_plan
from model import DAY, Production, dates_through

TOP = pathlib.Path(__file__).resolve().parent.parent

# These run over a year's end, a leap day and an ordinary February, and far into the future.
STARTS = ["2026-12-22", "2028-02-20", "2027-02-20", "9000-06-25"]

# The productions have to reach each of these at least ten times.
SITUATIONS = {
    # Statuses and gaps
    "work", "travel", "wait", "rest", "released", "no cast",
    "a gap of just the minimum", "a gap a day short", "a gap that travel uses up",
    # Swaps and plans
    "a swap", "no swap", "a swap that needs the calendar's first day",
    "a plan that's cut short", "a plan that runs out",
    # Trouble in the given schedule
    "a clash with work", "a clash with travel",
    "a shut location that stays", "a shut location that is mended",
    "a broken order that stays", "a broken order that is mended",
    # Far-off entries
    "one far-off entry", "several far-off entries", "a location's far-off entry",
    "an entry 180 days before", "an entry 181 days before", "an entry 180 days after", "an entry 181 days after",
    # What `cheapest_gaps` decides
    "a cheaper hold", "a cheaper trip", "a tie", "a cheaper trip that the minimum forbids",
    "a clash that goes with its trip", "a swap that the cheaper ways change", "a swap that a trip no longer rules out",
}


def make_contract(rng):
    def rate():
        # Repeated values make ties, and the largest makes totals that a float would round.
        return rng.choice([0, 0.01, 100, 100, rng.randrange(500_000) / 100, 10**13 + 1])

    contract = {"work_rate": rate(), "wait_rate": rate()}
    if rng.random() < 0.8:
        contract["release_gap"] = rng.randint(1, 9)
    if rng.random() < 0.6:
        contract["travel"] = {"days": rng.choice([1, 1, 2, 3, 5]), "rate": rate()}
    if rng.random() < 0.5:
        contract["pays_days_off"] = rng.random() < 0.7
    return contract


def make_production(rng, shooting_days, cast_size):
    start = datetime.date.fromisoformat(rng.choice(STARTS))
    dates = [start]
    while len(dates) < shooting_days:
        dates.append(dates[-1] + rng.choice([1, 1, 1, 1, 1, 2, 3, 8]) * DAY)

    def absence():
        first = start + rng.randint(-7, (dates[-1] - start).days + 7) * DAY
        return rng.choice([str(first), f"{first}/{first + rng.randrange(4) * DAY}"])

    cast = [
        {
            "name": f"Zoë Işık <{n}> & Co",
            "contract": make_contract(rng),
            "unavailable": [absence() for _ in range(rng.choice([0, 0, 1, 3]))],
        }
        for n in range(cast_size)
    ]

    # A scene may be on several days or on none, and a name may be repeated or in another case.
    names = [spelling for actor in cast for spelling in (actor["name"], actor["name"].upper())]
    scenes = [
        {"id": f"{n}A", "cast": rng.choices(names, k=rng.randrange(4)) if names else []}
        for n in range(shooting_days + 2)
    ]
    ids = [scene["id"] for scene in scenes]
    days = [
        {"date": str(date), "scenes": rng.sample(ids, rng.choice([0, 1, 1, 2, 3])), "locked": rng.random() < 0.2}
        for date in dates
    ]
    rng.shuffle(days)
    return {"currency": rng.choice(["$", "£", "kr ", ""]), "cast": cast, "scenes": scenes, "days": days}


def with_long_diaries(rng, source):
    """Adds unavailable entries on both sides of the calendar, many of them at the edge of far off."""
    calendar = Production(source).calendar
    for resource in source["cast"] + source.get("locations", []):
        for _ in range(rng.choice([0, 1, 1, 2, 4])):
            distance = rng.choice([1, 179, 180, 180, 181, 181, 365, 200_000]) * DAY
            length = rng.choice([0, 0, 1, 30, 400]) * DAY
            before, after = calendar[0] - distance, calendar[-1] + distance
            spans = [(before - length, before), (after, after + length)]
            first, last = rng.choice(spans * 5 + [(calendar[0] - 365 * DAY, calendar[-1] + 365 * DAY)])
            entry = str(first) if first == last and rng.random() < 0.7 else f"{first}/{last}"
            resource["unavailable"].insert(rng.randint(0, len(resource["unavailable"])), entry)
    return source


def with_orders_and_locations(rng, source):
    """An order may be repeated or in a circle, and a location may be unused or named in another case."""
    dates = sorted(day["date"] for day in source["days"])
    source["locations"] = [
        {"name": f"Café Kıyı <{n}>", "unavailable": ["/".join(sorted(rng.choices(dates, k=rng.randint(1, 2))))]}
        for n in range(rng.randrange(4))
    ]
    share = rng.choice([0, 0.1, 0.3])
    for scene in source["scenes"]:
        if source["locations"] and rng.random() < 0.3:
            scene["location"] = rng.choice([str, str.upper])(rng.choice(source["locations"])["name"])
        if rng.random() < share:
            scene["after"] = rng.choices([other["id"] for other in source["scenes"] if other is not scene], k=rng.randrange(4))
    return source


def with_cheapest_gaps(rng, source):
    """Most trips cost about as much as a few days of waiting, so that the choice goes both ways.
    Some actors are unavailable on every day off among the shoots, where only a trip can clash."""
    production = Production(source)
    first, *_, last = production.shoots
    days_off = [str(day) for day in dates_through(first, last) if day not in production.shoots]
    for actor in source["cast"]:
        if rng.random() < 0.7:
            travel = {"days": rng.choice([1, 1, 2]), "rate": rng.choice([50, 100, 150, 150.01, 400])}
            actor["contract"] |= {"wait_rate": 100, "travel": travel, "release_gap": rng.randint(1, 6)}
        if rng.random() < 0.3:
            actor["unavailable"] = days_off
    return source | {"cheapest_gaps": True}


def productions():
    yield "the README's", json.loads(re.search(r"```json(.*?)```", (TOP / "README.md").read_text("utf-8"), re.S)[1])
    for path in ("examples/salt-harbor.json", "test/data/two-actors.json"):
        yield path, json.loads((TOP / path).read_text("utf-8"))
    for n in range(31):
        yield f"day {n + 1} of January's", {"cast": [], "scenes": [], "days": [{"date": f"2027-01-{n + 1:02}", "scenes": []}]}
    for seed in range(400):
        rng = random.Random(seed)
        sizes = (45, 15) if seed % 100 == 0 else (rng.randint(1, 16), rng.randint(0, 6))
        yield f"seed {seed}", make_production(rng, *sizes)
    for seed in range(400, 500):
        rng = random.Random(seed)
        yield f"seed {seed}", with_long_diaries(rng, make_production(rng, rng.randint(1, 10), rng.randint(1, 5)))
    for seed in range(500, 1000):
        rng = random.Random(seed)
        source = with_orders_and_locations(rng, make_production(rng, rng.randint(2, 12), rng.randint(1, 5)))
        yield f"seed {seed}", with_long_diaries(rng, source) if seed % 4 == 0 else source
    for seed in range(1000, 1300):
        rng = random.Random(seed)
        source = with_cheapest_gaps(rng, make_production(rng, rng.randint(4, 16), rng.randint(1, 5)))
        yield f"seed {seed}", with_orders_and_locations(rng, source) if seed % 4 == 0 else source


def situations(production, swap):
    """Names the awkward cases that a production has."""
    shoots = production.shoots
    yield "a swap" if swap else "no swap"
    if not production.actors:
        yield "no cast"
    if any(map(production.far_off, production.locations)):
        yield "a location's far-off entry"
    for trouble, find in (("a shut location", production.shut_out), ("a broken order", production.broken_orders)):
        if swap and find(shoots):
            yield f"{trouble} that {'stays' if find(production.swapped(*swap)) == find(shoots) else 'is mended'}"

    for actor in production.actors:
        statuses = actor.statuses(shoots)
        yield from set(statuses.values())
        yield from (f"a clash with {duty}" for duty in set(actor.clashes(statuses).values()))
        work = [day for day, status in statuses.items() if status == "work"]
        gaps = {(after - before).days - 1 for before, after in zip(work, work[1:])}
        if actor.minimum in gaps:
            yield "a gap of just the minimum" if actor.minimum > 2 * actor.trip else "a gap that travel uses up"
        if actor.minimum and actor.minimum > 2 * actor.trip + 1 and actor.minimum - 1 in gaps:
            yield "a gap a day short"
        if swap and production.calendar[0] in actor.statuses(production.swapped(*swap)).keys() - statuses.keys():
            yield "a swap that needs the calendar's first day"
        if far_off := production.far_off(actor):
            yield "one far-off entry" if len(far_off) == 1 else "several far-off entries"
        for first, last in actor.diary:
            if (distance := production.distance(first, last)) in (180, 181):
                yield f"an entry {distance} days {'before' if last < production.calendar[0] else 'after'}"


def choices(production, plain, swap):
    """Names what `cheapest_gaps` decides in a production. `plain` is the same one without it."""
    shoots = production.shoots
    if swap != plain.best_swap():
        yield "a swap that the cheaper ways change"
    if swap and not plain.allows(*swap):
        yield "a swap that a trip no longer rules out"

    for actor, plain_actor in zip(production.actors, plain.actors):
        statuses, plain_statuses = actor.statuses(shoots), plain_actor.statuses(shoots)
        assert actor.pay(statuses) <= plain_actor.pay(plain_statuses), f"{actor.name} costs more"
        if actor.clashes(statuses) != actor.clashes(plain_statuses):
            yield "a clash that goes with its trip"
        work = [day for day, status in statuses.items() if status == "work"]
        for before, after in zip(work, work[1:]):
            held, home = actor.ways_through(before, after, shoots)
            extra = actor.cost(home) - actor.cost(held)
            if actor.may_release(home) and actor.trip:
                yield "a tie" if extra == 0 else "a cheaper hold" if extra > 0 else "a cheaper trip"
            elif "released" in home and not actor.may_release(home) and extra < 0:
                yield "a cheaper trip that the minimum forbids"


seen = collections.Counter()
for (name, source), most in zip(productions(), itertools.cycle([2, 3, 99])):
    try:
        swap = audit(source, "production.json")
        production = Production(source)
        assert swap == production.best_swap(), f"it swaps {swap}, and should swap {production.best_swap()}"
        swaps = audit_plan(source, "production.json", most)
        assert swaps == production.plan(most), f"it plans {swaps}, and should plan {production.plan(most)}"
        if source.get("cheapest_gaps"):
            seen.update(choices(production, Production(source | {"cheapest_gaps": False}), swap))
    except Exception:
        print(f"in {name} production: {json.dumps(source)}", file=sys.stderr)
        raise
    seen.update(situations(production, swap))
    if len(swaps) > 1:
        seen["a plan that's cut short" if len(swaps) == most else "a plan that runs out"] += 1

rare = {name: seen[name] for name in SITUATIONS if seen[name] < 10}
assert not rare, f"too few productions reach {rare}"
assert seen.keys() <= SITUATIONS, f"SITUATIONS leaves out {seen.keys() - SITUATIONS}"
