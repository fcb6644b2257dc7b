#!/usr/bin/env python3
"""Charts long productions with the built program, then audits each picture against the input."""
import datetime
import random
import sys

sys.dont_write_bytecode = True
from audit import audit, audit_plan

START = datetime.date(2027, 1, 4)


def make_production(shooting_days, cast_size, per_week=5):
    rng = random.Random(1)
    dates = [str(START + datetime.timedelta(n // per_week * 7 + n % per_week)) for n in range(shooting_days)]
    cast = []
    for n in range(cast_size):
        contract = {
            "work_rate": rng.randrange(50_000, 500_000) / 100,
            "wait_rate": rng.randrange(250_000) / 100,
            "release_gap": rng.randrange(1, 15),
            "pays_days_off": n % 4 == 0,
        }
        if n % 3:
            contract["travel"] = {"days": n % 3, "rate": rng.randrange(90_000) / 100}
        cast.append({"name": f"Actor <{n}>", "contract": contract, "unavailable": rng.sample(dates, 3)})

    names = [actor["name"] for actor in cast]
    scenes = [{"id": str(n), "cast": rng.sample(names, 4)} for n in range(shooting_days * 8)]
    days = [
        {"date": date, "scenes": [str(n * 8 + k) for k in range(8)], "locked": n % 9 == 0}
        for n, date in enumerate(dates)
    ]
    return {"cast": cast, "scenes": scenes, "days": days}


def with_orders_and_locations(source):
    """Every scene has a location, and one in four comes after a scene from long before it."""
    rng = random.Random(2)
    dates = [day["date"] for day in source["days"]]
    source["locations"] = [{"name": f"Set {n}", "unavailable": rng.sample(dates, len(dates) // 20)} for n in range(40)]
    for n, scene in enumerate(source["scenes"]):
        scene["location"] = rng.choice(source["locations"])["name"]
        if n % 4 == 3:
            scene["after"] = [str(rng.randrange(n // 2))]
    return source


# By default this is two years of a daily serial.
sizes = [int(argument) for argument in sys.argv[1:]] or [520, 300]
assert audit(make_production(*sizes), "large.json"), "no swap was suggested"
assert len(audit_plan(with_orders_and_locations(make_production(*sizes)), "planned.json", 4)) == 4
assert len(audit_plan(make_production(*sizes) | {"cheapest_gaps": True}, "cheapest.json", 2)) == 2

# With two days of travel at each end, this is the longest calendar, with shooting on all that it can.
assert audit(make_production(1826, 100, per_week=7), "longest.json"), "no swap was suggested"
