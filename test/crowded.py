#!/usr/bin/env python3
"""Times productions in which many swaps would save money, but absences or orders rule them all out."""
import datetime
import itertools
import json
import os
import subprocess

DAYS, CAST = 200, 100


def date(n):
    return str(datetime.date(2027, 1, 4) + datetime.timedelta(n))


def actor(name, unavailable, wait_rate=0):
    contract = {"work_rate": 100, "wait_rate": wait_rate, "travel": {"days": 1, "rate": 10}}
    return {"name": name, "contract": contract, "unavailable": unavailable}


def seconds(source):
    """Returns the processor time, which other work on the machine doesn't add to."""
    start = sum(os.times()[2:4])
    run = subprocess.run([os.environ["PROGRAM"]], input=json.dumps(source), capture_output=True, text=True)
    assert run.returncode == 0 and ">No swap saves money<" in run.stdout, run.stderr[-1000:]
    return sum(os.times()[2:4]) - start


def check(what, regulars, is_called):
    """Shooting is on every other date, and each day has a guest who can't travel on those between."""
    guests = [actor(f"Guest {n}", [date(2 * day - 1) for day in range(DAYS + 1)], 50) for n in range(DAYS // 2)]
    casts = [
        [each["name"] for n, each in enumerate(regulars) if is_called(n, day)] + [guests[day % len(guests)]["name"]]
        for day in range(DAYS)
    ]
    source = {
        "cast": regulars + guests,
        "scenes": [{"id": str(day), "cast": cast} for day, cast in enumerate(casts)],
        "days": [{"date": date(2 * day), "scenes": [str(day)]} for day in range(DAYS)],
    }
    compare(what, source)


def in_story_order(days, per_day):
    """Each scene comes after the 20 before it, so no day can move."""
    ids = [str(n) for n in range(days * per_day)]
    return {
        "cast": [actor(f"Guest {n}", [], 50) for n in range(days // 2)],
        "scenes": [
            {"id": id, "cast": [f"Guest {n // per_day % (days // 2)}"], "after": ids[max(n - 20, 0) : n]}
            for n, id in enumerate(ids)
        ],
        "days": [{"date": date(day), "scenes": ids[day * per_day : (day + 1) * per_day]} for day in range(days)],
    }


def with_unscheduled_link(source):
    """Each scene in the second half comes after all of the first, by way of one that's on no day."""
    half = len(source["scenes"]) // 2
    early, late = source["scenes"][:half], source["scenes"][half:]
    link = {"id": "link", "cast": [], "after": [scene["id"] for scene in early]}
    return source | {"scenes": early + [scene | {"after": scene["after"] + ["link"]} for scene in late] + [link]}


def compare(what, source):
    """With every day locked there's as much to price and to draw, but no absence or order to look at."""
    locked = seconds(source | {"days": [day | {"locked": True} for day in source["days"]]})
    unlocked = seconds(source)
    if unlocked > 10 * locked + 1:
        slow.append(f"{what}: {unlocked:.1f} s, and {locked:.1f} s with every day locked")


CALLS = {
    "on every day": lambda n, day: True,
    "in two units that take turns": lambda n, day: (n + day) % 2 == 0,
    "who each leave for a long stretch": lambda n, day: (day - 2 * n) % DAYS < DAYS // 2,
}
ABSENCES = {
    "one absence": [date(-9)],
    "many absences": [date(-9 - n) for n in range(2 * DAYS)],
}

slow = []
for (calls, is_called), (absences, dates) in itertools.product(CALLS.items(), ABSENCES.items()):
    check(f"regulars {calls}, with {absences}", [actor(f"Regular {n}", dates) for n in range(CAST)], is_called)
compare("scenes in story order", in_story_order(500, 8))
compare("two halves in order", with_unscheduled_link(in_story_order(500, 8)))
assert not slow, "\n".join(slow)
