#!/usr/bin/env python3
"""Charts a long production with the built program, then audits the picture against the input."""
import datetime
import json
import os
import random
import re
import subprocess
import sys
import xml.etree.ElementTree as ElementTree

SVG = "{http://www.w3.org/2000/svg}"
START = datetime.date(2027, 1, 4)
LONGEST_TRIP = 2


def make_production(shooting_days, cast_size):
    rng = random.Random(1)
    dates = [str(START + datetime.timedelta(n // 5 * 7 + n % 5)) for n in range(shooting_days)]
    cast = []
    for n in range(cast_size):
        contract = {
            "work_rate": rng.randrange(50_000, 500_000) / 100,
            "wait_rate": rng.randrange(250_000) / 100,
            "release_gap": rng.randrange(1, 15),
            "pays_days_off": n % 4 == 0,
        }
        if n % 3:
            contract["travel"] = {"days": n % 3, "rate": rng.randrange(90_000) / 100}
        cast.append({"name": f"Actor <{n}>", "contract": contract, "unavailable": rng.sample(dates, 3)})

    names = [actor["name"] for actor in cast]
    scenes = [{"id": str(n), "cast": rng.sample(names, 4)} for n in range(shooting_days * 8)]
    days = [
        {"date": date, "scenes": [str(n * 8 + k) for k in range(8)], "locked": n % 9 == 0}
        for n, date in enumerate(dates)
    ]
    return {"cast": cast, "scenes": scenes, "days": days}


def cents(text):
    whole, _, fraction = text.lstrip("$").replace(",", "").partition(".")
    return int(whole) * 100 + int(fraction or 0)


def with_class(parent, tag, name):
    return [each for each in parent.iter(SVG + tag) if name in each.get("class", "").split()]


def audit_row(row, actor, casts, left, width):
    """Reads each day's status from where the bars lie, and returns the row's total."""
    contract = actor["contract"]
    rates = {"work": contract["work_rate"], "wait": contract["wait_rate"]}
    rates["travel"] = contract.get("travel", {}).get("rate", 0)
    statuses, total = {}, 0
    for bar in row.findall(SVG + "g"):
        status, box = bar.get("class"), bar.find(SVG + "rect")
        first = (int(box.get("x")) - left) // width - LONGEST_TRIP
        length = round(int(box.get("width")) / width)
        for day in range(first, first + length):
            assert day not in statuses, "two bars share a day"
            statuses[day] = status
        if status in rates:
            cost = cents(bar.find(SVG + "text").text)
            assert cost == length * round(rates[status] * 100)
            total += cost

    work = [day for day, cast in casts.items() if actor["name"] in cast]
    assert work == [day for day, status in statuses.items() if status == "work"]
    for before, after in zip(work, work[1:]):
        gap = [statuses[day] for day in range(before + 1, after)]
        assert "released" not in gap or len(gap) >= contract["release_gap"]

    assert total == cents(with_class(row, "text", "total")[0].text)
    return total


def audit(production, image):
    actors = {actor["name"]: actor for actor in production["cast"]}
    scenes = {scene["id"]: scene["cast"] for scene in production["scenes"]}
    casts = {
        (datetime.date.fromisoformat(day["date"]) - START).days:
            {name for scene in day["scenes"] for name in scenes[scene]}
        for day in production["days"]
    }
    column = with_class(image, "rect", "day-off")[0]
    left, width = int(column.get("x")), int(column.get("width"))

    def audit_rows(rows):
        names = [with_class(row, "text", "name")[0].text for row in rows]
        return {name: audit_row(row, actors[name], casts, left, width) for name, row in zip(names, rows)}

    rows = with_class(image, "g", "actor")
    before = audit_rows(rows[:len(actors)])

    heading = with_class(image, "text", "subheading")[0].text
    first, second, saving = re.fullmatch(r"Swap shooting days (\d+) and (\d+) to save (.*)", heading).groups()
    a, b = (list(casts)[int(number) - 1] for number in (first, second))
    casts[a], casts[b] = casts[b], casts[a]
    for number, day in ((first, a), (second, b)):
        planned = production["days"][int(number) - 1]
        assert not planned["locked"]
        assert not any(planned["date"] in actors[name]["unavailable"] for name in casts[day])

    after = before | audit_rows(rows[len(actors):])
    totals = [cents(with_class(row, "text", "total")[0].text) for row in with_class(image, "g", "totals")]
    assert totals == [sum(before.values()), sum(after.values())]
    assert totals[0] - totals[1] == cents(saving) > 0


# By default this is two years of a daily serial.
sizes = [int(argument) for argument in sys.argv[1:]] or [520, 300]
production = make_production(*sizes)
with open("large.json", "w") as file:
    json.dump(production, file)
run = subprocess.run([os.environ["PROGRAM"], "large.json"], capture_output=True)
assert run.returncode == 0, run.stderr[-1000:]
audit(production, ElementTree.fromstring(run.stdout))
