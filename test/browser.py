#!/usr/bin/env python3
"""Has Chromium draw some charts, and checks that their text fits and can be read."""
import collections
import html
import json
import os
import pathlib
import random
import re
import shutil
import subprocess
import sys
import unicodedata

TOP = pathlib.Path(__file__).resolve().parent.parent
ALPHABETS = [
    "".join(map(chr, range(0x21, 0x7F))),
    "ÀÆÐÑÖØÞßàæðñöøŁŒœŴ",
    "ΆΉΎΜΦΩαμφω",
    "АДЖМФШЩЫЮЉаджмфшщыюљ",
    "—…£€¥₩₨🎬",
]
DIRECTION_MARKS = "\u061c\u200e\u200f\u202a\u202b\u202c\u202d\u202e\u2066\u2067\u2068\u2069\u2029\x85"


def production(word, currency="$", rate=100):
    """The word is in the title, a name, a role and the scenes' ids. There's a swap and a warning."""
    name = word * 30
    contract = {"work_rate": rate, "wait_rate": rate, "release_gap": 3}
    casts = [[name, "Al"], [], [], [name], ["Al"]]
    ids = [word * 6 + str(n) for n in range(len(casts))]
    return {
        "title": word * 70,
        "currency": currency,
        "cast": [
            {"name": name, "contract": contract | {"release_gap": 4}},
            {"name": "Al", "role": word * 32, "contract": contract, "unavailable": ["2027-03-05"]},
        ],
        "scenes": [{"id": id, "cast": cast} for id, cast in zip(ids, casts)],
        "days": [{"date": f"2027-03-0{n}", "scenes": [id]} for n, id in enumerate(ids, 1)],
    }


def with_ids(ids):
    """Shares the ids out among the days of a production that has a plan of three swaps."""
    source = json.loads((TOP / "test/data/seven-days.json").read_text())
    source["scenes"] += [{"id": id, "cast": []} for id in ids]
    for n, day in enumerate(source["days"]):
        day["scenes"] = ids[n % len(ids) :] + ids[: n % len(ids)] + day["scenes"]
    return source


def mixed_ids(rng, marks):
    """Mixes both directions with digits, brackets and `marks`. The ids differ in what can be seen."""
    pieces = [*"7 8 A \u05d0 \u05d1 \u0623 \u0628 \u0667 \u0668 \u06f9 - / ! $ ( ) [ ]".split(), *marks]
    ids = ["".join(rng.choices(pieces, k=rng.randint(1, 5))) for _ in range(12)]
    by_looks = {"".join(char for char in id if char not in marks): id for id in ids}
    return [id for looks, id in by_looks.items() if looks not in "1234567"]


def right_to_left_letters():
    """Returns the first and the last letter or digit of each script that's written from the right."""
    scripts = collections.defaultdict(list)
    for char in map(chr, range(sys.maxunicode + 1)):
        if unicodedata.bidirectional(char) in ("R", "AL", "AN") and unicodedata.category(char)[0] in "LN":
            scripts[unicodedata.name(char).split()[0], ord(char) >> 12].append(char)
    return [char for chars in scripts.values() for char in dict.fromkeys([chars[0], chars[-1]])]


def skip(reason):
    pathlib.Path(os.environ["SKIP_FILE"]).write_text(reason)
    sys.exit()


if not shutil.which("chromium"):
    skip("Chromium isn't installed")
if not shutil.which("fc-list") or not subprocess.check_output(["fc-list", "Liberation Sans"]):
    skip("Liberation Sans, which the chart's style names, isn't installed")

sources = {"the example": json.loads((TOP / "examples/salt-harbor.json").read_text("utf-8"))}
sources |= {f"a chart of {letter}": production(letter) for letter in "".join(ALPHABETS)}
for currency in ["", "£", "₩", "CHF ", "МКД ", "MWK "]:
    for rate in [0.01, 1246.5, 88_888_888.88]:
        sources[f"{currency}{rate} a day"] = production("a", currency, rate)

# These have a plan of several swaps, with the scenes drawn again below it.
plans = {"the example's plan": sources["the example"]}
plans["a plan in Ж"] = json.loads((TOP / "test/data/seven-days.json").read_text().replace('"2"', '"' + "Ж" * 60 + '"'))

# These are checked for how their lists of scenes read, with one swap and with several.
id_lists = {"Hebrew": ["7\u05d0", "8"], "Arabic": ["7\u0623", "8"]}
id_lists["every script's"] = [id for n, char in enumerate(right_to_left_letters(), 10) for id in (f"{n}{char}", f"{char}{n}", str(n))]
for seed in range(40):
    id_lists[f"seed {seed}'s"] = mixed_ids(random.Random(seed), DIRECTION_MARKS if seed % 2 else "")
ids_of = {f"{plan} with {name} ids": ids for name, ids in id_lists.items() for plan in ("a swap", "a plan")}
sources |= {name: with_ids(ids) for name, ids in ids_of.items()}
plans |= {name: sources[name] for name in ids_of if name.startswith("a plan")}
sources |= plans

charts = [
    f'<div id="{html.escape(name)}" data-ids="{html.escape(json.dumps(ids_of[name])) if name in ids_of else ""}">'
    + subprocess.run([os.environ["PROGRAM"]] + ["--swaps", "9"] * (name in plans), input=json.dumps(source), capture_output=True, encoding="utf-8", check=True).stdout
    + "</div>"
    for name, source in sources.items()
]
script = (TOP / "test/browser.js").read_text("utf-8")
pathlib.Path("charts.html").write_text(f'<meta charset="utf-8">{"".join(charts)}<script>{script}</script>', "utf-8")
page = subprocess.run(
    ["chromium", "--headless", "--no-sandbox", "--disable-gpu", "--user-data-dir=profile", "--dump-dom", "charts.html"],
    capture_output=True,
    encoding="utf-8",
    check=True,
    timeout=120,
).stdout
checked, faults = json.loads(html.unescape(re.search("<body>(.*)</body>", page, re.S)[1]))
assert checked == len(sources), checked
assert not faults, f"{len(faults)} faults, such as:\n" + "\n".join(faults[:20])
