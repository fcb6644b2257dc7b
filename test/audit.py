"""Charts a production with the built program, and checks all that the picture says about it."""
import collections
import itertools
import json
import os
import re
import subprocess
import xml.etree.ElementTree as ElementTree

from model import Production, date

SVG = "{http://www.w3.org/2000/svg}"
LABELS = {
    "work": "Working",
    "travel": "Travel",
    "wait": "Waiting",
    "rest": "Held on a day off, unpaid",
    "released": "Released",
}


def expect(found, wanted, what):
    assert found == wanted, f"{what}: the chart has {found!r}, and should have {wanted!r}"


def children(elements, *classes):
    return [each for each in elements if set(each.get("class", "").split()) & set(classes)]


def texts(elements, *classes):
    return [each.text for each in children(elements, *classes)]


def counted(number, noun):
    return f"{number:,} {noun}{'' if number == 1 else 's'}"


def short_date(day):
    return f"{day:%a} {day.day} {day:%b}"


def scene_list(scenes):
    return f"scene{'s' * (len(scenes) > 1)} {', '.join(scenes)}" if scenes else "no scenes"


class Chart:
    """Each of these methods checks one part of the picture."""

    def __init__(self, production, image):
        self.production = production
        column = children(image, "day-on", "day-off")[0]
        self.width = int(column.get("width"))
        self.date_at = {
            int(column.get("x")) + n * self.width: day for n, day in enumerate(production.calendar)
        }
        self.left_of = {day: x for x, day in self.date_at.items()}
        self.headings = {each.get("x"): each.text for each in children(image, "end")}

    def money(self, cents):
        sign = "−" if cents < 0 else ""
        return f"{sign}{self.production.currency}{abs(cents) // 100:,}.{abs(cents) % 100:02}"

    def marked(self, elements, *classes):
        return [(self.date_at[int(each.get("x"))], each.get("class")) for each in children(elements, *classes)]

    def calendar(self, part):
        days, shoots = self.production.calendar, self.production.shoots
        columns = [(day, "day-on" if day in shoots else "day-off") for day in days]
        expect(self.marked(part, "day-on", "day-off"), columns, "the columns")
        dates = [(int(each.get("x")), each.text) for each in children(part, "date")]
        expect(dates, [(self.left_of[day] + self.width // 2, str(day.day)) for day in days], "the dates")
        expect(texts(part, "small"), [f"{day:%a}" for day in days], "the weekdays")

    def months(self, part):
        """Each month is named with its year over its first column, unless the next one leaves no room."""
        months = [list(days) for _, days in itertools.groupby(self.production.calendar, lambda day: day.month)]
        wanted = [
            (self.left_of[days[0]] + 2, f"{days[0]:%b}" if len(days) < 4 and days != months[-1] else f"{days[0]:%B %Y}")
            for days in months
        ]
        expect([(int(each.get("x")), each.text) for each in children(part, "month")], wanted, "the months")

    def shoots(self, part, shoots):
        headings = children(part, "shoots")[0].findall(SVG + "g")
        expect(len(headings), len(shoots), "the shooting days")
        for number, (heading, (day, shoot)) in enumerate(zip(headings, shoots.items()), 1):
            expect(heading[0].text, f"Day {number}: {scene_list(shoot.scenes)}", day)
            expect(bool(children(heading, "padlock")), shoot.is_locked, f"the lock on {day}")
            assert 0 < int(children(heading, "number")[0].get("x")) - self.left_of[day] < self.width

    def bars(self, row, actor, statuses):
        found = []
        for bar in row.findall(SVG + "g"):
            title, box, caption = bar
            status = bar.get("class")
            written = caption.text if status in ("work", "travel", "wait") else None
            found.append((status, int(box.get("x")), int(box.get("width")), title.text, written))

        wanted = []
        for status, run in itertools.groupby(statuses, key=statuses.get):
            days = list(run)
            cost = self.money(len(days) * actor.rates[status])
            title = f"{LABELS[status]}: {counted(len(days), 'day')} from {short_date(days[0])}, {cost}"
            written = cost.removesuffix(".00") if status in ("work", "travel", "wait") else None
            wanted.append((status, self.left_of[days[0]] + 1, len(days) * self.width - 2, title, written))

        for bar, due in itertools.zip_longest(found, wanted):
            expect(bar, due, f"a bar of {actor.name}")

    def figures(self, row, days, costs, change):
        """Each figure is looked for under its column's heading."""
        found = collections.defaultdict(list)
        for figure in children(row, "end"):
            found[self.headings[figure.get("x")]].append(figure.text)

        wanted = {"Released": [counted(days["released"], "day")], "Total": [self.money(costs.total())]}
        for status in ("work", "travel", "wait"):
            shown = [self.money(costs[status]), counted(days[status], "day")]
            wanted[LABELS[status]] = shown if days[status] else ["–"]
        if change:
            wanted["Total"].append("+" * (change > 0) + self.money(change))
        expect(dict(found), wanted, f"the figures of {texts(row, 'name')[0]}")

    def rows(self, part, shoots, is_swapped):
        """Returns what the whole cast costs, by status. A swap redraws just the rows that change."""
        rows = iter(children(part, "actor"))
        all_days, all_costs, all_changes = collections.Counter(), collections.Counter(), 0
        for actor in self.production.actors:
            given, statuses = actor.statuses(self.production.shoots), actor.statuses(shoots)
            days = collections.Counter(statuses.values())
            costs = collections.Counter({status: days[status] * actor.rates[status] for status in days})
            change = actor.pay(statuses) - actor.pay(given)
            all_days, all_costs, all_changes = all_days + days, all_costs + costs, all_changes + change
            if is_swapped and statuses == given:
                continue

            row = next(rows)
            expect(texts(row, "name"), [actor.name], "the next row")
            self.bars(row, actor, statuses)
            self.figures(row, days, costs, change)
            clashes = actor.clashes(statuses)
            absent = sorted(actor.absent & self.left_of.keys())
            marks = [(day, "clash" if day in clashes else "absent") for day in absent]
            expect(self.marked(row, "clash", "absent"), marks, f"the absences of {actor.name}")

        expect(list(rows), [], "the rows that are left over")
        [totals] = children(part, "totals")
        self.figures(totals, all_days, all_costs, all_changes)
        return all_costs

    def given_schedule(self, part):
        shoots = self.production.shoots
        self.months(part)
        self.calendar(part)
        self.shoots(part, shoots)
        costs = self.rows(part, shoots, is_swapped=False)
        summary = (
            f"Over {counted(len(shoots), 'shooting day')} the cast costs {self.money(costs.total())},"
            f" of which {self.money(costs['wait'])} pays for waiting."
        )
        expect(texts(part, "summary"), [summary], "the summary")
        warnings = [f"Warning: {warning}." for warning in self.production.warnings()]
        expect(texts(part, "warning"), warnings, "the warnings")

    def advice(self, part):
        """Returns the two dates to swap, or none."""
        production = self.production
        if part[0].text == "No swap saves money":
            expect(children(part, "actor", "totals"), [], "the rows under no swap")
            needs = " and locations, and with their scenes in order," * bool(production.location_of or production.after)
            reason = f"No two unlocked days with available actors{needs} are cheaper the other way round."
            expect(texts(part, "summary"), [reason], "the explanation")
            return ()

        *numbers, saving = re.fullmatch(r"Swap shooting days (\d+) and (\d+) to save (.*)", part[0].text).groups()
        first, second = (list(production.shoots)[int(number) - 1] for number in numbers)
        after = production.swapped(first, second)
        saved = production.pay(production.shoots) - production.pay(after)
        assert production.allows(first, second) and saved > 0, part[0].text
        expect(saving, self.money(saved), "the saving")
        moves = [
            f"From {short_date(source)} to {short_date(target)}: {scene_list(after[target].scenes)}."
            for source, target in ((first, second), (second, first))
        ]
        expect(texts(part, "summary"), moves, "the moves")
        self.calendar(part)
        self.rows(part, after, is_swapped=True)
        return first, second

    def run_of_swaps(self, part, swaps, stages, savings):
        expect(part[0].text, f"Make {len(swaps)} swaps to save {self.money(sum(savings))}", "the heading")
        lines = []
        for number, (swap, stage, saving) in enumerate(zip(swaps, stages, savings), 1):
            days = [f"{short_date(day)} ({scene_list(stage.shoots[day].scenes)})" for day in swap]
            lines.append(f"{number}. Swap {' and '.join(days)} to save {self.money(saving)}.")
        expect(texts(part, "summary"), lines, "the swaps")
        self.calendar(part)
        self.shoots(part, stages[-1].shoots)
        self.rows(part, stages[-1].shoots, is_swapped=True)

    def plan_list(self, swaps, totals, savings):
        lines = [f"Now: {self.money(totals[0])}"]
        for number, ((first, second), saving) in enumerate(zip(swaps, savings), 1):
            lines.append(f"{number}. Swap {first} and {second} to save {self.money(saving)}")
        after = f"After: {self.money(totals[-1])}, saving {self.money(totals[0] - totals[-1])}"
        return "\n".join(lines + [after if swaps else "No swap saves money", ""])


def run_on(source, path, *options):
    """Saves the production at `path` and checks the command's warnings. Returns what it prints."""
    with open(path, "w") as file:
        json.dump(source, file)
    run = subprocess.run([os.environ["PROGRAM"], path, *options], capture_output=True, encoding="utf-8")
    assert run.returncode == 0, run.stderr[-1000:]
    warnings = [f"cast-days: warning: {warning}" for warning in Production(source).warnings()]
    expect(run.stderr.splitlines(), warnings, "standard error")
    return run.stdout


def audit_top(production, image):
    """Checks the given schedule. Returns the chart, and the part of it that's below."""
    split = image.index(children(image, "subheading")[0])
    chart = Chart(production, image)
    chart.given_schedule(image[:split])
    return chart, image[split:]


def audit(source, path):
    """Audits the chart that's made with no options. Returns the dates that it would swap."""
    image = list(ElementTree.fromstring(run_on(source, path)))
    chart, advice = audit_top(Production(source), image)
    swap = chart.advice(advice)
    expect(chart.marked(image, "swapped"), [(day, "swapped") for day in swap] * 2, "the tinted days")
    return swap


def audit_plan(source, path, most):
    """Audits the list, the chart and the revised schedule of a plan. Returns its swaps."""
    listed = run_on(source, path, "--swaps", str(most), "--list", "-o", "plan.svg", "--revised", "revised.json")
    swaps = [tuple(map(date, pair)) for pair in re.findall(r"Swap (\S+) and (\S+)", listed)]
    stages = [Production(source)]
    for swap in swaps:
        assert stages[-1].allows(*swap), swap
        stages.append(stages[-1].with_swap(*swap))
    given, revised = stages[0].shoots, stages[-1].shoots

    # The office can stop after any swap.
    for stage in stages:
        assert all(stage.shoots[day] is shoot for day, shoot in given.items() if shoot.is_locked)
        assert stage.troubles() <= stages[0].troubles()

    totals = [stage.pay(stage.shoots) for stage in stages]
    savings = [before - after for before, after in zip(totals, totals[1:])]
    image = list(ElementTree.parse("plan.svg").getroot())
    chart, advice = audit_top(stages[0], image)
    expect(listed, chart.plan_list(swaps, totals, savings), "the list")
    if len(swaps) > 1:
        chart.run_of_swaps(advice, swaps, stages, savings)
    else:
        expect(chart.advice(advice), swaps[0] if swaps else (), "the swap")
    changed = [(day, "swapped") for day in given if given[day].scenes != revised[day].scenes]
    expect(chart.marked(image, "swapped"), changed * 2, "the tinted days")

    # Comparing the two as text compares the order of their fields too.
    wanted = source | {"days": [day | {"scenes": revised[date(day["date"])].scenes} for day in source["days"]]}
    with open("revised.json", encoding="utf-8") as file:
        expect(json.dumps(json.load(file)), json.dumps(wanted), "the revised schedule")
    return swaps
