"""A slow, plain reading of README.md and NOTES.md, in dates and names. The audit judges by it."""
import collections
import copy
import datetime
import itertools
import re
from decimal import Decimal

DAY = datetime.timedelta(1)


def date(text):
    return datetime.date.fromisoformat(text)


def dates_through(first, last):
    return [first + n * DAY for n in range((last - first).days + 1)]


def cents(amount):
    return int(Decimal(str(amount)) * 100)


def key_of(name):
    return re.sub("I\u0307|[Iİı]", "i", name).lower()


class Resource:
    """An actor or a location."""

    def __init__(self, entry):
        self.name = entry["name"]
        self.key = key_of(self.name)
        spans = [span.split("/") for span in entry.get("unavailable", [])]
        self.diary = [(date(span[0]), date(span[-1])) for span in spans]
        self.absent = {day for first, last in self.diary for day in dates_through(first, last)}


class Actor(Resource):
    def __init__(self, entry, cheapest_gaps):
        super().__init__(entry)
        self.cheapest_gaps = cheapest_gaps
        terms = entry["contract"]
        travel = terms.get("travel", {"days": 0, "rate": 0})
        self.trip = travel["days"]
        self.minimum = terms.get("release_gap")
        self.pays_days_off = terms.get("pays_days_off", False)
        self.rates = {
            "work": cents(terms["work_rate"]),
            "travel": cents(travel["rate"]),
            "wait": cents(terms["wait_rate"]),
            "rest": 0,
            "released": 0,
        }

    def statuses(self, shoots):
        """Returns the status of each date on which the actor is engaged, in order."""
        work = sorted(day for day, shoot in shoots.items() if self.key in shoot.cast)
        if not work:
            return {}

        trip = ["travel"] * self.trip
        days = trip + ["work"]
        for before, after in zip(work, work[1:]):
            held, home = self.ways_through(before, after, shoots)
            if not self.may_release(home):
                days += held
            else:
                days += held if self.cheapest_gaps and self.cost(held) < self.cost(home) else home
            days.append("work")
        return {work[0] + (n - self.trip) * DAY: status for n, status in enumerate(days + trip)}

    def ways_through(self, before, after, shoots):
        """Returns a gap's statuses if the actor is held, and if they go home."""
        gap, trip = dates_through(before + DAY, after - DAY), ["travel"] * self.trip
        held = ["wait" if day in shoots or self.pays_days_off else "rest" for day in gap]
        return held, trip + ["released"] * (len(gap) - 2 * self.trip) + trip

    def may_release(self, home):
        return "released" in home and self.minimum is not None and len(home) >= self.minimum

    def cost(self, days):
        return sum(self.rates[status] for status in days)

    def pay(self, statuses):
        return self.cost(statuses.values())

    def clashes(self, statuses):
        return {
            day: status
            for day, status in statuses.items()
            if status in ("work", "travel") and day in self.absent
        }

    def clashes_by_cause(self, shoots):
        """Pairs each date that clashes with the working date that it's for, which is the nearest."""
        statuses = self.statuses(shoots)
        work = [day for day, status in statuses.items() if status == "work"]
        return {(day, min(work, key=lambda cause: abs(cause - day))) for day in self.clashes(statuses)}


class Shoot:
    def __init__(self, entry, scene_casts):
        self.scenes = entry["scenes"]
        self.is_locked = entry.get("locked", False)
        self.cast = {key_of(name) for scene in self.scenes for name in scene_casts[scene]}


class Production:
    def __init__(self, source):
        scene_casts = {scene["id"]: scene["cast"] for scene in source["scenes"]}
        days = sorted(source["days"], key=lambda day: day["date"])
        self.currency = source.get("currency", "$")
        self.actors = [Actor(entry, source.get("cheapest_gaps", False)) for entry in source["cast"]]
        self.locations = [Resource(entry) for entry in source.get("locations", [])]
        by_key = {location.key: location for location in self.locations}
        self.scenes = list(scene_casts)
        self.location_of = {each["id"]: by_key[key_of(each["location"])] for each in source["scenes"] if "location" in each}
        self.after = {each["id"]: each["after"] for each in source["scenes"] if each.get("after")}
        self.shoots = {date(day["date"]): Shoot(day, scene_casts) for day in days}
        scheduled = {scene for day in days for scene in day["scenes"]}
        self.unscheduled = [scene for scene in scene_casts if scene not in scheduled]
        self.orders = [(scene, named) for scene in self.after if scene in scheduled for named in self.comes_after(scene)]
        room = max((actor.trip for actor in self.actors), default=0) * DAY
        self.calendar = dates_through(min(self.shoots) - room, max(self.shoots) + room)

    def comes_after(self, scene):
        """Lists the scenes that it names, and then those that it reaches through scenes on no day."""
        reached = set(self.after[scene])
        while more := {named for link in self.unscheduled if link in reached for named in self.after.get(link, [])} - reached:
            reached |= more
        chained = sorted(reached - {scene}, key=self.scenes.index)
        return list(dict.fromkeys(self.after[scene] + chained))

    def swapped(self, first, second):
        return self.shoots | {first: self.shoots[second], second: self.shoots[first]}

    def pay(self, shoots):
        return sum(actor.pay(actor.statuses(shoots)) for actor in self.actors)

    def shut_out(self, shoots):
        """Pairs each scene with each date on which it's at an unavailable location, by date."""
        return [
            (scene, day)
            for day, shoot in shoots.items()
            for scene in set(shoot.scenes) & self.location_of.keys()
            if day in self.location_of[scene].absent
        ]

    def broken_orders(self, shoots):
        """Pairs each scene with each that it should come after and doesn't."""
        dates = collections.defaultdict(list)
        for day, shoot in shoots.items():
            for scene in shoot.scenes:
                dates[scene].append(day)
        return [
            (scene, named)
            for scene, named in self.orders
            if dates[scene] and dates[named] and min(dates[scene]) < max(dates[named])
        ]

    def allows(self, first, second):
        after = self.swapped(first, second)
        moved = set(after[first].scenes + after[second].scenes)
        return (
            self.cast_allows(first, second)
            and not any(day in (first, second) for _, day in self.shut_out(after))
            and not any(moved & set(order) for order in self.broken_orders(after))
        )

    def cast_allows(self, first, second):
        if self.shoots[first].is_locked or self.shoots[second].is_locked:
            return False

        after = self.swapped(first, second)
        for actor in self.actors:
            known = actor.clashes_by_cause(self.shoots)
            for day, cause in actor.clashes_by_cause(after):
                if cause in (first, second) or (day, cause) not in known:
                    return False
        return True

    def best_swap(self):
        """Tries every pair of dates, and returns the earliest of the cheapest, or none."""
        best, least = (), self.pay(self.shoots)
        for pair in itertools.combinations(self.shoots, 2):
            cost = self.pay(self.swapped(*pair))
            if cost < least and self.allows(*pair):
                best, least = pair, cost
        return best

    def with_swap(self, first, second):
        after = copy.copy(self)
        after.shoots = self.swapped(first, second)
        return after

    def plan(self, most):
        swap = self.best_swap() if most else ()
        return [swap, *self.with_swap(*swap).plan(most - 1)] if swap else []

    def troubles(self):
        """What a plan may never add to, whatever the rule for one swap is."""
        actors = {(actor.name, day) for actor in self.actors for day in actor.clashes(actor.statuses(self.shoots))}
        locations = {(self.location_of[scene].name, day) for scene, day in self.shut_out(self.shoots)}
        return actors | locations | set(self.broken_orders(self.shoots))

    def distance(self, first, last):
        """The days that an unavailable entry ends before the calendar, or begins after it."""
        return max((self.calendar[0] - last).days, (first - self.calendar[-1]).days)

    def far_off(self, resource):
        return [entry for entry in resource.diary if self.distance(*entry) > 180]

    def warnings(self):
        for actor in self.actors:
            for day, duty in actor.clashes(actor.statuses(self.shoots)).items():
                yield f"{actor.name} has to {duty} on {day}, but is unavailable"
        for id in self.unscheduled:
            yield f"scene {id} isn't on any day, so the costs leave it out"
        yield from self.far_off_warnings(self.actors)

        of_scene = collections.defaultdict(list)
        for id, day in self.shut_out(self.shoots):
            of_scene[id].append(f"scene {id} is on {day}, but {self.location_of[id].name} is unavailable")
        for id, named in self.broken_orders(self.shoots):
            of_scene[id].append(f"scene {id} starts before scene {named} is finished")
        for id in self.scenes:
            yield from of_scene[id]
        yield from self.far_off_warnings(self.locations)

    def far_off_warnings(self, resources):
        for resource in filter(self.far_off, resources):
            (first, last), *others = self.far_off(resource)
            dates = first if first == last else f"{first}/{last}"
            rest = f" and {len(others)} more, which are" if others else ", which is"
            yield f"{resource.name} is unavailable on {dates}{rest} far from the shoot"
