// Reads a production's JSON file, and refuses one that could be costed wrongly.
import time
import ./contract { Contract }
import ./input/production {
  CastEntry, Dates, DayEntry, Invalid, LocationEntry, Name, Production, SceneEntry, Terms, decode,
}
import ./names { name_key }
import ./schedule { Absence, Actor, Location, Scene, Schedule, Shoot, casts_only, sets_only }

// About five years. A longer calendar comes from a slip in a year or in the travel days.
const max_dates = 1830

pub fn read_schedule(source: [u8]) -> Schedule {
  production = decode(source) catch e { fail Invalid { message: e.public_message() } }
  schedule_for(production)
}

spec fn has_terms(contract: Contract, terms: Terms) -> Bool {
  contract.work_rate == terms.work_rate.units
    and contract.wait_rate == terms.wait_rate.units
    and contract.release_gap == terms.release_gap
    and contract.pays_days_off == terms.pays_days_off
    and match terms.travel {
      some(travel) =>
        contract.travel_days == travel.days and contract.travel_rate == travel.rate.units
      none => contract.travel_days == 0
    }
}

spec fn is_read_from(person: Actor, member: CastEntry, first_date: time.Date) -> Bool {
  person.name == member.name
    and has_terms(person.contract, member.contract)
    and has_dates(person.absences, member.unavailable, first_date)
}

spec fn has_dates(absences: [Absence], unavailable: [Dates], first_date: time.Date) -> Bool {
  absences.size == unavailable.size and every at, dates in unavailable {
    absences[at].first == time.days_between(first_date, dates.first)
      and absences[at].last == time.days_between(first_date, dates.last)
  }
}

// Each scene has the orders that are written under it, and the location that it names, if any.
spec fn has_scenes(
  scenes: Map<Text, Scene>,
  entries: [SceneEntry],
  places: [LocationEntry],
) -> Bool {
  every entry in entries {
    scenes.get(entry.id) is some(scene) and scene.after == entry.after and match entry.location {
      some(name) => scene.location is some(at)
        and places.get(at) is some(place)
        and name_key(place.name) == name_key(name)
      none => scene.location is none
    }
  }
}

// The shoot has the entry's scenes and lock. Its cast is everyone in those scenes, and nobody else.
spec fn is_shoot_of(shoot: Shoot, entry: DayEntry, scenes: Map<Text, Scene>) -> Bool {
  shoot.scenes == entry.scenes and shoot.is_locked == entry.locked and every actor: Size {
    shoot.cast.has(actor)
      == any id in entry.scenes { scenes.get(id) is some(scene) and scene.cast.has(actor) }
  }
}

// Each entry is on its own date, and every other date is a day off.
spec fn has_just(
  days: [Shoot?],
  entries: [DayEntry],
  first_date: time.Date,
  scenes: Map<Text, Scene>,
) -> Bool {
  (every entry in entries {
    days.get(time.days_between(first_date, entry.date)) is some(some(shoot))
      and is_shoot_of(shoot, entry, scenes)
  })
    and every day in 0..days.size {
      days[day] is none or any entry in entries { time.days_between(first_date, entry.date) == day }
    }
}

fn schedule_for(production: Production) -> Schedule {
  // Each actor has the contract and the unavailable dates that are written under their name.
  claim if succeeds {
    result.actors.size == production.cast.size and every actor, member in production.cast {
      is_read_from(result.actors[actor], member, result.first_date)
    }
  }

  claim if succeeds {
    every person in result.actors { person.contract.cheapest_gaps == production.cheapest_gaps }
  }

  claim if succeeds {
    result.locations.size == production.locations.size and every at, place in production.locations {
      result.locations[at].name == place.name
        and has_dates(result.locations[at].absences, place.unavailable, result.first_date)
    }
  }

  claim if succeeds {
    has_scenes(result.scenes, production.scenes, production.locations)
  }

  claim if succeeds {
    has_just(result.days, production.days, result.first_date, scenes_of(production))
  }

  // Orders pass through just the scenes that are on no day.
  claim if succeeds {
    are_on_no_day(result.unscheduled_scenes, result.scenes, production.days)
  }

  // The calendar is no longer than it has to be, so what's far from it is judged by the right ends.
  claim if succeeds { not fits_in(production, result.days.size - 1) }

  (first_date, day_count) = calendar_for(production)
  scenes = scenes_of(production)

  var days = List.filled_by<Shoot?>(day_count, _ => none)
  for entry in production.days {
    invariant days.size == day_count and casts_only(production.cast.size, days)
    invariant every day in 0..day_count, member in production.cast {
      if days[day] is not none { trip_days(member) <= day < day_count - trip_days(member) }
    }

    edit day = days[time.days_between(first_date, entry.date)]
    if day is not none { fail Invalid { message: "{entry.date} is listed twice" } }

    day = shoot_of(entry, scenes)
  }

  actors = production.cast.map(entry => actor_of(entry, first_date, production.cheapest_gaps))
  if not can_be_added_up(actors, day_count) {
    fail Invalid { message: "the rates are too large to add up" }
  }

  locations = production.locations.map(entry => Location {
    name: entry.name,
    absences: absences_of(entry.unavailable, first_date),
  })

  Schedule(
    title: production.title,
    currency: production.currency,
    first_date: first_date,
    actors: actors,
    days: days,
    locations: locations,
    scenes: scenes,
  )
}

spec fn are_on_no_day(ids: [Text], scenes: Map<Text, Scene>, entries: [DayEntry]) -> Bool {
  every id: Text {
    ids.has(id) == (scenes.has(id) and every entry in entries { not entry.scenes.has(id) })
  }
}

spec fn trip_days(member: CastEntry) -> Int { member.contract.travel?.days else 0 }

// Anyone's trips around any shooting day are within the years that a date can have.
spec fn has_dates_for_trips(production: Production) -> Bool {
  every entry in production.days, member in production.cast {
    entry.date.plus_days(-trip_days(member)) is not none
      and entry.date.plus_days(trip_days(member)) is not none
  }
}

// Any two shooting days fit in this many dates, with anyone's trip at each end.
spec fn fits_in(production: Production, day_count: Int) -> Bool {
  every early in production.days, late in production.days {
    span = time.days_between(early.date, late.date) + 1
    span <= day_count
      and every member in production.cast { span + 2 * trip_days(member) <= day_count }
  }
}

// Returns the first date and the number of days. There's room at both ends for the longest trip,
// whoever a swap might bring to the first or last shooting day.
fn calendar_for(production: Production) -> (time.Date, Size) {
  claim if succeeds {
    every entry in production.days, member in production.cast {
      trip_days(member) <= time.days_between(result.0, entry.date) < result.1 - trip_days(member)
    }
  }

  // The calendar is no longer than it has to be, and one that fits isn't refused for its length.
  claim if succeeds { not fits_in(production, result.1 - 1) }
  claim succeeds
    == (production.days.size > 0 and has_dates_for_trips(production) and fits_in(production, 1830))

  dates = production.days.map(entry => entry.date)
  (some(first_shoot), some(last_shoot)) = (dates.min(), dates.max())
    else fail Invalid { message: "there are no shooting days" }

  margin = production.cast.filter_map(entry => entry.contract.travel?.days).max() else 0
  (some(first), some(last)) = (first_shoot.plus_days(-margin), last_shoot.plus_days(margin))
    else fail Invalid { message: "the travel days run off the calendar" }

  day_count = time.days_between(first, last) + 1
  if day_count > max_dates {
    span = "from {first} to {last}, which is {day_count} days"
    fail Invalid { message: "the calendar would run {span}, and the most is {max_dates}" }
  }

  (first, day_count)
}

// Returns each scene by its id, with the names in it matched to the cast and the locations.
fn scenes_of(production: Production) -> Map<Text, Scene> {
  claim if succeeds {
    sets_only(production.locations.size, result) and every _, scene in result {
      every actor in scene.cast { actor < production.cast.size }
    }
  }

  claim if succeeds { has_scenes(result, production.scenes, production.locations) }

  actors = positions_of(production.cast.map(entry => entry.name), "the cast")
  locations = positions_of(production.locations.map(entry => entry.name), "the locations")
  ids = Set.of(production.scenes.map<Text>(entry => entry.id))

  var scenes = Map<Text, Scene>()
  for at, entry in production.scenes {
    invariant has_scenes(scenes, production.scenes[..at], production.locations)

    if scenes.has(entry.id) { fail Invalid { message: "scene {entry.id} is listed twice" } }

    cast = entry.cast.map(name => {
      actors.get(name_key(name))
        else fail Invalid { message: "scene {entry.id} needs \"{name}\", who isn't in the cast" }
    })

    check_after(entry, ids)
    scenes[entry.id] = Scene { cast, location: location_of(entry, locations), after: entry.after }
  }

  scenes
}

// Returns each name's position in the list, by the key that names are matched on.
fn positions_of(names: [Name], list: Str) -> Map<Text, Size> {
  claim if succeeds {
    every key, position in result { position < names.size and name_key(names[position]) == key }
  }

  var positions = Map<Text, Size>()
  for position, name in names {
    key = name_key(name)
    if positions.has(key) { fail Invalid { message: "\"{name}\" is in {list} twice" } }

    positions[key] = position
  }

  positions
}

fn location_of(entry: SceneEntry, locations: Map<Text, Size>) -> Size? {
  name = try entry.location
  locations.get(name_key(name))
    else fail Invalid { message: "scene {entry.id} is at \"{name}\", which isn't in the locations" }
}

fn check_after(entry: SceneEntry, ids: Set<Text>) {
  for id in entry.after {
    if id == entry.id {
      fail Invalid { message: "scene {id} can't come after itself" }
    }

    if not ids.has(id) {
      fail Invalid { message: "scene {entry.id} comes after scene {id}, which isn't in the scenes" }
    }
  }
}

fn shoot_of(entry: DayEntry, scenes: Map<Text, Scene>) -> Shoot {
  claim if succeeds { is_shoot_of(result, entry, scenes) }

  var parts = List<Size>()
  for at, id in entry.scenes {
    invariant every actor: Size {
      parts.has(actor) == any done in entry.scenes[..at] {
        scenes.get(done) is some(scene) and scene.cast.has(actor)
      }
    }

    scene = scenes.get(id)
      else fail Invalid { message: "{entry.date} has scene {id}, which isn't in the scenes" }

    parts.extend(scene.cast)
  }

  Shoot(entry.scenes, parts, is_locked: entry.locked)
}

fn actor_of(entry: CastEntry, first_date: time.Date, cheapest_gaps: Bool) -> Actor {
  terms = entry.contract
  contract = Contract {
    work_rate: terms.work_rate.units,
    wait_rate: terms.wait_rate.units,
    travel_rate: if terms.travel is some(travel) { travel.rate.units } else { 0 },
    travel_days: terms.travel?.days else 0,
    release_gap: terms.release_gap,
    pays_days_off: terms.pays_days_off,
    cheapest_gaps,
  }

  absences = absences_of(entry.unavailable, first_date)
  Actor { name: entry.name, role: entry.role, contract, absences }
}

fn absences_of(unavailable: [Dates], first_date: time.Date) -> List<Absence> {
  unavailable.map(dates => Absence {
    first: time.days_between(first_date, dates.first),
    last: time.days_between(first_date, dates.last),
  })
}

// No total, in any order of the days, can be more than every rate paid on every day.
fn can_be_added_up(actors: [Actor], day_count: Size) -> Bool {
  daily: i128 = actors.sum(actor => {
    i128(actor.contract.work_rate) + actor.contract.wait_rate + actor.contract.travel_rate
  })

  daily <= Int.max_value() / day_count
}
