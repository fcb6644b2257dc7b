// Builds a Schedule from a production's JSON file, and refuses one that could be costed wrongly.
import time
import ./contract { Contract }
import ./input/faithful {
  are_on_no_day, has_dates, has_just, has_scenes, is_read_from, is_shoot_of,
}
import ./input/matching { scenes_of }
import ./input/production { CastEntry, Dates, DayEntry, Invalid, Production, decode }
import ./input/span { calendar_for, fits_in, trip_days }
import ./schedule { Absence, Actor, Location, Scene, Schedule, Shoot, casts_only }

pub fn read_schedule(source: [u8]) -> Schedule {
  production = decode(source) catch e { fail Invalid { message: e.public_message() } }
  schedule_for(production)
}

fn schedule_for(production: Production) -> Schedule {
  // Each actor has the contract and the unavailable dates that are written under their name.
  claim if succeeds {
    result.actors.size == production.cast.size and every actor, member in production.cast {
      is_read_from(result.actors[actor], member, result.first_date)
    }
  }

  claim if succeeds {
    every person in result.actors { person.contract.cheapest_gaps == production.cheapest_gaps }
  }

  claim if succeeds {
    result.locations.size == production.locations.size and every at, place in production.locations {
      result.locations[at].name == place.name
        and has_dates(result.locations[at].absences, place.unavailable, result.first_date)
    }
  }

  claim if succeeds {
    has_scenes(result.scenes, production.scenes, production.locations)
  }

  claim if succeeds {
    has_just(result.days, production.days, result.first_date, scenes_of(production))
  }

  // Orders pass through just the scenes that are on no day.
  claim if succeeds {
    are_on_no_day(result.unscheduled_scenes, result.scenes, production.days)
  }

  // The calendar is no longer than it has to be, so what's far from it is judged by the right ends.
  claim if succeeds { not fits_in(production, result.days.size - 1) }

  (first_date, day_count) = calendar_for(production)
  scenes = scenes_of(production)

  var days = List.filled_by<Shoot?>(day_count, _ => none)
  for entry in production.days {
    invariant days.size == day_count and casts_only(production.cast.size, days)

    // Each shooting day so far has room for anyone's trips, as a Schedule requires.
    invariant every day in 0..day_count, member in production.cast {
      if days[day] is not none { trip_days(member) <= day < day_count - trip_days(member) }
    }

    edit day = days[time.days_between(first_date, entry.date)]
    if day is not none { fail Invalid { message: "{entry.date} is listed twice" } }
    day = shoot_of(entry, scenes)
  }

  actors = production.cast.map(entry => actor_of(entry, first_date, production.cheapest_gaps))
  if not can_be_added_up(actors, day_count) {
    fail Invalid { message: "the rates are too large to add up" }
  }

  locations = production.locations.map(entry => Location {
    name: entry.name,
    absences: absences_of(entry.unavailable, first_date),
  })

  Schedule(
    title: production.title,
    currency: production.currency,
    first_date: first_date,
    actors: actors,
    days: days,
    locations: locations,
    scenes: scenes,
  )
}

fn shoot_of(entry: DayEntry, scenes: Map<Text, Scene>) -> Shoot {
  claim if succeeds { is_shoot_of(result, entry, scenes) }

  var parts = List<Size>()
  for at, id in entry.scenes {
    invariant every actor: Size {
      parts.has(actor) == any done in entry.scenes[..at] {
        scenes.get(done) is some(scene) and scene.cast.has(actor)
      }
    }

    scene = scenes.get(id)
      else fail Invalid { message: "{entry.date} has scene {id}, which isn't in the scenes" }
    parts.extend(scene.cast)
  }

  Shoot(entry.scenes, parts, is_locked: entry.locked)
}

fn actor_of(entry: CastEntry, first_date: time.Date, cheapest_gaps: Bool) -> Actor {
  terms = entry.contract
  contract = Contract {
    work_rate: terms.work_rate.units,
    wait_rate: terms.wait_rate.units,
    travel_rate: if terms.travel is some(travel) { travel.rate.units } else { 0 },
    travel_days: terms.travel?.days else 0,
    release_gap: terms.release_gap,
    pays_days_off: terms.pays_days_off,
    cheapest_gaps,
  }

  absences = absences_of(entry.unavailable, first_date)
  Actor { name: entry.name, role: entry.role, contract, absences }
}

fn absences_of(unavailable: [Dates], first_date: time.Date) -> List<Absence> {
  unavailable.map(dates => Absence {
    first: time.days_between(first_date, dates.first),
    last: time.days_between(first_date, dates.last),
  })
}

// No total, in any order of the days, can be more than every rate paid on every day.
fn can_be_added_up(actors: [Actor], day_count: Size) -> Bool {
  daily: i128 = actors.sum(actor => {
    i128(actor.contract.work_rate) + actor.contract.wait_rate + actor.contract.travel_rate
  })

  daily <= Int.max_value() / day_count
}
