// What it means for a Schedule to say just what its file does. Only claims use this.
import time
import ../contract { Contract }
import ../schedule { Absence, Actor, Scene, Shoot }
import ./names { name_key }
import ./production { CastEntry, Dates, DayEntry, LocationEntry, SceneEntry, Terms }

spec fn has_terms(contract: Contract, terms: Terms) -> Bool {
  contract.work_rate == terms.work_rate.units
    and contract.wait_rate == terms.wait_rate.units
    and contract.release_gap == terms.release_gap
    and contract.pays_days_off == terms.pays_days_off
    and match terms.travel {
      some(travel) =>
        contract.travel_days == travel.days and contract.travel_rate == travel.rate.units
      none => contract.travel_days == 0
    }
}

pub spec fn is_read_from(person: Actor, member: CastEntry, first_date: time.Date) -> Bool {
  person.name == member.name
    and has_terms(person.contract, member.contract)
    and has_dates(person.absences, member.unavailable, first_date)
}

pub spec fn has_dates(absences: [Absence], unavailable: [Dates], first_date: time.Date) -> Bool {
  absences.size == unavailable.size and every at, dates in unavailable {
    absences[at].first == time.days_between(first_date, dates.first)
      and absences[at].last == time.days_between(first_date, dates.last)
  }
}

// Each scene has the orders that are written under it, and the location that it names, if any.
pub spec fn has_scenes(
  scenes: Map<Text, Scene>,
  entries: [SceneEntry],
  places: [LocationEntry],
) -> Bool {
  every entry in entries {
    scenes.get(entry.id) is some(scene) and scene.after == entry.after and match entry.location {
      some(name) => scene.location is some(at)
        and places.get(at) is some(place)
        and name_key(place.name) == name_key(name)
      none => scene.location is none
    }
  }
}

// The shoot has the entry's scenes and lock. Its cast is everyone in those scenes, and nobody else.
pub spec fn is_shoot_of(shoot: Shoot, entry: DayEntry, scenes: Map<Text, Scene>) -> Bool {
  shoot.scenes == entry.scenes and shoot.is_locked == entry.locked and every actor: Size {
    shoot.cast.has(actor)
      == any id in entry.scenes { scenes.get(id) is some(scene) and scene.cast.has(actor) }
  }
}

// Each entry is on its own date, and every other date is a day off.
pub spec fn has_just(
  days: [Shoot?],
  entries: [DayEntry],
  first_date: time.Date,
  scenes: Map<Text, Scene>,
) -> Bool {
  (every entry in entries {
    days.get(time.days_between(first_date, entry.date)) is some(some(shoot))
      and is_shoot_of(shoot, entry, scenes)
  })
    and every day in 0..days.size {
      days[day] is none or any entry in entries { time.days_between(first_date, entry.date) == day }
    }
}

pub spec fn are_on_no_day(ids: [Text], scenes: Map<Text, Scene>, entries: [DayEntry]) -> Bool {
  every id: Text {
    ids.has(id) == (scenes.has(id) and every entry in entries { not entry.scenes.has(id) })
  }
}
