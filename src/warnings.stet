// Finds what's wrong with a schedule that can still be drawn and costed.
import ./chains { Chains }
import ./orders
import ./schedule { Absence, Schedule }

// A diary may run this many days past either end of the calendar. Any further may be a wrong year.
const near_days = 180

pub fn find(schedule: Schedule) -> List<Text> {
  claim every person in schedule.actors {
    if far_off_warning(schedule, person.name, person.absences) is some(warning) {
      result.has(warning)
    }
  }

  claim every place in schedule.locations {
    if far_off_warning(schedule, place.name, place.absences) is some(warning) {
      result.has(warning)
    }
  }

  var warnings = List<Text>()
  for actor, person in schedule.actors {
    for day, status in schedule.statuses(actor) {
      if not person.clashes(day, status) { continue }
      duty = if status == :work { "work" } else { "travel" }
      warnings.push("{person.name} has to {duty} on {schedule.date(day)}, but is unavailable")
    }
  }

  for id in schedule.unscheduled_scenes {
    warnings.push("scene {id} isn't on any day, so the costs leave it out")
  }

  warnings
    + schedule.actors.filter_map(person => far_off_warning(schedule, person.name, person.absences))
    + scene_warnings(schedule)
    + schedule.locations.filter_map(place => far_off_warning(schedule, place.name, place.absences))
}

fn scene_warnings(schedule: Schedule) -> List<Text> {
  scene_days = schedule.scene_days()
  chains = Chains.of(schedule)

  var warnings = List<Text>()
  for id, _ in schedule.scenes {
    days = scene_days.get(id) else continue
    if schedule.location_of(id) is some(place) {
      for day in days.filter(day => place.is_unavailable(day)) {
        warnings.push("scene {id} is on {schedule.date(day)}, but {place.name} is unavailable")
      }
    }

    broken = chains.earlier_scenes(schedule, id)
      .filter(earlier => orders.is_broken(schedule.days, scene_days, id, earlier))
    for earlier in Set.of(broken) {
      warnings.push("scene {id} starts before scene {earlier} is finished")
    }
  }

  warnings
}

fn far_off_warning(schedule: Schedule, name: Str, absences: [Absence]) -> Text? {
  // There's one exactly when an entry ends long before the first day, or begins long after the
  // last.
  claim (result is not none) == any absence in absences {
    0 - absence.last > 180 or absence.first - (schedule.days.size - 1) > 180
  }

  far_off = absences.filter(absence => {
    absence.last < -near_days or absence.first >= schedule.days.size + near_days
  })

  named = try far_off.first()
  (first, last) = (schedule.date(named.first), schedule.date(named.last))
  dates = if first == last { "{first}" } else { "{first}/{last}" }
  rest = if far_off.size == 1 { ", which is" } else { " and {far_off.size - 1} more, which are" }
  "{name} is unavailable on {dates}{rest} far from the shoot"
}
