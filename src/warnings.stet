// Finds what's wrong with a schedule that can still be drawn and costed.
import ./schedule { Actor, Schedule }

// A diary may run this many days past either end of the calendar. Any further may be a wrong year.
const near_days = 180

pub fn find(schedule: Schedule) -> List<Text> {
  claim every person in schedule.actors {
    if far_off_warning(schedule, person) is some(warning) { result.has(warning) }
  }

  var warnings = List<Text>()
  for actor, person in schedule.actors {
    for day, status in schedule.statuses(actor) {
      if not person.clashes(day, status) { continue }
      duty = if status == :work { "work" } else { "travel" }
      warnings.push("{person.name} has to {duty} on {schedule.date(day)}, but is unavailable")
    }
  }

  for id in schedule.unscheduled_scenes {
    warnings.push("scene {id} isn't on any day, so the costs leave it out")
  }

  warnings + schedule.actors.filter_map(person => far_off_warning(schedule, person))
}

fn far_off_warning(schedule: Schedule, person: Actor) -> Text? {
  // There's one exactly when an entry ends long before the first day, or begins long after the
  // last.
  claim (result is not none) == any absence in person.absences {
    0 - absence.last > 180 or absence.first - (schedule.days.size - 1) > 180
  }

  far_off = person.absences.filter(absence => {
    absence.last < -near_days or absence.first >= schedule.days.size + near_days
  })

  named = try far_off.first()
  (first, last) = (schedule.date(named.first), schedule.date(named.last))
  dates = if first == last { "{first}" } else { "{first}/{last}" }
  rest = if far_off.size == 1 { ", which is" } else { " and {far_off.size - 1} more, which are" }
  "{person.name} is unavailable on {dates}{rest} far from the shoot"
}
