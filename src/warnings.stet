// Finds what's wrong with a schedule that can still be drawn and costed.
import ./schedule { Schedule }

pub fn find(schedule: Schedule) -> List<Text> {
  var warnings = List<Text>()
  for actor, person in schedule.actors {
    for day, status in schedule.statuses(actor) {
      if not person.clashes(day, status) { continue }
      duty = if status == :work { "work" } else { "travel" }
      warnings.push("{person.name} has to {duty} on {schedule.date(day)}, but is unavailable")
    }
  }

  for id in schedule.unscheduled_scenes {
    warnings.push("scene {id} isn't on any day, so the costs leave it out")
  }

  warnings
}
