// A production's cast and calendar. Days are numbered from 0, which is `first_date`, and actors by
// their position in `actors`.
import time
import ./contract { Contract, Status }
import ./row { Row }
import ./status { Call, daily_statuses }

// Both ends are included, and either may lie outside the calendar.
pub data Absence { first: Int, last: Int }

pub data Actor { name: Text, role: Text = "", contract: Contract, absences: List<Absence> = [] }

pub fn Actor.is_unavailable(self, day: Int) -> Bool {
  @absences.any(absence => absence.first <= day <= absence.last)
}

// An unavailable actor can be kept waiting, but can't work or travel.
pub fn Actor.clashes(self, day: Int, status: Status) -> Bool {
  status is :work | :travel and @is_unavailable(day)
}

// What's shot on one day. `cast` has each actor who is in any of its scenes.
pub data Shoot { scenes: List<Text>, cast: List<Size>, is_locked: Bool = false }

pub data Schedule {
  title: Text,
  currency: Text,
  first_date: time.Date,
  actors: List<Actor>,
  days: List<Shoot?>,  // none is a day off
  unscheduled_scenes: List<Text> = [],
}

pub fn Schedule.date(self, day: Size) -> time.Date {
  @first_date.plus_days(day) else panic("each day of the calendar has a date")
}

// Shooting days are numbered from 1, as on a call sheet.
pub fn Schedule.shooting_number(self, day: Size) -> Int {
  @days[..day].count(earlier => earlier is not none) + 1
}

pub fn Schedule.statuses(self, actor: Size) -> List<Status> {
  // An actor works on just the days whose cast they're in.
  claim result.size == @days.size
  claim every day in 0..@days.size {
    (result[day] == :work) == (@days[day] is some(shoot) and shoot.cast.has(actor))
  }

  daily_statuses(@actors[actor].contract, @calls(actor))
}

pub fn Schedule.calls(self, actor: Size) -> List<Call> { @days.map(day => call_for(actor, day)) }

fn call_for(actor: Size, day: Shoot?) -> Call {
  shoot = day else return :day_off
  if shoot.cast.has(actor) { :called } else { :not_called }
}

pub fn Schedule.row(self, actor: Size) -> Row { Row.of(@actors[actor].contract, @statuses(actor)) }

pub fn Schedule.rows(self) -> List<Row> { List.filled_by(@actors.size, actor => @row(actor)) }

pub fn Schedule.total(self) -> Int { @rows().sum(row => row.total()) }
