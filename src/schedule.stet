// A production's cast, scenes and calendar. Days are numbered from 0, which is `first_date`, and
// actors and locations by their positions in their lists.
import time
import ./contract { Contract, Status }
import ./pay { pay_due }
import ./row { Row, covers_once, day_pay }
import ./status { Call, daily_statuses, status_due }

// Both ends are included, and either may lie outside the calendar.
pub data Absence { first: Int, last: Int }

pub data Actor { name: Text, role: Text = "", contract: Contract, absences: List<Absence> = [] }

pub fn Actor.is_unavailable(self, day: Int) -> Bool {
  @absences.any(absence => absence.first <= day <= absence.last)
}

// An unavailable actor can be kept waiting, but can't work or travel.
pub fn Actor.clashes(self, day: Int, status: Status) -> Bool {
  status is :work | :travel and @is_unavailable(day)
}

pub data Location { name: Text, absences: List<Absence> = [] }

pub fn Location.is_unavailable(self, day: Int) -> Bool {
  @absences.any(absence => absence.first <= day <= absence.last)
}

// `after` has the ids of the scenes that have to be finished before this one starts.
pub data Scene { cast: List<Size>, location: Size? = none, after: List<Text> = [] }

// What's shot on one day. `cast` has each actor who is in any of its scenes.
pub type Shoot {
  pub readonly scenes: List<Text>,
  pub readonly cast: List<Size>,
  pub readonly is_locked: Bool,
}
  // Nobody is in it twice, which would count twice in the price of a swap.
  claim every later in 0..@cast.size, earlier in 0..later { @cast[earlier] != @cast[later] }

// An actor may be in `parts` any number of times.
pub fn Shoot.new(take scenes: List<Text>, parts: [Size], is_locked: Bool = false) -> Shoot {
  claim result.scenes == scenes and result.is_locked == is_locked
  claim every actor: Size { result.cast.has(actor) == parts.has(actor) }

  Shoot { scenes, cast: Set.of(parts).keys(), is_locked }
}

// Whichever actor is put on whichever shooting day, their trips to and from it fit the calendar.
pub spec fn has_room_for_travel(actors: [Actor], days: [Shoot?]) -> Bool {
  every person in actors, day in 0..days.size {
    trip = person.contract.travel_days
    if days[day] is not none { trip <= day and day + trip < days.size }
  }
}

pub spec fn casts_only(actor_count: Int, days: [Shoot?]) -> Bool {
  every day in days {
    if day is some(shoot) {
      every actor in shoot.cast { actor < actor_count }
    }
  }
}

pub spec fn sets_only(location_count: Int, scenes: Map<Text, Scene>) -> Bool {
  every _, scene in scenes {
    if scene.location is some(location) { location < location_count }
  }
}

// The ids are those of just the scenes that are on none of the days.
spec fn are_unscheduled(ids: [Text], scenes: Map<Text, Scene>, days: [Shoot?]) -> Bool {
  every id: Text {
    ids.has(id) == (scenes.has(id) and every day in 0..days.size { not is_on(days, id, day) })
  }
}

pub type Schedule {
  pub readonly title: Text,
  pub readonly currency: Text,
  pub readonly first_date: time.Date,
  pub readonly actors: List<Actor>,
  pub readonly days: List<Shoot?>,  // none is a day off
  pub readonly locations: List<Location>,
  pub readonly scenes: Map<Text, Scene>,        // by id, in the order that they were written
  pub readonly unscheduled_scenes: List<Text>,  // those on no day, in the same order
}
  // A trip that ran off the calendar would be neither drawn nor paid.
  claim has_room_for_travel(@actors, @days)
  claim casts_only(@actors.size, @days)
  claim sets_only(@locations.size, @scenes)
  claim are_unscheduled(@unscheduled_scenes, @scenes, @days)

  // The chart has a column for each day.
  claim @days.size <= 1830

pub fn Schedule.new(
  take title: Text,
  take currency: Text,
  first_date: time.Date,
  take actors: List<Actor>,
  take days: List<Shoot?>,
  take locations: List<Location> = [],
  take scenes: Map<Text, Scene> = Map(),
) -> Schedule {
  proved require has_room_for_travel(actors, days), casts_only(actors.size, days)
  proved require days.size <= 1830, sets_only(locations.size, scenes)

  unscheduled_scenes = find_unscheduled(scenes, days)
  Schedule { title, currency, first_date, actors, days, locations, scenes, unscheduled_scenes }
}

fn find_unscheduled(scenes: Map<Text, Scene>, days: [Shoot?]) -> List<Text> {
  claim are_unscheduled(result, scenes, days)

  var scheduled = Set<Text>()
  for day, planned in days {
    invariant every id: Text {
      scheduled.has(id) == any done in 0..day { is_on(days, id, done) }
    }

    if planned is some(shoot) { scheduled.extend(shoot.scenes) }
  }

  scenes.keys().filter(id => not scheduled.has(id))
}

pub fn Schedule.swap_shoots(edit self, first: Size, second: Size) {
  require @days.get(first) is some(some(_)), @days.get(second) is some(some(_))

  @days.swap(first, second)
}

pub fn Schedule.date(self, day: Int) -> time.Date {
  @first_date.plus_days(day) else panic("each day of the calendar or of an absence has a date")
}

pub fn Schedule.location_of(self, id: Str) -> read Location? {
  scene = try @scenes.get(id)
  @locations[try scene.location]
}

pub spec fn is_on(days: [Shoot?], id: Text, day: Int) -> Bool {
  days.get(day) is some(some(shoot)) and shoot.scenes.has(id)
}

pub spec fn lists_day(scene_days: Map<Text, List<Size>>, id: Text, day: Int) -> Bool {
  scene_days.get(id) is some(days) and any each in days { each == day }
}

pub spec fn are_scene_days(scene_days: Map<Text, List<Size>>, days: [Shoot?]) -> Bool {
  every id: Text, day: Int { lists_day(scene_days, id, day) == is_on(days, id, day) }
}

// Returns the days that each scheduled scene is on, in order and once each.
pub fn Schedule.scene_days(self) -> Map<Text, List<Size>> {
  claim are_scene_days(result, @days)

  var scene_days = Map<Text, List<Size>>()
  for day, planned in @days {
    shoot = planned else continue
    for at, id in shoot.scenes {
      invariant every scene: Text, done: Int {
        lists_day(scene_days, scene, done)
          == if done == day {
            shoot.scenes[..at].has(scene)
          } else {
            done < day and is_on(@days, scene, done)
          }
      }

      edit days = scene_days.get_or_insert(id, [])
      if days.last() != day { days.push(day) }
    }
  }

  scene_days
}

// Shooting days are numbered from 1, as on a call sheet.
pub fn Schedule.shooting_number(self, day: Size) -> Int {
  @days[..day].count(earlier => earlier is not none) + 1
}

pub spec fn is_cast(day: Shoot?, actor: Int) -> Bool {
  day is some(shoot) and any member in shoot.cast { member == actor }
}

// What these days ask of one actor.
pub spec fn calls_in(days: [Shoot?], actor: Int) -> [Call] {
  days.map(day => {
    if day is none { return Call.day_off }
    if is_cast(day, actor) { Call.called } else { Call.not_called }
  })
}

pub spec fn pay_of(actors: [Actor], days: [Shoot?], actor: Int) -> Int {
  require 0 <= actor < actors.size

  pay_due(actors[actor].contract, calls_in(days, actor))
}

// What all the contracts owe for these days.
pub spec fn cast_pay(actors: [Actor], days: [Shoot?]) -> Int {
  range_list(0, actors.size).sum(actor => pay_of(actors, days, actor))
}

// The row has each day once, with the status and the pay that this actor's own contract gives it.
pub spec fn Schedule.is_row_of(self, actor: Int, row: Row) -> Bool {
  person = @actors.get(actor) else return false
  covers_once(row.bands, @days.size) and every band in row.bands {
    band.end <= @days.size
      and band.cost == (band.end - band.start) * day_pay(person.contract, band.status)
      and every day in band.start..band.end {
        band.status == status_due(person.contract, calls_in(@days, actor), day)
      }
  }
}

pub fn Schedule.statuses(self, actor: Size) -> List<Status> {
  // An actor works on just the days whose cast they're in.
  claim result.size == @days.size
  claim every day in 0..@days.size {
    (result[day] == :work) == (@days[day] is some(shoot) and shoot.cast.has(actor))
  }

  claim every day in 0..@days.size {
    result[day] == status_due(@actors[actor].contract, calls_in(@days, actor), day)
  }

  daily_statuses(@actors[actor].contract, @calls(actor))
}

pub fn Schedule.calls(self, actor: Size) -> List<Call> {
  claim result == calls_in(@days, actor)

  @days.map(day => call_for(actor, day))
}

fn call_for(actor: Size, day: Shoot?) -> Call {
  shoot = day else return :day_off
  if shoot.cast.has(actor) { :called } else { :not_called }
}

pub fn Schedule.row(self, actor: Size) -> Row {
  claim @is_row_of(actor, result)
  claim result.bands.sum(band => band.cost) == pay_of(@actors, @days, actor)

  // Nobody is sent home unpaid between two working days that are closer than their own minimum.
  claim every band in result.bands, before in 0..band.start, after in band.start..@days.size {
    if band.status == :released and is_cast(@days[before], actor) and is_cast(@days[after], actor) {
      @actors[actor].contract.release_gap is some(minimum) and after - before - 1 >= minimum
    }
  }

  // The days that they need for getting to and from the set are all on the calendar, and they spend
  // none of those at home.
  claim every work in 0..@days.size {
    trip = @actors[actor].contract.travel_days
    if is_cast(@days[work], actor) {
      trip <= work < @days.size - trip and every band in result.bands, day in band.start..band.end {
        if band.status is :off | :released { day < work - trip or day > work + trip }
      }
    }
  }

  Row.of(@actors[actor].contract, @statuses(actor))
}

pub fn Schedule.rows(self) -> List<Row> {
  claim result.size == @actors.size
  claim every actor, row in result { @is_row_of(actor, row) }
  claim result.sum(row => row.bands.sum(band => band.cost)) == cast_pay(@actors, @days)

  List.filled_by(@actors.size, actor => @row(actor))
}

pub fn Schedule.total(self) -> Int {
  claim result == cast_pay(@actors, @days)

  @rows().sum(row => row.total())
}
