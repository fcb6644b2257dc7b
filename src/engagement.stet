// One actor's working and unavailable days, in order, so that a swap can be judged without going
// through the calendar.
import ./contract { Gap }
import ./schedule { Actor, Schedule, Shoot, calls_in }
import ./status { Call, call_before, call_from, goes_home, shoots_until }

pub spec fn is_absent_on(person: Actor, day: Int) -> Bool {
  any absence in person.absences { absence.first <= day and day <= absence.last }
}

// The list has just the days that are marked, in order.
spec fn lists(listed: [Size], marks: [Bool]) -> Bool {
  (every later in 0..listed.size, earlier in 0..later { listed[earlier] < listed[later] })
    and (every day in listed { day < marks.size and marks[day] })
    and every day in 0..marks.size {
      if marks[day] {
        any each in listed { each == day }
      }
    }
}

spec fn counts_shoots(shoots_before: [Size], calls: [Call]) -> Bool {
  shoots_before.size == calls.size
    and every day in 0..calls.size { shoots_before[day] == shoots_until(calls, day) }
}

pub type Engagement {
  pub readonly person: Actor,
  pub readonly calls: List<Call>,
  working_days: List<Size>,
  absent_days: List<Size>,
  shoots_before: Frozen<List<Size>>,  // for each day, and shared by the whole cast
}
  claim lists(@working_days, @calls.map(call => call == :called))
  claim lists(@absent_days, range_list(0, @calls.size).map(day => is_absent_on(@person, day)))
  claim counts_shoots(@shoots_before.value, @calls)

pub spec fn are_engagements_of(schedule: Schedule, engagements: [Engagement]) -> Bool {
  engagements.size == schedule.actors.size and every actor, engagement in engagements {
    engagement.person == schedule.actors[actor]
      and engagement.calls == calls_in(schedule.days, actor)
  }
}

pub fn engagements_of(schedule: Schedule) -> List<Engagement> {
  claim are_engagements_of(schedule, result)

  shoots_before = Frozen.of(count_shoots(schedule.days))
  List.filled_by(schedule.actors.size, actor => {
    Engagement(schedule.actors[actor], schedule.calls(actor), shoots_before)
  })
}

// Returns the number of shooting days before each day.
fn count_shoots(days: [Shoot?]) -> List<Size> {
  claim every actor: Int { counts_shoots(result, calls_in(days, actor)) }

  var shoots_before = List<Size>(), shoots = 0
  for day, planned in days {
    invariant every actor: Int { shoots == shoots_until(calls_in(days, actor), day) }

    shoots_before.push(shoots)
    if planned is not none { shoots += 1 }
  }

  shoots_before
}

fn Engagement.new(
  take person: Actor,
  take calls: List<Call>,
  take shoots_before: Frozen<List<Size>>,
) -> Engagement {
  proved require counts_shoots(shoots_before.value, calls)
  claim result.person == person and result.calls == calls

  days = List.filled_by<Size>(calls.size, day => day)
  working_days = days.filter(day => calls[day] == :called)
  absent_days = days.filter(day => person.is_unavailable(day))
  Engagement { person, calls, working_days, absent_days, shoots_before }
}

// Returns the gap between these two days, if the actor worked on both and none between.
pub fn Engagement.gap(self, before: Size, after: Size) -> Gap {
  proved require before < after < @calls.size
  claim result.days == after - before - 1
  claim result.shoots == shoots_until(@calls, after) - shoots_until(@calls, before + 1)

  shoots = @shoots_before.value[after] - @shoots_before.value[before + 1]
  Gap { days: after - before - 1, shoots }
}

// Whether the actor would go home between these two days, if they worked on both and none between.
pub fn Engagement.would_go_home(self, before: Size, after: Size) -> Bool {
  proved require before < after < @calls.size
  claim result == goes_home(@person.contract, @calls, before, after)

  @person.contract.sends_home(@gap(before, after))
}

// Returns the working days before and after `day`, leaving out `without`.
pub fn Engagement.neighbors(self, day: Size, without: Size) -> (Size?, Size?) {
  proved require day < @calls.size, without < @calls.size
  claim (result.0 else -1) == call_before(@calls.with_item_at(without, :not_called), day)
  claim (result.1 else @calls.size) == call_from(@calls.with_item_at(without, :not_called), day + 1)
  claim result.1 != @calls.size

  days = @working_days
  position = days.partition_point(work => work < day)
  before = position - 1
  after = if days.get(position) == day { position + 1 } else { position }
  (previous, next) = (days.get(before), days.get(after))
  if previous == without { return (days.get(before - 1), next) }
  if next == without { return (previous, days.get(after + 1)) }
  (previous, next)
}

// Both ends are included. Days outside the calendar don't count.
pub fn Engagement.is_absent_between(self, first: Int, last: Int) -> Bool {
  claim result == any day in 0..@calls.size { first <= day <= last and is_absent_on(@person, day) }

  @absent_days.get(@absent_days.partition_point(day => day < first)) is some(day) and day <= last
}
