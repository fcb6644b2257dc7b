// Why the rule for a swap, which looks at the two casts, keeps everyone's unavailable dates free.
part of swap

spec fn statuses_due(contract: Contract, calls: [Call]) -> [Status] {
  range_list(0, calls.size).map(day => status_due(contract, calls, day))
}

// After the swap this day isn't needed for the work that moves, and has no new work or travel.
spec fn is_spared(contract: Contract, calls: [Call], first: Int, second: Int, day: Int) -> Bool {
  require 0 <= first < second < calls.size, 0 <= day < calls.size

  after = statuses_due(contract, swapped(calls, first, second))
  not is_needed_for(after, first, day)
    and not is_needed_for(after, second, day)
    and (after[day] is not :work | :travel or after[day] == status_due(contract, calls, day))
}

proof fn moved_trip_is_new(
  contract: Contract,
  calls: [Call],
  first: Int,
  second: Int,
  work: Int,
  day: Int,
) {
  require 0 <= first < second < calls.size,
    0 <= day < calls.size,
    work == first or work == second,
    day != work
  claim if is_needed_for(statuses_due(contract, swapped(calls, first, second)), work, day) {
    is_new_travel(contract, calls, first, second, day)
  }

  after = swapped(calls, first, second)
  if is_needed_for(statuses_due(contract, after), work, day) {
    if day < work {
      prove every way in day..work { status_due(contract, after, way) == :travel }

      // It can't be an earlier day's trip home, since a day at home comes between two trips.
      before = call_before(after, day)
      if before >= 0 and day <= before + contract.travel_days {
        prove status_due(contract, after, before + contract.travel_days + 1) == :released
      }
    } else {
      prove every way in work + 1..day + 1 { status_due(contract, after, way) == :travel }
    }
  }
}

proof fn absence_is_spared(schedule: Schedule, first: Int, second: Int, actor: Int, day: Int) {
  require may_swap(schedule, first, second), 0 <= actor < schedule.actors.size
  require 0 <= day < schedule.days.size, is_absent(schedule, actor, day)
  claim is_spared(
    schedule.actors[actor].contract,
    calls_in(schedule.days, actor),
    first,
    second,
    day,
  )

  contract = schedule.actors[actor].contract
  calls = calls_in(schedule.days, actor)
  prove swapped(calls, first, second) == swapped(calls, second, first)

  if day != first {
    moved_trip_is_new(contract, calls, first, second, first, day)
  }

  if day != second {
    moved_trip_is_new(contract, calls, first, second, second, day)
  }
}

proof fn allowed_swap_spares_absences(schedule: Schedule, first: Int, second: Int) {
  require 0 <= first < second < schedule.days.size
  claim every actor: Int {
    calls_in(swapped(schedule.days, first, second), actor)
      == swapped(calls_in(schedule.days, actor), first, second)
  }

  claim every actor in 0..schedule.actors.size, day in 0..schedule.days.size {
    if may_swap(schedule, first, second) and is_absent(schedule, actor, day) {
      is_spared(schedule.actors[actor].contract, calls_in(schedule.days, actor), first, second, day)
    }
  } by {
    absence_is_spared(schedule, first, second, actor, day)
  }
}

// An order with a scene on either day is known to hold, and any other has the dates that it had.
pub proof fn allowed_swap_does_no_harm(schedule: Schedule, first: Int, second: Int) {
  require may_swap(schedule, first, second)
  claim does_no_harm(schedule, swapped(schedule.days, first, second))

  days = swapped(schedule.days, first, second)
  allowed_swap_spares_absences(schedule, first, second)
  prove spares_actors(schedule, days)
}
