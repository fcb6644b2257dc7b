// Works out one actor's status on each day of the calendar.
import ./contract { Contract, Status }

// What the schedule asks of an actor on one day.
pub type Call = called | not_called | day_off

// The actor works on both of these days, and on none between them.
spec fn is_gap(calls: [Call], before: Int, after: Int) -> Bool {
  0 <= before < after < calls.size
    and calls[before] == :called
    and calls[after] == :called
    and every day in before + 1..after { calls[day] != :called }
}

spec fn is_between_calls(calls: [Call], day: Int) -> Bool {
  (any before in 0..calls.size { before < day and calls[before] == :called })
    and (any after in 0..calls.size { after > day and calls[after] == :called })
}

spec fn is_within_a_trip(contract: Contract, calls: [Call], day: Int) -> Bool {
  any work in 0..calls.size {
    calls[work] == :called and work - contract.travel_days <= day <= work + contract.travel_days
  }
}

spec fn allows_release(contract: Contract, gap: Int) -> Bool {
  contract.release_gap is some(minimum) and gap >= minimum and gap - 2 * contract.travel_days >= 1
}

pub fn daily_statuses(contract: Contract, calls: [Call]) -> List<Status> {
  // There's one status for each day, and the working days are those with a call.
  claim result.size == calls.size
  claim every day in 0..calls.size { (result[day] == :work) == (calls[day] == :called) }

  // Waiting and release only happen in a gap.
  claim every day in 0..calls.size {
    if result[day] is :wait | :rest | :released { is_between_calls(calls, day) }
  }

  // In a gap that's long enough, the actor goes home. In any other, they're held throughout.
  claim every before in 0..calls.size, after in 0..calls.size {
    if is_gap(calls, before, after) {
      every day in before + 1..after {
        if allows_release(contract, after - before - 1) {
          is_on_the_way = min(day - before, after - day) <= contract.travel_days
          result[day] == if is_on_the_way { :travel } else { :released }
        } else {
          is_paid = calls[day] != :day_off or contract.pays_days_off
          result[day] == if is_paid { :wait } else { :rest }
        }
      }
    }
  }

  // Nobody is at home on a day from which they couldn't reach the set in time, or that they
  // couldn't have got back by. And nobody travels except to or from work.
  claim every day in 0..calls.size {
    if result[day] is :off | :released { not is_within_a_trip(contract, calls, day) }
  }

  claim every day in 0..calls.size {
    if result[day] == :travel { is_within_a_trip(contract, calls, day) }
  }

  var statuses = List<Status>()
  var previous: Size? = none, next = next_call(calls, 0)
  for day, call in calls {
    invariant previous == previous_call(calls, day) and next == next_call(calls, day)
    invariant statuses.size == day
    invariant every done in 0..day { statuses[done] == status_on(contract, calls, done) }

    if call == :called {
      statuses.push(:work)
      previous = day
      next = next_call(calls, day + 1)
    } else {
      statuses.push(idle_status(contract, call, day, previous, next))
    }
  }

  statuses
}

spec fn status_on(contract: Contract, calls: [Call], day: Int) -> Status {
  if calls[day] == :called { return :work }
  idle_status(contract, calls[day], day, previous_call(calls, day), next_call(calls, day))
}

spec fn previous_call(calls: [Call], end: Int) -> Int? {
  calls[..end].find_last_where(call => call == :called)
}

fn next_call(calls: [Call], start: Size) -> Size? { start + try calls[start..].find(:called) }

// Returns the status on a day without work, given the working days on either side of it.
fn idle_status(contract: Contract, call: Call, day: Size, previous: Size?, next: Size?) -> Status {
  if previous is some(before)
      and next is some(after)
      and not contract.releases(after - before - 1) {
    return if call == :day_off and not contract.pays_days_off { :rest } else { :wait }
  }

  is_leaving = previous is some(before) and day - before <= contract.travel_days
  is_arriving = next is some(after) and after - day <= contract.travel_days
  if is_leaving or is_arriving { return :travel }
  if previous is none or next is none { :off } else { :released }
}
