// Works out one actor's status on each day of the calendar.
import ./contract { Contract, Gap, Status }

// What the schedule asks of an actor on one day.
pub type Call = called | not_called | day_off

// The actor works on both of these days, and on none between them.
pub spec fn is_gap(calls: [Call], before: Int, after: Int) -> Bool {
  0 <= before < after < calls.size
    and calls[before] == :called
    and calls[after] == :called
    and every day in before + 1..after { calls[day] != :called }
}

spec fn is_between_calls(calls: [Call], day: Int) -> Bool {
  (any before in 0..calls.size { before < day and calls[before] == :called })
    and (any after in 0..calls.size { after > day and calls[after] == :called })
}

spec fn is_within_a_trip(contract: Contract, calls: [Call], day: Int) -> Bool {
  any work in 0..calls.size {
    calls[work] == :called and work - contract.travel_days <= day <= work + contract.travel_days
  }
}

pub spec fn allows_release(contract: Contract, gap: Int) -> Bool {
  contract.release_gap is some(minimum) and gap >= minimum and gap - 2 * contract.travel_days >= 1
}

pub spec fn shoots_until(calls: [Call], end: Int) -> Int {
  require 0 <= end <= calls.size

  calls[..end].count(call => call != :day_off)
}

// What it would cost to hold the actor on the days between these two.
pub spec fn holding_pay(contract: Contract, calls: [Call], before: Int, after: Int) -> Int {
  require 0 <= before < after < calls.size

  shoots = shoots_until(calls, after) - shoots_until(calls, before + 1)
  contract.wait_rate * if contract.pays_days_off { after - before - 1 } else { shoots }
}

pub spec fn trip_pay(contract: Contract) -> Int { contract.travel_days * contract.travel_rate }

// The contract allows a release between these two days, and it isn't passed up to save money.
pub spec fn goes_home(contract: Contract, calls: [Call], before: Int, after: Int) -> Bool {
  require 0 <= before < after < calls.size

  is_cheaper_to_hold = holding_pay(contract, calls, before, after) < 2 * trip_pay(contract)
  allows_release(contract, after - before - 1)
    and not (contract.cheapest_gaps and is_cheaper_to_hold)
}

// Moving work between shooting days doesn't change what would happen in any given gap.
pub proof fn only_days_off_matter(contract: Contract, one: [Call], other: [Call]) {
  require one.size == other.size
  require every day in 0..one.size { (one[day] == :day_off) == (other[day] == :day_off) }
  claim every after in 0..one.size, before in 0..after {
    goes_home(contract, one, before, after) == goes_home(contract, other, before, after)
  }
}

// Returns the last working day before `day`, or -1 if there's none.
pub spec fn call_before(calls: [Call], day: Int) -> Int {
  require 0 <= day <= calls.size
  claim -1 <= result < day and (result == -1 or calls[result] == :called)
  claim every idle in result + 1..day { calls[idle] != :called }

  if day == 0 or calls[day - 1] == :called { day - 1 } else { call_before(calls, day - 1) }
}

// Returns the first working day from `day` on, or the calendar's size if there's none.
pub spec fn call_from(calls: [Call], day: Int) -> Int {
  require 0 <= day <= calls.size
  decreases calls.size - day
  claim day <= result <= calls.size and (result == calls.size or calls[result] == :called)
  claim every idle in day..result { calls[idle] != :called }

  if day == calls.size or calls[day] == :called { day } else { call_from(calls, day + 1) }
}

// The status that the contract gives a day. It uses none of the program's code.
pub spec fn status_due(contract: Contract, calls: [Call], day: Int) -> Status {
  require 0 <= day < calls.size
  claim if result is :off | :released {
    every work in 0..calls.size {
      if calls[work] == :called { (day - work).abs() > contract.travel_days }
    }
  }

  claim if result == :released {
    every before in 0..day, after in day..calls.size {
      if calls[before] == :called and calls[after] == :called {
        allows_release(contract, after - before - 1)
      }
    }
  }

  if calls[day] == :called { return :work }
  before = call_before(calls, day)
  after = call_from(calls, day)
  is_in_gap = before >= 0 and after < calls.size
  if is_in_gap and not goes_home(contract, calls, before, after) {
    return if calls[day] != :day_off or contract.pays_days_off { :wait } else { :rest }
  }

  if before >= 0 and day <= before + contract.travel_days { return :travel }
  if after < calls.size and day >= after - contract.travel_days { return :travel }
  if is_in_gap { :released } else { :off }
}

pub fn daily_statuses(contract: Contract, calls: [Call]) -> List<Status> {
  // There's one status for each day, and the working days are those with a call.
  claim result.size == calls.size
  claim every day in 0..calls.size { (result[day] == :work) == (calls[day] == :called) }
  claim every day in 0..calls.size { result[day] == status_due(contract, calls, day) }

  // Waiting and release only happen in a gap.
  claim every day in 0..calls.size {
    if result[day] is :wait | :rest | :released { is_between_calls(calls, day) }
  }

  // In a gap that's long enough, the actor goes home, unless `cheapest_gaps` finds it cheaper to
  // hold them. In any other, they're held throughout.
  claim every before in 0..calls.size, after in 0..calls.size {
    if is_gap(calls, before, after) {
      every day in before + 1..after {
        if goes_home(contract, calls, before, after) {
          is_on_the_way = min(day - before, after - day) <= contract.travel_days
          result[day] == if is_on_the_way { :travel } else { :released }
        } else {
          is_paid = calls[day] != :day_off or contract.pays_days_off
          result[day] == if is_paid { :wait } else { :rest }
        }
      }
    }
  }

  // Nobody is at home on a day from which they couldn't reach the set in time, or that they
  // couldn't have got back by. And nobody travels except to or from work.
  claim every day in 0..calls.size {
    if result[day] is :off | :released { not is_within_a_trip(contract, calls, day) }
  }

  claim every day in 0..calls.size {
    if result[day] == :travel { is_within_a_trip(contract, calls, day) }
  }

  var statuses = List<Status>()
  var previous: Size? = none, next = next_call(calls, 0), is_held = false
  for day, call in calls {
    invariant (previous else -1) == call_before(calls, day)
    invariant (next else calls.size) == call_from(calls, day) and next != calls.size
    invariant is_held
      == (previous is some(before)
        and next is some(after)
        and not goes_home(contract, calls, before, after))
    invariant statuses.size == day
    invariant every done in 0..day { statuses[done] == status_due(contract, calls, done) }

    if call == :called {
      statuses.push(:work)
      previous = day
      next = next_call(calls, day + 1)
      is_held = next is some(after) and is_held_between(contract, calls, day, after)
    } else if is_held {
      statuses.push(if call == :day_off and not contract.pays_days_off { :rest } else { :wait })
    } else {
      statuses.push(away_status(contract, day, previous, next))
    }
  }

  statuses
}

fn next_call(calls: [Call], start: Size) -> Size? { start + try calls[start..].find(:called) }

fn is_held_between(contract: Contract, calls: [Call], before: Size, after: Size) -> Bool {
  proved require before < after < calls.size
  claim result == not goes_home(contract, calls, before, after)

  idle = calls[before + 1..after]
  not contract.sends_home(Gap { days: idle.size, shoots: idle.count(call => call != :day_off) })
}

// Returns the status on a day away from the set, given the working days on either side of it.
fn away_status(contract: Contract, day: Size, previous: Size?, next: Size?) -> Status {
  is_leaving = previous is some(before) and day - before <= contract.travel_days
  is_arriving = next is some(after) and after - day <= contract.travel_days
  if is_leaving or is_arriving { return :travel }
  if previous is none or next is none { :off } else { :released }
}
