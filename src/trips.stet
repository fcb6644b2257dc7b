// Finds whether moving an actor's working day gives them a trip on a date when they're unavailable.
part proofs/trips

import ./contract { Contract }
import ./engagement { Engagement, is_absent_on }
import ./schedule { Actor }
import ./status { Call, call_before, call_from, goes_home, only_days_off_matter, status_due }
import ./swap { swapped }

// The working day that a day of travel leads to or from.
spec fn reason_to_travel(contract: Contract, calls: [Call], day: Int) -> Int {
  require 0 <= day < calls.size

  before = call_before(calls, day)
  if before >= 0 and day <= before + contract.travel_days { before } else { call_from(calls, day) }
}

// After the swap, this day is part of a trip that's new, or that's for the work that moves.
pub spec fn is_new_travel(
  contract: Contract,
  calls: [Call],
  first: Int,
  second: Int,
  day: Int,
) -> Bool {
  require 0 <= first < calls.size, 0 <= second < calls.size, 0 <= day < calls.size

  after = swapped(calls, first, second)
  work = reason_to_travel(contract, after, day)
  is_as_it_was = work != first
    and work != second
    and status_due(contract, calls, day) == :travel
    and reason_to_travel(contract, calls, day) == work
  status_due(contract, after, day) == :travel and not is_as_it_was
}

pub spec fn adds_clash(person: Actor, calls: [Call], first: Int, second: Int) -> Bool {
  require 0 <= first < calls.size, 0 <= second < calls.size

  any day in 0..calls.size {
    is_absent_on(person, day) and is_new_travel(person.contract, calls, first, second, day)
  }
}

spec fn is_move(calls: [Call], source: Size, target: Size) -> Bool {
  source != target
    and source < calls.size
    and target < calls.size
    and calls[source] == :called
    and calls[target] != :day_off
}

// Whether a working day has a trip to it, and a trip home from it.
data Trips { out: Bool, home: Bool }

// A move can start a release, so trips may appear at the working days beside its old and new
// places, however far off those are. No other trip changes.
pub fn would_clash(engagement: Engagement, source: Size, target: Size) -> Bool {
  proved require is_move(engagement.calls, source, target)
  claim result == adds_clash(engagement.person, engagement.calls, source, target)

  proof clashes_are_near(engagement, source, target)
  clashes_near(engagement, source, source, target)
    or clashes_near(engagement, target, source, target)
}

fn clashes_near(engagement: Engagement, day: Size, source: Size, target: Size) -> Bool {
  proved require is_move(engagement.calls, source, target), day == source or day == target
  claim result == clashes_beside(engagement, source, target, day)

  (previous, next) = engagement.neighbors(day, without: source)
  clashes_at(engagement, day, source, target)
    or (previous is some(work) and clashes_at(engagement, work, source, target))
    or (next is some(work) and clashes_at(engagement, work, source, target))
}

// After the move, `work` has a trip that clashes, and either the trip or the work is new.
fn clashes_at(engagement: Engagement, work: Size, source: Size, target: Size) -> Bool {
  proved require is_move(engagement.calls, source, target), work < engagement.calls.size
  proved require work == target or engagement.calls[work] == :called
  claim result == has_new_clash(engagement, source, target, work)

  contract = engagement.person.contract
  proof only_days_off_matter(contract, engagement.calls, swapped(engagement.calls, source, target))
  is_absent_before = engagement.is_absent_between(work - contract.travel_days, work - 1)
  is_absent_after = engagement.is_absent_between(work + 1, work + contract.travel_days)
  if not is_absent_before and not is_absent_after { return false }

  had = trips_of(engagement, work, engagement.neighbors(work, without: work))
  has = if engagement.calls[target] == :called {
    had
  } else if work == source {
    Trips { out: false, home: false }
  } else {
    trips_of(
      engagement,
      work,
      with_target(work, engagement.neighbors(work, without: source), target),
    )
  }

  is_moved = work == source or work == target
  (is_absent_before and has.out and (is_moved or not had.out))
    or (is_absent_after and has.home and (is_moved or not had.home))
}

fn trips_of(engagement: Engagement, work: Size, neighbors: (Size?, Size?)) -> Trips {
  proved require (neighbors.0 else -1) < work < (neighbors.1 else engagement.calls.size)
  proved require (neighbors.1 else work) < engagement.calls.size

  (previous, next) = neighbors
  Trips {
    out: if previous is some(before) { engagement.would_go_home(before, work) } else { true },
    home: if next is some(after) { engagement.would_go_home(work, after) } else { true },
  }
}

// Returns the neighbors of `work` once `target` is a working day too.
fn with_target(work: Size, neighbors: (Size?, Size?), target: Size) -> (Size?, Size?) {
  (previous, next) = neighbors
  if target < work { return (max(previous else target, target), next) }
  if target > work { return (previous, min(next else target, target)) }
  neighbors
}
