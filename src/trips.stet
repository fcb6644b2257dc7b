// Finds whether moving an actor's working day gives them a trip on a date when they're unavailable.
import ./contract { Contract }
import ./engagement { Engagement, is_absent_on }
import ./status { Call, allows_release, call_before, call_from, status_due }
import ./swap { swapped }

// The working day that a day of travel leads to or from.
spec fn reason_to_travel(contract: Contract, calls: [Call], day: Int) -> Int {
  require 0 <= day < calls.size

  before = call_before(calls, day)
  if before >= 0 and day <= before + contract.travel_days { before } else { call_from(calls, day) }
}

// After the swap, this day is part of a trip that's new, or that's for the work that moves.
pub spec fn is_new_travel(
  contract: Contract,
  calls: [Call],
  first: Int,
  second: Int,
  day: Int,
) -> Bool {
  require 0 <= first < calls.size, 0 <= second < calls.size, 0 <= day < calls.size

  after = swapped(calls, first, second)
  work = reason_to_travel(contract, after, day)
  is_as_it_was = work != first
    and work != second
    and status_due(contract, calls, day) == :travel
    and reason_to_travel(contract, calls, day) == work
  status_due(contract, after, day) == :travel and not is_as_it_was
}

// Whether a working day has a trip to it, and a trip home from it.
data Trips { out: Bool, home: Bool }

// A move can start a release, so trips may appear at the working days beside its old and new
// places, however far off those are. No other trip changes.
pub fn would_clash(engagement: Engagement, source: Size, target: Size) -> Bool {
  proved require source < engagement.calls.size, target < engagement.calls.size, source != target
  proved require engagement.calls[source] == :called, engagement.calls[target] != :day_off
  claim result == any day in 0..engagement.calls.size {
    is_absent_on(engagement.person, day)
      and is_new_travel(engagement.person.contract, engagement.calls, source, target, day)
  }

  [source, target].any(day => {
    (previous, next) = engagement.neighbors(day, without: source)
    [previous, day, next].any(near => {
      near is some(work) and clashes_at(engagement, work, source, target)
    })
  })
}

// After the move, `work` has a trip that clashes, and either the trip or the work is new.
fn clashes_at(engagement: Engagement, work: Size, source: Size, target: Size) -> Bool {
  contract = engagement.person.contract
  is_absent_before = engagement.is_absent_between(work - contract.travel_days, work - 1)
  is_absent_after = engagement.is_absent_between(work + 1, work + contract.travel_days)
  if not is_absent_before and not is_absent_after { return false }

  had = trips_of(contract, work, engagement.neighbors(work, without: work))
  has = if engagement.calls[target] == :called {
    had
  } else if work == source {
    Trips { out: false, home: false }
  } else {
    trips_of(contract, work, with_target(work, engagement.neighbors(work, without: source), target))
  }

  is_moved = work == source or work == target
  (is_absent_before and has.out and (is_moved or not had.out))
    or (is_absent_after and has.home and (is_moved or not had.home))
}

fn trips_of(contract: Contract, work: Size, neighbors: (Size?, Size?)) -> Trips {
  (previous, next) = neighbors
  Trips {
    out: if previous is some(before) { contract.releases(work - before - 1) } else { true },
    home: if next is some(after) { contract.releases(after - work - 1) } else { true },
  }
}

// Returns the neighbors of `work` once `target` is a working day too.
fn with_target(work: Size, neighbors: (Size?, Size?), target: Size) -> (Size?, Size?) {
  (previous, next) = neighbors
  if target < work { return (max(previous else target, target), next) }
  if target > work { return (previous, min(next else target, target)) }
  neighbors
}
