// Why a few working days are enough to check a move's travel. Each day of travel is in one working
// day's trip, and whether that trip is made depends only on the next working day on that side.
part of trips

spec fn has_trip_out(contract: Contract, calls: [Call], work: Int) -> Bool {
  require 0 <= work < calls.size

  before = call_before(calls, work)
  calls[work] == :called and (before == -1 or goes_home(contract, calls, before, work))
}

spec fn has_trip_home(contract: Contract, calls: [Call], work: Int) -> Bool {
  require 0 <= work < calls.size

  after = call_from(calls, work + 1)
  calls[work] == :called and (after == calls.size or goes_home(contract, calls, work, after))
}

spec fn is_on_trip(contract: Contract, calls: [Call], work: Int, day: Int) -> Bool {
  0 <= work < calls.size
    and ((work - contract.travel_days <= day < work and has_trip_out(contract, calls, work))
      or (work < day <= work + contract.travel_days and has_trip_home(contract, calls, work)))
}

spec fn is_on_new_trip(
  contract: Contract,
  calls: [Call],
  source: Int,
  target: Int,
  work: Int,
  day: Int,
) -> Bool {
  require 0 <= source < calls.size, 0 <= target < calls.size

  is_on_trip(contract, swapped(calls, source, target), work, day)
    and (work == source or work == target or not is_on_trip(contract, calls, work, day))
}

spec fn has_new_clash(engagement: Engagement, source: Int, target: Int, work: Int) -> Bool {
  require 0 <= source < engagement.calls.size, 0 <= target < engagement.calls.size

  any day in 0..engagement.calls.size {
    is_absent_on(engagement.person, day)
      and is_on_new_trip(engagement.person.contract, engagement.calls, source, target, work, day)
  }
}

// `work` is `day`, or the working day on either side of it once `source` is left out.
spec fn is_beside(calls: [Call], source: Int, day: Int, work: Int) -> Bool {
  require 0 <= source < calls.size, 0 <= day < calls.size

  others = calls.with_item_at(source, :not_called)
  work == day or work == call_before(others, day) or work == call_from(others, day + 1)
}

spec fn clashes_beside(engagement: Engagement, source: Int, target: Int, day: Int) -> Bool {
  require 0 <= source < engagement.calls.size, 0 <= target < engagement.calls.size
  require 0 <= day < engagement.calls.size

  any work in 0..engagement.calls.size {
    is_beside(engagement.calls, source, day, work)
      and has_new_clash(engagement, source, target, work)
  }
}

proof fn clashes_are_near(engagement: Engagement, source: Int, target: Int) {
  require 0 <= source < engagement.calls.size, 0 <= target < engagement.calls.size
  require engagement.calls[source] == :called, engagement.calls[target] != :day_off
  claim adds_clash(engagement.person, engagement.calls, source, target)
    == (clashes_beside(engagement, source, target, source)
      or clashes_beside(engagement, source, target, target))

  contract = engagement.person.contract
  calls = engagement.calls
  only_days_off_matter(contract, calls, swapped(calls, source, target))

  // The days of new travel are just the days of the new trips.
  prove every work in 0..calls.size, day in 0..calls.size {
    if is_on_new_trip(contract, calls, source, target, work, day) {
      is_new_travel(contract, calls, source, target, day)
    }
  }

  prove every day in 0..calls.size {
    work = reason_to_travel(contract, swapped(calls, source, target), day)
    if is_new_travel(contract, calls, source, target, day) {
      is_on_new_trip(contract, calls, source, target, work, day)
    }
  }

  // A working day that isn't beside the move keeps its neighbors, and so its trips.
  prove every work in 0..calls.size {
    if not is_beside(calls, source, source, work) and not is_beside(calls, source, target, work) {
      not has_new_clash(engagement, source, target, work)
    }
  }
}
