// Why the gaps beside two days are enough to price a swap. A move takes a working day away and adds
// another, and adding one only changes the days between the working days on either side of it.
part of savings

spec fn shoots_in(days: [Shoot?], end: Int) -> Int {
  require 0 <= end <= days.size

  days[..end].count(day => day is not none)
}

// The calls have the calendar's days off, and there's room for a trip around each of the others.
spec fn fits(contract: Contract, days: [Shoot?], calls: [Call]) -> Bool {
  trip = contract.travel_days
  calls.size == days.size and every day in 0..days.size {
    (calls[day] == :day_off) == (days[day] is none)
      and (calls[day] == :day_off or trip <= day < days.size - trip)
  }
}

proof fn shoots_agree(contract: Contract, days: [Shoot?], calls: [Call], end: Int) {
  require fits(contract, days, calls), 0 <= end <= days.size
  claim shoots_until(calls, end) == shoots_in(days, end)

  if end > 0 { shoots_agree(contract, days, calls, end - 1) }
}

// There's no work between these. Each is a working day, or else just outside the calendar.
spec fn is_stretch(calls: [Call], before: Int, after: Int) -> Bool {
  -1 <= before < after <= calls.size
    and (before == -1 or calls[before] == :called)
    and (after == calls.size or calls[after] == :called)
    and every day in before + 1..after { calls[day] != :called }
}

spec fn is_held(contract: Contract, calls: [Call], before: Int, after: Int) -> Bool {
  0 <= before < after < calls.size and not goes_home(contract, calls, before, after)
}

spec fn paid_waits(contract: Contract, days: [Shoot?], start: Int, end: Int) -> Int {
  require 0 <= start <= end <= days.size

  if contract.pays_days_off { end - start } else { shoots_in(days, end) - shoots_in(days, start) }
}

spec fn gap_pay(contract: Contract, days: [Shoot?], before: Int, after: Int) -> Int {
  if not 0 <= before < after < days.size { return 0 }
  held = contract.wait_rate * paid_waits(contract, days, before + 1, after)
  if not allows_release(contract, after - before - 1) { return held }
  if contract.cheapest_gaps { min(held, 2 * trip_pay(contract)) } else { 2 * trip_pay(contract) }
}

// What a call on `day` adds to the cost of the gaps between the other calls.
spec fn added_gap_pay(contract: Contract, days: [Shoot?], others: [Call], day: Int) -> Int {
  require 0 <= day < others.size

  before = call_before(others, day)
  after = call_from(others, day)
  gap_pay(contract, days, before, day)
    + gap_pay(contract, days, day, after)
    - gap_pay(contract, days, before, after)
}

proof fn pay_while_held(
  contract: Contract,
  days: [Shoot?],
  calls: [Call],
  before: Int,
  after: Int,
  end: Int,
) {
  require fits(contract, days, calls), is_stretch(calls, before, after), before < end <= after
  require is_held(contract, calls, before, after)
  decreases end - before
  claim pay_between(contract, calls, before + 1, end)
    == contract.wait_rate * paid_waits(contract, days, before + 1, end)

  if end > before + 1 {
    pay_while_held(contract, days, calls, before, after, end - 1)
  }
}

// How many days of the trips home and back come before `end`.
spec fn days_traveled(trip: Int, size: Int, before: Int, after: Int, end: Int) -> Int {
  (if before >= 0 { min(trip, end - before - 1) } else { 0 })
    + (if after < size { max(0, end - (after - trip)) } else { 0 })
}

proof fn pay_while_away(
  contract: Contract,
  days: [Shoot?],
  calls: [Call],
  before: Int,
  after: Int,
  end: Int,
) {
  require fits(contract, days, calls), is_stretch(calls, before, after), before < end <= after
  require not is_held(contract, calls, before, after)
  decreases end - before
  claim pay_between(contract, calls, before + 1, end)
    == contract.travel_rate * days_traveled(contract.travel_days, calls.size, before, after, end)

  if end > before + 1 {
    pay_while_away(contract, days, calls, before, after, end - 1)
  }
}

// A stretch that has work at just one end holds the first trip out, or the last trip home.
proof fn pay_of_stretch(
  contract: Contract,
  days: [Shoot?],
  calls: [Call],
  before: Int,
  after: Int,
) {
  require fits(contract, days, calls), is_stretch(calls, before, after)
  claim pay_between(contract, calls, before + 1, after)
    == gap_pay(contract, days, before, after)
      + if (before >= 0) != (after < calls.size) { trip_pay(contract) } else { 0 }

  // The choice counts shooting days in the calls, and the price counts them in the calendar.
  shoots_agree(contract, days, calls, before + 1)
  shoots_agree(contract, days, calls, after)
  if is_held(contract, calls, before, after) {
    pay_while_held(contract, days, calls, before, after, after)
  } else {
    pay_while_away(contract, days, calls, before, after, after)
  }
}

proof fn pay_splits(contract: Contract, calls: [Call], start: Int, middle: Int, end: Int) {
  require 0 <= start <= middle <= end <= calls.size
  claim pay_between(contract, calls, start, end)
    == pay_between(contract, calls, start, middle) + pay_between(contract, calls, middle, end)
}

proof fn far_pay_is_unchanged(contract: Contract, others: [Call], day: Int, start: Int, end: Int) {
  require 0 <= day < others.size, 0 <= start <= end <= others.size, others[day] == :not_called
  require end <= call_before(others, day) + 1 or start >= call_from(others, day)
  claim pay_between(contract, others.with_item_at(day, :called), start, end)
    == pay_between(contract, others, start, end)
}

// An actor's only call also brings the trips out and home.
proof fn pay_with_one_more_call(contract: Contract, days: [Shoot?], others: [Call], day: Int) {
  require fits(contract, days, others), 0 <= day < others.size, others[day] == :not_called
  claim pay_due(contract, others.with_item_at(day, :called))
    == pay_due(contract, others)
      + contract.work_rate
      + added_gap_pay(contract, days, others, day)
      + if call_from(others, 0) == others.size { 2 * trip_pay(contract) } else { 0 }

  calls = others.with_item_at(day, :called)
  before = call_before(others, day)
  after = call_from(others, day)

  far_pay_is_unchanged(contract, others, day, 0, before + 1)
  far_pay_is_unchanged(contract, others, day, after, others.size)
  pay_of_stretch(contract, days, others, before, after)
  pay_of_stretch(contract, days, calls, before, day)
  pay_of_stretch(contract, days, calls, day, after)
  prove pay_between(contract, calls, day, day + 1) == contract.work_rate

  // The pay without the call is the sum of those pieces.
  pay_splits(contract, others, 0, before + 1, after)
  pay_splits(contract, others, 0, after, others.size)

  // So is the pay with it.
  pay_splits(contract, calls, 0, day + 1, after)
}

proof fn pay_after_move(
  contract: Contract,
  days: [Shoot?],
  calls: [Call],
  source: Int,
  target: Int,
) {
  require fits(contract, days, calls), 0 <= source < calls.size, 0 <= target < calls.size
  require calls[source] == :called, calls[target] == :not_called
  claim pay_due(contract, calls) - pay_due(contract, swapped(calls, source, target))
    == added_gap_pay(contract, days, calls.with_item_at(source, :not_called), source)
      - added_gap_pay(contract, days, calls.with_item_at(source, :not_called), target)

  others = calls.with_item_at(source, :not_called)
  prove calls == others.with_item_at(source, :called)
  pay_with_one_more_call(contract, days, others, source)
  pay_with_one_more_call(contract, days, others, target)
}

spec fn are_casts_of(casts: [List<Size>], days: [Shoot?]) -> Bool {
  casts.size == days.size and every day in 0..days.size {
    if days[day] is some(shoot) { casts[day] == shoot.cast } else { casts[day].is_empty() }
  }
}

// What the actor's pay falls by, if they're in the cast that moves from `source`. Otherwise it's 0.
spec fn saving_on(schedule: Schedule, actor: Int, source: Int, target: Int) -> Int {
  require 0 <= source < schedule.days.size, 0 <= target < schedule.days.size

  if not 0 <= actor < schedule.actors.size or not is_cast(schedule.days[source], actor) { return 0 }
  pay_of(schedule.actors, schedule.days, actor)
    - pay_of(schedule.actors, swapped(schedule.days, source, target), actor)
}

spec fn others_of(schedule: Schedule, actor: Int, without: Int) -> [Call] {
  require 0 <= without < schedule.days.size

  calls_in(schedule.days, actor).with_item_at(without, :not_called)
}

proof fn saving_on_one(schedule: Schedule, actor: Int, source: Int, target: Int) {
  require are_shoots(schedule, source, target), 0 <= actor < schedule.actors.size
  require is_cast(schedule.days[source], actor)
  claim saving_on(schedule, actor, source, target)
    == if is_cast(schedule.days[target], actor) {
      0
    } else {
      contract = schedule.actors[actor].contract
      others = others_of(schedule, actor, source)
      added_gap_pay(contract, schedule.days, others, source)
        - added_gap_pay(contract, schedule.days, others, target)
    }

  calls = calls_in(schedule.days, actor)
  if not is_cast(schedule.days[target], actor) {
    pay_after_move(schedule.actors[actor].contract, schedule.days, calls, source, target)
  }
}

// Adding up over a cast is the same as going through all the actors, since nobody is in it twice.
proof fn sum_over_cast(cast: [Size], amounts: [Int]) {
  require every actor in cast { actor < amounts.size }
  require every later in 0..cast.size, earlier in 0..later { cast[earlier] != cast[later] }
  claim cast.sum(actor => amounts[actor])
    == range_list(0, amounts.size)
      .sum(actor => if is_among(cast, actor) { amounts[actor] } else { 0 })

  if cast.last() is some(last) {
    rest = cast[..cast.size - 1]
    sum_over_cast(rest, amounts)
    sum_differs_at(
      range_list(0, amounts.size),
      last,
      actor => if is_among(cast, actor) { amounts[actor] } else { 0 },
      actor => if is_among(rest, actor) { amounts[actor] } else { 0 },
    )
  }
}

spec fn is_among(cast: [Size], actor: Int) -> Bool {
  any member in cast { member == actor }
}

spec fn saving_on_all(schedule: Schedule, source: Int, target: Int) -> Int {
  require 0 <= source < schedule.days.size, 0 <= target < schedule.days.size

  range_list(0, schedule.actors.size).sum(actor => saving_on(schedule, actor, source, target))
}

proof fn saving_on_cast(schedule: Schedule, cast: [Size], source: Int, target: Int) {
  require are_shoots(schedule, source, target),
    schedule.days[source] is some(shoot) and shoot.cast == cast
  claim cast.sum(actor => saving_on(schedule, actor, source, target))
    == saving_on_all(schedule, source, target)

  amounts =
    range_list(0, schedule.actors.size).map(actor => saving_on(schedule, actor, source, target))
  sum_over_cast(cast, amounts)
}

proof fn both_moves(schedule: Schedule, first: Int, second: Int) {
  require are_shoots(schedule, first, second)
  claim saving_on_all(schedule, first, second) + saving_on_all(schedule, second, first)
    == true_saving(schedule, first, second)

  // The pay of an actor who is in both casts, or in neither, stays the same.
  prove every actor in 0..schedule.actors.size {
    saving_on(schedule, actor, first, second) + saving_on(schedule, actor, second, first)
      == pay_of(schedule.actors, schedule.days, actor)
        - pay_of(schedule.actors, swapped(schedule.days, first, second), actor)
  }
}
