// Trading what's shot on two days, and the rule for when that's allowed.
part proofs/swap

import ./chains { comes_after }
import ./contract { Contract, Status }
import ./engagement { Engagement, are_engagements_of, is_absent_on }
import ./orders { Orders, is_in_order, starts_too_soon }
import ./schedule { Schedule, Shoot, calls_in, is_on }
import ./status { Call, call_before, status_due }
import ./trips { adds_clash, is_new_travel }

pub data Swap { first: Size, second: Size } where first < second

pub spec fn swapped<T: Exact>(days: [T], first: Int, second: Int) -> [T] {
  require 0 <= first < days.size, 0 <= second < days.size

  days.with_item_at(first, days[second]).with_item_at(second, days[first])
}

// Returns the day that what's shot on `day` ends up on.
pub fn Swap.destination(self, day: Size) -> Size {
  if day == @first { @second } else if day == @second { @first } else { day }
}

pub fn Swap.destinations(self, days: [Size]) -> List<Size> {
  claim every day: Size { result.has(day) == days.has(@destination(day)) }

  days.map(day => @destination(day))
}

pub fn Swap.applied_to(self, schedule: Schedule) -> Schedule {
  claim result.actors == schedule.actors and result.days == swapped(schedule.days, @first, @second)

  var after = schedule
  after.swap_shoots(@first, @second)
  after
}

pub spec fn is_absent(schedule: Schedule, actor: Int, day: Int) -> Bool {
  is_absent_on(schedule.actors[actor], day)
}

// The scene is at a location that's unavailable on this day.
pub spec fn is_shut_out(schedule: Schedule, id: Text, day: Int) -> Bool {
  schedule.scenes.get(id) is some(scene)
    and scene.location is some(location)
    and any absence in schedule.locations[location].absences {
      absence.first <= day and day <= absence.last
    }
}

// Every locked day and every day off stays as it was.
pub spec fn keeps_fixed_days(before: Schedule, days: [Shoot?]) -> Bool {
  require days.size == before.days.size

  every day in 0..before.days.size {
    if not (before.days[day] is some(shoot) and not shoot.is_locked) {
      days[day] == before.days[day]
    }
  }
}

// What the office relies on if it shoots `days` in place of the given ones. No locked day has
// moved, no order that held is broken, and no location or actor is newly needed on an unavailable
// date.
pub spec fn does_no_harm(given: Schedule, days: [Shoot?]) -> Bool {
  days.size == given.days.size
    and keeps_fixed_days(given, days)
    and breaks_no_order(given, days)
    and spares_locations(given, days)
    and spares_actors(given, days)
}

spec fn breaks_no_order(given: Schedule, days: [Shoot?]) -> Bool {
  every later: Text, earlier: Text {
    if comes_after(given, later, earlier) and starts_too_soon(days, later, earlier) {
      starts_too_soon(given.days, later, earlier)
    }
  }
}

spec fn spares_locations(given: Schedule, days: [Shoot?]) -> Bool {
  every id: Text, day: Int {
    if is_on(days, id, day) and is_shut_out(given, id, day) { is_on(given.days, id, day) }
  }
}

spec fn spares_actors(given: Schedule, days: [Shoot?]) -> Bool {
  require days.size == given.days.size

  every actor in 0..given.actors.size, day in 0..days.size {
    contract = given.actors[actor].contract
    status = status_due(contract, calls_in(days, actor), day)
    if is_absent(given, actor, day) and status is :work | :travel {
      status == status_due(contract, calls_in(given.days, actor), day)
    }
  }
}

// Both are unlocked shooting days. Nobody in either cast is unavailable on the other day, or on a
// day of a trip that the swap adds or changes. No scene's location is unavailable on its new day,
// and none of them is left on either side of a broken order.
pub spec fn may_swap(schedule: Schedule, first: Int, second: Int) -> Bool {
  0 <= first < second < schedule.days.size
    and may_move(schedule, first, second)
    and may_move(schedule, second, first)
    and is_in_order(schedule, swapped(schedule.days, first, second), first)
    and is_in_order(schedule, swapped(schedule.days, first, second), second)
}

spec fn may_move(schedule: Schedule, source: Int, target: Int) -> Bool {
  schedule.days[source] is some(shoot)
    and not shoot.is_locked
    and schedule.days[target] is not none
    and (every id in shoot.scenes { not is_shut_out(schedule, id, target) })
    and every actor in shoot.cast {
      not is_absent(schedule, actor, target)
        and not adds_clash(schedule.actors[actor], calls_in(schedule.days, actor), source, target)
    }
}

// The actor's statuses if the company shoots `days`. Schedule.statuses is claimed to give the same.
spec fn statuses_on(schedule: Schedule, days: [Shoot?], actor: Int) -> [Status] {
  require 0 <= actor < schedule.actors.size

  statuses_due(schedule.actors[actor].contract, calls_in(days, actor))
}

// The day is the working day itself, or part of the trip to it or home from it.
spec fn is_needed_for(statuses: [Status], work: Int, day: Int) -> Bool {
  require 0 <= work < statuses.size, 0 <= day < statuses.size

  statuses[work] == :work
    and (every way in day..work { statuses[way] == :travel })
    and every way in work + 1..day + 1 { statuses[way] == :travel }
}

pub fn Swap.is_allowed(
  self,
  schedule: Schedule,
  engagements: [Engagement],
  orders: Orders,
) -> Bool {
  proved require are_engagements_of(schedule, engagements), identical(orders.schedule, schedule)
  require @second < schedule.days.size

  // A swap is never refused without a reason.
  claim result == may_swap(schedule, @first, @second)

  claim if result { keeps_fixed_days(schedule, @applied_to(schedule).days) }

  // Everyone in the scenes that move can get to the set, work, and get home.
  claim if result {
    every actor in 0..schedule.actors.size, day in 0..schedule.days.size {
      statuses = statuses_on(schedule, swapped(schedule.days, @first, @second), actor)
      if is_needed_for(statuses, @first, day) or is_needed_for(statuses, @second, day) {
        not is_absent(schedule, actor, day)
      }
    }
  }

  // If anyone works or travels on a date when they're unavailable, they already did so.
  claim if result {
    every actor in 0..schedule.actors.size, day in 0..schedule.days.size {
      status = statuses_on(schedule, swapped(schedule.days, @first, @second), actor)[day]
      if is_absent(schedule, actor, day) and status is :work | :travel {
        status == statuses_on(schedule, schedule.days, actor)[day]
          and (status == :travel or (day != @first and day != @second))
      }
    }
  }

  proof allowed_swap_spares_absences(schedule, @first, @second)
  can_move(schedule, engagements, @first, @second)
    and can_move(schedule, engagements, @second, @first)
    and @keeps_order(schedule, orders, @first)
    and @keeps_order(schedule, orders, @second)
}

// Once the swap is made, no scene that it moves from `source` is on either side of a broken order.
fn Swap.keeps_order(self, schedule: Schedule, orders: Orders, source: Size) -> Bool {
  proved require identical(orders.schedule, schedule),
    @second < schedule.days.size,
    source == @first or source == @second
  claim result
    == is_in_order(schedule, swapped(schedule.days, @first, @second), @destination(source))

  shoot = schedule.days[source] else return true
  shoot.scenes.all(id => orders.hold_for(id, self))
}

// What's shot on `source` isn't locked, and `target` is a shooting day. The cast can work on it and
// make their new trips, and the locations can be had.
fn can_move(schedule: Schedule, engagements: [Engagement], source: Size, target: Size) -> Bool {
  proved require are_engagements_of(schedule, engagements)
  proved require source != target, source < schedule.days.size, target < schedule.days.size
  claim result == may_move(schedule, source, target)

  shoot = schedule.days[source] else return false
  if shoot.is_locked or schedule.days[target] is none { return false }

  has_cast = shoot.cast.all(actor => {
    engagement = engagements[actor]
    not engagement.is_absent_between(target, target)
      and not trips.would_clash(engagement, source, target)
  })

  has_cast and not shoot.scenes.any(id => {
    schedule.location_of(id) is some(location) and location.is_unavailable(target)
  })
}
