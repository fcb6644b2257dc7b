// Which scenes have to be finished before which, indexed so that a swap can be judged without going
// through the calendar or the other days' scenes.
import bitset { BitSet }
import ./chains { Chains, comes_after }
import ./schedule { Schedule, Shoot, is_on, lists_day }
import ./swap { Swap, swapped }

// Some of `later` is shot on a day before some of `earlier`.
pub spec fn starts_too_soon(days: [Shoot?], later: Text, earlier: Text) -> Bool {
  any start in 0..days.size, end in 0..days.size {
    start < end and is_on(days, later, start) and is_on(days, earlier, end)
  }
}

// No scene on this day is on either side of a broken order.
pub spec fn is_in_order(schedule: Schedule, days: [Shoot?], day: Int) -> Bool {
  every later: Text, earlier: Text {
    if comes_after(schedule.scenes, schedule.unscheduled_scenes, later, earlier)
        and (is_on(days, later, day) or is_on(days, earlier, day)) {
      not starts_too_soon(days, later, earlier)
    }
  }
}

// There's such an order, and this scene is on one side of it.
spec fn binds(schedule: Schedule, id: Text, later: Text, earlier: Text) -> Bool {
  comes_after(schedule.scenes, schedule.unscheduled_scenes, later, earlier)
    and (id == later or id == earlier)
}

// There may be an order for each pair of scenes, so it keeps just the days that they're on.
pub type Orders {
  scene_days: Map<Text, List<Size>>,
  earlier_days: Map<Text, BitSet>,  // those of the scenes that each one comes after
  later_days: Map<Text, BitSet>,    // those of the scenes that come after each one
  pub readonly schedule: ProofOnly<Schedule>,
}
  claim every id: Text, day: Int {
    lists_day(@scene_days, id, day) == is_on(@schedule.days, id, day)
  }

pub fn Orders.of(schedule: Schedule) -> Orders {
  claim identical(result.schedule, schedule)

  chains = Chains.of(schedule)
  scene_days = schedule.scene_days()
  var earlier_days = Map<Text, BitSet>(), later_days = Map<Text, BitSet>()
  for later, starts in scene_days {
    for earlier in chains.earlier_scenes(schedule, later) {
      ends = scene_days.get(earlier) else continue
      add_days(edit earlier_days, later, ends)
      add_days(edit later_days, earlier, starts)
    }
  }

  Orders { scene_days, earlier_days, later_days, schedule: proof_only(schedule) }
}

fn add_days(edit by_scene: Map<Text, BitSet>, id: Text, days: [Size]) {
  edit known = by_scene.get_or_insert(id, BitSet.new())
  for day in days { known.add(day) }
}

// Once the swap is made, this scene is on neither side of a broken order.
pub fn Orders.hold_for(self, id: Text, swap: Swap) -> Bool {
  proved require swap.second < @schedule.days.size
  claim result == every later: Text, earlier: Text {
    if binds(@schedule, id, later, earlier) {
      not starts_too_soon(swapped(@schedule.days, swap.first, swap.second), later, earlier)
    }
  }

  days = swap.destinations(@scene_days.get(id) else return true)
  is_early =
    @earlier_days.get(id) is some(ends) and is_any_before(days, swap.destinations(ends.list()))
  is_late =
    @later_days.get(id) is some(starts) and is_any_before(swap.destinations(starts.list()), days)
  not is_early and not is_late
}

pub fn Orders.is_broken(self, later: Text, earlier: Text) -> Bool {
  claim result == starts_too_soon(@schedule.days, later, earlier)

  @scene_days.get(later) is some(starts)
    and @scene_days.get(earlier) is some(ends)
    and is_any_before(starts, ends)
}

fn is_any_before(starts: [Size], ends: [Size]) -> Bool {
  starts.min() is some(start) and ends.max() is some(end) and start < end
}
