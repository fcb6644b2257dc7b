// Which scenes have to be finished before which, indexed so that a swap can be judged without going
// through the calendar or the other days' scenes.
import bitset { BitSet }
import ./chains { Chains, comes_after }
import ./schedule { Schedule, Shoot, are_scene_days, is_on, lists_day }
import ./swap { Swap, swapped }

// Some of `later` is shot on a day before some of `earlier`.
pub spec fn starts_too_soon(days: [Shoot?], later: Text, earlier: Text) -> Bool {
  any start in 0..days.size, end in 0..days.size {
    start < end and is_on(days, later, start) and is_on(days, earlier, end)
  }
}

// No scene on this day is on either side of a broken order.
pub spec fn is_in_order(schedule: Schedule, days: [Shoot?], day: Int) -> Bool {
  every later: Text, earlier: Text {
    if comes_after(schedule, later, earlier)
        and (is_on(days, later, day) or is_on(days, earlier, day)) {
      not starts_too_soon(days, later, earlier)
    }
  }
}

// There's such an order, and this scene is on one side of it.
spec fn binds(schedule: Schedule, id: Text, later: Text, earlier: Text) -> Bool {
  comes_after(schedule, later, earlier) and (id == later or id == earlier)
}

// There may be an order for each pair of scenes, so it keeps just the days that they're on.
pub type Orders {
  scene_days: Map<Text, List<Size>>,
  earlier_days: Map<Text, BitSet>,  // those of the scenes that each one comes after
  later_days: Map<Text, BitSet>,    // those of the scenes that come after each one
  pub readonly schedule: ProofOnly<Schedule>,
}
  claim are_scene_days(@scene_days, @schedule.days)

  claim every id: Text, day: Int {
    if @scene_days.has(id) {
      has_day(@earlier_days, id, day) == any earlier: Text {
        comes_after(@schedule, id, earlier) and is_on(@schedule.days, earlier, day)
      }
    }
  }

  claim every id: Text, day: Int {
    if @scene_days.has(id) {
      has_day(@later_days, id, day) == any later: Text {
        comes_after(@schedule, later, id) and is_on(@schedule.days, later, day)
      }
    }
  }

spec fn has_day(by_scene: Map<Text, BitSet>, id: Text, day: Int) -> Bool {
  by_scene.get(id) is some(days) and days.has(day)
}

pub fn Orders.of(schedule: Schedule) -> Orders {
  claim identical(result.schedule, schedule)

  chains = Chains.of(schedule)
  scene_days = schedule.scene_days()
  var earlier_days = Map<Text, BitSet>(), later_days = Map<Text, BitSet>()
  for later, starts in scene_days {
    invariant every id: Text, day: Int {
      has_day(earlier_days, id, day)
        == (scene_days.has(id) and not _rest.has(id) and any earlier: Text {
          comes_after(schedule, id, earlier) and is_on(schedule.days, earlier, day)
        })
    }

    invariant every id: Text, day: Int {
      has_day(later_days, id, day)
        == (scene_days.has(id) and any other: Text {
          not _rest.has(other)
            and comes_after(schedule, other, id)
            and is_on(schedule.days, other, day)
        })
    }

    spec old_earlier = earlier_days
    spec old_later = later_days
    earlier_scenes = chains.earlier_scenes(schedule, later)
    for at, earlier in earlier_scenes {
      invariant every id: Text, day: Int {
        has_day(earlier_days, id, day)
          == (has_day(old_earlier, id, day)
            or (id == later
              and any done in earlier_scenes[..at] { is_on(schedule.days, done, day) }))
      }

      invariant every id: Text, day: Int {
        has_day(later_days, id, day)
          == (has_day(old_later, id, day)
            or (scene_days.has(id)
              and earlier_scenes[..at].has(id)
              and is_on(schedule.days, later, day)))
      }

      ends = scene_days.get(earlier) else continue
      add_days(edit earlier_days, later, ends)
      add_days(edit later_days, earlier, starts)
    }
  }

  Orders { scene_days, earlier_days, later_days, schedule: proof_only(schedule) }
}

fn add_days(edit by_scene: Map<Text, BitSet>, id: Text, days: [Size]) {
  claim every other: Text, day: Int {
    has_day(by_scene, other, day)
      == (has_day(old by_scene, other, day) or (other == id and any each in days { each == day }))
  }

  edit known = by_scene.get_or_insert(id, BitSet.new())
  for day in days { known.add(day) }
}

// Once the swap is made, this scene is on neither side of a broken order.
pub fn Orders.hold_for(self, id: Text, swap: Swap) -> Bool {
  proved require swap.second < @schedule.days.size
  claim result == every later: Text, earlier: Text {
    if binds(@schedule, id, later, earlier) {
      not starts_too_soon(swapped(@schedule.days, swap.first, swap.second), later, earlier)
    }
  }

  days = swap.destinations(@scene_days.get(id) else return true)
  ends = swap.destinations(days_under(@earlier_days, id))
  starts = swap.destinations(days_under(@later_days, id))

  spec after = swapped(@schedule.days, swap.first, swap.second)
  prove every scene: Text, day: Size {
    is_on(after, scene, day) == is_on(@schedule.days, scene, swap.destination(day))
  }

  prove every day: Size { days.has(day) == is_on(after, id, day) }
  prove every day: Size {
    ends.has(day) == any earlier: Text {
      comes_after(@schedule, id, earlier) and is_on(after, earlier, day)
    }
  }

  prove every day: Size {
    starts.has(day) == any later: Text {
      comes_after(@schedule, later, id) and is_on(after, later, day)
    }
  }

  prove is_any_before(days, ends) == any earlier: Text {
    comes_after(@schedule, id, earlier) and starts_too_soon(after, id, earlier)
  }

  prove is_any_before(starts, days) == any later: Text {
    comes_after(@schedule, later, id) and starts_too_soon(after, later, id)
  }

  not is_any_before(days, ends) and not is_any_before(starts, days)
}

fn days_under(by_scene: Map<Text, BitSet>, id: Text) -> List<Size> {
  claim every day: Size { result.has(day) == has_day(by_scene, id, day) }

  days = by_scene.get(id) else return []
  days.list()
}

// Judges one order on the days as they are, which needs none of the indexes in Orders. Only the
// claim reads `days`.
pub fn is_broken(
  days: [Shoot?],
  scene_days: Map<Text, List<Size>>,
  later: Text,
  earlier: Text,
) -> Bool {
  proved require are_scene_days(scene_days, days)
  claim result == starts_too_soon(days, later, earlier)

  starts = scene_days.get(later) else return false
  ends = scene_days.get(earlier) else return false
  prove every start in starts {
    lists_day(scene_days, later, start) and is_on(days, later, start)
  }

  prove every end in ends {
    lists_day(scene_days, earlier, end) and is_on(days, earlier, end)
  }

  is_any_before(starts, ends)
}

fn is_any_before(starts: [Size], ends: [Size]) -> Bool {
  claim result == any start in starts, end in ends { start < end }

  starts.min() is some(start) and ends.max() is some(end) and start < end
}
