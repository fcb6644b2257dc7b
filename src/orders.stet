// Which scenes have to be finished before which, indexed so that a swap can be judged without going
// through the calendar or the other days' scenes.
import ./chains { comes_after }
import ./schedule { Schedule, Shoot, is_on, lists_day }
import ./swap { Swap, swapped }

// Some of `later` is shot on a day before some of `earlier`.
pub spec fn starts_too_soon(days: [Shoot?], later: Text, earlier: Text) -> Bool {
  any start in 0..days.size, end in 0..days.size {
    start < end and is_on(days, later, start) and is_on(days, earlier, end)
  }
}

// No scene on this day is on either side of a broken order.
pub spec fn is_in_order(schedule: Schedule, days: [Shoot?], day: Int) -> Bool {
  every later: Text, earlier: Text {
    if comes_after(schedule.scenes, schedule.unscheduled_scenes, later, earlier)
        and (is_on(days, later, day) or is_on(days, earlier, day)) {
      not starts_too_soon(days, later, earlier)
    }
  }
}

// There's such an order, and this scene is on one side of it.
spec fn binds(schedule: Schedule, id: Text, later: Text, earlier: Text) -> Bool {
  comes_after(schedule.scenes, schedule.unscheduled_scenes, later, earlier)
    and (id == later or id == earlier)
}

data Order { later: Text, earlier: Text }

spec fn lists_order(
  by_scene: Map<Text, List<Order>>,
  id: Text,
  later: Text,
  earlier: Text,
) -> Bool {
  by_scene.get(id) is some(orders)
    and any order in orders { order.later == later and order.earlier == earlier }
}

pub type Orders {
  by_scene: Map<Text, List<Order>>,
  scene_days: Map<Text, List<Size>>,
  pub readonly schedule: ProofOnly<Schedule>,
}
  // Each order is under both of its scenes.
  claim every id: Text, later: Text, earlier: Text {
    lists_order(@by_scene, id, later, earlier) == binds(@schedule, id, later, earlier)
  }

  claim every id: Text, day: Int {
    lists_day(@scene_days, id, day) == is_on(@schedule.days, id, day)
  }

pub fn Orders.of(schedule: Schedule) -> Orders {
  claim identical(result.schedule, schedule)

  var by_scene = Map<Text, List<Order>>()
  for later, scene in schedule.scenes {
    invariant every id: Text, one: Text, other: Text {
      lists_order(by_scene, id, one, other)
        == (not _rest.has(one) and binds(schedule, id, one, other))
    }

    spec before = by_scene
    for at, earlier in scene.after {
      invariant every id: Text, one: Text, other: Text {
        lists_order(by_scene, id, one, other)
          == (lists_order(before, id, one, other)
            or (one == later and scene.after[..at].has(other) and (id == one or id == other)))
      }

      by_scene.get_or_insert(later, []).push(Order { later, earlier })
      by_scene.get_or_insert(earlier, []).push(Order { later, earlier })
    }
  }

  Orders { by_scene, scene_days: schedule.scene_days(), schedule: proof_only(schedule) }
}

// Once the swap is made, this scene is on neither side of a broken order.
pub fn Orders.hold_for(self, id: Text, swap: Swap) -> Bool {
  proved require swap.second < @schedule.days.size
  claim result == every later: Text, earlier: Text {
    if binds(@schedule, id, later, earlier) {
      not starts_too_soon(swapped(@schedule.days, swap.first, swap.second), later, earlier)
    }
  }

  orders = @by_scene.get(id) else return true
  not orders.any(order => @is_broken(order.later, order.earlier, swap))
}

spec fn days_after(days: [Shoot?], swap: Swap?) -> [Shoot?] {
  require (swap?.second else -1) < days.size

  if swap is some(made) { swapped(days, made.first, made.second) } else { days }
}

// Judges the days as they'd be after `swap`, if there's one.
pub fn Orders.is_broken(self, later: Text, earlier: Text, swap: Swap? = none) -> Bool {
  proved require (swap?.second else -1) < @schedule.days.size
  claim result == starts_too_soon(days_after(@schedule.days, swap), later, earlier)

  @days_of(later, swap).min() is some(start)
    and @days_of(earlier, swap).max() is some(end)
    and start < end
}

fn Orders.days_of(self, id: Text, swap: Swap?) -> List<Size> {
  proved require (swap?.second else -1) < @schedule.days.size
  claim every day in result { is_on(days_after(@schedule.days, swap), id, day) }
  claim every day in 0..@schedule.days.size {
    if is_on(days_after(@schedule.days, swap), id, day) { result.has(day) }
  }

  days = @scene_days.get(id) else return []
  days.map(day => swap?.destination(day) else day)
}
