// Which scenes have to be finished before which, indexed so that a swap can be judged without going
// through the calendar or the other days' scenes.
import ./schedule { Scene, Schedule, Shoot, is_on }
import ./swap { Swap, swapped }

// One scene names the other in its `after`.
pub spec fn comes_after(scenes: Map<Text, Scene>, later: Text, earlier: Text) -> Bool {
  scenes.get(later) is some(scene) and scene.after.has(earlier)
}

// Some of `later` is shot on a day before some of `earlier`.
pub spec fn starts_too_soon(days: [Shoot?], later: Text, earlier: Text) -> Bool {
  any start in 0..days.size, end in 0..days.size {
    start < end and is_on(days, later, start) and is_on(days, earlier, end)
  }
}

// No scene on this day is on either side of a broken order.
pub spec fn is_in_order(scenes: Map<Text, Scene>, days: [Shoot?], day: Int) -> Bool {
  every later: Text, earlier: Text {
    if comes_after(scenes, later, earlier)
        and (is_on(days, later, day) or is_on(days, earlier, day)) {
      not starts_too_soon(days, later, earlier)
    }
  }
}

data Order { later: Text, earlier: Text }

pub type Orders {
  by_scene: Map<Text, List<Order>>,  // each is under both of its scenes
  scene_days: Map<Text, List<Size>>,
}

pub fn Orders.of(schedule: Schedule) -> Orders {
  var by_scene = Map<Text, List<Order>>()
  for later, scene in schedule.scenes {
    for earlier in scene.after {
      by_scene.get_or_insert(later, []).push(Order { later, earlier })
      by_scene.get_or_insert(earlier, []).push(Order { later, earlier })
    }
  }

  Orders { by_scene, scene_days: schedule.scene_days() }
}

// Once the swap is made, this scene is on neither side of a broken order.
pub fn Orders.hold_for(self, id: Text, swap: Swap) -> Bool {
  orders = @by_scene.get(id) else return true
  not orders.any(order => @is_broken(order.later, order.earlier, swap))
}

// Judges the days as they'd be after `swap`, if there's one.
pub fn Orders.is_broken(self, later: Text, earlier: Text, swap: Swap? = none) -> Bool {
  @days_of(later, swap).min() is some(start)
    and @days_of(earlier, swap).max() is some(end)
    and start < end
}

fn Orders.days_of(self, id: Text, swap: Swap?) -> List<Size> {
  days = @scene_days.get(id) else return []
  days.map(day => swap?.destination(day) else day)
}
