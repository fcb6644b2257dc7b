import ./contract { Contract }
import ./engagement { engagements_of }
import ./samples { actor, local, scenes_on, schedule_of, visitor }

fn allows(schedule: Schedule, first: Size, second: Size) -> Bool {
  Swap { first, second }.is_allowed(schedule, engagements_of(schedule), Orders.of(schedule))
}

test "a swap trades two days and leaves the rest" {
  cast = [actor(local), actor(local)]
  expect Swap { first: 0, second: 3 }.applied_to(schedule_of(cast, "a _ ab b"))
    == schedule_of(cast, "b _ ab a")
}

test "only unlocked shooting days can be swapped" {
  schedule = schedule_of([actor(local)], "a .! _ .")
  expect allows(schedule, 0, 3)
  expect not allows(schedule, 0, 1) and not allows(schedule, 1, 3)
  expect not allows(schedule, 0, 2) and not allows(schedule, 2, 3)
}

test "work can't move to a date when its actor is unavailable, in either direction" {
  schedule = schedule_of([actor(local, absent: [0, 4])], ". . a . .")
  expect not allows(schedule, 0, 2) and not allows(schedule, 2, 4)
  expect allows(schedule, 1, 2) and allows(schedule, 2, 3)
}

test "nor can the trip to it" {
  schedule = schedule_of([actor(visitor, absent: [0])], "_ . . a _")
  expect not allows(schedule, 1, 3)
  expect allows(schedule, 2, 3)
}

test "a swap can't start a release whose trip home is on an unavailable date" {
  schedule = schedule_of([actor(visitor, absent: [2])], "_ a . . . a . _")
  expect not allows(schedule, 5, 6)
  expect allows(schedule, 4, 5)
}

test "with cheapest gaps, only a trip that would be made rules a swap out" {
  // Going home and back costs more than four days of waiting, and the same as five.
  thrifty = Contract { ..visitor, travel_rate: 250, cheapest_gaps: true }
  schedule = schedule_of([actor(thrifty, absent: [2])], "_ a . . _ . a . . _")
  expect allows(schedule, 6, 7)
  expect not allows(schedule, 6, 8)
}

test "a clash that's already there doesn't stop other swaps, but its day isn't reused" {
  schedule = schedule_of([actor(local, absent: [0])], "a . a")
  expect allows(schedule, 1, 2) and allows(schedule, 0, 1)
  expect not allows(schedule, 0, 2)
}

test "work isn't moved to a day that its actor can't reach, though the old trip clashed too" {
  distant = actor(Contract { ..visitor, travel_days: 2 }, absent: [1])
  expect not allows(schedule_of([distant], "_ _ a . a _ _"), 2, 3)
}

test "the trip home can't take over the clash of the trip out" {
  expect not allows(schedule_of([actor(visitor, absent: [2])], "_ . _ a _"), 1, 3)
}

test "a trip that the swap leaves as it was keeps its clash" {
  distant = actor(Contract { ..visitor, travel_days: 2 }, absent: [5])
  expect allows(schedule_of([distant], "_ _ . a a _ _"), 2, 3)
}

test "a scene can't move to a date when its location is unavailable, in either direction" {
  schedule = scenes_on("c . cp . c", shut: [0, 4])
  expect not allows(schedule, 0, 2) and not allows(schedule, 2, 4)
  expect allows(schedule, 1, 2) and allows(schedule, 2, 3) and allows(schedule, 0, 4)
}

test "a location's clash may stay or be mended, but its day isn't reused" {
  schedule = scenes_on("p c p", shut: [0])
  expect allows(schedule, 1, 2) and allows(schedule, 0, 1)
  expect not allows(schedule, 0, 2)
}

test "neither side of an order can be moved past the other" {
  schedule = scenes_on(". a . b .")
  expect not allows(schedule, 1, 4) and not allows(schedule, 0, 3) and not allows(schedule, 1, 3)
  expect allows(schedule, 0, 1) and allows(schedule, 1, 2) and allows(schedule, 2, 3)
}

test "an order may share a date, and binds nothing if a scene is on no day" {
  expect allows(scenes_on("ba ."), 0, 1)
  expect allows(scenes_on(". b"), 0, 1) and allows(scenes_on("a ."), 0, 1)
}

test "an order is judged by one scene's first date and the other's last" {
  schedule = scenes_on(". a ab b .")
  expect allows(schedule, 0, 1) and allows(schedule, 3, 4)
  expect not allows(schedule, 1, 2) and not allows(schedule, 2, 3) and not allows(schedule, 2, 4)
}

test "a broken order may stay if neither scene moves, and otherwise has to be mended" {
  schedule = scenes_on("c b . a .")
  expect allows(schedule, 0, 2) and allows(schedule, 1, 3) and allows(schedule, 1, 4)
  expect not allows(schedule, 1, 2) and not allows(schedule, 2, 3)
  expect not allows(scenes_on("b bc a"), 0, 1)
}
