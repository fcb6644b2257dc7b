import ./samples { actor, local, scenes_on, schedule_of, visitor }

test "actors with the same scenes are each released and paid by their own contract" {
  held = Contract { ..local, wait_rate: 7, release_gap: 5 }
  cast = [actor(local), actor(held), actor(visitor)]
  rows = schedule_of(cast, "_ abc . . _ . abc _").rows()
  expect rows.map(row => row.days(:released)) == [4, 0, 2]
  expect rows.map(row => row.total()) == [2000, 2021, 2120]
}

test "the unscheduled scenes are those on no day, in the order that they're listed" {
  expect scenes_on("b . b").unscheduled_scenes == ["a", "c", "p"]
  expect scenes_on("pa cb").unscheduled_scenes.is_empty()
}
