import ./input
import ./productions { seven_days }
import ./samples { actor, local, schedule_of }

fn plan_of(most_swaps: SwapCount) -> Plan { Plan.of(input.read_schedule(seven_days), most_swaps) }

test "each swap is the best for what the others leave, up to the number that's asked for" {
  plan = plan_of(2)
  expect plan.steps.map(step => (step.swap.first, step.swap.second, step.saving))
    == [(1, 8, 165_000), (2, 3, 55_000)]
  expect plan.revised.days.filter_map(day => day?.scenes).join([])
    == ["1", "7", "4", "3", "5", "6", "2"]
  expect plan.changed_days() == [1, 2, 3, 8]
  expect (plan.given.total(), plan.saving(), plan.revised.total()) == (730_000, 220_000, 510_000)
}

test "a plan ends when no swap saves money, however many are asked for" {
  expect plan_of(each(3, 4, Int.max_value())).steps.map(step => step.saving)
    == [165_000, 55_000, 40_000]
}

test "an empty plan leaves the schedule as it was" {
  plan = Plan.of(schedule_of([actor(local)], "a a ."), 5)
  expect plan.steps.is_empty() and plan.revised == plan.given and plan.changed_days().is_empty()
}

test "a day that's swapped twice and gets the same scenes back hasn't changed" {
  plan = Plan.of(schedule_of([actor(local), actor(local)], "ab a a b b a"), 9)
  expect plan.steps.map(step => (step.swap.first, step.swap.second)) == [(0, 2), (3, 5), (2, 3)]
  expect plan.changed_days() == [0, 3, 5]
}
