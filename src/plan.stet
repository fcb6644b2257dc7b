// A run of swaps, each of them the best one for the schedule that those before it leave.
import ./schedule { Schedule, cast_pay }
import ./search { Suggestion, best_swap, is_best }
import ./swap { allowed_swap_does_no_harm, does_no_harm, may_swap, swapped }

pub type SwapCount = Int where it >= 1, "must be at least 1"

// Nothing but the days is different.
spec fn is_same_production(one: Schedule, other: Schedule) -> Bool {
  one.first_date == other.first_date
    and one.actors == other.actors
    and one.locations == other.locations
    and identical(one.scenes, other.scenes)
    and one.unscheduled_scenes == other.unscheduled_scenes
}

// The step is the best swap for `before`, and making it leaves `after`.
spec fn is_step(before: Schedule, step: Suggestion, after: Schedule) -> Bool {
  is_best(before, step)
    and is_same_production(before, after)
    and after.days == swapped(before.days, step.swap.first, step.swap.second)
}

// `stages` has the schedule before each step, and then the one after the last.
spec fn is_run(
  given: Schedule,
  steps: [Suggestion],
  stages: [Schedule],
  revised: Schedule,
) -> Bool {
  stages.size == steps.size + 1
    and identical(stages[0], given)
    and identical(stages[steps.size], revised)
    and every at, step in steps { is_step(stages[at], step, stages[at + 1]) }
}

pub type Plan {
  pub readonly given: Schedule,
  pub readonly steps: List<Suggestion>,
  pub readonly revised: Schedule,  // with every swap made
  stages: ProofOnly<List<Schedule>>,
}
  claim is_run(@given, @steps, @stages, @revised)
  claim if @steps.is_empty() { is_best(@given, none) }

  // The office can stop after any swap.
  claim every stage in @stages { does_no_harm(@given, stage.days) }

  // The savings add up to the cent.
  claim @steps.sum(step => step.saving)
    == cast_pay(@given.actors, @given.days) - cast_pay(@revised.actors, @revised.days)

pub fn Plan.of(take given: Schedule, most_swaps: SwapCount) -> Plan {
  claim identical(result.given, given) and result.steps.size <= most_swaps

  // It ends early only if no allowed swap saves anything.
  claim result.steps.size == most_swaps or is_best(result.revised, none)

  var steps = List<Suggestion>(), revised = given
  spec var stages: [Schedule] = [given]
  while steps.size < most_swaps {
    // Harm is always judged against the given schedule, and not just the stage before.
    invariant every stage in stages { does_no_harm(given, stage.days) }

    best = best_swap(revised) else break
    proof harm_never_builds_up(given, revised, best.swap.first, best.swap.second)
    revised.swap_shoots(best.swap.first, best.swap.second)
    steps.push(best)
    spec stages = stages + [revised]
  }

  Plan { given, steps, revised, stages: proof_only(stages) }
}

// Any trouble after one more swap was there before it, and so was in the given schedule.
proof fn harm_never_builds_up(given: Schedule, stage: Schedule, first: Int, second: Int) {
  require is_same_production(given, stage), does_no_harm(given, stage.days)
  require may_swap(stage, first, second)
  claim does_no_harm(given, swapped(stage.days, first, second))

  allowed_swap_does_no_harm(stage, first, second)
}

pub fn Plan.saving(self) -> Int {
  claim result == @given.total() - @revised.total()

  @steps.sum(step => step.saving)
}

// A day that was swapped may have got its own scenes back.
pub fn Plan.changed_days(self) -> List<Size> {
  List.filled_by<Size>(@given.days.size, day => day)
    .filter(day => @revised.days[day]?.scenes != @given.days[day]?.scenes)
}
