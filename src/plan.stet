// A run of swaps, each of them the best one for the schedule that those before it leave.
import ./schedule { Schedule }
import ./search { Suggestion, best_swap }

pub type SwapCount = Int where it >= 1, "must be at least 1"

pub type Plan {
  pub readonly given: Schedule,
  pub readonly steps: List<Suggestion>,
  pub readonly revised: Schedule,  // with every swap made
}

pub fn Plan.of(take given: Schedule, most_swaps: SwapCount) -> Plan {
  var steps = List<Suggestion>(), revised = given
  while steps.size < most_swaps {
    best = best_swap(revised) else break
    revised.swap_shoots(best.swap.first, best.swap.second)
    steps.push(best)
  }

  Plan { given, steps, revised }
}

pub fn Plan.saving(self) -> Int { @steps.sum(step => step.saving) }

// A day that was swapped may have got its own scenes back.
pub fn Plan.changed_days(self) -> List<Size> {
  List.filled_by<Size>(@given.days.size, day => day)
    .filter(day => @revised.days[day]?.scenes != @given.days[day]?.scenes)
}
