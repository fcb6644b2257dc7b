// Finds the allowed swap that saves the most.
import ./savings { Savings }
import ./schedule { Schedule }
import ./swap { Swap }

pub data Suggestion { swap: Swap, saving: Int }

spec fn is_sound(schedule: Schedule, best: Swap?, saving: Int) -> Bool {
  swap = best else return saving == 0
  swap.second < schedule.days.size and swap.is_allowed(schedule) and saving > 0
}

// Returns none if no allowed swap saves anything. Of equal ones, it returns the earliest.
pub fn best_swap(schedule: Schedule) -> Suggestion? {
  claim if result is some(best) {
    best.swap.second < schedule.days.size and best.swap.is_allowed(schedule) and best.saving > 0
  }

  // The chart's own bars, drawn before and after the swap, differ by just the saving.
  claim if result is some(best) {
    best.saving == schedule.total() - best.swap.applied_to(schedule).total()
  }

  savings = Savings.of(schedule)
  shooting_days = List.filled_by<Size>(schedule.days.size, day => day)
    .filter(day => schedule.days[day] is not none)

  var best: Swap? = none, most = 0
  for at, first in shooting_days {
    invariant is_sound(schedule, best, most)

    for second in shooting_days[at + 1..] {
      swap = Swap { first, second }
      saving = savings.by(swap)

      // Pricing a swap is far cheaper than checking it, so it comes first.
      if saving > most and swap.is_allowed(schedule) {
        best = swap
        most = saving
      }
    }
  }

  swap = try best
  if most != schedule.total() - swap.applied_to(schedule).total() {
    panic("a swap's price is the difference between the charts before and after it")
  }

  Suggestion { swap, saving: most }
}
