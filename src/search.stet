// Finds the allowed swap that saves the most.
import ./engagement { engagements_of }
import ./orders { Orders }
import ./savings { Savings, true_saving }
import ./schedule { Schedule }
import ./swap { Swap, may_swap }

pub data Suggestion { swap: Swap, saving: Int }

spec fn is_sound(schedule: Schedule, best: Swap?, saving: Int) -> Bool {
  swap = best else return saving == 0
  may_swap(schedule, swap.first, swap.second)
    and saving == true_saving(schedule, swap.first, swap.second)
    and saving > 0
}

// Swapping these two days isn't allowed, or saves less than `best`, or saves the same and doesn't
// come before it.
spec fn is_no_better(schedule: Schedule, first: Int, second: Int, best: Swap?, most: Int) -> Bool {
  if not may_swap(schedule, first, second) { return true }
  saving = true_saving(schedule, first, second)
  swap = best else return saving <= 0
  saving < most
    or (saving == most and (swap.first < first or (swap.first == first and swap.second <= second)))
}

// The suggestion is allowed, saves what it says, and no other swap is better. If there's none, no
// allowed swap saves anything.
pub spec fn is_best(schedule: Schedule, suggestion: Suggestion?) -> Bool {
  saving = suggestion?.saving else 0
  is_sound(schedule, suggestion?.swap, saving)
    and every first in 0..schedule.days.size, second in 0..schedule.days.size {
      is_no_better(schedule, first, second, suggestion?.swap, saving)
    }
}

// Returns none if no allowed swap saves anything. Of equal ones, it returns the earliest.
pub fn best_swap(schedule: Schedule) -> Suggestion? {
  claim is_best(schedule, result)
  claim if result is some(best) {
    best.swap.second < schedule.days.size
      and best.swap.is_allowed(schedule, engagements_of(schedule), Orders.of(schedule))
      and best.saving > 0
  }

  // The chart's own bars, drawn before and after the swap, differ by just the saving.
  claim if result is some(best) {
    best.saving == schedule.total() - best.swap.applied_to(schedule).total()
  }

  savings = Savings.of(schedule)
  orders = Orders.of(schedule)
  shooting_days = List.filled_by<Size>(schedule.days.size, day => day)
    .filter(day => schedule.days[day] is not none)

  var best: Swap? = none, most = 0
  for at, first in shooting_days {
    invariant is_sound(schedule, best, most)
    invariant if best is some(swap) { at > 0 and swap.first <= shooting_days[at - 1] }
    invariant every early in shooting_days[..at], late in shooting_days {
      is_no_better(schedule, early, late, best, most)
    }

    for tried, second in shooting_days[at + 1..] {
      invariant is_sound(schedule, best, most)
      invariant if best is some(swap) {
        swap.first < first or (swap.first == first and swap.second <= shooting_days[at + tried])
      }

      invariant every early in shooting_days[..at], late in shooting_days {
        is_no_better(schedule, early, late, best, most)
      }

      invariant every late in shooting_days[..at + 1 + tried] {
        is_no_better(schedule, first, late, best, most)
      }

      swap = Swap { first, second }
      saving = savings.by(swap)

      // Pricing a swap is cheaper than checking it, so it comes first.
      if saving > most and swap.is_allowed(schedule, savings.engagements, orders) {
        best = swap
        most = saving
      }
    }
  }

  swap = try best
  if most != schedule.total() - swap.applied_to(schedule).total() {
    panic("a swap's price is the difference between the charts before and after it")
  }

  Suggestion { swap, saving: most }
}
