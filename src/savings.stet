// Prices a swap without working out anyone's statuses. Moving a working day changes only the gaps
// beside its old and new places: the number of working days stays the same, and so do the first
// trip out and the last trip home, for which the calendar always has room.
part proofs/savings

import ./contract { Contract }
import ./pay { pay_between, pay_due }
import ./schedule { Schedule, Shoot }
import ./status { Call, allows_release, call_before, call_from, status_due }
import ./swap { Swap, swapped }

type Engagement { contract: Contract, working_days: List<Size>, is_working: List<Bool> }

pub type Savings {
  engagements: List<Engagement>,
  casts: List<List<Size>>,   // for each day
  shoots_before: List<Int>,  // for each day
}

pub fn Savings.of(schedule: Schedule) -> Savings {
  var engagements = schedule.actors.map(person => Engagement {
    contract: person.contract,
    working_days: [],
    is_working: List.filled(schedule.days.size, false),
  })

  var casts = List<List<Size>>(), shoots_before = List<Int>(), shoots = 0
  for day, planned in schedule.days {
    cast = planned?.cast else []
    for actor in cast {
      engagements[actor].working_days.push(day)
      engagements[actor].is_working[day] = true
    }

    casts.push(cast)
    shoots_before.push(shoots)
    if planned is not none { shoots += 1 }
  }

  Savings { engagements, casts, shoots_before }
}

// Returns cents, which are negative if the swap costs more. Both days have to be shooting days.
pub fn Savings.by(self, swap: Swap) -> Int {
  @by_moving(swap.first, swap.second) + @by_moving(swap.second, swap.first)
}

fn Savings.by_moving(self, source: Size, target: Size) -> Int {
  @casts[source].sum(actor => {
    engagement = @engagements[actor]
    if engagement.is_working[target] { return 0 }
    @idle_cost_of(engagement, source, without: source)
      - @idle_cost_of(engagement, target, without: source)
  })
}

// Returns what working on `day` adds to the cost of the gaps, if the actor's other working days are
// all but `without`.
fn Savings.idle_cost_of(self, engagement: Engagement, day: Size, without: Size) -> Int {
  days = engagement.working_days
  position = days.partition_point(work => work < day)
  previous = days.get(if days.get(position - 1) == without { position - 2 } else { position - 1 })
  next = days.get(if days.get(position) == without { position + 1 } else { position })

  contract = engagement.contract
  @gap_cost(contract, previous, day)
    + @gap_cost(contract, day, next)
    - @gap_cost(contract, previous, next)
}

// There's no gap before the first working day or after the last.
fn Savings.gap_cost(self, contract: Contract, previous: Size?, next: Size?) -> Int {
  (some(before), some(after)) = (previous, next) else return 0
  gap = after - before - 1
  if contract.releases(gap) { return 2 * contract.travel_days * contract.travel_rate }
  shoots = @shoots_before[after] - @shoots_before[before] - 1
  contract.wait_rate * if contract.pays_days_off { gap } else { shoots }
}
