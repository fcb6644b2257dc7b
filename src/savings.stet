// Prices a swap without working out anyone's statuses. Moving a working day changes only the gaps
// beside its old and new places: the number of working days stays the same, and so do the first
// trip out and the last trip home, for which the calendar always has room.
part proofs/cheapest, proofs/savings

import ./contract { Contract }
import ./engagement { Engagement, are_engagements_of, engagements_of }
import ./pay { pay_between, pay_due }
import ./schedule { Schedule, Shoot, calls_in, cast_pay, is_cast, pay_of }
import ./status {
  Call, allows_release, call_before, call_from, goes_home, shoots_until, status_due, trip_pay,
}
import ./swap { Swap, swapped }

pub spec fn are_shoots(schedule: Schedule, one: Int, other: Int) -> Bool {
  one != other
    and schedule.days.get(one) is some(some(_))
    and schedule.days.get(other) is some(some(_))
}

// What a swap takes off the pay that the contracts owe, worked out a day at a time.
pub spec fn true_saving(schedule: Schedule, first: Int, second: Int) -> Int {
  require 0 <= first < schedule.days.size, 0 <= second < schedule.days.size

  cast_pay(schedule.actors, schedule.days)
    - cast_pay(schedule.actors, swapped(schedule.days, first, second))
}

pub type Savings {
  pub readonly engagements: List<Engagement>,
  casts: List<List<Size>>,   // for each day
  shoots_before: List<Int>,  // for each day
  pub readonly schedule: ProofOnly<Schedule>,
}
  claim are_engagements_of(@schedule, @engagements)
  claim describes_days(@casts, @shoots_before, @schedule.days, @schedule.days.size)

pub fn Savings.of(schedule: Schedule) -> Savings {
  claim identical(result.schedule, schedule)

  var casts = List<List<Size>>(), shoots_before = List<Int>(), shoots = 0
  for day, planned in schedule.days {
    invariant shoots == shoots_in(schedule.days, day)

    casts.push(planned?.cast else [])
    shoots_before.push(shoots)
    if planned is not none { shoots += 1 }
  }

  engagements = engagements_of(schedule)
  Savings { engagements, casts, shoots_before, schedule: proof_only(schedule) }
}

// Returns cents, which are negative if the swap costs more.
pub fn Savings.by(self, swap: Swap) -> Int {
  proved require are_shoots(@schedule, swap.first, swap.second)
  claim result == true_saving(@schedule, swap.first, swap.second)

  proof both_moves(@schedule, swap.first, swap.second)
  @by_moving(swap.first, swap.second) + @by_moving(swap.second, swap.first)
}

fn Savings.by_moving(self, source: Size, target: Size) -> Int {
  proved require are_shoots(@schedule, source, target)
  claim result == saving_on_all(@schedule, source, target)

  proof saving_on_cast(@schedule, @casts[source], source, target)
  @casts[source].sum(actor => @by_moving_one(actor, source, target))
}

fn Savings.by_moving_one(self, actor: Size, source: Size, target: Size) -> Int {
  proved require are_shoots(@schedule, source, target), is_cast(@schedule.days[source], actor)
  claim result == saving_on(@schedule, actor, source, target)

  proof saving_on_one(@schedule, actor, source, target)
  if @engagements[actor].calls[target] == :called { return 0 }
  @idle_cost_of(actor, source, without: source) - @idle_cost_of(actor, target, without: source)
}

// Returns what working on `day` adds to the cost of the gaps, if the actor's other working days are
// all but `without`.
fn Savings.idle_cost_of(self, actor: Size, day: Size, without: Size) -> Int {
  proved require actor < @schedule.actors.size,
    day < @schedule.days.size,
    without < @schedule.days.size
  proved require @schedule.days[day] is not none,
    others_of(@schedule, actor, without)[day] != :called
  claim result == added_gap_pay(
    @schedule.actors[actor].contract,
    @schedule.days,
    others_of(@schedule, actor, without),
    day,
  )

  engagement = @engagements[actor]
  (previous, next) = engagement.neighbors(day, without)
  contract = engagement.person.contract
  @gap_cost(contract, previous, day)
    + @gap_cost(contract, day, next)
    - @gap_cost(contract, previous, next)
}

// There's no gap before the first working day or after the last.
fn Savings.gap_cost(self, contract: Contract, previous: Size?, next: Size?) -> Int {
  proved require if (previous, next) is (some(before), some(after)) {
    before < after and are_shoots(@schedule, before, after)
  }

  claim result == gap_pay(contract, @schedule.days, previous else -1, next else -1)

  (some(before), some(after)) = (previous, next) else return 0
  gap = after - before - 1
  may_release = contract.releases(gap)
  if may_release and not contract.cheapest_gaps { return round_trip_cost(contract) }
  shoots = @shoots_before[after] - @shoots_before[before] - 1
  holding = contract.wait_rate * if contract.pays_days_off { gap } else { shoots }
  if may_release { min(holding, round_trip_cost(contract)) } else { holding }
}

fn round_trip_cost(contract: Contract) -> Int { 2 * contract.travel_days * contract.travel_rate }
