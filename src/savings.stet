// Prices a swap without working out anyone's statuses. Moving a working day changes only the gaps
// beside its old and new places: the number of working days stays the same, and so do the first
// trip out and the last trip home, for which the calendar always has room.
part proofs/cheapest, proofs/savings

import ./contract { Contract }
import ./engagement { Engagement, are_engagements_of, engagements_of }
import ./pay { pay_between, pay_due }
import ./schedule { Schedule, Shoot, calls_in, cast_pay, is_cast, pay_of }
import ./status {
  Call, allows_release, call_before, call_from, goes_home, shoots_until, status_due, trip_pay,
}
import ./swap { Swap, swapped }

pub spec fn are_shoots(schedule: Schedule, one: Int, other: Int) -> Bool {
  one != other
    and schedule.days.get(one) is some(some(_))
    and schedule.days.get(other) is some(some(_))
}

// What a swap takes off the pay that the contracts owe, worked out a day at a time.
pub spec fn true_saving(schedule: Schedule, first: Int, second: Int) -> Int {
  require 0 <= first < schedule.days.size, 0 <= second < schedule.days.size

  cast_pay(schedule.actors, schedule.days)
    - cast_pay(schedule.actors, swapped(schedule.days, first, second))
}

pub type Savings {
  pub readonly engagements: List<Engagement>,
  casts: List<List<Size>>,  // for each day
  pub readonly schedule: ProofOnly<Schedule>,
}
  claim are_engagements_of(@schedule, @engagements)
  claim are_casts_of(@casts, @schedule.days)

pub fn Savings.of(schedule: Schedule) -> Savings {
  claim identical(result.schedule, schedule)

  casts = schedule.days.map<List<Size>>(planned => planned?.cast else [])
  Savings { engagements: engagements_of(schedule), casts, schedule: proof_only(schedule) }
}

// Returns cents, which are negative if the swap costs more.
pub fn Savings.by(self, swap: Swap) -> Int {
  proved require are_shoots(@schedule, swap.first, swap.second)
  claim result == true_saving(@schedule, swap.first, swap.second)

  proof both_moves(@schedule, swap.first, swap.second)
  @by_moving(swap.first, swap.second) + @by_moving(swap.second, swap.first)
}

fn Savings.by_moving(self, source: Size, target: Size) -> Int {
  proved require are_shoots(@schedule, source, target)
  claim result == saving_on_all(@schedule, source, target)

  proof saving_on_cast(@schedule, @casts[source], source, target)
  @casts[source].sum(actor => @by_moving_one(actor, source, target))
}

fn Savings.by_moving_one(self, actor: Size, source: Size, target: Size) -> Int {
  proved require are_shoots(@schedule, source, target), is_cast(@schedule.days[source], actor)
  claim result == saving_on(@schedule, actor, source, target)

  proof saving_on_one(@schedule, actor, source, target)
  if @engagements[actor].calls[target] == :called { return 0 }
  @idle_cost_of(actor, source, without: source) - @idle_cost_of(actor, target, without: source)
}

// Returns what working on `day` adds to the cost of the gaps, if the actor's other working days are
// all but `without`.
fn Savings.idle_cost_of(self, actor: Size, day: Size, without: Size) -> Int {
  proved require actor < @schedule.actors.size,
    day < @schedule.days.size,
    without < @schedule.days.size
  proved require @schedule.days[day] is not none,
    others_of(@schedule, actor, without)[day] != :called
  claim result == added_gap_pay(
    @schedule.actors[actor].contract,
    @schedule.days,
    others_of(@schedule, actor, without),
    day,
  )

  // The day cuts short the gap that it falls in, and a new gap follows it.
  (previous, next) = @engagements[actor].neighbors(day, without)
  @gap_cost(actor, previous, day) - @gap_cost(actor, previous, next) + @gap_cost(actor, day, next)
}

// There's no gap before the first working day or after the last.
fn Savings.gap_cost(self, actor: Size, previous: Size?, next: Size?) -> Int {
  proved require actor < @schedule.actors.size
  proved require if (previous, next) is (some(before), some(after)) {
    before < after and are_shoots(@schedule, before, after)
  }

  claim result
    == gap_pay(@schedule.actors[actor].contract, @schedule.days, previous else -1, next else -1)

  (some(before), some(after)) = (previous, next) else return 0
  engagement = @engagements[actor]

  // The engagement counts shooting days in its calls, and the claim counts them in the calendar.
  proof shoots_agree(engagement.person.contract, @schedule.days, engagement.calls, before + 1)

  // They agree at the gap's other end too.
  proof shoots_agree(engagement.person.contract, @schedule.days, engagement.calls, after)
  engagement.person.contract.gap_cost(engagement.gap(before, after))
}
