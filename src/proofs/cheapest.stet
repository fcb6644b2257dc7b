// Why `cheapest_gaps` never costs an actor more. It leaves the working days and the first and last
// trips alone, and each gap costs the lesser of its two ways.
part of savings

spec fn with_cheapest_gaps(contract: Contract, cheapest_gaps: Bool) -> Contract {
  Contract { ..contract, cheapest_gaps }
}

pub proof fn cheapest_gaps_never_cost_more(schedule: Schedule, actor: Int) {
  require 0 <= actor < schedule.actors.size

  spec contract = schedule.actors[actor].contract
  spec calls = calls_in(schedule.days, actor)
  claim pay_due(with_cheapest_gaps(contract, true), calls)
    <= pay_due(with_cheapest_gaps(contract, false), calls)

  rest_costs_no_more(contract, schedule.days, calls, -1)
}

// `before` is a working day, or else just outside the calendar.
proof fn rest_costs_no_more(contract: Contract, days: [Shoot?], calls: [Call], before: Int) {
  require fits(contract, days, calls), -1 <= before < calls.size
  require before == -1 or calls[before] == :called
  decreases calls.size - before
  claim pay_between(with_cheapest_gaps(contract, true), calls, before + 1, calls.size)
    <= pay_between(with_cheapest_gaps(contract, false), calls, before + 1, calls.size)

  cheapest = with_cheapest_gaps(contract, true)
  plain = with_cheapest_gaps(contract, false)
  after = call_from(calls, before + 1)
  pay_of_stretch(cheapest, days, calls, before, after)
  pay_of_stretch(plain, days, calls, before, after)
  if after < calls.size { rest_costs_no_more(contract, days, calls, after) }
}
