import ./samples { local }

// In these tests a calendar has x for a call, . for a shooting day without one, and _ for a day
// off.
fn statuses_for(contract: Contract, calendar: Str) -> Text {
  calls = calendar.bytes.map(mark => match mark {
    'x' => Call.called
    '_' => Call.day_off
    else => Call.not_called
  })

  daily_statuses(contract, calls).map(status => letter(status)).join("")
}

table letter(status: Status) -> Str {
  :off      => " "
  :work     => "W"
  :travel   => "T"
  :wait     => "h"
  :rest     => "_"
  :released => "r"
}

const short_minimum = Contract { ..local, release_gap: 3 }
const two_day_trip = Contract { ..short_minimum, travel_days: 2 }

// Going home and back costs as much as three days of waiting.
const thrifty = Contract { ..short_minimum, travel_days: 1, travel_rate: 150, cheapest_gaps: true }

test "a gap that just meets the minimum is a release, and one a day shorter is not" {
  expect statuses_for(short_minimum, ".x..x...x.") == " WhhWrrrW "
}

test "a contract with no minimum never releases" {
  expect statuses_for(Contract { ..short_minimum, release_gap: none }, "x.......x") == "WhhhhhhhW"
}

test "days off count toward a gap, and are paid only if the contract says so" {
  expect statuses_for(short_minimum, "x__x.__x") == "W__WrrrW"
  expect statuses_for(Contract { ..short_minimum, pays_days_off: true }, "x__x.__x") == "WhhWrrrW"
}

test "travel comes before and after each stay, even on a day off" {
  expect statuses_for(two_day_trip, ".__x.....x...") == " TTWTTrTTWTT "
}

test "a gap that the trip would use up is spent waiting" {
  expect statuses_for(two_day_trip, "..x....x..") == "TTWhhhhWTT"
}

test "an actor with no scenes is never engaged" {
  expect statuses_for(two_day_trip, "._.") == "   "
  expect statuses_for(two_day_trip, "") == ""
}

test "with cheapest gaps each gap goes the cheaper way, and a tie goes home" {
  expect statuses_for(thrifty, "_x.__.x.__..x....x_") == "TWh__hWTrrrTWTrrTWT"
  expect statuses_for(Contract { ..thrifty, travel_rate: 151 }, "_x...x_") == "TWhhhWT"
}

test "days off add to the cost of holding only if they're paid" {
  expect statuses_for(thrifty, "_x____x_") == "TW____WT"
  expect statuses_for(Contract { ..thrifty, pays_days_off: true }, "_x____x_") == "TWTrrTWT"
}

test "going home is free with no travel, so it ties with unpaid days off" {
  expect statuses_for(Contract { ..short_minimum, cheapest_gaps: true }, "x___x...x") == "WrrrWrrrW"
}

test "however cheap going home is, it needs the contract's minimum and a day at home" {
  free = Contract { ..thrifty, travel_rate: 0 }
  expect statuses_for(Contract { ..free, release_gap: 5 }, "_x....x.....x_") == "TWhhhhWTrrrTWT"
  expect statuses_for(Contract { ..free, release_gap: none }, "_x.....x_") == "TWhhhhhWT"
  expect statuses_for(Contract { ..free, release_gap: 1 }, "_x..x...x_") == "TWhhWTrTWT"
}
