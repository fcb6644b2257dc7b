// In these tests a calendar has x for a call, . for a shooting day without one, and _ for a day
// off.
fn statuses_for(contract: Contract, calendar: Str) -> Text {
  calls = calendar.bytes.map(mark => match mark {
    'x' => Call.called
    '_' => Call.day_off
    else => Call.not_called
  })

  daily_statuses(contract, calls).map(status => letter(status)).join("")
}

table letter(status: Status) -> Str {
  :off      => " "
  :work     => "W"
  :travel   => "T"
  :wait     => "h"
  :rest     => "_"
  :released => "r"
}

const local = Contract { work_rate: 100, wait_rate: 50, release_gap: 3 }
const visitor = Contract { ..local, travel_days: 2 }

test "a gap that just meets the minimum is a release, and one a day shorter is not" {
  expect statuses_for(local, ".x..x...x.") == " WhhWrrrW "
}

test "a contract with no minimum never releases" {
  expect statuses_for(Contract { ..local, release_gap: none }, "x.......x") == "WhhhhhhhW"
}

test "days off count toward a gap, and are paid only if the contract says so" {
  expect statuses_for(local, "x__x.__x") == "W__WrrrW"
  expect statuses_for(Contract { ..local, pays_days_off: true }, "x__x.__x") == "WhhWrrrW"
}

test "travel comes before and after each stay, even on a day off" {
  expect statuses_for(visitor, ".__x.....x...") == " TTWTTrTTWTT "
}

test "a gap that the trip would use up is spent waiting" {
  expect statuses_for(visitor, "..x....x..") == "TTWhhhhWTT"
}

test "an actor with no scenes is never engaged" {
  expect statuses_for(visitor, "._.") == "   "
  expect statuses_for(visitor, "") == ""
}
