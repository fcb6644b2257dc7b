// What a contract owes, added up a day at a time. Only claims use this, to judge the bars and the
// price of a swap by.
import ./contract { Contract }
import ./row { day_pay }
import ./status { Call, status_due }

pub spec fn pay_between(contract: Contract, calls: [Call], start: Int, end: Int) -> Int {
  require 0 <= start <= end <= calls.size

  range_list(start, end).sum(day => day_pay(contract, status_due(contract, calls, day)))
}

pub spec fn pay_due(contract: Contract, calls: [Call]) -> Int {
  pay_between(contract, calls, 0, calls.size)
}
