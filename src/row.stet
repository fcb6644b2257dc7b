// One actor's line of the chart: bands of days that share a status, and what they cost. Every
// figure beside a row is added up from its bands, so that the two can't disagree.
import ./contract { Cents, Contract, Status }

pub data Band { status: Status, start: Size, end: Size, cost: Cents }
  where start < end, cost == 0 or status is :work | :travel | :wait

pub fn Band.days(self) -> Size { @end - @start }

pub data Row { bands: List<Band> }

// The bands run from day 0 up to `end`, with no hole and no overlap.
pub spec fn covers_once(bands: [Band], end: Int) -> Bool {
  if bands.is_empty() { return end == 0 }
  bands[0].start == 0
    and bands[bands.size - 1].end == end
    and every at in 1..bands.size { bands[at].start == bands[at - 1].end }
}

spec fn is_true_to(band: Band, contract: Contract, statuses: [Status]) -> Bool {
  band.end <= statuses.size
    and band.cost == (band.end - band.start) * day_pay(contract, band.status)
    and every day in band.start..band.end { statuses[day] == band.status }
}

pub spec fn day_pay(contract: Contract, status: Status) -> Int {
  (if status == :work { contract.work_rate } else { 0 })
    + (if status == :travel { contract.travel_rate } else { 0 })
    + (if status == :wait { contract.wait_rate } else { 0 })
}

spec fn days_in(bands: [Band], status: Status) -> Int {
  bands.sum(band => if band.status == status { band.end - band.start } else { 0 })
}

spec fn cost_in(bands: [Band], status: Status) -> Int {
  bands.sum(band => if band.status == status { band.cost } else { 0 })
}

proof fn count_of_run(statuses: [Status], start: Int, end: Int, status: Status, kind: Status) {
  require 0 <= start <= end <= statuses.size, every day in start..end { statuses[day] == status }
  claim statuses[..end].count_of(kind)
    == statuses[..start].count_of(kind) + if kind == status { end - start } else { 0 }

  if start < end { count_of_run(statuses, start, end - 1, status, kind) }
}

pub fn Row.of(contract: Contract, statuses: [Status]) -> Row {
  claim covers_once(result.bands, statuses.size)
  claim every band in result.bands { is_true_to(band, contract, statuses) }

  // No day is paid twice, and none is left unpaid.
  claim result.bands.sum(band => band.cost) == statuses.sum(status => day_pay(contract, status))

  // The figures at the side count each kind of day, and pay them at that kind's rate.
  claim every status: Status { days_in(result.bands, status) == statuses.count_of(status) }
  claim every status: Status {
    cost_in(result.bands, status) == days_in(result.bands, status) * day_pay(contract, status)
  }

  var bands = List<Band>(), start: Size = 0
  for day, status in statuses {
    invariant start <= day and covers_once(bands, start)
    invariant every open in start..day { statuses[open] == statuses[day] }
    invariant bands.sum(band => band.cost)
        + (if start == day { 0 } else { (day - start) * day_pay(contract, statuses[day]) })
      == statuses[..day].sum(each => day_pay(contract, each))
    invariant every kind: Status { days_in(bands, kind) == statuses[..start].count_of(kind) }
    invariant every kind: Status {
      cost_in(bands, kind) == days_in(bands, kind) * day_pay(contract, kind)
    }

    end = day + 1
    if statuses.get(end) == status { continue }
    prove every kind: Status {
      statuses[..end].count_of(kind)
        == statuses[..start].count_of(kind) + if kind == status { end - start } else { 0 }
    } by {
      count_of_run(statuses, start, end, status, kind)
    }

    bands.push(Band { status, start, end, cost: (end - start) * contract.rate(status) })
    start = end
  }

  Row { bands }
}

// Returns all the rows' bands together, for adding up.
pub fn Row.joined(rows: [Row]) -> Row {
  claim result.bands.sum(band => band.cost) == rows.sum(row => row.bands.sum(band => band.cost))
  claim every status: Status {
    days_in(result.bands, status) == rows.sum(row => days_in(row.bands, status))
      and cost_in(result.bands, status) == rows.sum(row => cost_in(row.bands, status))
  }

  Row { bands: rows.flat_map(row => row.bands) }
}

pub fn Row.days(self, status: Status) -> Int {
  claim result == days_in(@bands, status)

  @bands.sum(band => if band.status == status { band.days() } else { 0 })
}

pub fn Row.cost(self, status: Status) -> Int {
  claim result == cost_in(@bands, status)

  @bands.sum(band => if band.status == status { band.cost } else { 0 })
}

pub fn Row.total(self) -> Int {
  // The three costs that are shown beside the total account for all of it.
  claim result == @cost(:work) + @cost(:travel) + @cost(:wait)

  @bands.sum(band => band.cost)
}
