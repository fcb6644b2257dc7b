const terms = Contract { work_rate: 100_001, wait_rate: 33_333, travel_rate: 7 }

test "days with the same status make one band, priced by the day" {
  row = Row.of(terms, [:off, :travel, :work, :work, :wait, :wait, :wait, :rest, :work])
  expect row.bands == [
    Band { status: :off, start: 0, end: 1, cost: 0 },
    Band { status: :travel, start: 1, end: 2, cost: 7 },
    Band { status: :work, start: 2, end: 4, cost: 200_002 },
    Band { status: :wait, start: 4, end: 7, cost: 99_999 },
    Band { status: :rest, start: 7, end: 8, cost: 0 },
    Band { status: :work, start: 8, end: 9, cost: 100_001 },
  ]
  expect row.total() == 400_009
}

test "the side columns count each day once, and add up to the total" (statuses: List<Status>) {
  row = Row.of(terms, statuses)
  for status in Status.all {
    expect row.days(status) == statuses.count(each => each == status)
  }

  expect row.cost(:work) + row.cost(:travel) + row.cost(:wait) == row.total()
}
