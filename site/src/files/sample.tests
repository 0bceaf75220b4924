test "every row of the sample loads" {
  var desk = Desk()
  reports = loading.load(edit desk, Kind.all.map(sheet), 0)
  expect reports.flat_map(it => it.problems) == []
  expect reports.all(it => it.stopped_by is none)
  expect reports.map(it => it.added) == [5, 4, 8, 32, 13]
}

test "three claims begin decided, and one that was credited has been reopened by a second claim" {
  cases = week().flights.flat_map(it => it.cases)
  expect cases.count(it => it.status() == :decided) == 3
  expect cases.count(it => it.status() == :open) == 9
  expect cases.count(it => it.status() == :open and it.given() == 3.00) == 1
}
