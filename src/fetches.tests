const start = MonotonicTime.distant_past()

fn wanting(releases: [Release]) -> Fetches {
  var fetches = Fetches.new()
  for release in releases { _ = fetches.want(release) }
  fetches
}

test "a table is fetched once, however many reports want it" {
  var fetches = wanting([7, 8, 7])
  expect fetches.start_next(start) == 7
  expect not fetches.want(7)
  expect fetches.start_next(start) == 8
  expect fetches.start_next(start + 1h) is none
}

test "the delay between tries doubles, up to 30 seconds" {
  var fetches = wanting([7]), now = start
  expect fetches.start_next(now) == 7
  for delay in [1s, 2s, 4s, 8s, 16s, 30s, 30s] {
    expect fetches.failed(7, :outage, now) == (delay == 1s)
    now += delay
    expect fetches.start_next(now - 1ms) is none
    expect fetches.start_next(now) == 7
  }
}

test "a new release goes ahead of one that has failed" {
  var fetches = wanting([7])
  _ = fetches.start_next(start)
  _ = fetches.failed(7, :unavailable, start)
  _ = fetches.want(8)
  expect fetches.start_next(start + 1h) == 8
}

test "a table is expected until it arrives or turns out to be unavailable" {
  var fetches = wanting([7, 8])
  expect fetches.start_next(start) == 7 and fetches.start_next(start) == 8
  fetches.arrived(7)
  _ = fetches.failed(8, :outage, start)
  expect fetches.is_expecting()

  expect fetches.start_next(start + 1s) == 8
  _ = fetches.failed(8, :unavailable, start + 1s)
  expect not fetches.is_expecting()
}

test "a release that nothing waits for is forgotten, unless it's being fetched" {
  var fetches = wanting([7, 8, 9])
  _ = fetches.start_next(start)
  fetches.keep_only(Set.of([9]))
  expect fetches.wanted.keys() == [7, 9]
}

test "a table that's wanted again carries on from its last try, unless that was long ago" {
  var fetches = wanting([7])
  _ = fetches.start_next(start)
  _ = fetches.failed(7, :unavailable, start)
  fetches.keep_only(Set())
  expect fetches.want(7) and not fetches.is_expecting()
  expect fetches.start_next(start + 999ms) is none

  fetches.keep_only(Set())
  idle = each(30999ms, 31s)
  expect fetches.start_next(start + idle) is none
  expect fetches.want(7) and fetches.is_expecting() == (idle == 31s)
  expect fetches.start_next(start + idle) == 7
}
