const start = MonotonicTime.distant_past()

fn wanting(releases: [Release]) -> Fetches {
  var fetches = Fetches.new()
  for release in releases { _ = fetches.want_for_held_report(release) }
  fetches
}

test "a table is fetched once, however many reports want it" {
  var fetches = wanting([7, 8, 7])
  expect fetches.start_next(start) == 7
  expect not fetches.want_for_held_report(7)
  expect fetches.start_next(start) == 8
  expect fetches.start_next(start + 1h) is none
}

test "the delay between tries doubles, up to 30 seconds" {
  var fetches = wanting([7]), now = start
  expect fetches.start_next(now) == 7
  for delay in [1s, 2s, 4s, 8s, 16s, 30s, 30s] {
    fetches.failed(7, :outage, now)
    now += delay
    expect fetches.start_next(now - 1ms) is none
    expect fetches.start_next(now) == 7
  }
}

test "a new release goes ahead of one that has failed" {
  var fetches = wanting([7])
  _ = fetches.start_next(start)
  fetches.failed(7, :unavailable, start)
  _ = fetches.want_for_held_report(8)
  expect fetches.start_next(start + 1h) == 8
}

test "a table is expected until it arrives or turns out to be unavailable" {
  var fetches = wanting([7, 8])
  expect fetches.start_next(start) == 7 and fetches.start_next(start) == 8
  fetches.arrived(7)
  fetches.failed(8, :outage, start)
  expect fetches.has_table_on_its_way()

  expect fetches.start_next(start + 1s) == 8
  fetches.failed(8, :unavailable, start + 1s)
  expect not fetches.has_table_on_its_way()
}

fn Fetches.keep_only(edit self, releases: Set<Release>) {
  @need_only(releases)
  @forget_unneeded(except: none)
}

test "a release that nothing waits for is forgotten, unless it's being fetched" {
  var fetches = wanting([7, 8, 9])
  _ = fetches.start_next(start)
  fetches.keep_only(Set.of([9]))
  expect fetches.wanted.attempts.keys() == [7, 9]
}

test "a table that's wanted again carries on from its last try, unless that was long ago" {
  var fetches = wanting([7])
  _ = fetches.start_next(start)
  fetches.failed(7, :unavailable, start)
  fetches.keep_only(Set())
  expect fetches.want_for_held_report(7) and not fetches.has_table_on_its_way()
  expect fetches.start_next(start + 999ms) is none

  fetches.keep_only(Set())
  idle = each(30999ms, 31s)
  expect fetches.start_next(start + idle) is none
  expect fetches.want_for_held_report(7) and fetches.has_table_on_its_way() == (idle == 31s)
  expect fetches.start_next(start + idle) == 7
}

type Few = Int where 0 <= it <= 3
data Rival { failures: Few, reports: Few }

fn Fetches.add_table(edit self, release: Release, failures: Int, reports: Int) {
  for _ in 0..reports { _ = @want_for_held_report(release) }
  for n in 0..failures { @failed(release, :outage, start + 1m * n) }
}

test "no crowd of tables holds back the one that most reports want, or the only new one" (
  rivals: List<Rival>,
  failures: Few,
  earlier_fetches: Few,
) {
  is_new = each(false, true)
  var fetches = wanting(List.filled_by(earlier_fetches, n => 1 + n))
  for _ in 0..earlier_fetches { _ = fetches.start_next(start) }
  for at, rival in rivals {
    fetches.add_table(10 + at, rival.failures + if is_new { 1 } else { 0 }, rival.reports + 1)
  }

  if is_new {
    fetches.add_table(0, failures: 0, reports: 1)
  } else {
    fetches.add_table(0, failures, reports: 5)
  }

  expect fetches.start_next(start + 1h) == 0 or fetches.start_next(start + 1h) == 0
}

// It runs out of time if choosing a table goes through the others, whether they're due or not.
test "every one of a great many tables gets its tries quickly" {
  tables = 50_000
  var fetches = wanting(List.filled_by(tables, n => Release(n)))
  for now in [start, start + 1s] {
    var tried = Set<Release>()
    while fetches.start_next(now) is some(release) {
      expect not tried.has(release)
      tried.add(release)
      fetches.failed(release, :outage, now)
      _ = fetches.want_for_held_report(release)
    }

    expect tried.size == tables
  }
}

test "extra tries put off the usual ones only to keep a second between tries" {
  var fetches = wanting([7]), now = start
  for delay in [0s, 1s, 2s, 4s] {
    now += delay
    expect fetches.start_next(now) == 7
    fetches.failed(7, :unavailable, now)
  }

  (last_extra, next_usual) = each((6s, 8s), (7500ms, 8500ms))
  for extra in [1s, 2s, last_extra] {
    fetches.make_urgent([7], now + extra)
    expect fetches.start_next(now + extra) == 7
    fetches.failed(7, :unavailable, now + extra)
  }

  expect fetches.start_next(now + next_usual - 1ms) is none
  expect fetches.start_next(now + next_usual) == 7
}

test "a table that's asked for again goes first only while the input waits for it" {
  is_urgent = each(false, true)
  var fetches = wanting([7])
  _ = fetches.start_next(start)
  fetches.failed(7, :unavailable, start)
  _ = fetches.start_next(start + 1s)
  fetches.failed(7, :unavailable, start + 1s)
  for _ in 0..2 { _ = fetches.want_for_held_report(8) }

  fetches.make_urgent([7], start + 2s)
  if not is_urgent { fetches.end_urgency() }
  order: List<Release> = if is_urgent { [7, 8] } else { [8, 7] }
  for release in order { expect fetches.start_next(start + 2s) == release }
  expect fetches.start_next(start + 2s) is none
}
