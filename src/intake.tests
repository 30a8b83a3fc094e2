import ./causes { table_of }
import ./reports { stack_of }

const now = MonotonicTime.distant_past()

fn crash(release: Release) -> Report { Report { stack: stack_of(release, [0]) } }

fn Intake.deliver_tables(edit self) -> List<Release> {
  var delivered = List<Release>()
  while @start_fetch(now) is some(release) {
    @table_arrived(release, table_of("main"))
    delivered.push(release)
  }

  delivered
}

test "reports wait for their table, and later ones are grouped at once" {
  var intake = Intake.new(Ledger.new(), 1000)
  expect intake.receive(crash(7))
  expect not intake.receive(crash(7))
  expect intake.ledger.waiting.count == 2 and intake.has_table_on_its_way()

  expect intake.deliver_tables() == [7]
  expect not intake.receive(crash(7))
  expect intake.ledger.issues[["main"]].count == 3 and not intake.has_table_on_its_way()
}

test "for examples, reports that waited are as early as the latest with their stack" {
  var intake = Intake.new(Ledger.new(), 10_000)
  addresses: List<u64> = [1, 2, 3, 4, 1]
  for address in addresses {
    _ = intake.receive(Report { stack: stack_of(7, [0, address, 1]) })
  }

  _ = intake.deliver_tables()
  expect intake.ledger.issues[["main"]].examples.map(example => example.stack.addresses[1].value)
    == [2, 3, 4]
}

test "a table that was pushed out of memory is fetched again" {
  var intake = Intake.new(Ledger.new(), 1000)
  for release in 0..=max_tables {
    _ = intake.receive(crash(release))
    _ = intake.deliver_tables()
  }

  _ = intake.receive(crash(0))
  expect intake.deliver_tables() == [0]
  expect intake.ledger.issues[["main"]].count == max_tables + 2
}

test "a flood of made-up releases wants only the tables that reports still wait for" {
  var intake = Intake.new(Ledger.new(), 1000)
  for release in 0..1000 { _ = intake.receive(crash(release)) }
  still_waiting = intake.ledger.waiting.releases()
  expect Set.of(intake.deliver_tables()) == still_waiting
}

test "a large saved area doesn't slow down a run that has no area" {
  var saved = Ledger.new()
  for n in 0..50_000 { saved.hold(Report { stack: stack_of(1, [u64(n)]) }, 1 << 30) }

  var intake = Intake.new(saved, 0)
  for _ in 0..50_000 { _ = intake.receive(crash(2)) }
  expect intake.ledger.waiting.count == 50_000 and intake.ledger.ungrouped == 50_000
}

// It runs out of time if each report costs a pass over the saved stacks, or over their releases.
test "no flood is slowed down by what an earlier run left waiting" {
  saved_releases = each(1, 30_000)
  new_releases = each(2, 30_000)
  (limit, depth) = each((0, 1), (1024, 1), (1024, 50))

  var saved = Ledger.new()
  for n in 0..30_000 {
    saved.hold(Report { stack: stack_of(n % saved_releases, [u64(n)]) }, 1 << 30)
  }

  var intake = Intake.new(saved, limit)
  for n in 0..30_000 {
    stack = stack_of(saved_releases + n % new_releases, List.filled(depth, u64(n)))
    if not intake.has_room(stack) { _ = intake.want_for_unheld_report(stack.release) }
    _ = intake.receive(Report { stack })
  }

  // The saved reports are kept unless a new one can use their room.
  expect (intake.ledger.waiting.count == 30_000) == ((limit, depth) != (1024, 1))
}

type Standing = untried | outlasted_pause | missing | overloaded

// A flood makes these calls for each report. This runs out of time if one goes through the tables.
test "a report with no room is quick, however the saved releases' tables have fared" {
  standing = each(Standing.all)
  releases = 100_000

  var saved = Ledger.new()
  for release in 1..=releases { saved.hold(crash(release), 1 << 30) }

  var intake = Intake.new(saved, 0)
  _ = intake.want_for_unheld_report(0)
  if standing is :outlasted_pause { intake.pause_ran_out() }
  if standing is :missing | :overloaded {
    setback: Setback = if standing is :missing { :unavailable } else { :outage }
    for release in 0..=releases { _ = intake.fetch_failed(release, setback, "", now) }
  }

  for n in 0..releases {
    expect not intake.has_room(crash(0).stack) and not intake.want_for_unheld_report(0)
    expect not intake.is_crowded_out(crash(0).stack, now)
    expect intake.has_table_on_its_way(0) == (standing is not :missing)
    expect intake.has_new_table_on_its_way(0) == (standing is :untried and n == 0)
    intake.pause_ran_out()
    expect not intake.choose_urgent_tries(0, now + if standing is :missing { 999ms } else { 1h })
    _ = intake.receive(crash(0))
  }

  expect intake.ledger.ungrouped == releases
}

type Few = Int where 0 <= it <= 3

test "once a report is given up, only its table and those of waiting reports are fetched" (
  arrivals: List<(Few, Few, Bool)>,
) {
  var intake = Intake.new(Ledger.new(), 1024)
  for (release, size, pauses) in arrivals + [(0, 3, false)] {
    depth = [1, 20, 50, 200][size]  // The last never fits.
    stack = stack_of(release, List.filled(depth, u64(0)))
    if pauses and not intake.has_room(stack) { _ = intake.want_for_unheld_report(release) }
    _ = intake.receive(Report { stack })
  }

  var needed = intake.ledger.waiting.releases()
  needed.add(0)
  expect Set.of(intake.deliver_tables()) == needed
}

test "after a restart, neither the table with the most reports nor a new one waits behind others" (
  rivals: List<Few>,
  place: u8,
  unsaved: Few,
) {
  // Release 0 has eight reports, which is more than any rival has, and release 1 is new.
  var saved_counts = List.filled_by(rivals.size, at => (2 + at, 1 + rivals[at]))
  saved_counts.insert(Int(place) % (rivals.size + 1), (0, 8 - unsaved))

  var saved = Ledger.new()
  for (release, count) in saved_counts {
    for _ in 0..count { saved.hold(crash(release), 1 << 30) }
  }

  var intake = Intake.new(saved, 1 << 30)
  for _ in 0..unsaved { _ = intake.receive(crash(0)) }
  _ = intake.receive(crash(1))

  // Each kind of turn comes twice in four fetches.
  first_fetches = List.filled_by(4, _ => intake.start_fetch(now))
  expect first_fetches.has(0) and first_fetches.has(1)
}

type LastTry = missing_just_now | missing_earlier | overloaded
data Crashing { reports: Few, last_try: LastTry }

test "up to eight missing tables are asked for again, those that the most reports wait for" (
  drawn: List<Crashing>,
  place: u8,
) {
  releases = drawn + List.filled(each(1, 8), Crashing { reports: 2, last_try: :missing_earlier })
  unheld = Int(place) % releases.size
  var intake = Intake.new(Ledger.new(), 1 << 30)
  for release, crashing in releases {
    _ = intake.want_for_unheld_report(release)
    for _ in 0..crashing.reports { _ = intake.receive(crash(release)) }
    ended = now + if crashing.last_try is :missing_just_now { 1ms } else { 0s }
    setback: Setback = if crashing.last_try is :overloaded { :outage } else { :unavailable }
    _ = intake.fetch_failed(release, setback, "", ended)
  }

  // How many reports each table that may be asked for would group.
  var stakes = Map<Release, Int>()
  for release, crashing in releases {
    reports = crashing.reports + if release == unheld { 1 } else { 0 }
    if crashing.last_try is :missing_earlier and reports > 0 { stakes[release] = reports }
  }

  expect intake.choose_urgent_tries(unheld, now + 1s)
  var asked = List<Int>()
  while intake.has_urgent_tries() {
    release = intake.start_fetch(now + 1s) else panic("a try is urgent")
    asked.push(stakes[release])
    _ = intake.fetch_failed(release, :unavailable, "", now + 1s)
  }

  expect asked == stakes.values().sorted().reversed().first_items(8)
}
