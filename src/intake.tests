import ./causes { table_of }
import ./reports { stack_of }

const now = MonotonicTime.distant_past()

fn crash(release: Release) -> Report { Report { stack: stack_of(release, [0]) } }

fn Intake.deliver_tables(edit self) -> List<Release> {
  var delivered = List<Release>()
  while @start_fetch(now) is some(release) {
    @table_arrived(release, table_of("main"))
    delivered.push(release)
  }

  delivered
}

test "reports wait for their table, and later ones are grouped at once" {
  var intake = Intake.new(Ledger.new(), 1000)
  expect intake.receive(crash(7))
  expect not intake.receive(crash(7))
  expect intake.ledger.waiting.count == 2 and intake.is_expecting_table()

  expect intake.deliver_tables() == [7]
  expect not intake.receive(crash(7))
  expect intake.ledger.issues[["main"]].count == 3 and not intake.is_expecting_table()
}

test "a table that was pushed out of memory is fetched again" {
  var intake = Intake.new(Ledger.new(), 1000)
  for release in 0..=max_tables {
    _ = intake.receive(crash(release))
    _ = intake.deliver_tables()
  }

  _ = intake.receive(crash(0))
  expect intake.deliver_tables() == [0]
  expect intake.ledger.issues[["main"]].count == max_tables + 2
}

test "a flood of made-up releases wants only the tables that reports still wait for" {
  var intake = Intake.new(Ledger.new(), 1000)
  for release in 0..1000 { _ = intake.receive(crash(release)) }
  still_waiting = intake.ledger.waiting.releases()
  expect Set.of(intake.deliver_tables()) == still_waiting
}

test "a large saved area doesn't slow down a run that has no area" {
  var saved = Ledger.new()
  for n in 0..50_000 { saved.hold(Report { stack: stack_of(1, [u64(n)]) }, 1 << 30) }

  var intake = Intake.new(saved, 0)
  for _ in 0..50_000 { _ = intake.receive(crash(2)) }
  expect intake.ledger.waiting.count == 50_000 and intake.ledger.ungrouped == 50_000
}
