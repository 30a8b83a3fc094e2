// All that a running worker knows. It does no waiting, so the worker's tasks can share it.
import lru { Lru }
import ./fetches { Fetches, Setback }
import ./ledger { Ledger }
import ./reports { Release, Report, Stack }
import ./symbols { Table }

// A table that's pushed out is fetched again when its release next crashes.
const max_tables = 64

pub type Intake {
  pub readonly ledger: Ledger,
  waiting_limit: Size,
  tables: Lru<Release, Table> = Lru.new(max_tables, max_tables),
  fetches: Fetches = Fetches.new(),
}

pub fn Intake.new(take ledger: Ledger, waiting_limit: Size) -> Intake {
  var fetches = Fetches.new()
  for release in ledger.waiting.releases() { _ = fetches.want(release) }
  Intake { ledger, waiting_limit, fetches }
}

// Whether a report with this stack can be received without leaving any report ungrouped.
pub fn Intake.has_room(self, stack: Stack) -> Bool {
  @tables.peek_index(stack.release) is not none or @ledger.waiting.has_room(stack, @waiting_limit)
}

// Returns true if there's now another table to fetch.
pub fn Intake.receive(edit self, report: Report) -> Bool {
  claim @ledger.received == old @ledger.received + 1
  claim @ledger.waiting.bytes() <= max(@waiting_limit, (old @ledger).waiting.bytes())

  release = report.stack.release
  if @tables.lookup(release) is some(symbols) {
    @ledger.group(report, symbols)
    return false
  }

  ungrouped_before = @ledger.ungrouped
  @ledger.hold(report, @waiting_limit)

  // Otherwise a flood of made-up releases would fill memory with tables to fetch.
  if @ledger.ungrouped > ungrouped_before {
    var needed = @ledger.waiting.releases()
    needed.add(release)
    @fetches.keep_only(needed)
  }

  @fetches.want(release)
}

pub fn Intake.snapshot(self) -> Ledger { @ledger }

pub fn Intake.encode_ledger(self) -> List<u8> { @ledger.encode() }

// Every change to the ledger changes this, since it receives a report or groups waiting ones.
pub fn Intake.revision(self) -> (Int, Int) { (@ledger.received, @ledger.waiting.count) }

pub fn Intake.want_table(edit self, release: Release) -> Bool { @fetches.want(release) }

pub fn Intake.is_expecting_table(self) -> Bool { @fetches.is_expecting() }

pub fn Intake.start_fetch(edit self, now: MonotonicTime) -> Release? { @fetches.start_next(now) }

pub fn Intake.table_arrived(edit self, release: Release, take symbols: Table) {
  @ledger.group_waiting(release, symbols)
  @fetches.arrived(release)
  _ = @tables.put(release, symbols, weight: 1)
}

// Returns true if this is news.
pub fn Intake.fetch_failed(
  edit self,
  release: Release,
  setback: Setback,
  now: MonotonicTime,
) -> Bool {
  @fetches.failed(release, setback, now)
}
