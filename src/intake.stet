// All that a running worker knows. It does no waiting, so the worker's tasks can share it.
import lru { Lru }
import sha256
import ./attempts { Setback }
import ./causes { Cause }
import ./fetches { Fetches }
import ./ledger { Ledger, issue_count, is_counted, is_raised, waiting_with }
import ./reports { Release, Report, Stack }
import ./symbols { Table }
import ./waiting { is_worth_cutting_back_for }

// A table that's pushed out is fetched again when its release next crashes.
const max_tables = 64
const max_urgent_tries = 8

pub type Intake {
  pub readonly ledger: Ledger,
  waiting_limit: Size,
  tables: Lru<Release, Table> = Lru.new(max_tables, max_tables),
  has_pushed_out_table: Bool = false,
  fetches: Fetches,
  // Why each table's last try failed. It outlasts `fetches`, which forgets made-up releases, so it
  // keeps only a short hash for each.
  last_reasons: Map<Release, u64> = Map(),
}
  claim lru.is_well_formed(@tables) and @tables.max_weight >= 1
  claim every entry in @tables.entries { lru.never_expires(entry) }
  // No report is left waiting once its table has come.
  claim every stack: Stack {
    @ledger.waiting.count_of(stack) == 0 or lru.value_of(@tables, stack.release) is none
  }
  // No report waits for a table that nobody is going to fetch.
  claim every stack: Stack {
    @ledger.waiting.count_of(stack) == 0 or @fetches.is_wanted(stack.release)
  }
  // Nothing that the worker does lowers an issue's count.
  claim every method {
    every cause: Cause {
      issue_count(@ledger.issues, cause) >= issue_count(old @ledger.issues, cause)
    }
  }

// The table that last arrived for the release, unless it has been pushed out.
spec fn Intake.table_of(self, release: Release) -> Table? { lru.value_of(@tables, release) }

pub fn Intake.new(take ledger: Ledger, waiting_limit: Size) -> Intake {
  claim identical(result.ledger, old ledger) and result.waiting_limit == waiting_limit
  claim every release: Release { result.table_of(release) is none }

  fetches = Fetches.new(ledger.waiting.count_by_release())
  Intake { ledger, waiting_limit, fetches }
}

// Whether a report with this stack can be received without leaving any report ungrouped.
pub fn Intake.has_room(self, stack: Stack) -> Bool {
  @tables.peek_index(stack.release) is not none or @ledger.waiting.has_room(stack, @waiting_limit)
}

// Returns true if there's now another table to fetch.
pub fn Intake.receive(edit self, report: Report) -> Bool {
  claim @ledger.received == old @ledger.received + 1
  claim @ledger.waiting.bytes() <= max(@waiting_limit, (old @ledger).waiting.bytes())

  // It's grouped by its own release's table. Without that table, it's in no issue yet.
  claim match (old self).table_of(report.stack.release) {
    some(symbols) => is_counted(@ledger.issues, old @ledger.issues, report.stack, symbols)
      and identical(@ledger.waiting, old @ledger.waiting)
    none => identical(@ledger.issues, old @ledger.issues)
  }

  claim if (old self).table_of(report.stack.release) is none and (old self).has_room(report.stack) {
    @ledger.waiting.count_of(report.stack) == (old @ledger).waiting.count_of(report.stack) + 1
  }

  claim if (old self).has_room(report.stack) { @ledger.ungrouped == old @ledger.ungrouped }
  claim every release: Release { @table_of(release) == (old self).table_of(release) }

  release = report.stack.release
  if @tables.lookup(release) is some(symbols) {
    @ledger.group(report, symbols)
    return false
  }

  ungrouped_before = @ledger.ungrouped
  @ledger.hold(report, @waiting_limit)
  if @ledger.ungrouped == ungrouped_before { return @fetches.want_for_held_report(release) }

  // Either this report was given up or others were. Only the second is rare enough for a search.
  is_held = @ledger.waiting.count_of(report.stack) > 0
  if is_held { @fetches.need_only(@ledger.waiting.releases()) }

  // Otherwise a flood of made-up releases would fill memory with tables to fetch.
  @fetches.forget_unneeded(except: release)
  if is_held {
    @fetches.want_for_held_report(release)
  } else {
    @fetches.want_for_unheld_report(release)
  }
}

// Once tables are being pushed out, good releases' reports keep having to wait for them again. If
// stalled tables left those no room, each would pause the input for a fetch of its own. `cutoff` is
// as for `Attempts.is_stalled`.
pub fn Intake.is_crowded_out(self, stack: Stack, cutoff: MonotonicTime) -> Bool {
  // The last test goes through the whole area, which a flood of hopeless reports can't afford.
  @has_pushed_out_table
    and not @fetches.is_stalled(stack.release, cutoff)
    and is_worth_cutting_back_for(stack, @waiting_limit)
    and @ledger.waiting.is_taken_over(@fetches.stalled(cutoff), stack, @waiting_limit)
}

// Gives up the stalled tables' rarest reports, if this stack is crowded out and has no room.
pub fn Intake.cut_back_stalled(edit self, stack: Stack, cutoff: MonotonicTime) {
  claim @ledger.received == old @ledger.received and identical(@ledger.issues, old @ledger.issues)
  claim @ledger.waiting.bytes() <= (old @ledger).waiting.bytes()
  claim if (old self).has_room(stack) or not old @has_pushed_out_table {
    identical(@ledger, old @ledger)
  }

  claim every other: Stack {
    (old @fetches).is_stalled(other.release, cutoff)
      or @ledger.waiting.count_of(other) == (old @ledger).waiting.count_of(other)
  }

  if @has_room(stack) or not @is_crowded_out(stack, cutoff) { return }
  @ledger.cut_back(@fetches.stalled(cutoff), stack, @waiting_limit)
  @fetches.need_only(@ledger.waiting.releases())
  @fetches.forget_unneeded(except: stack.release)
}

pub fn Intake.snapshot(self) -> Ledger { @ledger }

pub fn Intake.encode_ledger(self) -> List<u8> { @ledger.encode() }

// Every change to the ledger changes this, since it receives a report or removes waiting ones.
pub fn Intake.revision(self) -> (Int, Int) { (@ledger.received, @ledger.waiting.count) }

pub fn Intake.want_for_unheld_report(edit self, release: Release) -> Bool {
  @fetches.want_for_unheld_report(release)
}

pub fn Intake.has_table_on_its_way(self, unheld: Release? = none) -> Bool {
  @fetches.has_table_on_its_way(unheld)
}

pub fn Intake.has_new_table_on_its_way(self, unheld: Release) -> Bool {
  @fetches.has_new_table_on_its_way(unheld)
}

pub fn Intake.pause_ran_out(edit self) { @fetches.pause_ran_out() }

// Makes urgent the missing or broken tables that the most reports wait for, counting one from
// `unheld` that has found no room. Returns false if none may be tried again yet.
pub fn Intake.choose_urgent_tries(edit self, unheld: Release, now: MonotonicTime) -> Bool {
  var releases = @fetches.worth_asking_again(unheld, now)
  if releases.is_empty() { return false }  // A flood gets here too often for the count below.

  var reports = @ledger.waiting.count_by_release()
  reports.increment(unheld)
  releases.sort_by(release => -reports[release])
  @fetches.make_urgent(releases.first_items(max_urgent_tries), now)
  true
}

pub fn Intake.has_urgent_tries(self) -> Bool { @fetches.has_urgent_tries() }

pub fn Intake.end_urgency(edit self) { @fetches.end_urgency() }

pub fn Intake.start_fetch(edit self, now: MonotonicTime) -> Release? { @fetches.start_next(now) }

pub fn Intake.table_arrived(edit self, release: Release, take symbols: Table) {
  claim @ledger.received == old @ledger.received and @ledger.ungrouped == old @ledger.ungrouped
  claim every cause: Cause {
    is_raised(
      @ledger.issues,
      old @ledger.issues,
      cause,
      release,
      waiting_with(old @ledger.waiting, release, old symbols, cause),
    )
  }

  // It's kept as this release's table, and as no other's.
  claim @table_of(release) == old symbols
  claim every other: Release {
    other == release or @table_of(other) is none or @table_of(other) == (old self).table_of(other)
  }

  @ledger.group_waiting(release, symbols)
  @fetches.arrived(release)
  _ = @last_reasons.swap_remove(release)
  if @tables.size() == max_tables { @has_pushed_out_table = true }
  _ = @tables.put(release, symbols, weight: 1)
}

// Returns true if this is news, because the table's last try didn't fail for the same reason.
pub fn Intake.fetch_failed(
  edit self,
  release: Release,
  setback: Setback,
  reason: Str,
  now: MonotonicTime,
) -> Bool {
  @fetches.failed(release, setback, now)

  hash = sha256.sha256(reason).be64(0) else panic("a SHA-256 has 32 bytes")
  is_news = @last_reasons.get(release) != hash
  @last_reasons[release] = hash
  is_news
}
