// The worker's tasks. One reads reports, several fetch tables, and one saves the ledger.
import io
import sockets
import streams
import system
import tasks
import unix
import ./intake { Intake }
import ./ledger { Ledger }
import ./reports
import ./reports { Release, Stack }
import ./state_folder { LockedFolder }
import ./table_server { TableServer }

const max_fetches = 8
const max_logged_lines = 10
const save_interval = 2s

const stop_signals: List<unix.SignalKind> = [:int, :term, :hup]

const table_wanted = tasks.Notify.new()
const fetch_ended = tasks.Notify.new()

shared port Desk = Intake {
  has_room,
  receive,
  is_crowded_out,
  cut_back_stalled,
  want_for_unheld_report,
  has_table_on_its_way,
  has_new_table_on_its_way,
  pause_ran_out,
  choose_urgent_tries,
  has_urgent_tries,
  end_urgency,
  start_fetch,
  table_arrived,
  fetch_failed,
  snapshot,
  encode_ledger,
  revision,
}

pub data Options { server: TableServer, waiting_limit: Size, patience: Duration }

pub data Outcome { ledger: Ledger, rejected_lines: Int, read_failure: Text?, save_failure: Text? }

// Works until the input has ended or a signal comes, and then saves the ledger.
pub fn run(take ledger: Ledger, folder: LockedFolder, options: Options) -> Outcome {
  with Desk = Intake.new(ledger, options.waiting_limit) {
    var reader = Reader { patience: options.patience }, save_failure: Text? = none

    // A signal that comes once the reader has ended mustn't end the program before the last save.
    sockets.ignore_signals(stop_signals, () => {
      tasks.cancel_when(
        // A signal cancels only the reader, so that a pause can still get its table.
        () => {
          _ = sockets.until_signal(stop_signals, forever, () => reader.run())
        },
        () => {
          _ = tasks.all(
            () => keep_saving(folder),
            () => tasks.each_index(max_fetches, _ => keep_fetching(options.server)),
          )
        },
      )

      folder.save_ledger(Desk.encode_ledger()) catch e {
        save_failure = "the latest counts may not have been saved: {e}"
      }
    })

    Outcome {
      ledger: Desk.snapshot(),
      rejected_lines: reader.rejected_lines,
      read_failure: reader.failure,
      save_failure,
    }
  }
}

type Reader {
  patience: Duration,
  // Until then it pauses only for new tables, and may lose only `spare_patience` on those pauses.
  wary_until: MonotonicTime = MonotonicTime.distant_past(),
  spare_patience: Duration = 0s,
  // Until then it asks for no missing table again.
  discouraged_until: MonotonicTime = MonotonicTime.distant_past(),
  rejected_lines: Int = 0,
  failure: Text? = none,
}

fn Reader.run(edit self) {
  var lines = streams.LineReader.new(system.no_limit)
  {
    while lines.next(next_chunk) { @handle_line(lines.number, lines.line()) }
  } catch e {
    if not tasks.is_canceled() { @failure = "{e}" }
  }

  _ = fetch_ended.wait_until(@patience, () => not Desk.has_table_on_its_way(unheld: none))
}

// Reading a file or a full pipe never waits, so this gives the other tasks their turn. A cancel is
// only noticed between chunks, so that every whole line which has left the input is counted.
// An `io.Reader` won't do, since it uses up all of a file at once, and leaves the next worker none.
fn next_chunk() -> List<u8>? {
  if not tasks.yield_now() { fail NoAnswer {} }
  io.read_stdin_chunk()
}

fn Reader.handle_line(edit self, number: Int, line: [u8]) {
  if line.trim().is_empty() { return }
  report = reports.parse(line) catch e {
    @rejected_lines += 1
    if @rejected_lines <= max_logged_lines { Log.line("line {number} isn't a report: {e}") }
    return
  }

  if not Desk.has_room(report.stack) { @seek_room(report.stack) }
  if Desk.receive(report) { table_wanted.wake_all() }
}

// Tries all that may make room for the stack, before the area gives up its rarest reports for it.
fn Reader.seek_room(edit self, stack: Stack) {
  if Desk.want_for_unheld_report(stack.release) { table_wanted.wake_all() }
  @cut_back_stalled(stack)
  @pause_for_tables(stack)
  if Desk.has_room(stack) { return }

  started = Clock.monotonic()
  if not @ask_again(stack.release, () => Desk.has_room(stack)) { return }
  @pause_for_tables(stack)  // A table whose try met an outage is now on its way.
  if not Desk.has_room(stack) { @asked_in_vain(started) }
}

// Takes room from tables that aren't coming, once those have been asked for again. The stack's own
// table may come meanwhile, but that doesn't help, since the next release would be crowded out too.
fn Reader.cut_back_stalled(edit self, stack: Stack) {
  started = Clock.monotonic()
  cutoff = started - @patience
  if not Desk.is_crowded_out(stack, cutoff) { return }

  has_asked = @ask_again(stack.release, () => not Desk.is_crowded_out(stack, cutoff))
  if has_asked and Desk.is_crowded_out(stack, cutoff) { @asked_in_vain(started) }
  Desk.cut_back_stalled(stack, cutoff)
}

// Stops reading while a table that's on its way may make room, since the alternative is to leave
// reports ungrouped. A pause that runs out of patience makes the reader wary for ten times as long,
// so that a dead server can't keep the input blocked.
fn Reader.pause_for_tables(edit self, stack: Stack) {
  if Clock.monotonic() < @wary_until { return @pause_for_new_tables(stack) }

  has_ended_in_time = pause_until(@patience, () => {
    Desk.has_room(stack) or not Desk.has_table_on_its_way(stack.release)
  })

  if not has_ended_in_time {
    Desk.pause_ran_out()
    @wary_until = Clock.monotonic() + @patience * 10
    @spare_patience = @patience
  }
}

// One release's bad table says nothing about another's, which still gets its first try.
fn Reader.pause_for_new_tables(edit self, stack: Stack) {
  if @spare_patience <= 0s or not Desk.has_new_table_on_its_way(stack.release) { return }

  started = Clock.monotonic()
  _ = pause_until(@spare_patience, () => {
    Desk.has_room(stack) or not Desk.has_new_table_on_its_way(stack.release)
  })

  if not Desk.has_room(stack) { @spare_patience -= Clock.monotonic() - started }
}

// A missing table may have been uploaded since its last try. Returns false if none may be asked for
// yet. Otherwise it pauses for the tries, unless one helps before the rest have ended.
fn Reader.ask_again(self, unheld: Release, has_helped: nonblocking fn() -> Bool) -> Bool {
  now = Clock.monotonic()
  if now < @discouraged_until or not Desk.choose_urgent_tries(unheld, now) { return false }

  table_wanted.wake_all()
  _ = pause_until(@patience, () => has_helped() or not Desk.has_urgent_tries())
  Desk.end_urgency()
  true
}

// Holds off asking again, so that tables which never come can't keep the input blocked.
fn Reader.asked_in_vain(edit self, started: MonotonicTime) {
  now = Clock.monotonic()
  @discouraged_until = now + max(1s, (now - started) * 10)
}

// Returns false if the time ran out. A signal doesn't cut it short.
fn pause_until(limit: Duration, is_over: nonblocking fn() -> Bool) -> Bool {
  tasks.uncanceled(forever, () => fetch_ended.wait_until(limit, is_over))
}

fn keep_fetching(server: TableServer) {
  while not tasks.is_canceled() {
    if Desk.start_fetch(Clock.monotonic()) is some(release) {
      fetch(server, release)
      fetch_ended.wake_all()
    } else {
      _ = table_wanted.wait(250ms)  // Nothing wakes it when a retry falls due.
    }
  }
}

fn fetch(server: TableServer, release: Release) {
  // A table is only ever handed over for the release that it was fetched for.
  claim before Desk.table_arrived(arrived, fetched) {
    TableServer.fetch(_, arrived) returned fetched
  }

  symbols = server.fetch(release) catch e {
    is_news = Desk.fetch_failed(release, e.setback, e.reason, Clock.monotonic())
    if is_news and not tasks.is_canceled() {
      Log.line("release {release} is waiting for its table: {system.unquoted_line(e.reason)}")
    }

    return
  }

  Desk.table_arrived(release, symbols)
}

// A disk that fails doesn't stop the counting, since a later save makes up for it.
fn keep_saving(folder: LockedFolder) {
  var saved: (Int, Int)? = none, is_failing = false
  while tasks.sleep(save_interval) is :woke {
    revision = Desk.revision()
    if saved == revision { continue }
    folder.save_ledger(Desk.encode_ledger()) catch e {
      if not is_failing and not tasks.is_canceled() {
        Log.line("can't save, and will keep trying: {e}")
      }

      is_failing = true
      continue
    }

    (saved, is_failing) = (revision, false)
  }
}
