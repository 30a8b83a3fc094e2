// The worker's tasks. One reads reports, several fetch tables, and one saves the ledger.
import io
import sockets
import streams
import system
import tasks
import unix
import ./desk { Desk, fetch_ended, table_wanted }
import ./intake { Intake }
import ./ledger { Ledger }
import ./reports
import ./reports { Release }
import ./room { RoomSeeker }
import ./state_folder { LockedFolder }
import ./table_server { TableServer }

const max_fetches = 8
const max_logged_lines = 10
const save_interval = 2s

const stop_signals: List<unix.SignalKind> = [:int, :term, :hup]

pub data Options { server: TableServer, waiting_limit: Size, patience: Duration }

pub data Outcome { ledger: Ledger, rejected_lines: Int, read_failure: Text?, save_failure: Text? }

// Works until the input has ended or a signal comes, and then saves the ledger.
pub fn run(take ledger: Ledger, folder: LockedFolder, options: Options) -> Outcome {
  with Desk = Intake.new(ledger, options.waiting_limit) {
    var reader = Reader { patience: options.patience, room: RoomSeeker.new(options.patience) }
    var save_failure: Text? = none

    // A signal that comes once the reader has ended mustn't end the program before the last save.
    sockets.ignore_signals(stop_signals, () => {
      tasks.cancel_when(
        // A signal cancels only the reader, so that a pause can still get its table.
        () => {
          _ = sockets.until_signal(stop_signals, forever, () => reader.run())
        },
        () => {
          _ = tasks.all(
            () => keep_saving(folder),
            () => tasks.each_index(max_fetches, _ => keep_fetching(options.server)),
          )
        },
      )

      folder.save_ledger(Desk.encode_ledger()) catch e {
        save_failure = "the latest counts may not have been saved: {e}"
      }
    })

    Outcome {
      ledger: Desk.snapshot(),
      rejected_lines: reader.rejected_lines,
      read_failure: reader.failure,
      save_failure,
    }
  }
}

type Reader { patience: Duration, room: RoomSeeker, rejected_lines: Int = 0, failure: Text? = none }

fn Reader.run(edit self) {
  var lines = streams.LineReader.new(system.no_limit)
  {
    while lines.next(next_chunk) { @handle_line(lines.number, lines.line()) }
  } catch e {
    if not tasks.is_canceled() { @failure = "{e}" }
  }

  _ = fetch_ended.wait_until(@patience, () => not Desk.has_table_on_its_way(unheld: none))
}

// Reading a file or a full pipe never waits, so this gives the other tasks their turn. A cancel is
// only noticed between chunks, so that every whole line which has left the input is counted.
// An `io.Reader` won't do, since it uses up all of a file at once, and leaves the next worker none.
fn next_chunk() -> List<u8>? {
  if not tasks.yield_now() { fail NoAnswer {} }
  io.read_stdin_chunk()
}

fn Reader.handle_line(edit self, number: Int, line: [u8]) {
  if line.trim().is_empty() { return }
  report = reports.parse(line) catch e {
    @rejected_lines += 1
    if @rejected_lines <= max_logged_lines { Log.line("line {number} isn't a report: {e}") }
    return
  }

  if not Desk.has_room(report.stack) { @room.seek(report.stack) }
  if Desk.receive(report) { table_wanted.wake_all() }
}

fn keep_fetching(server: TableServer) {
  while not tasks.is_canceled() {
    if Desk.start_fetch(Clock.monotonic()) is some(release) {
      fetch(server, release)
      fetch_ended.wake_all()
    } else {
      _ = table_wanted.wait(250ms)  // Nothing wakes it when a retry falls due.
    }
  }
}

fn fetch(server: TableServer, release: Release) {
  // A table is only ever handed over for the release that it was fetched for.
  claim before Desk.table_arrived(arrived, fetched) {
    TableServer.fetch(_, arrived) returned fetched
  }

  symbols = server.fetch(release) catch e {
    is_news = Desk.fetch_failed(release, e.setback, e.reason, Clock.monotonic())
    if is_news and not tasks.is_canceled() {
      Log.line("release {release} is waiting for its table: {system.unquoted_line(e.reason)}")
    }

    return
  }

  Desk.table_arrived(release, symbols)
}

// A disk that fails doesn't stop the counting, since a later save makes up for it.
fn keep_saving(folder: LockedFolder) {
  var saved: (Int, Int)? = none, is_failing = false
  while tasks.sleep(save_interval) is :woke {
    revision = Desk.revision()
    if saved == revision { continue }
    folder.save_ledger(Desk.encode_ledger()) catch e {
      if not is_failing and not tasks.is_canceled() {
        Log.line("can't save, and will keep trying: {e}")
      }

      is_failing = true
      continue
    }

    (saved, is_failing) = (revision, false)
  }
}
