// crashes intake --state FOLDER --tables URL < REPORTS
// crashes list --state FOLDER
// crashes fix ISSUE --state FOLDER --release N
import cli
import client
import io
import settings
import system
import ./ledger { Ledger }
import ./listing { Listing }
import ./reports { Release }
import ./state_folder { LockedFolder, StateError, StateFolder, nothing_saved }
import ./table_server { TableServer }
import ./worker

// Groups crash reports into issues.
type Command =
  | intake(IntakeOptions)         // read reports from standard input, and then print the issues
  | list(StateOption)             // print the issues
  | fix(issue: Text, FixOptions)  // record which release fixes an issue

data IntakeOptions {
  state: cli.File,                 // where the issues and the waiting reports are kept
  tables: cli.Setting,             // the address below which each release has a RELEASE.json
  waiting_kib: Kibibytes = 32768,  // the room for reports whose table is missing
  patience: Patience = 30s,        // how long to wait for tables that are on their way
}

data StateOption {
  state: cli.File,  // the folder that intake was given
}

data FixOptions {
  state: cli.File,   // the folder that intake was given
  release: Release,  // the first release that has the fix
}

type Kibibytes = Int where 0 <= it <= 1 << 46  // More wouldn't fit in a Size.
type Patience = Duration where it >= 0s

Command is cli.Cli

IntakeOptions is cli.Cli {
  state as "--state FOLDER"
  tables as "--tables URL"
  patience as "--patience DURATION"
}

StateOption is cli.Cli { state as "--state FOLDER" }
FixOptions is cli.Cli { state as "--state FOLDER" }

table Exit   | code: u8 {
  refused    | 1
  unreadable | 2
  unwritable | 3
}

data Failure { exit: Exit, message: Text }

// Returns the exit code.
fn intake(options: IntakeOptions) -> u8 {
  server = table_server_at(options.tables)
  locked = LockedFolder.open(options.state.path())
  folder = locked.folder
  earlier = folder.load_ledger() else Ledger.new()

  // The worker logs a failed fetch itself, once and not at each try.
  outcome = with Http = client.new_pool(quiet: true) {
    worker.run(earlier, locked, worker.Options {
      server,
      waiting_limit: options.waiting_kib * 1024,
      patience: options.patience,
    })
  }

  // Each failure is reported, so that none hides another, and the worst sets the exit code.
  var exit_code = exit_code_of(() => {
    print_issues(outcome.ledger, folder)
    0
  })

  if outcome.rejected_lines > 0 {
    lines = outcome.rejected_lines.with_noun("line", "lines")
    exit_code = max(exit_code, report(:refused, "rejected {lines}"))
  }

  if outcome.read_failure is some(why) { exit_code = max(exit_code, report(:unreadable, why)) }
  if outcome.save_failure is some(why) { exit_code = max(exit_code, report(:unwritable, why)) }
  exit_code
}

fn table_server_at(setting: cli.Setting) -> TableServer {
  bad_address = Failure { exit: :unreadable, message: "--tables must be an http or https address" }
  address = settings.parse_url(setting.setting()) else fail bad_address
  TableServer.at(address) catch _ { fail bad_address }
}

fn list(folder: StateFolder) { print_issues(saved_ledger(folder), folder) }

fn fix(id: Str, options: FixOptions) {
  folder = StateFolder.open(options.state.path())
  saved = saved_ledger(folder)
  issue = saved.issue_with_id(id)
    else fail Failure { exit: :refused, message: "there's no issue {id}" }
  folder.record_fix(id, options.release) catch io.Error(e) {
    fail Failure { exit: :unwritable, message: "the fix may not have been saved: {e}" }
  }

  if issue.status(options.release) is :reopened {
    print(
      "{id} is reopened, since it has already crashed release {options.release} or a later one\n"
    )
  } else {
    print("{id} is fixed in release {options.release}\n")
  }
}

fn saved_ledger(folder: StateFolder) -> Ledger { folder.load_ledger() else fail nothing_saved() }

fn print_issues(ledger: Ledger, folder: StateFolder) {
  print(Listing.of(ledger, folder.load_fixes()).to_json())
}

fn print(text: Str) {
  io.write_stdout(text) catch e {
    fail Failure { exit: :unwritable, message: "output was lost: {e}" }
  }
}

fn run(command: Command) -> u8 {
  exit_code_of(() => {
    match command {
      :intake(options) => return intake(options)
      :list(options) => list(StateFolder.open(options.state.path()))
      :fix(issue, options) => fix(issue, options)
    }

    0
  })
}

// Tells the user if the work fails.
fn exit_code_of(work: fn() -> u8 fails Failure | StateError) -> u8 {
  work() catch e {
    match e {
      Failure(failure) => report(failure.exit, failure.message)
      StateError(failure) => report(:unreadable, failure.message)
    }
  }
}

fn report(exit: Exit, message: Str) -> u8 {
  io.report(exit.code, "crashes: {system.unquoted_line(message)}")
}

fn main() -> u8 {
  command = cli.read<Command>("crashes") catch e { return cli.report(e) }
  run(command)
}
