// crashes intake --state FOLDER --tables URL < REPORTS
// crashes list --state FOLDER [--unmerged] [--release N]
// crashes fix ISSUE --state FOLDER --release N
// crashes merge ISSUE --state FOLDER --depth N
// crashes unmerge MID --state FOLDER
import cli
import client
import io
import settings
import system
import ./ledger { Ledger }
import ./listing { Listing }
import ./merges { Merges, merge_id }
import ./reports { Release }
import ./state_folder { CheckedFolder, LockedFolder, StateError, StateFolder }
import ./table_server { TableServer }
import ./triage
import ./triage { Depth, Refusal }
import ./worker

// Groups crash reports into issues.
type Command =
  | intake(IntakeOptions)  // read reports from standard input, and then print the issues
  | list(ListOptions)  // print the issues
  | fix(issue: Text, FixOptions)  // record which release fixes an issue
  | merge(issue: Text, MergeOptions)  // join all the issues that begin with its first functions
  | unmerge(mid: Text, UnmergeOptions)  // end the merge that has this id

data IntakeOptions {
  state: cli.File,                 // where the issues and the waiting reports are kept
  tables: cli.Setting,             // the address below which each release has a RELEASE.json
  waiting_kib: Kibibytes = 32768,  // the room for reports whose table is missing
  patience: Patience = 30s,        // how long to wait for tables that are on their way
}

data ListOptions {
  state: cli.File,    // the folder that intake was given
  unmerged: Bool,     // ignore all merges
  release: Release?,  // show only this release's crashes
}

data FixOptions {
  state: cli.File,   // the folder that intake was given
  release: Release,  // the first release that has the fix
}

data MergeOptions {
  state: cli.File,  // the folder that intake was given
  depth: Depth,     // how many functions the issues must share, from the crash on
}

data UnmergeOptions {
  state: cli.File,  // the folder that intake was given
}

type Kibibytes = Int where 0 <= it <= 1 << 46  // More wouldn't fit in a Size.
type Patience = Duration where it >= 0s

Command is cli.Cli

IntakeOptions is cli.Cli {
  state as "--state FOLDER"
  tables as "--tables URL"
  patience as "--patience DURATION"
}

ListOptions is cli.Cli { state as "--state FOLDER" }
FixOptions is cli.Cli { state as "--state FOLDER" }
MergeOptions is cli.Cli { state as "--state FOLDER" }
UnmergeOptions is cli.Cli { state as "--state FOLDER" }

table Exit   | code: u8 {
  refused    | 1
  unreadable | 2
  unwritable | 3
}

data Failure { exit: Exit, message: Text }

// Returns the exit code.
fn intake(options: IntakeOptions) -> u8 {
  server = table_server_at(options.tables)
  locked = LockedFolder.open(options.state.path())
  folder = locked.folder
  earlier = folder.load_ledger() else Ledger.new()

  // The worker logs a failed fetch itself, and only when its reason is new.
  outcome = with Http = client.new_pool(quiet: true) {
    worker.run(earlier, locked, worker.Options {
      server,
      waiting_limit: options.waiting_kib * 1024,
      patience: options.patience,
    })
  }

  // Each failure is reported, so that none hides another, and the worst sets the exit code.
  var exit_code = exit_code_of(() => {
    print_issues(outcome.ledger, folder, is_merged: true)
    0
  })

  if outcome.rejected_lines > 0 {
    lines = outcome.rejected_lines.with_noun("line", "lines")
    exit_code = max(exit_code, report(:refused, "rejected {lines}"))
  }

  if outcome.read_failure is some(why) { exit_code = max(exit_code, report(:unreadable, why)) }
  if outcome.save_failure is some(why) { exit_code = max(exit_code, report(:unwritable, why)) }
  exit_code
}

fn table_server_at(setting: cli.Setting) -> TableServer {
  bad_address = Failure { exit: :unreadable, message: "--tables must be an http or https address" }
  address = settings.parse_url(setting.setting()) else fail bad_address
  TableServer.at(address) catch _ { fail bad_address }
}

fn list(options: ListOptions) {
  folder = StateFolder.open(options.state.path())
  print_issues(
    folder.saved_ledger(),
    folder,
    is_merged: not options.unmerged,
    release: options.release,
  )
}

fn fix(id: Str, options: FixOptions) {
  folder = CheckedFolder.open(options.state.path())
  covered = triage.issues_to_fix(folder.merges, folder.ledger, id) catch e { fail refused(e, id) }
  folder.record_fix(id, options.release) catch io.Error(e) {
    fail Failure { exit: :unwritable, message: "the fix may not have been saved: {e}" }
  }

  if covered.any(issue => issue.status(options.release) is :reopened) {
    print(
      "{id} is reopened, since it has already crashed release {options.release} or a later one\n"
    )
  } else {
    print("{id} is fixed in release {options.release}\n")
  }
}

fn merge(id: Str, options: MergeOptions) {
  // It saves no issue and no fix.
  claim never uses files except [files.read, CheckedFolder.change_merges]

  folder = CheckedFolder.open(options.state.path())
  answer = change_merges(folder, id, (edit merges) => {
    functions = triage.merge(edit merges, folder.ledger, id, options.depth)
    members = triage.members_of(merges, folder.ledger, functions).size
    "{merge_id(functions)} merges {members.with_noun("issue", "issues")}\n"
  })

  print(answer)
}

fn unmerge(id: Str, options: UnmergeOptions) {
  claim never uses files except [files.read, CheckedFolder.change_merges]

  folder = CheckedFolder.open(options.state.path())
  answer = change_merges(folder, id, (edit merges) => {
    triage.unmerge(edit merges, id)
    "{id} is unmerged\n"
  })

  print(answer)
}

fn change_merges(
  folder: CheckedFolder,
  id: Str,
  change: readonly fn(edit Merges) -> Text fails Refusal,
) -> Text {
  folder.change_merges(change) catch e {
    match e {
      Refusal(refusal) => fail refused(refusal, id)
      StateError(failure) => fail failure
      io.Error(why) => {
        fail Failure { exit: :unwritable, message: "the change may not have been saved: {why}" }
      }
    }
  }
}

fn refused(refusal: Refusal, id: Str) -> Failure {
  Failure { exit: :refused, message: refusal.message(id) }
}

fn print_issues(ledger: Ledger, folder: StateFolder, is_merged: Bool, release: Release? = none) {
  fixes = folder.load_fixes()
  merges: Merges = if is_merged { folder.load_merges() } else { Set() }
  listing = match release {
    some(only) => Listing.of_release(ledger, only, merges, fixes)
    none if is_merged => Listing.of(ledger, fixes).merged(merges, fixes)
    none => Listing.of(ledger, fixes)
  }

  print(listing.to_json())
}

fn print(text: Str) {
  io.write_stdout(text) catch e {
    fail Failure { exit: :unwritable, message: "output was lost: {e}" }
  }
}

fn run(command: Command) -> u8 {
  exit_code_of(() => {
    match command {
      :intake(options) => return intake(options)
      :list(options) => list(options)
      :fix(issue, options) => fix(issue, options)
      :merge(issue, options) => merge(issue, options)
      :unmerge(mid, options) => unmerge(mid, options)
    }

    0
  })
}

// Tells the user if the work fails.
fn exit_code_of(work: fn() -> u8 fails Failure | StateError) -> u8 {
  work() catch e {
    match e {
      Failure(failure) => report(failure.exit, failure.message)
      StateError(failure) => report(:unreadable, failure.message)
    }
  }
}

fn report(exit: Exit, message: Str) -> u8 {
  io.report(exit.code, "crashes: {system.unquoted_line(message)}")
}

fn main() -> u8 {
  command = cli.read<Command>("crashes") catch e { return cli.report(e) }
  run(command)
}
