// crashes intake --tables URL < REPORTS
import cli
import client
import io
import settings
import system
import ./listing { Listing }
import ./table_server { TableServer }
import ./worker

// Groups crash reports into issues.
type Command =
  | intake(IntakeOptions)  // read reports from standard input, and then print the issues

data IntakeOptions {
  tables: cli.Setting,             // the address below which each release has a RELEASE.json
  waiting_kib: Kibibytes = 32768,  // the room for reports whose table is missing
  patience: Patience = 30s,        // how long to wait for tables that are on their way
}

type Kibibytes = Int where 0 <= it <= 1 << 46  // More wouldn't fit in a Size.
type Patience = Duration where it >= 0s

Command is cli.Cli
IntakeOptions is cli.Cli { tables as "--tables URL", patience as "--patience DURATION" }

table Exit   | code: u8 {
  refused    | 1
  unreadable | 2
  unwritable | 3
}

data Failure { exit: Exit, message: Text }

fn intake(options: IntakeOptions) {
  bad_address = Failure { exit: :unreadable, message: "--tables must be an http or https address" }
  address = settings.parse_url(options.tables.setting()) else fail bad_address
  server = TableServer.at(address) catch _ { fail bad_address }

  // The worker logs a failed fetch itself, once and not at each try.
  outcome = with Http = client.new_pool(quiet: true) {
    worker.run(worker.Options {
      server,
      waiting_limit: options.waiting_kib * 1024,
      patience: options.patience,
    })
  }

  print(Listing.of(outcome.ledger, Map()).to_json())
  if outcome.read_failure is some(message) { fail Failure { exit: :unreadable, message } }
  if outcome.rejected_lines > 0 {
    fail Failure {
      exit: :refused,
      message: "rejected {outcome.rejected_lines.with_noun("line", "lines")}",
    }
  }
}

fn print(text: Str) {
  io.write_stdout(text) catch e {
    fail Failure { exit: :unwritable, message: "output was lost: {e}" }
  }
}

fn main() -> u8 {
  command = cli.read<Command>("crashes") catch e { return cli.report(e) }
  {
    match command {
      :intake(options) => intake(options)
    }
  } catch e {
    return io.report(e.exit.code, "crashes: {system.unquoted_line(e.message)}")
  }

  0
}
