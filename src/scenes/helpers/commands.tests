// Runs the commands on the state folder s, and reads what they print.
import json
import server/scenarios { CommandResult, HostProcess, peer_address, read_file_bytes, run_command }
import ../../listing { ListedIssue, Listing }

pub fn intake_command(options: Str = "") -> Text {
  "intake --state s --tables {peer_address("tables")} {options}"
}

pub const without_tables = "intake --state s --tables http://127.0.0.1:1 --patience 0s"

// A printed list in short, as in "3 open draw<main, 1 waiting".
pub fn summary(output: Str) -> Text {
  listed = json.decode<Listing>(output) catch e { panic("{e}") }
  var parts = listed.issues.map(issue => "{issue.count} {issue.status} {issue.functions.join("<")}")
  if listed.waiting > 0 { parts.push("{listed.waiting} waiting") }
  if listed.ungrouped > 0 { parts.push("{listed.ungrouped} ungrouped") }
  if listed.other_releases is some(count) { parts.push("{count} in other releases") }
  parts.join(", ")
}

pub fn summary_of_intake(input: Str, options: Str = "") -> Text {
  ran = run_command(intake_command(options), input: input)
  expect ran.exit_code == 0
  summary(ran.stdout)
}

// Ends the worker's input, and returns the summary of what it prints.
pub fn summary_at_end(process: HostProcess) -> Text {
  process.close_input()
  expect process.wait_for_exit(1h) == 0
  summary(process.stdout())
}

pub fn only_issue(input: [u8]) -> ListedIssue {
  ran = run_command(intake_command(), input: input)
  expect ran.exit_code == 0
  [issue] = json.decode<Listing>(ran.stdout).issues else panic("there should be one issue")
  issue
}

// What a command prints about the folder. It has to succeed.
pub fn output_of(command: Str) -> Text {
  ran = run_command("{command} --state s")
  expect ran.exit_code == 0 and ran.stderr == ""
  ran.stdout
}

pub fn summary_of_list(options: Str = "") -> Text { summary(output_of("list {options}")) }

pub fn parsed_list(options: Str = "") -> Listing {
  json.decode<Listing>(output_of("list {options}")) catch e { panic("{e}") }
}

// All that's printed for a list with no issues.
pub fn no_issues(received: Int, waiting: Int, ungrouped: Int) -> Text {
  """
    \{
      "received": {received},
      "waiting": {waiting},
      "ungrouped": {ungrouped},
      "issues": []
    \}

    """
}

pub fn no_issues_in_release(received: Int, waiting: Int, ungrouped: Int, others: Int) -> Text {
  no_issues(received, waiting, ungrouped)
    .replace(`"issues"`, "\"other_releases\": {others},\n  \"issues\"")
}

pub fn saved_files() -> List<List<u8>?> {
  ["ledger", "fixes", "merges"].map(name => read_file_bytes("s/{name}"))
}

pub fn expect_refused(command: Str, message: Str) {
  before = saved_files()
  expect run_command("{command} --state s")
    == CommandResult { exit_code: 1, stderr: "crashes: {message}\n" }
  expect saved_files() == before
}
