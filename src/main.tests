// These tests run the real main on a simulated machine, against a fake server of tables.
import codec
import file_details
import json
import unix
import ./causes { issue_id }
import ./listing { Example, ListedIssue, ReleaseCount }
import ./symbols { Function, abort, app, encode_table, function }
import server/scenarios {
  CommandResult, FakeResponse, PeerRequest, Peers, main_host, peer_address, run_command,
  check_all_or_nothing, check_concurrent, set_peer, becomes_true, start_command, wait, power_loss,
  read_file_bytes, set_disk_fault, write_file, remove_file, HostProcess,
}

// Release N has main, draw, save and the library's sort at 0xN00, 0xN10, 0xN20 and 0xN30.
fn table_json(release: Int) -> Text {
  var functions = List<Text>()
  for at, name in ["main", "draw", "save", "sort"] {
    range = "\"start\":\"0x{release}{at}0\",\"end\":\"0x{release}{at + 1}0\""
    functions.push("\{\"name\":\"{name}\",{range},\"library\":{name == "sort"}\}")
  }

  "\{\"functions\":[{functions.join(",")}]\}"
}

// It has a table for every release, apart from those that a test gives another response.
shared type FakeTables { responses: Map<Int, FakeResponse> = Map(), requested: List<Int> = [] }

FakeTables is Peers {
  fn respond(edit self, request: PeerRequest) -> FakeResponse {
    ["GET", name] = request.route else panic("tables are only read")
    release = name.trim_suffix(".json").to_int() else panic("a table is named for its release")
    @requested.push(release)
    @responses.get(release) else FakeResponse { body: table_json(release) }
  }
}

with Peers = FakeTables {}

fn with_tool(scene: fn()) {
  _ = peer_address("tables")  // This creates the server.
  scenarios.run(main, autostart: false, scene)
}

fn intake_command(options: Str = "") -> Text {
  "intake --state s --tables {peer_address("tables")} {options}"
}

// A report's line, with just these addresses.
fn report_line(release: Int, addresses: Str, details: Text? = none) -> Text {
  quoted = addresses.words().map(address => "\"{address}\"").join(",")
  last_field = if details is some(text) { ",\"details\":{json.encode(text)}" } else { "" }
  "\{\"release\":{release},\"addresses\":[{quoted}]{last_field}\}\n"
}

// The same in short, for the table that `table_json` gives the release. Each place is the last two
// digits of an address, so "10 01" is a crash in draw, called by main.
fn crash(release: Int, places: Str) -> Text {
  addresses = places.words().map(place => "0x{release}{place}").join(" ")
  report_line(release, addresses, "at {places}")
}

fn summary(output: Str) -> Text {
  listed = json.decode<Listing>(output) catch e { panic("{e}") }
  var parts = listed.issues.map(issue => "{issue.count} {issue.status} {issue.functions.join("<")}")
  if listed.waiting > 0 { parts.push("{listed.waiting} waiting") }
  if listed.ungrouped > 0 { parts.push("{listed.ungrouped} ungrouped") }
  if listed.other_releases is some(count) { parts.push("{count} in other releases") }
  parts.join(", ")
}

fn summary_of_intake(input: Str, options: Str = "") -> Text {
  ran = run_command(intake_command(options), input: input)
  expect ran.exit_code == 0
  summary(ran.stdout)
}

test "reports are grouped across releases, and each table is fetched once" with scenarios {
  with_tool(() => {
    input = crash(1, "10 01") + crash(2, "31 20 33 15 06") + crash(1, "20 01") + crash(1, "11 02")
    expect summary_of_intake(input) == "3 open draw<main, 1 open save<main"
    expect Peers.requested.sorted() == [1, 2]
  })
}

test "a table that's missing, broken or stuck holds up no other release" with scenarios {
  Peers.responses[1] = each(
    not_found,
    FakeResponse { status: 500 },
    FakeResponse { body: table_json(1)[..50] },
    FakeResponse { body: table_json(1), delay_ms: 3_600_000 },
  )

  with_tool(() => {
    ran = run_command(intake_command(), input: crash(1, "10 01") + crash(2, "20 01"))
    expect summary(ran.stdout) == "1 open save<main, 1 waiting"
    expect ran.stderr.count("release 1 is waiting for its table") == 1
  })
}

test "tables are fetched side by side" with scenarios {
  with_tool(() => {
    set_peer("tables", :slow(5s))
    input = List.filled_by(8, release => crash(release, "00")).join("")
    expect summary_of_intake(input, "--patience 6s") == "8 open main"
  })
}

test "a table that's uploaded late gets the reports that waited for it" with scenarios {
  Peers.responses[1] = not_found
  with_tool(() => {
    process = start_command(intake_command())
    process.type_text(crash(1, "10 01"))
    wait(2m)
    Peers.responses.clear()
    wait(31s)
    process.close_input()
    expect process.wait_for_exit(1s) == 0
    expect summary(process.stdout()) == "1 open draw<main"
  })
}

// 256 crashes in draw, each with a different stack.
fn flood(release: Int) -> Text {
  List.filled_by(256, n => crash(release, "1{(n / 16).hex(1)} {(1 + n % 16).hex(2)}")).join("")
}

test "a full area pauses the input for a table that's on its way" with scenarios {
  room = each(0, 2)
  with_tool(() => {
    set_peer("tables", :slow(5s))
    expect summary_of_intake(flood(1) + flood(2), "--waiting-kib {room}") == "512 open draw<main"
  })
}

test "a flood for a table that never comes is counted, and spares other releases" with scenarios {
  Peers.responses[1] = FakeResponse { status: each(404, 500) }
  with_tool(() => {
    process = start_command(intake_command("--waiting-kib 2"))
    process.type_text(flood(2) + flood(1) + flood(2))
    process.close_input()

    // That allows for one pause, and for the wait at the end.
    expect process.wait_for_exit(61s) == 0
    expect summary(process.stdout()) == "512 open draw<main, 10 waiting, 246 ungrouped"
  })
}

test "a new release loses no report after another's table has outlasted a pause" with scenarios {
  Peers.responses[1] = FakeResponse { status: 503 }
  Peers.responses[2] = FakeResponse { body: table_json(2), delay_ms: 500 }
  with_tool(() => {
    expect summary_of_intake(flood(1) + flood(2), "--waiting-kib 2").starts_with("256 open draw")
  })
}

const not_found = FakeResponse { status: 404 }
const never_answers = FakeResponse { delay_ms: 3_600_000 }

const bad_answers = [
  not_found,
  FakeResponse { status: 503 },
  FakeResponse { body: "broken" },
  never_answers,
]

test "whatever two other tables do, a release whose table comes loses no report" with scenarios {
  Peers.responses[1] = FakeResponse { body: table_json(1), delay_ms: 100 }
  Peers.responses[2] = FakeResponse { body: table_json(2), delay_ms: 9000 }
  for release in [3, 4] { Peers.responses[release] = bad_answers[each(0..4)] }
  room = each(0, 2)
  order = each([3, 4, 1, 2], [3, 1, 4, 2], [2, 3, 4, 1])
  is_mixed = each(false, true)
  with_tool(() => {
    floods = order.map(release => flood(release).lines().map(line => "{line}\n"))
    input = if is_mixed {
      List.filled_by(4 * 256, n => copy floods[n % 4][n / 4]).join("")
    } else {
      floods.map(lines => lines.join("")).join("")
    }

    expect summary_of_intake(input, "--waiting-kib {room}").starts_with("512 open draw<main, ")
  })
}

// The worker asks for a new release's table as soon as it has read one of its reports.
fn is_read_within(limit: Duration, release: Int) -> Bool {
  becomes_true(limit, () => Peers.requested.has(release))
}

// The same for just that delay, give or take 100 ms.
fn is_read_after(delay: Duration, release: Int) -> Bool {
  if delay > 0s {
    wait(delay - 100ms)
    if Peers.requested.has(release) { return false }
    wait(100ms)
  }

  wait(100ms)
  Peers.requested.has(release)
}

test "while the area has room, a bad table doesn't delay another release at all" with scenarios {
  Peers.responses[1] =
    each(not_found, FakeResponse { status: 503 }, FakeResponse { body: "broken" }, never_answers)
  with_tool(() => {
    process = start_command(intake_command())
    process.type_text(flood(1) + crash(2, "20 01"))
    expect is_read_within(100ms, 2)
    wait(2100ms)  // for the next save
    expect summary_of_list() == "1 open save<main, 256 waiting"
  })
}

test "with a full area, a stuck table delays another release by one pause" with scenarios {
  Peers.responses[1] =
    each(FakeResponse { status: 503 }, FakeResponse { status: 429 }, never_answers)
  (option, patience) = each(("", 30s), ("--patience 4s", 4s))
  with_tool(() => {
    process = start_command(intake_command("--waiting-kib 2 {option}"))
    process.type_text(flood(1) + crash(2, "20 01"))
    expect not is_read_within(patience - 100ms, 2)
    expect is_read_within(200ms, 2)
    wait(2100ms)
    expect summary_of_list() == "1 open save<main, 10 waiting, 246 ungrouped"
  })
}

test "a table that outlasts a pause gets no other for ten times as long" with scenarios {
  Peers.responses[1] = each(FakeResponse { status: 503 }, never_answers)
  with_tool(() => {
    process = start_command(intake_command("--waiting-kib 2"))
    process.type_text(flood(1))
    wait(30s + 299s)
    process.type_text(flood(1) + crash(2, "20 01"))
    expect is_read_within(100ms, 2)

    wait(2s)
    process.type_text(flood(1) + crash(3, "20 01"))
    expect not is_read_within(30s - 100ms, 3)
    expect is_read_within(200ms, 3)
  })
}

test "a dead server costs two pauses, however many new releases crash" with scenarios {
  for release in 1..=20 { Peers.responses[release] = never_answers }
  with_tool(() => {
    process = start_command(intake_command("--waiting-kib 0"))
    process.type_text(List.filled_by(20, n => crash(n + 1, "00")).join(""))
    wait(60s - 100ms)
    expect summary_of_list() == "3 ungrouped"
    wait(2200ms)
    expect summary_of_list() == "20 ungrouped"
  })
}

test "a missing table doesn't count as new again when its reports are all given up" with scenarios {
  for release in [1, 3] {
    Peers.responses[release] = FakeResponse { ..not_found, delay_ms: 2000 }
  }

  room = each(0, 2)
  with_tool(() => {
    process = start_command(intake_command("--waiting-kib {room}"))
    process.type_text((flood(1) + flood(3)).repeat(10) + crash(2, "20 01"))

    // Two first tries take 2 seconds each, and release 1's second try then has 1 to go.
    expect is_read_after(5s, 2)
    wait(1m)
    expect summary_of_list().starts_with("1 open save<main, ")
    expect process.stderr().count("is waiting for its table") == 2
  })
}

test "a table that never answers takes one of the eight fetches for ten seconds" with scenarios {
  (stuck, delay) = each((7, 0s), (8, 10s), (16, 20s))
  for release in 1..=stuck { Peers.responses[release] = never_answers }
  with_tool(() => {
    process = start_command(intake_command())
    process.type_text(List.filled_by(stuck, n => crash(n + 1, "00")).join("") + crash(0, "20 01"))
    expect is_read_within(delay + 100ms, 0)
    wait(2100ms)
    expect summary_of_list() == "1 open save<main, {stuck} waiting"
  })
}

test "a table that failed once is tried again amid a stream of made-up releases" with scenarios {
  Peers.responses[1] = FakeResponse { status: 503 }
  for release in 100..400 {
    Peers.responses[release] = FakeResponse { ..not_found, delay_ms: 1000 }
  }

  with_tool(() => {
    process = start_command(intake_command())
    process.type_text(crash(1, "10 01"))
    wait(100ms)
    Peers.responses.swap_remove(1)

    // Ten new releases a second are more than the eight fetches can keep up with.
    for second in 0..30 {
      made_up = List.filled_by(10, n => crash(100 + 10 * second + n, "00")).join("")
      process.type_text(made_up + crash(1, "10 01"))
      wait(1s)
    }

    expect summary_of_list().contains("open draw<main")
  })
}

test "made-up releases that an earlier run left waiting don't hold back real ones" with scenarios {
  Peers.responses[1] = not_found
  for release in 100..200 {
    Peers.responses[release] = FakeResponse { ..not_found, delay_ms: 1000 }
  }

  with_tool(() => {
    made_up = List.filled_by(100, n => crash(100 + n, "00")).join("")
    expect summary_of_intake(made_up + flood(1), "--patience 0s") == "356 waiting"

    // There's time to try fewer than half of the tables.
    Peers.responses.swap_remove(1)
    expect summary_of_intake(crash(2, "20 01"), "--patience 5s")
      == "256 open draw<main, 1 open save<main, 100 waiting"
  })
}

test "a flood of one crash keeps its whole count, however long its table takes" with scenarios {
  Peers.responses[1] = not_found
  with_tool(() => {
    process = start_command(intake_command("--waiting-kib 1"))
    process.type_text(crash(1, "10 01").repeat(2000))
    wait(1m)
    Peers.responses.clear()
    wait(1m)
    process.close_input()
    expect process.wait_for_exit(1s) == 0
    expect summary(process.stdout()) == "2000 open draw<main"
  })
}

test "lines that aren't reports are skipped, and only a few are logged" with scenarios {
  with_tool(() => {
    input = "\n" + "nonsense\n".repeat(50) + crash(1, "00").trim()
    ran = run_command(intake_command(), input: input)
    expect ran.exit_code == 1 and summary(ran.stdout) == "1 open main"
    expect ran.stderr.count("isn't a report") == 10 and ran.stderr.contains("line 2 ")
    expect ran.stderr.ends_with("crashes: rejected 50 lines\n")
  })
}

test "a wrong command line is refused" with scenarios {
  with_tool(() => {
    expect run_command("intake --state s --tables here") == CommandResult {
      exit_code: 2,
      stderr: "crashes: --tables must be an http or https address\n",
    }

    expect run_command(intake_command("--waiting-kib -1")).exit_code == 2
  })
}

fn summary_of_list(options: Str = "") -> Text { summary(output_of("list {options}")) }

test "the next run carries on with the counts and the waiting reports" with scenarios {
  Peers.responses[2] = not_found
  with_tool(() => {
    expect summary_of_intake(crash(1, "00") + crash(2, "00")) == "1 open main, 1 waiting"
    expect summary_of_list() == "1 open main, 1 waiting"
    Peers.responses.clear()
    expect summary_of_intake("") == "2 open main"
  })
}

test "a running worker's counts can be listed, and survive a power cut" with scenarios {
  with_tool(() => {
    process = start_command(intake_command())
    for count in 1..=2 {
      process.type_text(crash(1, "00"))
      wait(3s)
      expect summary_of_list() == "{count} open main"
    }

    power_loss()
    expect summary_of_intake(crash(1, "00")) == "3 open main"
  })
}

test "a second worker is kept out of the folder" with scenarios {
  with_tool(() => {
    _ = start_command(intake_command())
    wait(1s)
    expect run_command(intake_command(), input: crash(1, "00"))
      == CommandResult { exit_code: 2, stderr: "crashes: another intake is using s\n" }
  })
}

test "a second worker is kept out even if the lock file has been removed" with scenarios {
  with_tool(() => {
    _ = start_command(intake_command())
    wait(1s)
    remove_file("s/lock")
    expect run_command(intake_command(), input: crash(1, "00"))
      == CommandResult { exit_code: 2, stderr: "crashes: another intake is using s\n" }
  })
}

type Meddling = remove_lock | replace_lock | move_folder | remove_folder

fn meddle(meddling: Meddling) {
  main_host().run_function(() => match meddling {
    :remove_lock => io.remove("s/lock")
    :replace_lock => io.save("s/lock", "")
    :move_folder => io.rename("s", "moved")
    :remove_folder => io.remove_tree("s")
  })
}

test "whatever is done to the folder, a worker that succeeds has its counts kept" with scenarios {
  meddling = each(Meddling.all)
  second_ends_first = each(false, true)
  with_tool(() => {
    first = start_command(intake_command())
    wait(3s)
    meddle(meddling)
    second = start_command(intake_command())
    wait(1s)

    var workers = [(first, "10", "1 open draw"), (second, "20", "1 open save")]
    if second_ends_first { workers.reverse() }
    for (process, place, _) in workers {
      if process.exit_code() is not none { continue }
      process.type_text(crash(1, place))
      process.close_input()
      _ = process.wait_for_exit(1s)
    }

    lists = ["s", "moved"].map(name => run_command("list --state {name}"))
    for (process, _, issue) in workers {
      is_kept = lists.any(ran => ran.exit_code == 0 and summary(ran.stdout).contains(issue))
      expect is_kept == (process.exit_code() == 0)
    }

    expect first.exit_code() == if meddling is :remove_folder { 3 } else { 0 }
  })
}

test "counting goes on while the disk is full" with scenarios {
  with_tool(() => {
    process = start_command(intake_command())
    wait(1s)
    set_disk_fault(:full)
    process.type_text(crash(1, "00"))
    wait(1m)
    expect process.stderr().count("can't save") == 1

    set_disk_fault(:ok)
    wait(3s)
    expect summary_of_list() == "1 open main"
  })
}

test "if the last save fails, the issues are still printed" with scenarios {
  with_tool(() => {
    process = start_command(intake_command())
    wait(1s)
    set_disk_fault(:full)
    process.type_text(crash(1, "00"))
    process.close_input()
    expect process.wait_for_exit(1m) == 3
    expect summary(process.stdout()) == "1 open main"
  })
}

test "a failed last save is reported, even if the fixes can't be read" with scenarios {
  with_tool(() => {
    write_file("s/fixes", "damaged")
    process = start_command(intake_command())
    wait(1s)
    set_disk_fault(:full)
    process.type_text(crash(1, "00"))
    process.close_input()
    expect process.wait_for_exit(1m) == 3
    expect process.stderr().contains("the latest counts may not have been saved")
  })
}

test "whatever else goes wrong, the user is told just when counts weren't saved" with scenarios {
  is_disk_full = each(false, true)
  are_fixes_damaged = each(false, true)
  is_output_closed = each(false, true)
  bad_line = each("", "nonsense\n")
  with_tool(() => {
    if are_fixes_damaged { write_file("s/fixes", "damaged") }
    process = start_command(intake_command(), has_piped_output: true)
    wait(1s)
    if is_disk_full { set_disk_fault(:full) }
    if is_output_closed { process.close_output() }
    process.type_text(bad_line + crash(1, "00"))
    process.close_input()

    exit_code = process.wait_for_exit(1m)
    is_saved = read_file_bytes("s/ledger") is not none
    expect process.stderr().contains("may not have been saved") == not is_saved
    expect is_saved or exit_code == 3
    expect process.stderr().contains("s/fixes is damaged") == are_fixes_damaged
  })
}

// The input comes a byte at a time, and fails after 54, which is a line of `crash(1, "00")`.
const failing_input = "short_reads(stdin, 1), error(Stdin.read, 55, failed(other))"

test "the reports that came before the input broke off are counted" with scenarios {
  with_tool(() => {
    input = crash(1, "00").repeat(2)
    ran = simulate(replay: failing_input, () => run_command(intake_command(), input: input))
    expect ran.exit_code == 2 and summary(ran.stdout) == "1 open main"
    expect summary_of_list() == "1 open main"
  })
}

test "input that breaks off is reported, even if the fixes can't be read" with scenarios {
  with_tool(() => {
    write_file("s/fixes", "damaged")
    input = crash(1, "00").repeat(2)
    ran = simulate(replay: failing_input, () => run_command(intake_command(), input: input))
    expect ran.stderr.contains("standard input")
  })
}

test "when the input breaks off, each other failure is reported beside it" with scenarios {
  is_disk_full = each(false, true)
  print_failure = each("", "s/fixes is damaged", "output was lost")
  is_line_bad = each(false, true)
  with_tool(() => simulate(replay: failing_input, () => {
    if print_failure == "s/fixes is damaged" { write_file("s/fixes", "damaged") }
    process = start_command(intake_command(), has_piped_output: true)
    wait(1s)
    if is_disk_full { set_disk_fault(:full) }
    if print_failure == "output was lost" { process.close_output() }
    if is_line_bad { process.type_text("nonsense\n") }
    process.type_text(crash(1, "00").repeat(2))

    is_unwritable = is_disk_full or print_failure == "output was lost"
    expect process.wait_for_exit(1m) == if is_unwritable { 3 } else { 2 }
    log = process.stderr()
    expect log.contains("standard input") and log.contains(print_failure)
    expect log.contains("may not have been saved") == is_disk_full
    expect log.contains("rejected 1 line") == is_line_bad
  }))
}

test "a damaged ledger is refused and left alone" with scenarios {
  with_tool(() => {
    expect run_command("list --state s").exit_code == 2
    _ = summary_of_intake(crash(1, "00"))
    saved = read_file_bytes("s/ledger") else panic("it was saved")
    write_file("s/ledger", saved[..saved.size - 1])

    expect run_command(intake_command()).exit_code == 2
    expect read_file_bytes("s/ledger") == copy saved[..saved.size - 1]
  })
}

test "whatever fails, saved counts are kept and no report is counted twice" with scenarios {
  with_tool(() => {
    _ = summary_of_intake(crash(1, "00"))
    ran = simulate(() => run_command(intake_command(), input: crash(2, "00") + crash(3, "00")))

    after = summary_of_intake("")
    has_broken_off = ran.exit_code >= 2 and ran.stderr.contains("standard input")
    expect after == "3 open main"
      or (ran.exit_code != 0 and after == "1 open main")
      or (has_broken_off and after == "2 open main")
  })
}

test "a signal stops the worker, which saves and prints all that it has read" with scenarios {
  Peers.responses[2] = FakeResponse { body: table_json(2), delay_ms: 5000 }
  with_tool(() => {
    process = start_command(intake_command())
    process.type_text(crash(1, "00") + crash(2, "00") + `{"release":`)
    wait(1s)
    process.signal(each(:term, :int, :hup))
    expect process.wait_for_exit(1s) == 0 and process.stderr() == ""
    expect summary(process.stdout()) == "1 open main, 1 waiting"
    expect summary_of_intake("") == "2 open main"
  })
}

fn fix_command(function: Str, release: Int) -> Text {
  "fix {issue_id([copy function])} --state s --release {release}"
}

test "a fix lasts until a crash from its release or a later one" with scenarios {
  later = each(5, 6)
  with_tool(() => {
    _ = summary_of_intake(crash(3, "10"))
    expect run_command(fix_command("draw", 5))
      == CommandResult { stdout: "{issue_id(["draw"])} is fixed in release 5\n" }
    expect summary_of_intake(crash(4, "10") + crash(5, "20")) == "2 fixed draw, 1 open save"
    expect summary_of_intake(crash(later, "10")) == "3 reopened draw, 1 open save"

    expect run_command(fix_command("draw", later)).stdout.contains("is reopened")
    expect run_command(fix_command("draw", 7)).exit_code == 0
    expect summary_of_list() == "3 fixed draw, 1 open save"
  })
}

test "a fix that's recorded while a worker runs applies to its waiting reports" with scenarios {
  for release in [4, 5] { Peers.responses[release] = not_found }
  with_tool(() => {
    process = start_command(intake_command())
    process.type_text(crash(3, "10") + crash(4, "10") + crash(5, "10"))
    wait(3s)
    expect run_command(fix_command("draw", 5)).exit_code == 0

    Peers.responses.swap_remove(4)
    wait(1m)
    expect summary_of_list() == "2 fixed draw, 1 waiting"

    Peers.responses.swap_remove(5)
    wait(1m)
    process.close_input()
    expect process.wait_for_exit(1s) == 0
    expect summary(process.stdout()) == "3 reopened draw"
  })
}

// Both begin and end at addresses that are in none of `app`'s functions.
const crash_under_draw = report_line(1, "0x0 0x1120 0x1008 0x7f00")
const crash_under_save = report_line(2, "0x0 0x1220 0x1008 0x7f00")

test "a fix isn't undone by another crash that's also between unknown addresses" with scenarios {
  for release in [1, 2] { upload(release, app) }
  with_tool(() => {
    _ = summary_of_intake(crash_under_draw)
    expect run_command("fix cf208f4f880a953b --state s --release 2").exit_code == 0
    expect summary_of_intake(crash_under_save)
      == "1 open <unknown><save<main<<unknown>, 1 fixed <unknown><draw<main<<unknown>"
  })
}

fn upload(release: Int, entries: [Function]) {
  Peers.responses[release] = FakeResponse { body: encode_table(entries) }
}

fn only_issue(input: [u8]) -> ListedIssue {
  ran = run_command(intake_command(), input: input)
  expect ran.exit_code == 0
  [issue] = json.decode<Listing>(ran.stdout).issues else panic("there should be one issue")
  issue
}

test "a call that ends its function is blamed on that function" with scenarios {
  (addresses, functions, id) = each(
    ("0x9010 0x1200 0x1008", "draw main", "426432afb25caf4b"),
    ("0x9010 0x1200 0x1100", "draw main", "426432afb25caf4b"),
    ("0x9010 0x1201 0x1008", "save main", "8562ef63cda84885"),
    ("0x1200 0x1008", "save main", "8562ef63cda84885"),
    ("0x9010 0x1300 0x1008", "save main", "8562ef63cda84885"),
    ("0x1120 0x1000", "draw <unknown>", "0443831db9bbff46"),
    ("0x1120 0x0", "draw <unknown>", "0443831db9bbff46"),
    ("0x1120 0xffffffffffffffff", "draw top", "d5f54e3fa02e30a1"),
  )

  upload(1, app + [function("top", 0xffffffffffffff00, 0xffffffffffffffff)])
  with_tool(() => {
    issue = only_issue(report_line(1, addresses))
    expect issue.functions.join(" ") == functions and issue.id == id
    expect issue.examples[0].addresses.map(address => address.text()).join(" ") == addresses
  })
}

const end_marker = function("_end", 0x1300, 0x1300)

test "a table with none of the app's functions leaves its reports for a mended one" with scenarios {
  upload(1, each(List<Function>(), [abort], [abort, end_marker]))
  with_tool(() => {
    input = report_line(1, "0x1120 0x1008") + report_line(1, "0x1220 0x1008")
    ran = run_command(intake_command(), input: input)
    expect ran.exit_code == 0 and summary(ran.stdout) == "2 waiting"
    expect ran.stderr.contains("release 1 is waiting for its table: its table is broken")

    upload(1, app)
    expect summary_of_intake("") == "1 open draw<main, 1 open save<main"
  })
}

test "an empty table is tried again while the worker runs" with scenarios {
  upload(1, [])
  with_tool(() => {
    process = start_command(intake_command())
    process.type_text(report_line(1, "0x1120 0x1008"))
    wait(1m)
    upload(1, app)
    wait(33s)  // for the next try, and the next save
    expect summary_of_list() == "1 open draw<main"
  })
}

test "an alias or an empty symbol doesn't have a table refused" with scenarios {
  upload(1, app + [each(function("draw_alias", 0x1100, 0x1200), end_marker)])
  with_tool(() => {
    expect summary_of_intake(report_line(1, "0x1120 0x1008")) == "1 open draw<main"
  })
}

test "aliases are one function, under the app's name that sorts first" with scenarios {
  var entries = app + [
    function("draw_alias", 0x1100, 0x1200),
    function("Store", 0x1200, 0x1300),
    function("Copy", 0x1200, 0x1300, is_library: true),
    function("mark", 0x1150, 0x1150),
  ]

  if each(false, true) { entries.reverse() }
  upload(1, entries)
  with_tool(() => {
    ran = run_command(
      intake_command(),
      input: report_line(1, "0x1150 0x1008") + report_line(1, "0x1220 0x1008"),
    )
    expect summary(ran.stdout) == "1 open draw<main, 1 open Store<main"
    expect json.decode<Listing>(ran.stdout).issues[1].id == "6e4bbabc34a0bf08"
  })
}

test "any other overlap, or an end before its start, breaks a table" with scenarios {
  entry = each(function("part", 0x1100, 0x1180), function("backwards", 0x1400, 0x1300))
  upload(1, app + [entry])
  with_tool(() => {
    ran = run_command(intake_command(), input: report_line(1, "0x1120 0x1008"))
    expect ran.exit_code == 0 and summary(ran.stdout) == "1 waiting"
    expect ran.stderr.contains("its table is broken") and ran.stderr.contains(entry.name)
  })
}

const without_tables = "intake --state s --tables http://127.0.0.1:1 --patience 0s"

fn no_issues(received: Int, waiting: Int, ungrouped: Int) -> Text {
  """
    \{
      "received": {received},
      "waiting": {waiting},
      "ungrouped": {ungrouped},
      "issues": []
    \}

    """
}

test "reports that wait for their table have no issue to fix yet" with scenarios {
  with_tool(() => {
    ran = run_command(without_tables, input: crash_under_draw + crash_under_save)
    expect ran.exit_code == 0 and ran.stdout == no_issues(received: 2, waiting: 2, ungrouped: 0)
    expect run_command("fix cf208f4f880a953b --state s --release 2")
      == CommandResult { exit_code: 1, stderr: "crashes: there's no issue cf208f4f880a953b\n" }
  })
}

test "a report whose release isn't a whole number is rejected" with scenarios {
  with_tool(() => {
    input = `{"release":"1.2.3","addresses":["0x0"]}` + "\n" + crash_under_draw
    ran = run_command(without_tables, input: input)
    expect ran.exit_code == 1 and ran.stdout == no_issues(received: 1, waiting: 1, ungrouped: 0)
    expect ran.stderr.lines().any(line => line.contains("line 1 ") and line.contains("release"))
  })
}

test "reports whose addresses had to be given up count as ungrouped" with scenarios {
  with_tool(() => {
    input = crash_under_draw + crash_under_save
    ran = run_command("{without_tables} --waiting-kib 0", input: input)
    expect ran.exit_code == 0 and ran.stdout == no_issues(received: 2, waiting: 0, ungrouped: 2)
  })
}

test "a report whose details aren't UTF-8 is counted" with scenarios {
  // The first is Latin-1, and the others are cut off in the middle of a character.
  bad_bytes = each([0xe9], "é".bytes[..1], "€".bytes[..2], "😀".bytes[..3])
  upload(1, app)
  with_tool(() => {
    start = `{"release":1,"addresses":["0x1120","0x1008"],"details":"caf`
    issue = only_issue(concat([start, bad_bytes, `"}`]))
    expect issue.count == 1 and issue.functions.join(" ") == "draw main"
    expect issue.examples[0].details == "caf\u{fffd}"
  })
}

test "a byte that isn't UTF-8 in an address still gets its line rejected" with scenarios {
  upload(1, app)
  with_tool(() => {
    input = concat([`{"release":1,"addresses":["0x11`, [0xe9], `20"]}`])
    ran = run_command(intake_command(), input: input)
    expect ran.exit_code == 1 and ran.stdout == no_issues(received: 0, waiting: 0, ungrouped: 0)
  })
}

test "odd reports that can be read wait for their table, and the others don't" with scenarios {
  with_tool(() => {
    ran = run_command(
      without_tables,
      input: report_line(1, "0x1120 0x0") + report_line(1, "0x0 0xffffffffffffffff"),
    )
    expect ran.exit_code == 0 and ran.stdout == no_issues(received: 2, waiting: 2, ungrouped: 0)

    three_waiting = no_issues(received: 3, waiting: 3, ungrouped: 0)
    replaced =
      `{"release":1,"addresses":["0x9010","0x1200","0x1008"],"details":"caf` + "\u{fffd}\"}\n"
    accepted = run_command(without_tables, input: replaced)
    expect accepted.exit_code == 0 and accepted.stdout == three_waiting

    cut_short = `{"release":1,"addresses":["0x1120"],"details":"caf` + "\n"
    rejected = run_command(without_tables, input: report_line(1, "0x11\u{fffd}20") + cut_short)
    expect rejected.exit_code == 1 and rejected.stdout == three_waiting
    expect rejected.stderr.contains("rejected 2 lines")
    expect run_command("list --state s") == CommandResult { stdout: three_waiting }
  })
}

// An earlier version saved these, in hex. It put a crash under draw and one under save, both from
// release 1, in the issue <unknown>, which was then fixed in release 2. `crash_under_save` waits.
const earlier_ledger =
  "841e365e3e268672e803006261493c756e6b6e6f776e3e834596cec445e4620102a202ae01c2aa8248be"
    + "78c5016443307830463078313132304630783130303846307837663030e08248be78c501644330783046"
    + "3078313232304630783130303846307837663030e002853c40af5495b745e4abed0018c00301628248be"
    + "78c5026443307830463078313232304630783130303846307837663030841a213c40c2aa45e402006001"

const earlier_fixes = "8149b262503732303731383431653936393832393502"

test "saved issues and fixes stay as they are, whatever rule grouped them" with scenarios {
  for release in [1, 2] { upload(release, app) }
  with_tool(() => {
    write_file("s/ledger", codec.from_hex(earlier_ledger) else panic("it's hex"))
    write_file("s/fixes", codec.from_hex(earlier_fixes) else panic("it's hex"))
    expect summary_of_list() == "2 fixed <unknown>, 1 waiting"
    expect summary_of_list("--release 1") == "2 fixed <unknown>, 1 in other releases"
    expect summary_of_list("--release 2") == "1 waiting, 2 in other releases"

    ran = run_command(intake_command(), input: crash_under_draw)
    expect summary(ran.stdout)
      == "2 fixed <unknown>, 1 open <unknown><save<main<<unknown>, "
        + "1 open <unknown><draw<main<<unknown>"
    expect json.decode<Listing>(ran.stdout).issues.map(issue => issue.id)
      == ["72071841e9698295", "419b9e1f0cfdbd37", "cf208f4f880a953b"]
  })
}

test "a fix is refused for an unknown issue, or if the earlier fixes are damaged" with scenarios {
  with_tool(() => {
    _ = summary_of_intake(crash(3, "10"))
    expect run_command("fix abc --state s --release 5")
      == CommandResult { exit_code: 1, stderr: "crashes: there's no issue abc\n" }

    write_file("s/fixes", "damaged")
    expect run_command(fix_command("draw", 5)).exit_code == 2
    expect read_file_bytes("s/fixes") == copy "damaged".bytes
  })
}

test "two fixes at once are both kept" with scenarios {
  with_tool(() => {
    _ = summary_of_intake(crash(3, "10") + crash(3, "20"))
    check_concurrent(fix_command("draw", 5), fix_command("save", 6), reads: ["list --state s"])
  })
}

test "whatever fails, a fix is recorded whole or not at all" with scenarios {
  with_tool(() => {
    _ = summary_of_intake(crash(3, "10") + crash(3, "20"))
    _ = run_command(fix_command("save", 6))
    check_all_or_nothing(fix_command("draw", 5), reads: ["list --state s"])
  })
}

test "every report is counted once while the server fails and fetches overlap" with scenarios {
  with_tool(() => {
    set_peer("tables", :flaky(40), optional: true)
    input = List.filled_by(36, n => crash(n % 12, "1{n / 12} 01")).join("")
    _ = simulate(only: [], () => summary_of_intake(input, "--waiting-kib 2 --patience 2s"))

    set_peer("tables", :ok)
    after = json.decode<Listing>(run_command(intake_command()).stdout)
    expect after.received == 36 and after.waiting == 0
    expect after.issues.map(issue => issue.count) == [36 - after.ungrouped]
  })
}

test "a signal during a pause leaves no report ungrouped" with scenarios {
  with_tool(() => {
    set_peer("tables", :slow(5s))
    process = start_command(intake_command("--waiting-kib 0"))
    process.type_text(crash(1, "10 01") + crash(1, "11 01"))
    wait(1s)
    process.signal(:term)
    expect process.wait_for_exit(5s) == 0
    expect summary(process.stdout()) == "2 open draw<main"
  })
}

test "of the signals that follow the first, only Ctrl-C cuts a pause short" with scenarios {
  (second, exit_code) = each((unix.SignalKind.term, 0), (:hup, 0), (:int, 130))
  with_tool(() => {
    set_peer("tables", :slow(5s))
    process = start_command(intake_command("--waiting-kib 0"))
    process.type_text(crash(1, "10 01"))
    for kind in [:int, second] {
      wait(1s)
      process.signal(kind)
    }

    expect process.wait_for_exit(5s) == exit_code
    if exit_code == 0 { expect summary_of_list() == "1 open draw<main" }
  })
}

test "only a table that may still come is waited for, and no redirect is followed" with scenarios {
  (status, is_on_its_way) = each((302, false), (403, false), (408, true), (429, true), (503, true))
  Peers.responses[1] = FakeResponse { status, headers: [("location", "/2.json")] }
  with_tool(() => {
    process = start_command(intake_command())
    process.type_text(crash(1, "00"))
    process.close_input()
    expect (process.wait_for_exit(29s) is none) == is_on_its_way
    expect process.wait_for_exit(2s) == 0
    expect summary(process.stdout()) == "1 waiting" and not Peers.requested.has(2)
  })
}

test "the worker doesn't wait at the end for a table whose reports were given up" with scenarios {
  Peers.responses[1] = FakeResponse { status: 503 }
  with_tool(() => {
    process = start_command(intake_command("--waiting-kib 0"))
    process.type_text(crash(1, "00"))
    wait(1m)
    process.close_input()
    expect process.wait_for_exit(1s) == 0
    expect summary(process.stdout()) == "1 ungrouped"
  })
}

test "the worker waits only for a table that's on its way and has a report for it" with scenarios {
  (answer, is_on_its_way) = each((0, false), (1, true), (2, false), (3, true))
  Peers.responses[1] = bad_answers[answer]
  Peers.responses[2] = not_found
  is_held = each(false, true)
  does_input_end = each(false, true)
  with_tool(() => {
    too_long = "01 ".repeat(200)
    process = start_command(intake_command("--waiting-kib 1"))
    process.type_text(crash(1, if is_held { "00" } else { too_long[..] }))
    wait(10m)  // for any pause, and the wariness after it

    is_prompt = if does_input_end {
      process.close_input()
      process.wait_for_exit(1s) == 0
    } else {
      process.type_text(crash(2, too_long) + crash(3, "00"))
      is_read_within(1s, 3)
    }

    expect is_prompt == not (is_on_its_way and is_held)
  })
}

test "a run with a smaller area keeps the waiting reports until it needs room" with scenarios {
  Peers.responses[1] = not_found
  with_tool(() => {
    expect summary_of_intake(flood(1)) == "256 waiting"
    expect summary_of_intake(crash(1, "10 01"), "--waiting-kib 2") == "257 waiting"
    expect summary_of_intake(crash(1, "20 01"), "--waiting-kib 2") == "11 waiting, 247 ungrouped"
  })
}

const empty_table = FakeResponse { body: `{"functions":[]}` }

// Different stacks that are all draw and main, in the table `app`.
fn draw_flood(release: Int, stacks: Size) -> Text {
  List
    .filled_by(stacks, n => {
      report_line(release, "0x{(0x1100 + n % 256).hex(4)} 0x{(0x1001 + n / 256).hex(4)}")
    })
    .join("")
}

// Returns what the worker prints.
fn summary_at_end(process: HostProcess) -> Text {
  process.close_input()
  expect process.wait_for_exit(1h) == 0
  summary(process.stdout())
}

test "a flood that comes after its table was uploaded is all grouped" with scenarios {
  Peers.responses[0] = not_found
  Peers.responses[1] = each(not_found, empty_table)
  (others, waiting) = each((0, ""), (100, ", 100 waiting"))
  with_tool(() => {
    process = start_command(intake_command("--waiting-kib 64"))
    process.type_text(draw_flood(0, others) + report_line(1, "0x1120 0x1008"))
    wait(4s)
    upload(1, app)
    wait(1s)
    process.type_text(draw_flood(1, 5000))
    expect summary_at_end(process) == "5001 open draw<main{waiting}"
  })
}

type Rivals = List<u8> where it.size <= 7

test "no report is given up once its table has been on the server for a second" (
  rivals: Rivals,
  missing_for: u8,
  uploaded_for: u8,
  download_time: u8,
  was_broken: Bool,
) with scenarios {
  room = each(0, 2, 16)
  for release in 1..=8 {
    Peers.responses[release] = if was_broken { empty_table } else { not_found }
  }

  with_tool(() => {
    process = start_command(intake_command("--waiting-kib {room}"))
    for at, stacks in rivals { process.type_text(draw_flood(2 + at, Int(stacks) / 8)) }
    process.type_text(crash(1, "20 01"))
    wait(1s + 200ms * Int(missing_for))

    Peers.responses[1] = FakeResponse { body: table_json(1), delay_ms: 20 * Int(download_time) }
    wait(1010ms + 100ms * Int(uploaded_for))
    process.type_text(flood(1))
    expect summary_at_end(process).starts_with("256 open draw<main")
  })
}

test "asking again in vain rules out another pause for ten times as long" with scenarios {
  (answer_ms, patience, pause) = each((300, 30s, 300ms), (2000, 30s, 2s), (5000, 1s, 1s))
  (is_too_soon, margin) = each((true, -500ms), (false, 500ms))
  Peers.responses[1] = not_found
  with_tool(() => {
    process = start_command(intake_command("--waiting-kib 2 --patience {patience}"))
    process.type_text(crash(1, "10 01"))
    wait(65s)  // The usual tries come at about 61 and 91 seconds.

    Peers.responses[1] = FakeResponse { ..not_found, delay_ms: answer_ms }
    process.type_text(flood(1) + crash(2, "00"))
    expect is_read_after(pause, 2)

    wait(pause * 10 + margin)
    process.type_text(flood(1) + crash(3, "00"))
    expect is_read_after(if is_too_soon { 0s } else { pause }, 3)
  })
}

test "a steady flood has its missing table asked for once a second" with scenarios {
  Peers.responses[1] = not_found
  with_tool(() => {
    process = start_command(intake_command("--waiting-kib 0 --patience {each(0s, 30s)}"))
    for _ in 0..105 {
      process.type_text(crash(1, "00"))
      wait(100ms)
    }

    expect 10 <= Peers.requested.size <= 11
  })
}

test "a table that meets an outage when it's asked for again is waited for" with scenarios {
  Peers.responses[1] = not_found
  with_tool(() => {
    process = start_command(intake_command("--waiting-kib 2"))
    process.type_text(crash(1, "10 01"))
    wait(5s)
    Peers.responses[1] = FakeResponse { status: 503 }
    process.type_text(flood(1))
    wait(1s)
    Peers.responses.clear()
    expect summary_at_end(process) == "257 open draw<main"
  })
}

test "a missing table that often meets an outage doesn't keep the input blocked" with scenarios {
  Peers.responses[1] = not_found
  with_tool(() => {
    process = start_command(intake_command("--waiting-kib 2"))
    process.type_text(crash(1, "10 01"))
    wait(65s)

    // The extra try is refused, so the input pauses until the usual one, at about 91 seconds.
    Peers.responses[1] = FakeResponse { status: 429 }
    process.type_text(flood(1) + crash(2, "00"))
    wait(1s)
    Peers.responses[1] = not_found
    expect not is_read_within(24s, 2) and is_read_within(2s, 2)

    wait(3s)
    Peers.responses[1] = FakeResponse { status: 429 }
    process.type_text(flood(1) + crash(3, "00"))
    expect is_read_after(0s, 3)
  })
}

test "asking again for many slow, missing tables stops no other release" with scenarios {
  for release in 10..50 {
    Peers.responses[release] = FakeResponse { ..not_found, delay_ms: 2000 + 37 * release }
  }

  patience = each(0s, 100ms, 30s)
  with_tool(() => {
    process = start_command(intake_command("--waiting-kib 16 --patience {patience}"))
    process.type_text(List.filled_by(40, n => crash(10 + n, "00").repeat(2)).join(""))
    wait(2m)

    // A stack that never fits has the worker ask again whenever it may.
    for second in 0..60 {
      process.type_text(crash(10, "01 ".repeat(2100)))
      if second == 30 { process.type_text(crash(1, "10 01")) }
      wait(1s)
    }

    expect summary_of_list().starts_with("1 open draw<main, 80 waiting")
  })
}

test "200 missing tables hardly delay a release that has its table" with scenarios {
  for release in 100..300 { Peers.responses[release] = not_found }
  with_tool(() => {
    process = start_command(intake_command("--waiting-kib 64"))
    for n in 0..10_000 {
      process.type_text(report_line(100 + n % 200, "0x{n.hex(1)}") + crash(1, "10 01"))
    }

    process.close_input()
    expect process.wait_for_exit(3s) == 0
    expect summary(process.stdout()).starts_with("10000 open draw<main, ")
  })
}

// Releases 1 to `last` have tables that take 50 ms to come.
fn upload_many(last: Int) {
  for release in 1..=last {
    Peers.responses[release] = FakeResponse { body: table_json(release), delay_ms: 50 }
  }
}

fn crashes_in_turn(reports: Size, releases: Int) -> Text {
  List.filled_by(reports, n => crash(1 + n % releases, "10 01")).join("")
}

test "a missing table that has filled the area doesn't slow down 100 others" with scenarios {
  Peers.responses[0] = not_found
  upload_many(100)
  with_tool(() => {
    expect summary_of_intake(draw_flood(0, 2000)) == "2000 waiting"
    process = start_command(intake_command("--waiting-kib 256"))
    process.type_text(crashes_in_turn(2000, releases: 100))
    process.close_input()
    expect process.wait_for_exit(15s) == 0
    expect summary(process.stdout()).starts_with("2000 open draw<main, ")
  })
}

// Reports that an earlier run left waiting. An area of 128 KiB holds 744 stacks like theirs.
data Backlog { tables: Few, stacks: u8, answer: Few }

fn Backlog.size(self) -> Size { 600 + 4 * Int(@stacks) }

fn Backlog.crashes(self, from: Size, count: Size) -> List<Text> {
  List.filled_by(count, n => report_line(200 + n % @tables, "0x{(from + n).hex(1)} 0x1"))
}

// The tables are missing, overloaded or broken, and stay that way.
fn Backlog.leave(self) {
  for n in 0..@tables { Peers.responses[200 + n] = bad_answers[@answer - 1] }
  expect summary_of_intake(@crashes(0, @size()).join(""), "--patience 0s") == "{@size()} waiting"
}

test "whatever has filled the area, many releases' reports are all grouped in seconds" (
  backlog: Backlog,
  more_releases: u8,
  keeps_crashing: Bool,
) with scenarios {
  releases = 65 + Int(more_releases) / 8
  upload_many(releases)
  with_tool(() => {
    backlog.leave()
    var lines = crashes_in_turn(600, releases).lines().map(line => "{line}\n")
    if keeps_crashing {
      for at, line in backlog.crashes(backlog.size(), 300) { lines[2 * at].add(line) }
    }

    // A fetch for each report would take 30 seconds.
    process = start_command(intake_command("--waiting-kib 128 --patience 1s"))
    process.type_text(lines.join(""))
    process.close_input()
    expect process.wait_for_exit(8s) == 0
    expect summary(process.stdout()).starts_with("600 open draw<main, ")
  })
}

test "up to 64 releases with tables cost the waiting reports nothing" (backlog: Backlog)
    with scenarios {
  releases = each(10, 64)
  upload_many(releases)
  with_tool(() => {
    backlog.leave()
    expect summary_of_intake(crashes_in_turn(200, releases), "--waiting-kib 128 --patience 1s")
      == "200 open draw<main, {backlog.size()} waiting"
  })
}

test "many releases don't cost a table its reports if it has come, or soon will" with scenarios {
  Peers.responses[0] = FakeResponse { status: each(404, 503) }
  upload_many(100)
  with_tool(() => {
    process = start_command(intake_command("--waiting-kib 128"))
    process.type_text(crashes_in_turn(100, releases: 100))
    wait(1s)
    process.type_text(draw_flood(0, 744))  // These just fill the area.
    wait(9s)

    Peers.responses[0] = FakeResponse { body: encode_table(app), delay_ms: 500 }
    process.type_text(crashes_in_turn(200, releases: 100))
    expect summary_at_end(process) == "1044 open draw<main"
  })
}

test "the log says that a table is broken, though it was missing at first" with scenarios {
  Peers.responses[1] = not_found
  with_tool(() => {
    process = start_command(intake_command())
    process.type_text(report_line(1, "0x1120 0x1008"))
    wait(2s)  // The tries come after 0, 1, 3, 7 and 15 seconds.
    upload(1, [])
    wait(10s)
    upload(1, app + [function("part", 0x1100, 0x1180)])
    wait(10s)

    expect Peers.requested.size == 5
    expect process.stderr()
        .lines()
        .map(line => line.trim_prefix("release 1 is waiting for its table: "))
      == [
        "answered 404",
        "its table is broken: it has none of the app's functions",
        "its table is broken: the functions part and draw overlap",
      ]
  })
}

test "a reason is logged once, however many tables fail and however long ago" with scenarios {
  for release in 100..400 { Peers.responses[release] = not_found }
  with_tool(() => {
    process = start_command(intake_command("--waiting-kib 0"))
    for _ in 0..2 {
      process.type_text(List.filled_by(300, n => crash(100 + n, "00")).join(""))
      wait(5m)
    }

    expect Peers.requested.size >= 600 and process.stderr().count("answered 404") == 300
  })
}

table Answer | status: Int | body: Str          | reason: Str {
  good       | 200         | `{"functions":[{"name":"a","start":"0x0","end":"0x1"}]}` | ""
  missing    | 404         | ""                 | "answered 404"
  forbidden  | 403         | ""                 | "answered 403"
  failing    | 500         | ""                 | "answered 500"
  overloaded | 503         | ""                 | "answered 503"
  empty      | 200         | `{"functions":[]}` | "none of the app's functions"
  backwards  | 200         | `{"functions":[{"name":"a","start":"0x1","end":"0x0"}]}` | "ends before it starts"
}

// The release crashes, and then 64 others may push its table out of memory.
data Try { release: Few, answer: Answer, is_long_wait: Bool, is_pushed_out: Bool }

type Tries = List<Try> where it.size <= 8

test "the log has each try whose reason differs from its table's last, and no other" (tries: Tries)
    with scenarios {
  room = each(0, 64)  // Without room, the worker soon forgets that it wanted a table.
  with_tool(() => {
    process = start_command(intake_command("--waiting-kib {room} --patience 1s"))
    var answers = Map<Int, Answer>(), given = Map<Int, List<Answer>>()
    for Try { release, answer, is_long_wait, is_pushed_out } in tries {
      answers[release] = answer
      Peers.responses[release] = FakeResponse { status: answer.status, body: answer.body }
      process.type_text(crash(release, "00"))
      wait(1100ms)
      if is_pushed_out {
        process.type_text(List.filled_by(64, n => crash(100 + n, "00")).join(""))
      }

      wait(if is_long_wait { 70s } else { 2s })

      for asked in replace(edit Peers.requested, []) {
        if asked < 100 { given.get_or_insert(asked, []).push(answers[asked]) }
      }
    }

    wait(10ms)  // for a try that's under way
    for release, edit expected in given {
      expected.dedup()
      expected.retain(answer => answer is not :good)
      logged = process.stderr().lines().filter(line => line.starts_with("release {release} "))
      expect logged.size == expected.size
      for at, line in logged { expect line.ends_with(expected[at].reason) }
    }
  })
}

// Each id is named for its issue's functions.
const draw_main = "426432afb25caf4b"
const draw_save_main = "cff287f24cbe6468"
const draw_save_load_main = "6dcbed1e0a2d6c0d"
const draw_all_main = "005c8a5df33ed0ef"
const unknown_draw_main = "a6fa69f8a962929a"
const load_main = "5c6812e3cad44192"
const draw_merge = "m6781cd29ff814aa9"
const draw_save_merge = "m3e2a8f9b8e617731"

// The summary of the two issues, among the five, that `draw_merge` doesn't fit.
const other_two = "1 open drawAll<main, 1 open <unknown><draw<main"

// Gives releases 1 to 3 one table.
fn upload_five_functions() {
  entries = app + [function("load", 0x1300, 0x1400), function("drawAll", 0x1400, 0x1500)]
  for release in 1..=3 { upload(release, entries) }
}

// The scene begins with five issues, of which three begin with draw.
fn with_five_issues(scene: fn()) {
  upload_five_functions()
  with_tool(() => {
    _ = summary_of_intake(
      report_line(1, "0x1120 0x1008").repeat(3)
        + report_line(1, "0x1120 0x1208 0x1008", "b")
        + report_line(2, "0x1120 0x1208 0x1008")
        + report_line(1, "0x1120 0x1208 0x1308 0x1008", "c")
        + report_line(1, "0x1420 0x1008")
        + report_line(1, "0x7000 0x1108 0x1008")
    )
    scene()
  })
}

// What a command prints about the folder. It has to succeed.
fn output_of(command: Str) -> Text {
  ran = run_command("{command} --state s")
  expect ran.exit_code == 0 and ran.stderr == ""
  ran.stdout
}

fn parsed_list(options: Str = "") -> Listing {
  json.decode<Listing>(output_of("list {options}")) catch e { panic("{e}") }
}

fn saved_files() -> List<List<u8>?> {
  ["ledger", "fixes", "merges"].map(name => read_file_bytes("s/{name}"))
}

fn expect_refused(command: Str, message: Str) {
  before = saved_files()
  expect run_command("{command} --state s")
    == CommandResult { exit_code: 1, stderr: "crashes: {message}\n" }
  expect saved_files() == before
}

test "a merged issue is listed in place of its members, which stay as they were" with scenarios {
  with_five_issues(() => {
    _ = output_of("fix {draw_main} --release 2")
    before = output_of("list")
    for id in [draw_save_main, draw_save_main, draw_main, draw_merge] {
      expect output_of("merge {id} --depth 1") == "{draw_merge} merges 3 issues\n"
      expect summary_of_list() == "6 open draw, {other_two}"
      expect output_of("list --unmerged") == before
    }

    issues = parsed_list().issues
    expect issues.map(issue => issue.id) == [draw_merge, draw_all_main, unknown_draw_main]
    expect issues.map(issue => issue.members) == [3, none, none]
    expect issues[0].releases.map(row => (row.release, row.count)) == [(1, 5), (2, 1)]
    expect issues[0].examples.map(example => "{example.release}{example.details else ""}")
      == ["2", "1b", "1c"]
  })
}

test "a merge needs an issue with enough functions, and not just an unknown one" with scenarios {
  with_five_issues(() => {
    expect_refused("merge abc --depth 1", "there's no issue abc")
    expect_refused("merge {draw_merge} --depth 1", "there's no issue {draw_merge}")
    expect_refused("merge {draw_main} --depth 3", "{draw_main} has only 2 functions")
    expect_refused(
      "merge {unknown_draw_main} --depth 1",
      "merging {unknown_draw_main} by <unknown> alone would join unrelated crashes",
    )

    _ = output_of("merge {draw_save_main} --depth 1")
    expect_refused("merge {draw_merge} --depth 2", "{draw_merge} has only 1 function")

    expect output_of("merge {unknown_draw_main} --depth 2") == "mff858848960fbade merges 1 issue\n"
    expect summary_of_list() == "6 open draw, 1 open drawAll<main, 1 open <unknown><draw"
  })
}

test "a merge whose issues all have longer ones stays in force for later issues" with scenarios {
  with_five_issues(() => {
    for id in [draw_main, draw_save_main] { _ = output_of("merge {id} --depth 2") }
    expect output_of("merge {draw_save_merge} --depth 1") == "{draw_merge} merges 0 issues\n"
    expect summary_of_list() == "3 open draw<save, 3 open draw<main, {other_two}"
    expect_refused("merge {draw_merge} --depth 1", "there's no issue {draw_merge}")

    expect summary_of_intake(report_line(1, "0x1120 0x1308 0x1008"))
      == "3 open draw<save, 3 open draw<main, {other_two}, 1 open draw"
  })
}

test "reports that wait for their table have no issue to merge yet" with scenarios {
  with_tool(() => {
    input = report_line(1, "0x1120 0x1008") + report_line(1, "0x1120 0x1208 0x1008")
    two_waiting = no_issues(received: 2, waiting: 2, ungrouped: 0)
    ran = run_command(without_tables, input: input)
    expect ran.exit_code == 0 and ran.stdout == two_waiting

    expect_refused("merge {draw_main} --depth 1", "there's no issue {draw_main}")
    expect_refused("unmerge {draw_merge}", "there's no merge {draw_merge} in force")
    expect output_of("list --unmerged") == two_waiting
  })
}

test "a depth must be a whole number of at least 1" with scenarios {
  option = each("", "--depth", "--depth 0", "--depth -1", "--depth 1.5", "--depth two")
  with_five_issues(() => {
    ran = run_command("merge {draw_main} --state s {option}")
    expect ran.exit_code == 2 and ran.stdout == "" and ran.stderr.contains("depth")
  })
}

test "a member can't be fixed, and its merged issue's fix is no fix of it" with scenarios {
  with_five_issues(() => {
    unmerged = output_of("list --unmerged")
    expect_refused("fix {draw_merge} --release 3", "there's no issue {draw_merge}")
    _ = output_of("merge {draw_save_main} --depth 1")
    expect_refused(
      "fix {draw_save_main} --release 3",
      "{draw_save_main} is a member of {draw_merge}, so fix that issue instead",
    )

    expect output_of("fix {draw_merge} --release 3") == "{draw_merge} is fixed in release 3\n"
    expect summary_of_list() == "6 fixed draw, {other_two}"
    expect output_of("list --unmerged") == unmerged
    expect output_of("fix {draw_all_main} --release 2") == "{draw_all_main} is fixed in release 2\n"
  })
}

test "only its present members reopen a merged issue, and it needs one to be fixed" with scenarios {
  with_five_issues(() => {
    _ = output_of("merge {draw_save_main} --depth 1")
    expect output_of("fix {draw_merge} --release 2")
      == "{draw_merge} is reopened, since it has already crashed release 2 or a later one\n"
    expect summary_of_list() == "6 reopened draw, {other_two}"

    expect output_of("merge {draw_save_load_main} --depth 2")
      == "{draw_save_merge} merges 2 issues\n"
    expect summary_of_list() == "3 open draw<save, 3 fixed draw, {other_two}"
    expect parsed_list().issues.map(issue => (issue.id, issue.members else 0))
      == [(draw_save_merge, 2), (draw_merge, 1), (draw_all_main, 0), (unknown_draw_main, 0)]
    expect output_of("fix {draw_merge} --release 2") == "{draw_merge} is fixed in release 2\n"

    expect output_of("merge {draw_main} --depth 2") == "m{draw_main} merges 1 issue\n"
    expect summary_of_list() == "3 open draw<save, 3 open draw<main, {other_two}"
    expect_refused("fix {draw_merge} --release 3", "there's no issue {draw_merge}")

    for id in ["m{draw_main}", draw_save_merge] {
      expect output_of("unmerge {id}") == "{id} is unmerged\n"
    }

    expect summary_of_list() == "6 reopened draw, {other_two}"
      and parsed_list().issues[0].members == 3
  })
}

test "a merge and its fix cover later issues, and the fix outlasts an unmerge" with scenarios {
  with_five_issues(() => {
    for command in [
      "fix {draw_main} --release 2",
      "merge {draw_save_main} --depth 1",
      "fix {draw_merge} --release 3",
    ] {
      _ = output_of(command)
    }

    expect summary_of_intake(report_line(2, "0x1120 0x1308 0x1008")) == "7 fixed draw, {other_two}"
    expect parsed_list().issues[0].members == 4
    expect summary_of_intake(report_line(3, "0x1120 0x1408 0x1008"))
      == "8 reopened draw, {other_two}"
    expect parsed_list().issues[0].members == 5
    first = parsed_list().issues[0].examples[0]
    expect first.release == 3 and "{first.addresses[1]}" == "0x1408"

    expect output_of("unmerge {draw_merge}") == "{draw_merge} is unmerged\n"
    expect output_of("list") == output_of("list --unmerged")
    issues = parsed_list().issues
    expect issues[0].id == draw_main and issues[0].status is :fixed and issues[0].fixed_in == 2
    expect issues.size == 7 and issues[1..].all(issue => issue.status is :open)
    expect_refused("unmerge {draw_merge}", "there's no merge {draw_merge} in force")

    expect output_of("merge {draw_main} --depth 1") == "{draw_merge} merges 5 issues\n"
    expect summary_of_list() == "8 reopened draw, {other_two}"
      and parsed_list().issues[0].fixed_in == 3
  })
}

test "a merge can be ended while it isn't listed, and an issue can't" with scenarios {
  with_five_issues(() => {
    for id in [draw_main, draw_save_main] { _ = output_of("merge {id} --depth 2") }
    _ = output_of("merge {draw_main} --depth 1")
    for id in [draw_main, draw_all_main] {
      expect_refused("unmerge {id}", "there's no merge {id} in force")
    }

    for id in [draw_merge, draw_save_merge, "m{draw_main}"] { _ = output_of("unmerge {id}") }
    expect output_of("list") == output_of("list --unmerged")
  })
}

test "merge and unmerge need a folder that an intake has saved in" with scenarios {
  command = each("merge {draw_main} --depth 1", "unmerge {draw_merge}")
  with_tool(() => {
    write_file("empty/other", "")
    for folder in ["nowhere", "empty"] {
      expect run_command("{command} --state {folder}") == CommandResult {
        exit_code: 2,
        stderr: "crashes: no intake has saved anything in that folder\n",
      }
    }
  })
}

test "a folder with a damaged file is refused and left alone" with scenarios {
  name = each("ledger", "fixes", "merges")
  with_five_issues(() => {
    _ = output_of("merge {draw_save_main} --depth 1")
    write_file("s/{name}", "damaged")
    before = saved_files()
    for command in [
      "list",
      "list --release 1",
      "merge {draw_save_main} --depth 2",
      "unmerge {draw_merge}",
      "fix {draw_all_main} --release 2",
    ] {
      ran = run_command("{command} --state s")
      expect ran.exit_code == 2 and ran.stdout == "" and ran.stderr.contains("s/{name} is damaged")
    }

    expect saved_files() == before
    for option in ["", "--release 1"] {
      expect (run_command("list --state s --unmerged {option}").exit_code == 0)
        == (name == "merges")
    }
  })
}

test "a fix doesn't write through a link that list refuses" with scenarios {
  with_five_issues(() => {
    _ = output_of("fix {draw_main} --release 3")
    main_host().run_function(() => {
      io.rename("s/fixes", "s/real")
      file_details.make_symlink("real", "s/fixes")
    })

    before = read_file_bytes("s/real")
    ran = run_command("fix {draw_main} --state s --release 5")
    expect ran.exit_code == 2 and ran.stdout == "" and read_file_bytes("s/real") == before
  })
}

type Spoiling = damage | link_beside | link_outside | broken_link | folder | deny

fn spoil(name: Str, spoiling: Spoiling) {
  if spoiling is :damage { return write_file("s/{name}", "not a saved file") }
  if spoiling is :deny {
    return main_host().edit_disk(disk => disk.denied.push("s/{name}"))
  }

  main_host().run_function(() => {
    if spoiling is :link_outside {
      io.rename("s/{name}", "real")
    } else {
      io.rename("s/{name}", "s/real")
    }

    match spoiling {
      :link_beside => file_details.make_symlink("real", "s/{name}")
      :link_outside => file_details.make_symlink("../real", "s/{name}")
      :broken_link => file_details.make_symlink("nothing", "s/{name}")
      else => io.make_folders("s/{name}/x")
    }
  })
}

fn all_files() -> Map<Text, List<u8>> { main_host().edit_disk(disk => copy disk.files) }

test "what list can't read, every change refuses in the same words, whatever the id"
    with scenarios {
  name = each("ledger", "fixes", "merges")
  spoiling = each(Spoiling.all)
  with_five_issues(() => {
    for command in ["fix {draw_all_main} --release 3", "merge {draw_save_main} --depth 1"] {
      _ = output_of(command)
    }

    spoil(name, spoiling)
    before = all_files()
    refusal = run_command("list --state s")
    expect refusal.exit_code == 2 and refusal.stdout == "" and refusal.stderr.contains(name)

    for id in [draw_all_main, draw_merge, draw_save_main, "abc"] {
      for command in ["fix {id} --release 5", "merge {id} --depth 2", "unmerge {id}"] {
        expect run_command("{command} --state s") == refusal
        expect all_files() == before
      }
    }
  })
}

test "unreadable fixes fail an intake after it has saved, and then a fix" with scenarios {
  with_tool(() => {
    write_file(if each(false, true) { "s/fixes/x" } else { "s/fixes" }, "not a saved file")
    for command in [without_tables, "fix {draw_main} --state s --release 5"] {
      ran = run_command(command, input: report_line(1, "0x1120 0x1008"))
      expect ran.exit_code == 2 and ran.stdout == "" and ran.stderr.contains("fixes")
    }
  })
}

test "damaged merges fail an intake after it has saved" with scenarios {
  with_tool(() => {
    write_file("s/merges", "not a saved file")
    ran = run_command(without_tables, input: report_line(1, "0x1120 0x1008"))
    expect ran.exit_code == 2 and ran.stdout == "" and ran.stderr.contains("s/merges is damaged")
    expect output_of("list --unmerged") == no_issues(received: 1, waiting: 1, ungrouped: 0)
  })
}

test "an intake prints no list if the ledger is damaged" with scenarios {
  with_tool(() => {
    write_file("s/ledger", "not a saved file")
    ran = run_command(without_tables, input: report_line(1, "0x1120 0x1008"))
    expect ran.exit_code == 2 and ran.stdout == "" and ran.stderr.contains("s/ledger is damaged")
  })
}

test "a run with no room keeps what waits, and has no issue to fix" with scenarios {
  with_tool(() => {
    first = run_command(without_tables, input: report_line(1, "0x1120 0x1008"))
    expect first.exit_code == 0 and first.stdout == no_issues(received: 1, waiting: 1, ungrouped: 0)

    input = report_line(2, "0x1120 0x1008")
      + report_line(1, "0x1120 0x1008")
      + report_line(2, "0x1220 0x1008")
    second = run_command("{without_tables} --waiting-kib 0", input: input)
    expect second.exit_code == 0
    expect second.stdout == no_issues(received: 4, waiting: 2, ungrouped: 2)
    expect_refused("fix {draw_main} --release 5", "there's no issue {draw_main}")
  })
}

test "a change to the merges that can't be saved is reported, unless it's refused" with scenarios {
  with_five_issues(() => {
    _ = output_of("merge {draw_save_main} --depth 1")
    set_disk_fault(:full)
    for command in ["merge {draw_save_main} --depth 2", "unmerge {draw_merge}"] {
      ran = run_command("{command} --state s")
      expect ran.exit_code == 3 and ran.stdout == ""
      expect ran.stderr.contains("may not have been saved")
    }

    expect_refused("unmerge {draw_save_merge}", "there's no merge {draw_save_merge} in force")
    expect summary_of_list() == "6 open draw, {other_two}"
  })
}

const both_lists: List<Text> = ["list --state s", "list --state s --unmerged"]

test "whatever fails, a merge or an unmerge is recorded whole or not at all" with scenarios {
  command = each("merge {draw_save_main} --depth 2", "unmerge {draw_merge}")
  with_five_issues(() => {
    _ = output_of("merge {draw_save_main} --depth 1")
    check_all_or_nothing("{command} --state s", reads: both_lists)
  })
}

test "two commands at once act as if one came first" with scenarios {
  (first, second) = each(
    ("merge {draw_save_main} --depth 2", "merge {draw_save_load_main} --depth 3"),
    ("merge {draw_save_main} --depth 2", "unmerge {draw_merge}"),
    ("merge {draw_merge} --depth 1", "unmerge {draw_merge}"),
    ("unmerge {draw_merge}", "unmerge {draw_merge}"),
    ("unmerge {draw_merge}", "merge {draw_all_main} --depth 1"),
    ("fix {draw_merge} --release 2", "merge {draw_save_main} --depth 2"),
    ("fix {draw_merge} --release 3", "unmerge {draw_merge}"),
    ("fix {draw_all_main} --release 3", "merge {draw_all_main} --depth 1"),
  )

  with_five_issues(() => {
    _ = output_of("merge {draw_save_main} --depth 1")
    check_concurrent("{first} --state s", "{second} --state s", reads: both_lists)
  })
}

test "several commands beside a running worker all take effect" with scenarios {
  with_five_issues(() => {
    for id in [draw_save_main, draw_all_main] { _ = output_of("merge {id} --depth 1") }
    process = start_command(intake_command())
    process.type_text(report_line(3, "0x1120 0x1208 0x1408 0x1008"))
    simulate(only: [], () => {
      commands = [
        "merge {draw_save_main} --depth 2",
        "merge {unknown_draw_main} --depth 2",
        "unmerge m{issue_id(["drawAll"])}",
        "fix {draw_merge} --release 2",
      ]

      for running in commands.map(command => start_command("{command} --state s")) {
        expect running.wait_for_exit(1m) == 0
      }
    })

    process.close_input()
    expect process.wait_for_exit(1m) == 0
    expect summary(process.stdout())
      == "4 open draw<save, 3 fixed draw, 1 open drawAll<main, 1 open <unknown><draw"
    expect output_of("list") == process.stdout()
  })
}

fn examples_of(issue: ListedIssue) -> Text {
  issue.examples.map(example => "{example.release}{example.details else ""}").join(" ")
}

// The scene begins with 17 reports. Release 3 has none, and release 4 has no table.
fn with_four_releases(scene: fn()) {
  upload_five_functions()
  Peers.responses[4] = not_found
  with_tool(() => {
    _ = summary_of_intake(
      report_line(1, "0x1120 0x1008", "a").repeat(5)
        + report_line(1, "0x1120 0x1208 0x1008")
        + ["b1", "b2", "b3"]
          .map(details => report_line(2, "0x1120 0x1208 0x1008", details))
          .join("")
        + report_line(1, "0x1320 0x1008").repeat(2)
        + report_line(2, "0x1320 0x1008").repeat(4)
        + report_line(4, "0x1120 0x1008").repeat(2)
    )
    scene()
  })
}

test "a release's list has its own counts, order and examples" with scenarios {
  with_four_releases(() => {
    expect summary_of_list("--release 2")
      == "4 open load<main, 3 open draw<save<main, 10 in other releases"
    expect parsed_list("--release 2").issues.map(issue => (issue.id, examples_of(issue)))
      == [(load_main, "2"), (draw_save_main, "2b1 2b2 2b3")]

    expect summary_of_list("--release 1")
      == "5 open draw<main, 2 open load<main, 1 open draw<save<main, 9 in other releases"
    expect parsed_list("--release 1").issues.map(issue => (issue.id, examples_of(issue)))
      == [(draw_main, "1a"), (load_main, "1"), (draw_save_main, "")]
  })
}

test "a release whose table is missing doesn't look like one with no crashes" with scenarios {
  with_four_releases(() => {
    expect summary_of_list("--release 4") == "2 waiting, 15 in other releases"
    for release in [0, 3, Int.max_value()] {
      expect summary_of_list("--release {release}") == "17 in other releases"
    }
  })
}

test "in a release's list, a merged issue has just the members that crashed it" with scenarios {
  with_four_releases(() => {
    before = [1, 2].map(release => output_of("list --release {release}"))
    expect output_of("merge {draw_main} --depth 1") == "{draw_merge} merges 2 issues\n"

    expect summary_of_list("--release 1") == "6 open draw, 2 open load<main, 9 in other releases"
    first = parsed_list("--release 1").issues[0]
    expect first.id == draw_merge and first.members == 2 and examples_of(first) == "1a"

    expect summary_of_list("--release 2") == "4 open load<main, 3 open draw, 10 in other releases"
    expect parsed_list("--release 2").issues.map(issue => issue.members) == [none, 1]
    expect [1, 2].map(release => output_of("list --unmerged --release {release}")) == before
  })
}

test "a release's list shows each issue's fix, and its status in the whole list" with scenarios {
  with_four_releases(() => {
    for command in [
      "merge {draw_main} --depth 1",
      "fix {load_main} --release 3",
      "fix {draw_merge} --release 2",
    ] {
      _ = output_of(command)
    }

    expect summary_of_list("--release 2")
      == "4 fixed load<main, 3 reopened draw, 10 in other releases"
    expect parsed_list("--release 2").issues.map(issue => issue.fixed_in) == [3, 2]
    expect summary_of_list("--release 1")
      == "6 reopened draw, 2 fixed load<main, 9 in other releases"
  })
}

fn no_issues_in_release(received: Int, waiting: Int, ungrouped: Int, others: Int) -> Text {
  no_issues(received, waiting, ungrouped)
    .replace(`"issues"`, "\"other_releases\": {others},\n  \"issues\"")
}

test "a release's list has its own waiting reports, and everyone's ungrouped ones" with scenarios {
  with_tool(() => {
    input = report_line(1, "0x1120 0x1008").repeat(2) + report_line(1, "0x1320 0x1008")
    first = run_command(without_tables, input: input)
    expect first.exit_code == 0 and first.stdout == no_issues(received: 3, waiting: 3, ungrouped: 0)
    expect output_of("list --release 1")
      == no_issues_in_release(received: 3, waiting: 3, ungrouped: 0, others: 0)

    second = run_command(without_tables, input: report_line(2, "0x1120 0x1008").repeat(2))
    expect second.exit_code == 0
      and second.stdout == no_issues(received: 5, waiting: 5, ungrouped: 0)

    whole = no_issues(received: 6, waiting: 5, ungrouped: 1)
    third = run_command("{without_tables} --waiting-kib 0", input: report_line(2, "0x1220 0x1008"))
    expect third.exit_code == 0 and third.stdout == whole
    expect output_of("list --release 2")
      == no_issues_in_release(received: 6, waiting: 2, ungrouped: 1, others: 3)
    expect output_of("list --unmerged --release 0")
      == no_issues_in_release(received: 6, waiting: 0, ungrouped: 1, others: 5)
    expect output_of("list") == whole
  })
}

test "blank lines, CR LF, odd fields and the extreme releases are all accepted" with scenarios {
  with_tool(() => {
    input = "\n  \n"
      + `{"release":0,"addresses":[]}`
      + "\r\n"
      + `{"release":1,"addresses":["0XfF"],"details":{"os":14},"user":7}`
      + "\n\n"
      + `{"release":9223372036854775807,"addresses":["0x1120"],"details":null}`
    ran = run_command(without_tables, input: input)
    expect ran.exit_code == 0 and ran.stdout == no_issues(received: 3, waiting: 3, ungrouped: 0)
    expect output_of("list --release 9223372036854775807")
      == no_issues_in_release(received: 3, waiting: 1, ungrouped: 0, others: 2)
  })
}

test "an address of over 64 bits is rejected, even once lines are no longer logged" with scenarios {
  with_tool(() => {
    input =
      "nonsense\n".repeat(11) + report_line(1, "0x10000000000000000") + report_line(1, "0x1120")
    ran = run_command(without_tables, input: input)
    expect ran.exit_code == 1 and ran.stdout == no_issues(received: 1, waiting: 1, ungrouped: 0)
    expect ran.stderr.ends_with("crashes: rejected 12 lines\n")
  })
}

test "a full area gives up the rarest stacks, and keeps a common one" with scenarios {
  with_tool(() => {
    rare = List.filled_by(6, n => report_line(2, "0x{2 + n}")).join("")
    ran = run_command(
      "{without_tables} --waiting-kib 1",
      input: report_line(1, "0x1").repeat(5) + rare,
    )
    expect ran.exit_code == 0 and ran.stdout == no_issues(received: 11, waiting: 9, ungrouped: 2)
    expect output_of("list --release 1")
      == no_issues_in_release(received: 11, waiting: 5, ungrouped: 2, others: 4)
  })
}

test "a release to list must be a whole number, as for a fix" with scenarios {
  release = each("", "1.2.3", "-1", "1.5", "two", "9223372036854775808")
  with_four_releases(() => {
    for command in ["list", "list --unmerged", "fix {draw_main}"] {
      ran = run_command("{command} --state s --release {release}")
      expect ran.exit_code == 2 and ran.stdout == "" and ran.stderr.contains("release")
    }
  })
}

type Few = Int where 1 <= it <= 3
type Crashed = draw | save
type Event = crash(Crashed, release: Few, depth: Few) | upload(Few) | fix(Crashed, Few) | restart
type Events = List<Event> where it.size <= 12

// What the list should say, worked out from names alone.
type Model {
  crashes: List<(Crashed, Int)> = [],
  uploaded: Set<Int> = Set(),
  fixes: Map<Crashed, Int> = Map(),
}

fn Model.releases_of(self, function: Crashed) -> List<Int> {
  @crashes
    .filter(((name, release)) => name == function and @uploaded.has(release))
    .map(pair => pair.1)
    .sorted()
}

fn Model.expect_listed(self, output: Str) {
  listed = json.decode<Listing>(output) catch e { panic("{e}") }
  expect listed.received == @crashes.size and listed.ungrouped == 0
  expect listed.waiting == @crashes.count(((_, release)) => not @uploaded.has(release))
  expect listed.issues.size == Crashed.all.count(function => not @releases_of(function).is_empty())
  for function in Crashed.all {
    releases = @releases_of(function)
    latest = releases.last() else continue
    issue = listed.issues.first_where(row => row.functions.join(" ") == "{function.name} main")
      else panic("{function.name} isn't listed")
    expect issue.count == releases.size
    expect issue.releases.flat_map(row => List.filled(row.count, Int(row.release))) == releases
    expect issue.status.name == match @fixes.get(function) {
      none => "open"
      some(fixed_in) => if latest < fixed_in { "fixed" } else { "reopened" }
    }
  }
}

fn Model.expect_listed_in(self, release: Release) {
  listed = parsed_list("--release {release}")
  own = @crashes.filter(pair => pair.1 == release)
  expect listed.received == @crashes.size and listed.ungrouped == 0
  expect listed.waiting == if @uploaded.has(release) { 0 } else { own.size }
  expect listed.other_releases == @crashes.size - own.size

  var counts = Map<Text, Int>()
  if @uploaded.has(release) {
    for (function, _) in own { counts.increment("{function.name} main") }
  }

  expect listed.issues.size == counts.size
  expect Map.of(listed.issues, issue => (issue.functions.join(" "), issue.count)) == counts
}

test "the list matches a model through late tables, fixes and restarts" (events: Events)
    with scenarios {
  for release in 1..=3 { Peers.responses[release] = not_found }
  with_tool(() => {
    var model = Model {}, process = start_command(intake_command())
    wait(3s)  // for the first save
    for event in events + [:upload(1), :upload(2), :upload(3)] {
      match event {
        :crash(function, release, depth) => {
          // The function calls itself through the library's sort.
          process.type_text(
            crash(release, "3{depth} {Int(function) + 1}{depth} ".repeat(depth) + "01")
          )
          model.crashes.push((function, release))
        }
        :upload(release) => {
          Peers.responses.swap_remove(release)
          model.uploaded.add(release)
          wait(31s)  // for the next try
        }
        :fix(function, release) => {
          id = issue_id([copy function.name, "main"])
          is_listed = not model.releases_of(function).is_empty()
          expect run_command("fix {id} --state s --release {release}").exit_code
            == if is_listed { 0 } else { 1 }
          if is_listed { model.fixes[function] = release }
        }
        :restart => {
          process.signal(:term)
          expect process.wait_for_exit(1s) == 0
          model.expect_listed(process.stdout())
          process = start_command(intake_command())
        }
      }

      wait(3s)
      model.expect_listed(run_command("list --state s").stdout)
      for release in 1..=3 { model.expect_listed_in(release) }
    }
  })
}

// Some of these begin with others, so that several merges can fit an issue.
const paths = ["draw", "draw main", "draw save", "draw save main", "save main"]

type PathAt = Int where 0 <= it < paths.size

type Triage =
  | crash(PathAt, release: Few, has_details: Bool)
  | merge(PathAt, depth: Few, is_merged_id: Bool)
  | unmerge(PathAt)
  | fix(PathAt, release: Few, is_merged_id: Bool)

type Triages = List<Triage> where it.size <= 12

fn id_of(path: Str, is_merged: Bool = false) -> Text {
  (if is_merged { "m" } else { "" }) + issue_id(path.words().map(name => copy name))
}

// What the list should say about merges, given the unmerged list. A path is names with spaces.
type MergeModel { merges: Set<Text> = Set(), fixes: Map<Text, Release> = Map() }

fn MergeModel.merge_of(self, issue: ListedIssue) -> Text? {
  path = issue.functions.join(" ")
  @merges.keys().filter(merge => "{path} ".starts_with("{merge} ")).max_by(merge => merge.size)
}

fn MergeModel.listed(self, unmerged: [ListedIssue]) -> List<ListedIssue> {
  var issues = unmerged.filter(issue => @merge_of(issue) is none)
  for merge in @merges {
    members = unmerged.filter(issue => @merge_of(issue) == merge)
    if not members.is_empty() { issues.push(@merged_issue(merge, members)) }
  }

  issues.sorted_by(issue => (-issue.count, issue.id[..]))
}

fn MergeModel.merged_issue(self, merge: Str, members: [ListedIssue]) -> ListedIssue {
  crashes = members
    .flat_map(member => copy member.releases)
    .flat_map(row => List.filled(row.count, row.release))
  offered = members.flat_map(member => copy member.examples)
  var releases = List<ReleaseCount>(), examples = List<Example>()
  for release in reverse 1..=3 {
    count = crashes.count(crashed => crashed == release)
    if count > 0 { releases.insert(0, ReleaseCount { release, count }) }
    for has_details in [true, false] {
      examples += offered.filter(
        it => it.release == release and (it.details is not none) == has_details
      )
    }
  }

  id = id_of(merge, is_merged: true)
  ListedIssue {
    id,
    status: match @fixes.get(id) {
      none => :open
      some(fix) => if crashes.all(release => release < fix) { :fixed } else { :reopened }
    },
    fixed_in: @fixes.get(id),
    count: crashes.size,
    members: members.size,
    functions: merge.words().map(name => copy name),
    releases,
    examples: copy examples.first_items(3),
  }
}

// What `list --unmerged --release` should say, given the unmerged list.
fn unmerged_in(release: Release, unmerged: [ListedIssue]) -> List<ListedIssue> {
  var issues = List<ListedIssue>()
  for issue in unmerged {
    crashed = issue.releases.first_where(row => row.release == release) else continue
    examples = issue.examples.filter(example => example.release == release)
    issues.push(ListedIssue { ..issue, count: crashed.count, releases: [copy crashed], examples })
  }

  issues.sorted_by(issue => (-issue.count, issue.id[..]))
}

// It's the list that the release's crashes alone would give, with the whole list's statuses.
fn MergeModel.listed_in(self, release: Release, unmerged: [ListedIssue]) -> List<ListedIssue> {
  statuses = Map.of(@listed(unmerged), issue => (issue.id, issue.status))
  @listed(unmerged_in(release, unmerged))
    .map(issue => ListedIssue { ..issue, status: statuses[issue.id] })
}

// Returns what the command should print, or none if it should be refused.
fn MergeModel.merge(edit self, unmerged: [ListedIssue], id: Str, depth: Int) -> Text? {
  issue = copy try (@listed(unmerged) + unmerged).first_where(issue => issue.id == id)
  if depth > issue.functions.size { return none }
  merge = issue.functions[..depth].join(" ")
  @merges.add(merge)
  members = unmerged.count(other => @merge_of(other) == merge)
  "{id_of(merge, is_merged: true)} merges {members} issue{if members == 1 { "" } else { "s" }}\n"
}

fn MergeModel.unmerge(edit self, merge: Str) -> Text? {
  if not @merges.has(merge) { return none }
  @merges.swap_remove(merge)
  "{id_of(merge, is_merged: true)} is unmerged\n"
}

fn MergeModel.fix(edit self, unmerged: [ListedIssue], id: Str, release: Release) -> Text? {
  issue = copy try @listed(unmerged).first_where(issue => issue.id == id)
  @fixes[id] = release
  if issue.releases.all(row => row.release < release) {
    "{id} is fixed in release {release}\n"
  } else {
    "{id} is reopened, since it has already crashed release {release} or a later one\n"
  }
}

fn expect_answer(command: Str, expected: Text?) {
  ran = run_command("{command} --state s")
  expect ran.exit_code == (if expected is none { 1 } else { 0 })
  expect ran.stdout == (expected else "")
}

fn MergeModel.expect_releases_listed(self, unmerged: [ListedIssue]) {
  var totals = Map<Text, Int>()
  for release in 1..=3 {
    expect parsed_list("--unmerged --release {release}").issues == unmerged_in(release, unmerged)
    issues = parsed_list("--release {release}").issues
    expect issues == @listed_in(release, unmerged)
    for issue in issues { totals.get_or_insert(issue.id, 0) += issue.count }
  }

  expect totals == Map.of(parsed_list().issues, issue => (issue.id, issue.count))
}

fn addresses_of(path: Str) -> Text {
  path.replace("main", "0x1008").replace("draw", "0x1108").replace("save", "0x1208")
}

test "the list matches a model through crashes, merges and fixes in any order" (steps: Triages)
    with scenarios {
  upload_five_functions()
  with_tool(() => {
    var model = MergeModel {}, process = start_command(intake_command())
    for at in [1, 3] { process.type_text(report_line(1, addresses_of(paths[at]))) }

    wait(3s)  // for the first save
    for step in steps {
      before = parsed_list("--unmerged").issues
      match step {
        :crash(at, release, has_details) => {
          details: Text? = if has_details { copy paths[at] } else { none }
          process.type_text(report_line(release, addresses_of(paths[at]), details))
          wait(3s)
        }
        :merge(at, depth, is_merged_id) => {
          id = id_of(paths[at], is_merged_id)
          expect_answer("merge {id} --depth {depth}", model.merge(before, id, depth))
        }
        :unmerge(at) => {
          expect_answer("unmerge {id_of(paths[at], is_merged: true)}", model.unmerge(paths[at]))
        }
        :fix(at, release, is_merged_id) => {
          id = id_of(paths[at], is_merged_id)
          expect_answer("fix {id} --release {release}", model.fix(before, id, release))
        }
      }

      after = parsed_list("--unmerged").issues
      if step is :merge(_, _, _) | :unmerge(_) { expect after == before }
      expect after.all(issue => issue.fixed_in == model.fixes.get(issue.id))
      expect parsed_list().issues == model.listed(after)
      model.expect_releases_listed(after)
    }
  })
}
