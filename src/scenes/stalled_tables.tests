// How tables that aren't coming lose their room, once more than 64 releases have tables.
import server/scenarios { FakeResponse, Peers, start_command, wait }
import ../main { with_tool }
import ../symbols { app, encode_table }
import ./helpers/commands { intake_command, summary, summary_at_end, summary_of_intake }
import ./helpers/fake_tables { FakeTables, bad_answers, not_found, table_json }
import ./helpers/report_lines { Few, crash, draw_flood, report_line }

with Peers = FakeTables {}

// Releases 1 to `last` have tables that take 50 ms to come.
fn upload_many(last: Int) {
  for release in 1..=last {
    Peers.responses[release] = FakeResponse { body: table_json(release), delay_ms: 50 }
  }
}

fn crashes_in_turn(reports: Size, releases: Int) -> Text {
  List.filled_by(reports, n => crash(1 + n % releases, "10 01")).join("")
}

test "a missing table that has filled the area doesn't slow down 100 others" with scenarios {
  Peers.responses[0] = not_found
  upload_many(100)
  with_tool(() => {
    expect summary_of_intake(draw_flood(0, 2000)) == "2000 waiting"
    process = start_command(intake_command("--waiting-kib 256"))
    process.type_text(crashes_in_turn(2000, releases: 100))
    process.close_input()
    expect process.wait_for_exit(15s) == 0
    expect summary(process.stdout()).starts_with("2000 open draw<main, ")
  })
}

// Reports that an earlier run left waiting. An area of 128 KiB holds 744 stacks like theirs.
data Backlog { tables: Few, stacks: u8, answer: Few }

fn Backlog.size(self) -> Size { 600 + 4 * Int(@stacks) }

fn Backlog.crashes(self, from: Size, count: Size) -> List<Text> {
  List.filled_by(count, n => report_line(200 + n % @tables, "0x{(from + n).hex(1)} 0x1"))
}

// The tables are missing, overloaded or broken, and stay that way.
fn Backlog.leave(self) {
  for n in 0..@tables { Peers.responses[200 + n] = bad_answers[@answer - 1] }
  expect summary_of_intake(@crashes(0, @size()).join(""), "--patience 0s") == "{@size()} waiting"
}

test "whatever has filled the area, many releases' reports are all grouped in seconds" (
  backlog: Backlog,
  more_releases: u8,
  keeps_crashing: Bool,
) with scenarios {
  releases = 65 + Int(more_releases) / 8
  upload_many(releases)
  with_tool(() => {
    backlog.leave()
    var lines = crashes_in_turn(600, releases).lines().map(line => "{line}\n")
    if keeps_crashing {
      for at, line in backlog.crashes(backlog.size(), 300) { lines[2 * at].add(line) }
    }

    // A fetch for each report would take 30 seconds.
    process = start_command(intake_command("--waiting-kib 128 --patience 1s"))
    process.type_text(lines.join(""))
    process.close_input()
    expect process.wait_for_exit(8s) == 0
    expect summary(process.stdout()).starts_with("600 open draw<main, ")
  })
}

test "up to 64 releases with tables cost the waiting reports nothing" (backlog: Backlog)
    with scenarios {
  releases = each(10, 64)
  upload_many(releases)
  with_tool(() => {
    backlog.leave()
    expect summary_of_intake(crashes_in_turn(200, releases), "--waiting-kib 128 --patience 1s")
      == "200 open draw<main, {backlog.size()} waiting"
  })
}

test "many releases don't cost a table its reports if it has come, or soon will" with scenarios {
  Peers.responses[0] = FakeResponse { status: each(404, 503) }
  upload_many(100)
  with_tool(() => {
    process = start_command(intake_command("--waiting-kib 128"))
    process.type_text(crashes_in_turn(100, releases: 100))
    wait(1s)
    process.type_text(draw_flood(0, 744))  // These just fill the area.
    wait(9s)

    Peers.responses[0] = FakeResponse { body: encode_table(app), delay_ms: 500 }
    process.type_text(crashes_in_turn(200, releases: 100))
    expect summary_at_end(process) == "1044 open draw<main"
  })
}
