// Which lines are reports, and what becomes of the others.
import server/scenarios { CommandResult, Peers, run_command }
import ../main { with_tool }
import ../symbols { app }
import ./helpers/commands {
  intake_command, no_issues, no_issues_in_release, only_issue, output_of, summary, without_tables,
}
import ./helpers/fake_tables { FakeTables, upload }
import ./helpers/report_lines { crash, crash_under_draw, report_line }

with Peers = FakeTables {}

test "blank lines, CR LF, odd fields and the extreme releases are all accepted" with scenarios {
  with_tool(() => {
    input = "\n  \n"
      + `{"release":0,"addresses":[]}`
      + "\r\n"
      + `{"release":1,"addresses":["0XfF"],"details":{"os":14},"user":7}`
      + "\n\n"
      + `{"release":9223372036854775807,"addresses":["0x1120"],"details":null}`
    ran = run_command(without_tables, input: input)
    expect ran.exit_code == 0 and ran.stdout == no_issues(received: 3, waiting: 3, ungrouped: 0)
    expect output_of("list --release 9223372036854775807")
      == no_issues_in_release(received: 3, waiting: 1, ungrouped: 0, others: 2)
  })
}

test "odd reports that can be read wait for their table, and the others don't" with scenarios {
  with_tool(() => {
    ran = run_command(
      without_tables,
      input: report_line(1, "0x1120 0x0") + report_line(1, "0x0 0xffffffffffffffff"),
    )
    expect ran.exit_code == 0 and ran.stdout == no_issues(received: 2, waiting: 2, ungrouped: 0)

    three_waiting = no_issues(received: 3, waiting: 3, ungrouped: 0)
    replaced =
      `{"release":1,"addresses":["0x9010","0x1200","0x1008"],"details":"caf` + "\u{fffd}\"}\n"
    accepted = run_command(without_tables, input: replaced)
    expect accepted.exit_code == 0 and accepted.stdout == three_waiting

    cut_short = `{"release":1,"addresses":["0x1120"],"details":"caf` + "\n"
    rejected = run_command(without_tables, input: report_line(1, "0x11\u{fffd}20") + cut_short)
    expect rejected.exit_code == 1 and rejected.stdout == three_waiting
    expect rejected.stderr.contains("rejected 2 lines")
    expect run_command("list --state s") == CommandResult { stdout: three_waiting }
  })
}

test "lines that aren't reports are skipped, and only a few are logged" with scenarios {
  with_tool(() => {
    input = "\n" + "nonsense\n".repeat(50) + crash(1, "00").trim()
    ran = run_command(intake_command(), input: input)
    expect ran.exit_code == 1 and summary(ran.stdout) == "1 open main"
    expect ran.stderr.count("isn't a report") == 10 and ran.stderr.contains("line 2 ")
    expect ran.stderr.ends_with("crashes: rejected 50 lines\n")
  })
}

test "an address of over 64 bits is rejected, even once lines are no longer logged" with scenarios {
  with_tool(() => {
    input =
      "nonsense\n".repeat(11) + report_line(1, "0x10000000000000000") + report_line(1, "0x1120")
    ran = run_command(without_tables, input: input)
    expect ran.exit_code == 1 and ran.stdout == no_issues(received: 1, waiting: 1, ungrouped: 0)
    expect ran.stderr.ends_with("crashes: rejected 12 lines\n")
  })
}

test "a report whose release isn't a whole number is rejected" with scenarios {
  with_tool(() => {
    input = `{"release":"1.2.3","addresses":["0x0"]}` + "\n" + crash_under_draw
    ran = run_command(without_tables, input: input)
    expect ran.exit_code == 1 and ran.stdout == no_issues(received: 1, waiting: 1, ungrouped: 0)
    expect ran.stderr.lines().any(line => line.contains("line 1 ") and line.contains("release"))
  })
}

test "a report whose details aren't UTF-8 is counted" with scenarios {
  // The first is Latin-1, and the others are cut off in the middle of a character.
  bad_bytes = each([0xe9], "é".bytes[..1], "€".bytes[..2], "😀".bytes[..3])
  upload(1, app)
  with_tool(() => {
    start = `{"release":1,"addresses":["0x1120","0x1008"],"details":"caf`
    issue = only_issue(concat([start, bad_bytes, `"}`]))
    expect issue.count == 1 and issue.functions.join(" ") == "draw main"
    expect issue.examples[0].details == "caf\u{fffd}"
  })
}

test "a byte that isn't UTF-8 in an address still gets its line rejected" with scenarios {
  upload(1, app)
  with_tool(() => {
    input = concat([`{"release":1,"addresses":["0x11`, [0xe9], `20"]}`])
    ran = run_command(intake_command(), input: input)
    expect ran.exit_code == 1 and ran.stdout == no_issues(received: 0, waiting: 0, ungrouped: 0)
  })
}
