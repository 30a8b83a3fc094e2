// How `fix` records a fix, and which crashes reopen an issue.
import server/scenarios {
  CommandResult, Peers, check_all_or_nothing, check_concurrent, read_file_bytes, run_command,
  start_command, wait, write_file,
}
import ../causes { issue_id }
import ../main { with_tool }
import ../symbols { app }
import ./helpers/commands {
  intake_command, no_issues, summary, summary_of_intake, summary_of_list, without_tables,
}
import ./helpers/fake_tables { FakeTables, not_found, upload }
import ./helpers/report_lines { crash, crash_under_draw, crash_under_save }

with Peers = FakeTables {}

fn fix_command(function: Str, release: Int) -> Text {
  "fix {issue_id([copy function])} --state s --release {release}"
}

test "a fix lasts until a crash from its release or a later one" with scenarios {
  later = each(5, 6)
  with_tool(() => {
    _ = summary_of_intake(crash(3, "10"))
    expect run_command(fix_command("draw", 5))
      == CommandResult { stdout: "{issue_id(["draw"])} is fixed in release 5\n" }
    expect summary_of_intake(crash(4, "10") + crash(5, "20")) == "2 fixed draw, 1 open save"
    expect summary_of_intake(crash(later, "10")) == "3 reopened draw, 1 open save"

    expect run_command(fix_command("draw", later)).stdout.contains("is reopened")
    expect run_command(fix_command("draw", 7)).exit_code == 0
    expect summary_of_list() == "3 fixed draw, 1 open save"
  })
}

test "a fix that's recorded while a worker runs applies to its waiting reports" with scenarios {
  for release in [4, 5] { Peers.responses[release] = not_found }
  with_tool(() => {
    process = start_command(intake_command())
    process.type_text(crash(3, "10") + crash(4, "10") + crash(5, "10"))
    wait(3s)
    expect run_command(fix_command("draw", 5)).exit_code == 0

    Peers.responses.swap_remove(4)
    wait(1m)
    expect summary_of_list() == "2 fixed draw, 1 waiting"

    Peers.responses.swap_remove(5)
    wait(1m)
    process.close_input()
    expect process.wait_for_exit(1s) == 0
    expect summary(process.stdout()) == "3 reopened draw"
  })
}

test "a fix isn't undone by another crash that's also between unknown addresses" with scenarios {
  for release in [1, 2] { upload(release, app) }
  with_tool(() => {
    _ = summary_of_intake(crash_under_draw)
    expect run_command("fix cf208f4f880a953b --state s --release 2").exit_code == 0
    expect summary_of_intake(crash_under_save)
      == "1 open <unknown><save<main<<unknown>, 1 fixed <unknown><draw<main<<unknown>"
  })
}

test "reports that wait for their table have no issue to fix yet" with scenarios {
  with_tool(() => {
    ran = run_command(without_tables, input: crash_under_draw + crash_under_save)
    expect ran.exit_code == 0 and ran.stdout == no_issues(received: 2, waiting: 2, ungrouped: 0)
    expect run_command("fix cf208f4f880a953b --state s --release 2")
      == CommandResult { exit_code: 1, stderr: "crashes: there's no issue cf208f4f880a953b\n" }
  })
}

test "a fix is refused for an unknown issue, or if the earlier fixes are damaged" with scenarios {
  with_tool(() => {
    _ = summary_of_intake(crash(3, "10"))
    expect run_command("fix abc --state s --release 5")
      == CommandResult { exit_code: 1, stderr: "crashes: there's no issue abc\n" }

    write_file("s/fixes", "damaged")
    expect run_command(fix_command("draw", 5)).exit_code == 2
    expect read_file_bytes("s/fixes") == copy "damaged".bytes
  })
}

test "two fixes at once are both kept" with scenarios {
  with_tool(() => {
    _ = summary_of_intake(crash(3, "10") + crash(3, "20"))
    check_concurrent(fix_command("draw", 5), fix_command("save", 6), reads: ["list --state s"])
  })
}

test "whatever fails, a fix is recorded whole or not at all" with scenarios {
  with_tool(() => {
    _ = summary_of_intake(crash(3, "10") + crash(3, "20"))
    _ = run_command(fix_command("save", 6))
    check_all_or_nothing(fix_command("draw", 5), reads: ["list --state s"])
  })
}
