// How `merge` and `unmerge` change the list, and what they refuse.
import server/scenarios {
  Peers, check_all_or_nothing, check_concurrent, run_command, set_disk_fault, start_command,
}
import ../causes { issue_id }
import ../main { with_tool }
import ./helpers/commands {
  expect_refused, intake_command, no_issues, output_of, parsed_list, summary, summary_of_intake,
  summary_of_list, without_tables,
}
import ./helpers/fake_tables { FakeTables }
import ./helpers/report_lines { report_line }
import ./helpers/sample_issues {
  draw_all_main, draw_main, draw_merge, draw_save_load_main, draw_save_main, draw_save_merge,
  other_two, unknown_draw_main, with_five_issues,
}

with Peers = FakeTables {}

test "a merged issue is listed in place of its members, which stay as they were" with scenarios {
  with_five_issues(() => {
    _ = output_of("fix {draw_main} --release 2")
    before = output_of("list")
    for id in [draw_save_main, draw_save_main, draw_main, draw_merge] {
      expect output_of("merge {id} --depth 1") == "{draw_merge} merges 3 issues\n"
      expect summary_of_list() == "6 open draw, {other_two}"
      expect output_of("list --unmerged") == before
    }

    issues = parsed_list().issues
    expect issues.map(issue => issue.id) == [draw_merge, draw_all_main, unknown_draw_main]
    expect issues.map(issue => issue.members) == [3, none, none]
    expect issues[0].releases.map(row => (row.release, row.count)) == [(1, 5), (2, 1)]
    expect issues[0].examples.map(example => "{example.release}{example.details else ""}")
      == ["2", "1b", "1c"]
  })
}

test "a merge whose issues all have longer ones stays in force for later issues" with scenarios {
  with_five_issues(() => {
    for id in [draw_main, draw_save_main] { _ = output_of("merge {id} --depth 2") }
    expect output_of("merge {draw_save_merge} --depth 1") == "{draw_merge} merges 0 issues\n"
    expect summary_of_list() == "3 open draw<save, 3 open draw<main, {other_two}"
    expect_refused("merge {draw_merge} --depth 1", "there's no issue {draw_merge}")

    expect summary_of_intake(report_line(1, "0x1120 0x1308 0x1008"))
      == "3 open draw<save, 3 open draw<main, {other_two}, 1 open draw"
  })
}

test "a merge can be ended while it isn't listed, and an issue can't" with scenarios {
  with_five_issues(() => {
    for id in [draw_main, draw_save_main] { _ = output_of("merge {id} --depth 2") }
    _ = output_of("merge {draw_main} --depth 1")
    for id in [draw_main, draw_all_main] {
      expect_refused("unmerge {id}", "there's no merge {id} in force")
    }

    for id in [draw_merge, draw_save_merge, "m{draw_main}"] { _ = output_of("unmerge {id}") }
    expect output_of("list") == output_of("list --unmerged")
  })
}

test "a merge needs an issue with enough functions, and not just an unknown one" with scenarios {
  with_five_issues(() => {
    expect_refused("merge abc --depth 1", "there's no issue abc")
    expect_refused("merge {draw_merge} --depth 1", "there's no issue {draw_merge}")
    expect_refused("merge {draw_main} --depth 3", "{draw_main} has only 2 functions")
    expect_refused(
      "merge {unknown_draw_main} --depth 1",
      "merging {unknown_draw_main} by <unknown> alone would join unrelated crashes",
    )

    _ = output_of("merge {draw_save_main} --depth 1")
    expect_refused("merge {draw_merge} --depth 2", "{draw_merge} has only 1 function")

    expect output_of("merge {unknown_draw_main} --depth 2") == "mff858848960fbade merges 1 issue\n"
    expect summary_of_list() == "6 open draw, 1 open drawAll<main, 1 open <unknown><draw"
  })
}

test "reports that wait for their table have no issue to merge yet" with scenarios {
  with_tool(() => {
    input = report_line(1, "0x1120 0x1008") + report_line(1, "0x1120 0x1208 0x1008")
    two_waiting = no_issues(received: 2, waiting: 2, ungrouped: 0)
    ran = run_command(without_tables, input: input)
    expect ran.exit_code == 0 and ran.stdout == two_waiting

    expect_refused("merge {draw_main} --depth 1", "there's no issue {draw_main}")
    expect_refused("unmerge {draw_merge}", "there's no merge {draw_merge} in force")
    expect output_of("list --unmerged") == two_waiting
  })
}

test "a depth must be a whole number of at least 1" with scenarios {
  option = each("", "--depth", "--depth 0", "--depth -1", "--depth 1.5", "--depth two")
  with_five_issues(() => {
    ran = run_command("merge {draw_main} --state s {option}")
    expect ran.exit_code == 2 and ran.stdout == "" and ran.stderr.contains("depth")
  })
}

test "a member can't be fixed, and its merged issue's fix is no fix of it" with scenarios {
  with_five_issues(() => {
    unmerged = output_of("list --unmerged")
    expect_refused("fix {draw_merge} --release 3", "there's no issue {draw_merge}")
    _ = output_of("merge {draw_save_main} --depth 1")
    expect_refused(
      "fix {draw_save_main} --release 3",
      "{draw_save_main} is a member of {draw_merge}, so fix that issue instead",
    )

    expect output_of("fix {draw_merge} --release 3") == "{draw_merge} is fixed in release 3\n"
    expect summary_of_list() == "6 fixed draw, {other_two}"
    expect output_of("list --unmerged") == unmerged
    expect output_of("fix {draw_all_main} --release 2") == "{draw_all_main} is fixed in release 2\n"
  })
}

test "only its present members reopen a merged issue, and it needs one to be fixed" with scenarios {
  with_five_issues(() => {
    _ = output_of("merge {draw_save_main} --depth 1")
    expect output_of("fix {draw_merge} --release 2")
      == "{draw_merge} is reopened, since it has already crashed release 2 or a later one\n"
    expect summary_of_list() == "6 reopened draw, {other_two}"

    expect output_of("merge {draw_save_load_main} --depth 2")
      == "{draw_save_merge} merges 2 issues\n"
    expect summary_of_list() == "3 open draw<save, 3 fixed draw, {other_two}"
    expect parsed_list().issues.map(issue => (issue.id, issue.members else 0))
      == [(draw_save_merge, 2), (draw_merge, 1), (draw_all_main, 0), (unknown_draw_main, 0)]
    expect output_of("fix {draw_merge} --release 2") == "{draw_merge} is fixed in release 2\n"

    expect output_of("merge {draw_main} --depth 2") == "m{draw_main} merges 1 issue\n"
    expect summary_of_list() == "3 open draw<save, 3 open draw<main, {other_two}"
    expect_refused("fix {draw_merge} --release 3", "there's no issue {draw_merge}")

    for id in ["m{draw_main}", draw_save_merge] {
      expect output_of("unmerge {id}") == "{id} is unmerged\n"
    }

    expect summary_of_list() == "6 reopened draw, {other_two}"
      and parsed_list().issues[0].members == 3
  })
}

test "a merge and its fix cover later issues, and the fix outlasts an unmerge" with scenarios {
  with_five_issues(() => {
    for command in [
      "fix {draw_main} --release 2",
      "merge {draw_save_main} --depth 1",
      "fix {draw_merge} --release 3",
    ] {
      _ = output_of(command)
    }

    expect summary_of_intake(report_line(2, "0x1120 0x1308 0x1008")) == "7 fixed draw, {other_two}"
    expect parsed_list().issues[0].members == 4
    expect summary_of_intake(report_line(3, "0x1120 0x1408 0x1008"))
      == "8 reopened draw, {other_two}"
    expect parsed_list().issues[0].members == 5
    first = parsed_list().issues[0].examples[0]
    expect first.release == 3 and "{first.addresses[1]}" == "0x1408"

    expect output_of("unmerge {draw_merge}") == "{draw_merge} is unmerged\n"
    expect output_of("list") == output_of("list --unmerged")
    issues = parsed_list().issues
    expect issues[0].id == draw_main and issues[0].status is :fixed and issues[0].fixed_in == 2
    expect issues.size == 7 and issues[1..].all(issue => issue.status is :open)
    expect_refused("unmerge {draw_merge}", "there's no merge {draw_merge} in force")

    expect output_of("merge {draw_main} --depth 1") == "{draw_merge} merges 5 issues\n"
    expect summary_of_list() == "8 reopened draw, {other_two}"
      and parsed_list().issues[0].fixed_in == 3
  })
}

test "a change to the merges that can't be saved is reported, unless it's refused" with scenarios {
  with_five_issues(() => {
    _ = output_of("merge {draw_save_main} --depth 1")
    set_disk_fault(:full)
    for command in ["merge {draw_save_main} --depth 2", "unmerge {draw_merge}"] {
      ran = run_command("{command} --state s")
      expect ran.exit_code == 3 and ran.stdout == ""
      expect ran.stderr.contains("may not have been saved")
    }

    expect_refused("unmerge {draw_save_merge}", "there's no merge {draw_save_merge} in force")
    expect summary_of_list() == "6 open draw, {other_two}"
  })
}

const both_lists: List<Text> = ["list --state s", "list --state s --unmerged"]

test "whatever fails, a merge or an unmerge is recorded whole or not at all" with scenarios {
  command = each("merge {draw_save_main} --depth 2", "unmerge {draw_merge}")
  with_five_issues(() => {
    _ = output_of("merge {draw_save_main} --depth 1")
    check_all_or_nothing("{command} --state s", reads: both_lists)
  })
}

test "two commands at once act as if one came first" with scenarios {
  (first, second) = each(
    ("merge {draw_save_main} --depth 2", "merge {draw_save_load_main} --depth 3"),
    ("merge {draw_save_main} --depth 2", "unmerge {draw_merge}"),
    ("merge {draw_merge} --depth 1", "unmerge {draw_merge}"),
    ("unmerge {draw_merge}", "unmerge {draw_merge}"),
    ("unmerge {draw_merge}", "merge {draw_all_main} --depth 1"),
    ("fix {draw_merge} --release 2", "merge {draw_save_main} --depth 2"),
    ("fix {draw_merge} --release 3", "unmerge {draw_merge}"),
    ("fix {draw_all_main} --release 3", "merge {draw_all_main} --depth 1"),
  )

  with_five_issues(() => {
    _ = output_of("merge {draw_save_main} --depth 1")
    check_concurrent("{first} --state s", "{second} --state s", reads: both_lists)
  })
}

test "several commands beside a running worker all take effect" with scenarios {
  with_five_issues(() => {
    for id in [draw_save_main, draw_all_main] { _ = output_of("merge {id} --depth 1") }
    process = start_command(intake_command())
    process.type_text(report_line(3, "0x1120 0x1208 0x1408 0x1008"))
    simulate(only: [], () => {
      commands = [
        "merge {draw_save_main} --depth 2",
        "merge {unknown_draw_main} --depth 2",
        "unmerge m{issue_id(["drawAll"])}",
        "fix {draw_merge} --release 2",
      ]

      for running in commands.map(command => start_command("{command} --state s")) {
        expect running.wait_for_exit(1m) == 0
      }
    })

    process.close_input()
    expect process.wait_for_exit(1m) == 0
    expect summary(process.stdout())
      == "4 open draw<save, 3 fixed draw, 1 open drawAll<main, 1 open <unknown><draw"
    expect output_of("list") == process.stdout()
  })
}
