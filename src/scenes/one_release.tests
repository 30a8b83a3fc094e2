// What `list --release` shows.
import server/scenarios { Peers, run_command }
import ../listing { ListedIssue }
import ../main { with_tool }
import ./helpers/commands {
  no_issues, no_issues_in_release, output_of, parsed_list, summary_of_intake, summary_of_list,
  without_tables,
}
import ./helpers/fake_tables { FakeTables, not_found }
import ./helpers/report_lines { report_line }
import ./helpers/sample_issues {
  draw_main, draw_merge, draw_save_main, load_main, upload_five_functions,
}

with Peers = FakeTables {}

fn examples_of(issue: ListedIssue) -> Text {
  issue.examples.map(example => "{example.release}{example.details else ""}").join(" ")
}

// The scene begins with 17 reports. Release 3 has none, and release 4 has no table.
fn with_four_releases(scene: fn()) {
  upload_five_functions()
  Peers.responses[4] = not_found
  with_tool(() => {
    _ = summary_of_intake(
      report_line(1, "0x1120 0x1008", "a").repeat(5)
        + report_line(1, "0x1120 0x1208 0x1008")
        + ["b1", "b2", "b3"]
          .map(details => report_line(2, "0x1120 0x1208 0x1008", details))
          .join("")
        + report_line(1, "0x1320 0x1008").repeat(2)
        + report_line(2, "0x1320 0x1008").repeat(4)
        + report_line(4, "0x1120 0x1008").repeat(2)
    )
    scene()
  })
}

test "a release's list has its own counts, order and examples" with scenarios {
  with_four_releases(() => {
    expect summary_of_list("--release 2")
      == "4 open load<main, 3 open draw<save<main, 10 in other releases"
    expect parsed_list("--release 2").issues.map(issue => (issue.id, examples_of(issue)))
      == [(load_main, "2"), (draw_save_main, "2b1 2b2 2b3")]

    expect summary_of_list("--release 1")
      == "5 open draw<main, 2 open load<main, 1 open draw<save<main, 9 in other releases"
    expect parsed_list("--release 1").issues.map(issue => (issue.id, examples_of(issue)))
      == [(draw_main, "1a"), (load_main, "1"), (draw_save_main, "")]
  })
}

test "a release whose table is missing doesn't look like one with no crashes" with scenarios {
  with_four_releases(() => {
    expect summary_of_list("--release 4") == "2 waiting, 15 in other releases"
    for release in [0, 3, Int.max_value()] {
      expect summary_of_list("--release {release}") == "17 in other releases"
    }
  })
}

test "in a release's list, a merged issue has just the members that crashed it" with scenarios {
  with_four_releases(() => {
    before = [1, 2].map(release => output_of("list --release {release}"))
    expect output_of("merge {draw_main} --depth 1") == "{draw_merge} merges 2 issues\n"

    expect summary_of_list("--release 1") == "6 open draw, 2 open load<main, 9 in other releases"
    first = parsed_list("--release 1").issues[0]
    expect first.id == draw_merge and first.members == 2 and examples_of(first) == "1a"

    expect summary_of_list("--release 2") == "4 open load<main, 3 open draw, 10 in other releases"
    expect parsed_list("--release 2").issues.map(issue => issue.members) == [none, 1]
    expect [1, 2].map(release => output_of("list --unmerged --release {release}")) == before
  })
}

test "a release's list shows each issue's fix, and its status in the whole list" with scenarios {
  with_four_releases(() => {
    for command in [
      "merge {draw_main} --depth 1",
      "fix {load_main} --release 3",
      "fix {draw_merge} --release 2",
    ] {
      _ = output_of(command)
    }

    expect summary_of_list("--release 2")
      == "4 fixed load<main, 3 reopened draw, 10 in other releases"
    expect parsed_list("--release 2").issues.map(issue => issue.fixed_in) == [3, 2]
    expect summary_of_list("--release 1")
      == "6 reopened draw, 2 fixed load<main, 9 in other releases"
  })
}

test "a release's list has its own waiting reports, and everyone's ungrouped ones" with scenarios {
  with_tool(() => {
    input = report_line(1, "0x1120 0x1008").repeat(2) + report_line(1, "0x1320 0x1008")
    first = run_command(without_tables, input: input)
    expect first.exit_code == 0 and first.stdout == no_issues(received: 3, waiting: 3, ungrouped: 0)
    expect output_of("list --release 1")
      == no_issues_in_release(received: 3, waiting: 3, ungrouped: 0, others: 0)

    second = run_command(without_tables, input: report_line(2, "0x1120 0x1008").repeat(2))
    expect second.exit_code == 0
      and second.stdout == no_issues(received: 5, waiting: 5, ungrouped: 0)

    whole = no_issues(received: 6, waiting: 5, ungrouped: 1)
    third = run_command("{without_tables} --waiting-kib 0", input: report_line(2, "0x1220 0x1008"))
    expect third.exit_code == 0 and third.stdout == whole
    expect output_of("list --release 2")
      == no_issues_in_release(received: 6, waiting: 2, ungrouped: 1, others: 3)
    expect output_of("list --unmerged --release 0")
      == no_issues_in_release(received: 6, waiting: 0, ungrouped: 1, others: 5)
    expect output_of("list") == whole
  })
}

test "a release to list must be a whole number, as for a fix" with scenarios {
  release = each("", "1.2.3", "-1", "1.5", "two", "9223372036854775808")
  with_four_releases(() => {
    for command in ["list", "list --unmerged", "fix {draw_main}"] {
      ran = run_command("{command} --state s --release {release}")
      expect ran.exit_code == 2 and ran.stdout == "" and ran.stderr.contains("release")
    }
  })
}
