// What each command does with a folder that's missing, or has a file that can't be read.
import file_details
import io
import server/scenarios {
  CommandResult, Peers, main_host, read_file_bytes, run_command, write_file,
}
import ../main { with_tool }
import ./helpers/commands {
  intake_command, no_issues, output_of, saved_files, summary_of_intake, without_tables,
}
import ./helpers/fake_tables { FakeTables }
import ./helpers/report_lines { crash, report_line }
import ./helpers/sample_issues {
  draw_all_main, draw_main, draw_merge, draw_save_main, with_five_issues,
}

with Peers = FakeTables {}

test "merge and unmerge need a folder that an intake has saved in" with scenarios {
  command = each("merge {draw_main} --depth 1", "unmerge {draw_merge}")
  with_tool(() => {
    write_file("empty/other", "")
    for folder in ["nowhere", "empty"] {
      expect run_command("{command} --state {folder}") == CommandResult {
        exit_code: 2,
        stderr: "crashes: no intake has saved anything in that folder\n",
      }
    }
  })
}

test "a damaged ledger is refused and left alone" with scenarios {
  with_tool(() => {
    expect run_command("list --state s").exit_code == 2
    _ = summary_of_intake(crash(1, "00"))
    saved = read_file_bytes("s/ledger") else panic("it was saved")
    write_file("s/ledger", saved[..saved.size - 1])

    expect run_command(intake_command()).exit_code == 2
    expect read_file_bytes("s/ledger") == copy saved[..saved.size - 1]
  })
}

test "an intake prints no list if the ledger is damaged" with scenarios {
  with_tool(() => {
    write_file("s/ledger", "not a saved file")
    ran = run_command(without_tables, input: report_line(1, "0x1120 0x1008"))
    expect ran.exit_code == 2 and ran.stdout == "" and ran.stderr.contains("s/ledger is damaged")
  })
}

test "unreadable fixes fail an intake after it has saved, and then a fix" with scenarios {
  with_tool(() => {
    write_file(if each(false, true) { "s/fixes/x" } else { "s/fixes" }, "not a saved file")
    for command in [without_tables, "fix {draw_main} --state s --release 5"] {
      ran = run_command(command, input: report_line(1, "0x1120 0x1008"))
      expect ran.exit_code == 2 and ran.stdout == "" and ran.stderr.contains("fixes")
    }
  })
}

test "damaged merges fail an intake after it has saved" with scenarios {
  with_tool(() => {
    write_file("s/merges", "not a saved file")
    ran = run_command(without_tables, input: report_line(1, "0x1120 0x1008"))
    expect ran.exit_code == 2 and ran.stdout == "" and ran.stderr.contains("s/merges is damaged")
    expect output_of("list --unmerged") == no_issues(received: 1, waiting: 1, ungrouped: 0)
  })
}

test "a folder with a damaged file is refused and left alone" with scenarios {
  name = each("ledger", "fixes", "merges")
  with_five_issues(() => {
    _ = output_of("merge {draw_save_main} --depth 1")
    write_file("s/{name}", "damaged")
    before = saved_files()
    for command in [
      "list",
      "list --release 1",
      "merge {draw_save_main} --depth 2",
      "unmerge {draw_merge}",
      "fix {draw_all_main} --release 2",
    ] {
      ran = run_command("{command} --state s")
      expect ran.exit_code == 2 and ran.stdout == "" and ran.stderr.contains("s/{name} is damaged")
    }

    expect saved_files() == before
    for option in ["", "--release 1"] {
      expect (run_command("list --state s --unmerged {option}").exit_code == 0)
        == (name == "merges")
    }
  })
}

test "a fix doesn't write through a link that list refuses" with scenarios {
  with_five_issues(() => {
    _ = output_of("fix {draw_main} --release 3")
    main_host().run_function(() => {
      io.rename("s/fixes", "s/real")
      file_details.make_symlink("real", "s/fixes")
    })

    before = read_file_bytes("s/real")
    ran = run_command("fix {draw_main} --state s --release 5")
    expect ran.exit_code == 2 and ran.stdout == "" and read_file_bytes("s/real") == before
  })
}

type Spoiling = damage | link_beside | link_outside | broken_link | folder | deny

fn spoil(name: Str, spoiling: Spoiling) {
  if spoiling is :damage { return write_file("s/{name}", "not a saved file") }
  if spoiling is :deny {
    return main_host().edit_disk(disk => disk.denied.push("s/{name}"))
  }

  main_host().run_function(() => {
    if spoiling is :link_outside {
      io.rename("s/{name}", "real")
    } else {
      io.rename("s/{name}", "s/real")
    }

    match spoiling {
      :link_beside => file_details.make_symlink("real", "s/{name}")
      :link_outside => file_details.make_symlink("../real", "s/{name}")
      :broken_link => file_details.make_symlink("nothing", "s/{name}")
      else => io.make_folders("s/{name}/x")
    }
  })
}

fn all_files() -> Map<Text, List<u8>> { main_host().edit_disk(disk => copy disk.files) }

test "what list can't read, every change refuses in the same words, whatever the id"
    with scenarios {
  name = each("ledger", "fixes", "merges")
  spoiling = each(Spoiling.all)
  with_five_issues(() => {
    for command in ["fix {draw_all_main} --release 3", "merge {draw_save_main} --depth 1"] {
      _ = output_of(command)
    }

    spoil(name, spoiling)
    before = all_files()
    refusal = run_command("list --state s")
    expect refusal.exit_code == 2 and refusal.stdout == "" and refusal.stderr.contains(name)

    for id in [draw_all_main, draw_merge, draw_save_main, "abc"] {
      for command in ["fix {id} --release 5", "merge {id} --depth 2", "unmerge {id}"] {
        expect run_command("{command} --state s") == refusal
        expect all_files() == before
      }
    }
  })
}
