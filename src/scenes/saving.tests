// What a worker saves, and how it keeps its folder to itself.
import codec
import io
import json
import server/scenarios {
  CommandResult, Peers, main_host, power_loss, remove_file, run_command, set_disk_fault,
  start_command, wait, write_file,
}
import ../listing { Listing }
import ../main { with_tool }
import ../symbols { app }
import ./helpers/commands { intake_command, summary, summary_of_intake, summary_of_list }
import ./helpers/fake_tables { FakeTables, not_found, upload }
import ./helpers/report_lines { crash, crash_under_draw }

with Peers = FakeTables {}

test "the next run carries on with the counts and the waiting reports" with scenarios {
  Peers.responses[2] = not_found
  with_tool(() => {
    expect summary_of_intake(crash(1, "00") + crash(2, "00")) == "1 open main, 1 waiting"
    expect summary_of_list() == "1 open main, 1 waiting"
    Peers.responses.clear()
    expect summary_of_intake("") == "2 open main"
  })
}

test "a running worker's counts can be listed, and survive a power cut" with scenarios {
  with_tool(() => {
    process = start_command(intake_command())
    for count in 1..=2 {
      process.type_text(crash(1, "00"))
      wait(3s)
      expect summary_of_list() == "{count} open main"
    }

    power_loss()
    expect summary_of_intake(crash(1, "00")) == "3 open main"
  })
}

// An earlier version saved these, in hex. It put a crash under draw and one under save, both from
// release 1, in the issue <unknown>, which was then fixed in release 2. `crash_under_save` waits.
const earlier_ledger =
  "841e365e3e268672e803006261493c756e6b6e6f776e3e834596cec445e4620102a202ae01c2aa8248be"
    + "78c5016443307830463078313132304630783130303846307837663030e08248be78c501644330783046"
    + "3078313232304630783130303846307837663030e002853c40af5495b745e4abed0018c00301628248be"
    + "78c5026443307830463078313232304630783130303846307837663030841a213c40c2aa45e402006001"

const earlier_fixes = "8149b262503732303731383431653936393832393502"

test "saved issues and fixes stay as they are, whatever rule grouped them" with scenarios {
  for release in [1, 2] { upload(release, app) }
  with_tool(() => {
    write_file("s/ledger", codec.from_hex(earlier_ledger) else panic("it's hex"))
    write_file("s/fixes", codec.from_hex(earlier_fixes) else panic("it's hex"))
    expect summary_of_list() == "2 fixed <unknown>, 1 waiting"
    expect summary_of_list("--release 1") == "2 fixed <unknown>, 1 in other releases"
    expect summary_of_list("--release 2") == "1 waiting, 2 in other releases"

    ran = run_command(intake_command(), input: crash_under_draw)
    expect summary(ran.stdout)
      == "2 fixed <unknown>, 1 open <unknown><save<main<<unknown>, "
        + "1 open <unknown><draw<main<<unknown>"
    expect json.decode<Listing>(ran.stdout).issues.map(issue => issue.id)
      == ["72071841e9698295", "419b9e1f0cfdbd37", "cf208f4f880a953b"]
  })
}

test "counting goes on while the disk is full" with scenarios {
  with_tool(() => {
    process = start_command(intake_command())
    wait(1s)
    set_disk_fault(:full)
    process.type_text(crash(1, "00"))
    wait(1m)
    expect process.stderr().count("can't save") == 1

    set_disk_fault(:ok)
    wait(3s)
    expect summary_of_list() == "1 open main"
  })
}

test "whatever fails, saved counts are kept and no report is counted twice" with scenarios {
  with_tool(() => {
    _ = summary_of_intake(crash(1, "00"))
    ran = simulate(() => run_command(intake_command(), input: crash(2, "00") + crash(3, "00")))

    after = summary_of_intake("")
    has_broken_off = ran.exit_code >= 2 and ran.stderr.contains("standard input")
    expect after == "3 open main"
      or (ran.exit_code != 0 and after == "1 open main")
      or (has_broken_off and after == "2 open main")
  })
}

test "a second worker is kept out of the folder" with scenarios {
  with_tool(() => {
    _ = start_command(intake_command())
    wait(1s)
    expect run_command(intake_command(), input: crash(1, "00"))
      == CommandResult { exit_code: 2, stderr: "crashes: another intake is using s\n" }
  })
}

test "a second worker is kept out even if the lock file has been removed" with scenarios {
  with_tool(() => {
    _ = start_command(intake_command())
    wait(1s)
    remove_file("s/lock")
    expect run_command(intake_command(), input: crash(1, "00"))
      == CommandResult { exit_code: 2, stderr: "crashes: another intake is using s\n" }
  })
}

type Meddling = remove_lock | replace_lock | move_folder | remove_folder

fn meddle(meddling: Meddling) {
  main_host().run_function(() => match meddling {
    :remove_lock => io.remove("s/lock")
    :replace_lock => io.save("s/lock", "")
    :move_folder => io.rename("s", "moved")
    :remove_folder => io.remove_tree("s")
  })
}

test "whatever is done to the folder, a worker that succeeds has its counts kept" with scenarios {
  meddling = each(Meddling.all)
  second_ends_first = each(false, true)
  with_tool(() => {
    first = start_command(intake_command())
    wait(3s)
    meddle(meddling)
    second = start_command(intake_command())
    wait(1s)

    var workers = [(first, "10", "1 open draw"), (second, "20", "1 open save")]
    if second_ends_first { workers.reverse() }
    for (process, place, _) in workers {
      if process.exit_code() is not none { continue }
      process.type_text(crash(1, place))
      process.close_input()
      _ = process.wait_for_exit(1s)
    }

    lists = ["s", "moved"].map(name => run_command("list --state {name}"))
    for (process, _, issue) in workers {
      is_kept = lists.any(ran => ran.exit_code == 0 and summary(ran.stdout).contains(issue))
      expect is_kept == (process.exit_code() == 0)
    }

    expect first.exit_code() == if meddling is :remove_folder { 3 } else { 0 }
  })
}
