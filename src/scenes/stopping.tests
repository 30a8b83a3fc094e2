// What a worker saves and reports when a signal comes, its input breaks off or its last save fails.
import unix
import server/scenarios {
  FakeResponse, Peers, read_file_bytes, run_command, set_disk_fault, set_peer, start_command, wait,
  write_file,
}
import ../main { with_tool }
import ./helpers/commands { intake_command, summary, summary_of_intake, summary_of_list }
import ./helpers/fake_tables { FakeTables, table_json }
import ./helpers/report_lines { crash }

with Peers = FakeTables {}

test "a signal stops the worker, which saves and prints all that it has read" with scenarios {
  Peers.responses[2] = FakeResponse { body: table_json(2), delay_ms: 5000 }
  with_tool(() => {
    process = start_command(intake_command())
    process.type_text(crash(1, "00") + crash(2, "00") + `{"release":`)
    wait(1s)
    process.signal(each(:term, :int, :hup))
    expect process.wait_for_exit(1s) == 0 and process.stderr() == ""
    expect summary(process.stdout()) == "1 open main, 1 waiting"
    expect summary_of_intake("") == "2 open main"
  })
}

test "a signal during a pause leaves no report ungrouped" with scenarios {
  with_tool(() => {
    set_peer("tables", :slow(5s))
    process = start_command(intake_command("--waiting-kib 0"))
    process.type_text(crash(1, "10 01") + crash(1, "11 01"))
    wait(1s)
    process.signal(:term)
    expect process.wait_for_exit(5s) == 0
    expect summary(process.stdout()) == "2 open draw<main"
  })
}

test "of the signals that follow the first, only Ctrl-C cuts a pause short" with scenarios {
  (second, exit_code) = each((unix.SignalKind.term, 0), (:hup, 0), (:int, 130))
  with_tool(() => {
    set_peer("tables", :slow(5s))
    process = start_command(intake_command("--waiting-kib 0"))
    process.type_text(crash(1, "10 01"))
    for kind in [:int, second] {
      wait(1s)
      process.signal(kind)
    }

    expect process.wait_for_exit(5s) == exit_code
    if exit_code == 0 { expect summary_of_list() == "1 open draw<main" }
  })
}

test "if the last save fails, the issues are still printed" with scenarios {
  with_tool(() => {
    process = start_command(intake_command())
    wait(1s)
    set_disk_fault(:full)
    process.type_text(crash(1, "00"))
    process.close_input()
    expect process.wait_for_exit(1m) == 3
    expect summary(process.stdout()) == "1 open main"
  })
}

test "a failed last save is reported, even if the fixes can't be read" with scenarios {
  with_tool(() => {
    write_file("s/fixes", "damaged")
    process = start_command(intake_command())
    wait(1s)
    set_disk_fault(:full)
    process.type_text(crash(1, "00"))
    process.close_input()
    expect process.wait_for_exit(1m) == 3
    expect process.stderr().contains("the latest counts may not have been saved")
  })
}

test "whatever else goes wrong, the user is told just when counts weren't saved" with scenarios {
  is_disk_full = each(false, true)
  are_fixes_damaged = each(false, true)
  is_output_closed = each(false, true)
  bad_line = each("", "nonsense\n")
  with_tool(() => {
    if are_fixes_damaged { write_file("s/fixes", "damaged") }
    process = start_command(intake_command(), has_piped_output: true)
    wait(1s)
    if is_disk_full { set_disk_fault(:full) }
    if is_output_closed { process.close_output() }
    process.type_text(bad_line + crash(1, "00"))
    process.close_input()

    exit_code = process.wait_for_exit(1m)
    is_saved = read_file_bytes("s/ledger") is not none
    expect process.stderr().contains("may not have been saved") == not is_saved
    expect is_saved or exit_code == 3
    expect process.stderr().contains("s/fixes is damaged") == are_fixes_damaged
  })
}

// The input comes a byte at a time, and fails after 54, which is a line of `crash(1, "00")`.
const failing_input = "short_reads(stdin, 1), error(Stdin.read, 55, failed(other))"

test "the reports that came before the input broke off are counted" with scenarios {
  with_tool(() => {
    input = crash(1, "00").repeat(2)
    ran = simulate(replay: failing_input, () => run_command(intake_command(), input: input))
    expect ran.exit_code == 2 and summary(ran.stdout) == "1 open main"
    expect summary_of_list() == "1 open main"
  })
}

test "input that breaks off is reported, even if the fixes can't be read" with scenarios {
  with_tool(() => {
    write_file("s/fixes", "damaged")
    input = crash(1, "00").repeat(2)
    ran = simulate(replay: failing_input, () => run_command(intake_command(), input: input))
    expect ran.stderr.contains("standard input")
  })
}

test "when the input breaks off, each other failure is reported beside it" with scenarios {
  is_disk_full = each(false, true)
  print_failure = each("", "s/fixes is damaged", "output was lost")
  is_line_bad = each(false, true)
  with_tool(() => simulate(replay: failing_input, () => {
    if print_failure == "s/fixes is damaged" { write_file("s/fixes", "damaged") }
    process = start_command(intake_command(), has_piped_output: true)
    wait(1s)
    if is_disk_full { set_disk_fault(:full) }
    if print_failure == "output was lost" { process.close_output() }
    if is_line_bad { process.type_text("nonsense\n") }
    process.type_text(crash(1, "00").repeat(2))

    is_unwritable = is_disk_full or print_failure == "output was lost"
    expect process.wait_for_exit(1m) == if is_unwritable { 3 } else { 2 }
    log = process.stderr()
    expect log.contains("standard input") and log.contains(print_failure)
    expect log.contains("may not have been saved") == is_disk_full
    expect log.contains("rejected 1 line") == is_line_bad
  }))
}
