// What a full waiting area gives up, and how the input pauses for tables that are on their way.
import server/scenarios { FakeResponse, Peers, run_command, set_peer, start_command, wait }
import ../main { with_tool }
import ./helpers/commands {
  expect_refused, intake_command, no_issues, no_issues_in_release, output_of, summary,
  summary_of_intake, summary_of_list, without_tables,
}
import ./helpers/fake_tables {
  FakeTables, bad_answers, is_read_after, is_read_within, never_answers, not_found, table_json,
}
import ./helpers/report_lines { crash, crash_under_draw, crash_under_save, flood, report_line }
import ./helpers/sample_issues { draw_main }

with Peers = FakeTables {}

test "a flood of one crash keeps its whole count, however long its table takes" with scenarios {
  Peers.responses[1] = not_found
  with_tool(() => {
    process = start_command(intake_command("--waiting-kib 1"))
    process.type_text(crash(1, "10 01").repeat(2000))
    wait(1m)
    Peers.responses.clear()
    wait(1m)
    process.close_input()
    expect process.wait_for_exit(1s) == 0
    expect summary(process.stdout()) == "2000 open draw<main"
  })
}

test "a full area gives up the rarest stacks, and keeps a common one" with scenarios {
  with_tool(() => {
    rare = List.filled_by(6, n => report_line(2, "0x{2 + n}")).join("")
    ran = run_command(
      "{without_tables} --waiting-kib 1",
      input: report_line(1, "0x1").repeat(5) + rare,
    )
    expect ran.exit_code == 0 and ran.stdout == no_issues(received: 11, waiting: 9, ungrouped: 2)
    expect output_of("list --release 1")
      == no_issues_in_release(received: 11, waiting: 5, ungrouped: 2, others: 4)
  })
}

test "reports whose addresses had to be given up count as ungrouped" with scenarios {
  with_tool(() => {
    input = crash_under_draw + crash_under_save
    ran = run_command("{without_tables} --waiting-kib 0", input: input)
    expect ran.exit_code == 0 and ran.stdout == no_issues(received: 2, waiting: 0, ungrouped: 2)
  })
}

test "a run with a smaller area keeps the waiting reports until it needs room" with scenarios {
  Peers.responses[1] = not_found
  with_tool(() => {
    expect summary_of_intake(flood(1)) == "256 waiting"
    expect summary_of_intake(crash(1, "10 01"), "--waiting-kib 2") == "257 waiting"
    expect summary_of_intake(crash(1, "20 01"), "--waiting-kib 2") == "11 waiting, 247 ungrouped"
  })
}

test "a run with no room keeps what waits, and has no issue to fix" with scenarios {
  with_tool(() => {
    first = run_command(without_tables, input: report_line(1, "0x1120 0x1008"))
    expect first.exit_code == 0 and first.stdout == no_issues(received: 1, waiting: 1, ungrouped: 0)

    input = report_line(2, "0x1120 0x1008")
      + report_line(1, "0x1120 0x1008")
      + report_line(2, "0x1220 0x1008")
    second = run_command("{without_tables} --waiting-kib 0", input: input)
    expect second.exit_code == 0
    expect second.stdout == no_issues(received: 4, waiting: 2, ungrouped: 2)
    expect_refused("fix {draw_main} --release 5", "there's no issue {draw_main}")
  })
}

test "a full area pauses the input for a table that's on its way" with scenarios {
  room = each(0, 2)
  with_tool(() => {
    set_peer("tables", :slow(5s))
    expect summary_of_intake(flood(1) + flood(2), "--waiting-kib {room}") == "512 open draw<main"
  })
}

test "a flood for a table that never comes is counted, and spares other releases" with scenarios {
  Peers.responses[1] = FakeResponse { status: each(404, 500) }
  with_tool(() => {
    process = start_command(intake_command("--waiting-kib 2"))
    process.type_text(flood(2) + flood(1) + flood(2))
    process.close_input()

    // That allows for one pause, and for the wait at the end.
    expect process.wait_for_exit(61s) == 0
    expect summary(process.stdout()) == "512 open draw<main, 10 waiting, 246 ungrouped"
  })
}

test "a new release loses no report after another's table has outlasted a pause" with scenarios {
  Peers.responses[1] = FakeResponse { status: 503 }
  Peers.responses[2] = FakeResponse { body: table_json(2), delay_ms: 500 }
  with_tool(() => {
    expect summary_of_intake(flood(1) + flood(2), "--waiting-kib 2").starts_with("256 open draw")
  })
}

test "whatever two other tables do, a release whose table comes loses no report" with scenarios {
  Peers.responses[1] = FakeResponse { body: table_json(1), delay_ms: 100 }
  Peers.responses[2] = FakeResponse { body: table_json(2), delay_ms: 9000 }
  for release in [3, 4] { Peers.responses[release] = bad_answers[each(0..4)] }
  room = each(0, 2)
  order = each([3, 4, 1, 2], [3, 1, 4, 2], [2, 3, 4, 1])
  is_mixed = each(false, true)
  with_tool(() => {
    floods = order.map(release => flood(release).lines().map(line => "{line}\n"))
    input = if is_mixed {
      List.filled_by(4 * 256, n => copy floods[n % 4][n / 4]).join("")
    } else {
      floods.map(lines => lines.join("")).join("")
    }

    expect summary_of_intake(input, "--waiting-kib {room}").starts_with("512 open draw<main, ")
  })
}

test "with a full area, a stuck table delays another release by one pause" with scenarios {
  Peers.responses[1] =
    each(FakeResponse { status: 503 }, FakeResponse { status: 429 }, never_answers)
  (option, patience) = each(("", 30s), ("--patience 4s", 4s))
  with_tool(() => {
    process = start_command(intake_command("--waiting-kib 2 {option}"))
    process.type_text(flood(1) + crash(2, "20 01"))
    expect not is_read_within(patience - 100ms, 2)
    expect is_read_within(200ms, 2)
    wait(2100ms)
    expect summary_of_list() == "1 open save<main, 10 waiting, 246 ungrouped"
  })
}

test "a table that outlasts a pause gets no other for ten times as long" with scenarios {
  Peers.responses[1] = each(FakeResponse { status: 503 }, never_answers)
  with_tool(() => {
    process = start_command(intake_command("--waiting-kib 2"))
    process.type_text(flood(1))
    wait(30s + 299s)
    process.type_text(flood(1) + crash(2, "20 01"))
    expect is_read_within(100ms, 2)

    wait(2s)
    process.type_text(flood(1) + crash(3, "20 01"))
    expect not is_read_within(30s - 100ms, 3)
    expect is_read_within(200ms, 3)
  })
}

test "a dead server costs two pauses, however many new releases crash" with scenarios {
  for release in 1..=20 { Peers.responses[release] = never_answers }
  with_tool(() => {
    process = start_command(intake_command("--waiting-kib 0"))
    process.type_text(List.filled_by(20, n => crash(n + 1, "00")).join(""))
    wait(60s - 100ms)
    expect summary_of_list() == "3 ungrouped"
    wait(2200ms)
    expect summary_of_list() == "20 ungrouped"
  })
}

test "a missing table doesn't count as new again when its reports are all given up" with scenarios {
  for release in [1, 3] {
    Peers.responses[release] = FakeResponse { ..not_found, delay_ms: 2000 }
  }

  room = each(0, 2)
  with_tool(() => {
    process = start_command(intake_command("--waiting-kib {room}"))
    process.type_text((flood(1) + flood(3)).repeat(10) + crash(2, "20 01"))

    // Two first tries take 2 seconds each, and release 1's second try then has 1 to go.
    expect is_read_after(5s, 2)
    wait(1m)
    expect summary_of_list().starts_with("1 open save<main, ")
    expect process.stderr().count("is waiting for its table") == 2
  })
}
