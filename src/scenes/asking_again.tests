// How a full area has missing or broken tables asked for again, before reports are given up.
import server/scenarios { FakeResponse, Peers, start_command, wait }
import ../main { with_tool }
import ../symbols { app }
import ./helpers/commands { intake_command, summary, summary_at_end, summary_of_list }
import ./helpers/fake_tables {
  FakeTables, empty_table, is_read_after, is_read_within, not_found, table_json, upload,
}
import ./helpers/report_lines { crash, draw_flood, flood, report_line }

with Peers = FakeTables {}

test "a flood that comes after its table was uploaded is all grouped" with scenarios {
  Peers.responses[0] = not_found
  Peers.responses[1] = each(not_found, empty_table)
  (others, waiting) = each((0, ""), (100, ", 100 waiting"))
  with_tool(() => {
    process = start_command(intake_command("--waiting-kib 64"))
    process.type_text(draw_flood(0, others) + report_line(1, "0x1120 0x1008"))
    wait(4s)
    upload(1, app)
    wait(1s)
    process.type_text(draw_flood(1, 5000))
    expect summary_at_end(process) == "5001 open draw<main{waiting}"
  })
}

type Rivals = List<u8> where it.size <= 7

test "no report is given up once its table has been on the server for a second" (
  rivals: Rivals,
  missing_for: u8,
  uploaded_for: u8,
  download_time: u8,
  was_broken: Bool,
) with scenarios {
  room = each(0, 2, 16)
  for release in 1..=8 {
    Peers.responses[release] = if was_broken { empty_table } else { not_found }
  }

  with_tool(() => {
    process = start_command(intake_command("--waiting-kib {room}"))
    for at, stacks in rivals { process.type_text(draw_flood(2 + at, Int(stacks) / 8)) }
    process.type_text(crash(1, "20 01"))
    wait(1s + 200ms * Int(missing_for))

    Peers.responses[1] = FakeResponse { body: table_json(1), delay_ms: 20 * Int(download_time) }
    wait(1010ms + 100ms * Int(uploaded_for))
    process.type_text(flood(1))
    expect summary_at_end(process).starts_with("256 open draw<main")
  })
}

test "asking again in vain rules out another pause for ten times as long" with scenarios {
  (answer_ms, patience, pause) = each((300, 30s, 300ms), (2000, 30s, 2s), (5000, 1s, 1s))
  (is_too_soon, margin) = each((true, -500ms), (false, 500ms))
  Peers.responses[1] = not_found
  with_tool(() => {
    process = start_command(intake_command("--waiting-kib 2 --patience {patience}"))
    process.type_text(crash(1, "10 01"))
    wait(65s)  // The usual tries come at about 61 and 91 seconds.

    Peers.responses[1] = FakeResponse { ..not_found, delay_ms: answer_ms }
    process.type_text(flood(1) + crash(2, "00"))
    expect is_read_after(pause, 2)

    wait(pause * 10 + margin)
    process.type_text(flood(1) + crash(3, "00"))
    expect is_read_after(if is_too_soon { 0s } else { pause }, 3)
  })
}

test "a steady flood has its missing table asked for once a second" with scenarios {
  Peers.responses[1] = not_found
  with_tool(() => {
    process = start_command(intake_command("--waiting-kib 0 --patience {each(0s, 30s)}"))
    for _ in 0..105 {
      process.type_text(crash(1, "00"))
      wait(100ms)
    }

    expect 10 <= Peers.requested.size <= 11
  })
}

test "a table that meets an outage when it's asked for again is waited for" with scenarios {
  Peers.responses[1] = not_found
  with_tool(() => {
    process = start_command(intake_command("--waiting-kib 2"))
    process.type_text(crash(1, "10 01"))
    wait(5s)
    Peers.responses[1] = FakeResponse { status: 503 }
    process.type_text(flood(1))
    wait(1s)
    Peers.responses.clear()
    expect summary_at_end(process) == "257 open draw<main"
  })
}

test "a missing table that often meets an outage doesn't keep the input blocked" with scenarios {
  Peers.responses[1] = not_found
  with_tool(() => {
    process = start_command(intake_command("--waiting-kib 2"))
    process.type_text(crash(1, "10 01"))
    wait(65s)

    // The extra try is refused, so the input pauses until the usual one, at about 91 seconds.
    Peers.responses[1] = FakeResponse { status: 429 }
    process.type_text(flood(1) + crash(2, "00"))
    wait(1s)
    Peers.responses[1] = not_found
    expect not is_read_within(24s, 2) and is_read_within(2s, 2)

    wait(3s)
    Peers.responses[1] = FakeResponse { status: 429 }
    process.type_text(flood(1) + crash(3, "00"))
    expect is_read_after(0s, 3)
  })
}

test "asking again for many slow, missing tables stops no other release" with scenarios {
  for release in 10..50 {
    Peers.responses[release] = FakeResponse { ..not_found, delay_ms: 2000 + 37 * release }
  }

  patience = each(0s, 100ms, 30s)
  with_tool(() => {
    process = start_command(intake_command("--waiting-kib 16 --patience {patience}"))
    process.type_text(List.filled_by(40, n => crash(10 + n, "00").repeat(2)).join(""))
    wait(2m)

    // A stack that never fits has the worker ask again whenever it may.
    for second in 0..60 {
      process.type_text(crash(10, "01 ".repeat(2100)))
      if second == 30 { process.type_text(crash(1, "10 01")) }
      wait(1s)
    }

    expect summary_of_list().starts_with("1 open draw<main, 80 waiting")
  })
}

test "200 missing tables hardly delay a release that has its table" with scenarios {
  for release in 100..300 { Peers.responses[release] = not_found }
  with_tool(() => {
    process = start_command(intake_command("--waiting-kib 64"))
    for n in 0..10_000 {
      process.type_text(report_line(100 + n % 200, "0x{n.hex(1)}") + crash(1, "10 01"))
    }

    process.close_input()
    expect process.wait_for_exit(3s) == 0
    expect summary(process.stdout()).starts_with("10000 open draw<main, ")
  })
}
