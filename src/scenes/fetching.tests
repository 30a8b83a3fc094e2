// When each table is fetched, and how long the worker waits for one at the end of its input.
import json
import server/scenarios { FakeResponse, Peers, run_command, set_peer, start_command, wait }
import ../listing { Listing }
import ../main { with_tool }
import ./helpers/commands { intake_command, summary, summary_of_intake, summary_of_list }
import ./helpers/fake_tables {
  FakeTables, bad_answers, is_read_within, never_answers, not_found, table_json,
}
import ./helpers/report_lines { crash, flood }

with Peers = FakeTables {}

test "tables are fetched side by side" with scenarios {
  with_tool(() => {
    set_peer("tables", :slow(5s))
    input = List.filled_by(8, release => crash(release, "00")).join("")
    expect summary_of_intake(input, "--patience 6s") == "8 open main"
  })
}

test "a table that's uploaded late gets the reports that waited for it" with scenarios {
  Peers.responses[1] = not_found
  with_tool(() => {
    process = start_command(intake_command())
    process.type_text(crash(1, "10 01"))
    wait(2m)
    Peers.responses.clear()
    wait(31s)
    process.close_input()
    expect process.wait_for_exit(1s) == 0
    expect summary(process.stdout()) == "1 open draw<main"
  })
}

test "a table that's missing, broken or stuck holds up no other release" with scenarios {
  Peers.responses[1] = each(
    not_found,
    FakeResponse { status: 500 },
    FakeResponse { body: table_json(1)[..50] },
    FakeResponse { body: table_json(1), delay_ms: 3_600_000 },
  )

  with_tool(() => {
    ran = run_command(intake_command(), input: crash(1, "10 01") + crash(2, "20 01"))
    expect summary(ran.stdout) == "1 open save<main, 1 waiting"
    expect ran.stderr.count("release 1 is waiting for its table") == 1
  })
}

test "while the area has room, a bad table doesn't delay another release at all" with scenarios {
  Peers.responses[1] =
    each(not_found, FakeResponse { status: 503 }, FakeResponse { body: "broken" }, never_answers)
  with_tool(() => {
    process = start_command(intake_command())
    process.type_text(flood(1) + crash(2, "20 01"))
    expect is_read_within(100ms, 2)
    wait(2100ms)  // for the next save
    expect summary_of_list() == "1 open save<main, 256 waiting"
  })
}

test "a table that never answers takes one of the eight fetches for ten seconds" with scenarios {
  (stuck, delay) = each((7, 0s), (8, 10s), (16, 20s))
  for release in 1..=stuck { Peers.responses[release] = never_answers }
  with_tool(() => {
    process = start_command(intake_command())
    process.type_text(List.filled_by(stuck, n => crash(n + 1, "00")).join("") + crash(0, "20 01"))
    expect is_read_within(delay + 100ms, 0)
    wait(2100ms)
    expect summary_of_list() == "1 open save<main, {stuck} waiting"
  })
}

test "a table that failed once is tried again amid a stream of made-up releases" with scenarios {
  Peers.responses[1] = FakeResponse { status: 503 }
  for release in 100..400 {
    Peers.responses[release] = FakeResponse { ..not_found, delay_ms: 1000 }
  }

  with_tool(() => {
    process = start_command(intake_command())
    process.type_text(crash(1, "10 01"))
    wait(100ms)
    Peers.responses.swap_remove(1)

    // Ten new releases a second are more than the eight fetches can keep up with.
    for second in 0..30 {
      made_up = List.filled_by(10, n => crash(100 + 10 * second + n, "00")).join("")
      process.type_text(made_up + crash(1, "10 01"))
      wait(1s)
    }

    expect summary_of_list().contains("open draw<main")
  })
}

test "made-up releases that an earlier run left waiting don't hold back real ones" with scenarios {
  Peers.responses[1] = not_found
  for release in 100..200 {
    Peers.responses[release] = FakeResponse { ..not_found, delay_ms: 1000 }
  }

  with_tool(() => {
    made_up = List.filled_by(100, n => crash(100 + n, "00")).join("")
    expect summary_of_intake(made_up + flood(1), "--patience 0s") == "356 waiting"

    // There's time to try fewer than half of the tables.
    Peers.responses.swap_remove(1)
    expect summary_of_intake(crash(2, "20 01"), "--patience 5s")
      == "256 open draw<main, 1 open save<main, 100 waiting"
  })
}

test "every report is counted once while the server fails and fetches overlap" with scenarios {
  with_tool(() => {
    set_peer("tables", :flaky(40), optional: true)
    input = List.filled_by(36, n => crash(n % 12, "1{n / 12} 01")).join("")
    _ = simulate(only: [], () => summary_of_intake(input, "--waiting-kib 2 --patience 2s"))

    set_peer("tables", :ok)
    after = json.decode<Listing>(run_command(intake_command()).stdout)
    expect after.received == 36 and after.waiting == 0
    expect after.issues.map(issue => issue.count) == [36 - after.ungrouped]
  })
}

test "only a table that may still come is waited for, and no redirect is followed" with scenarios {
  (status, is_on_its_way) = each((302, false), (403, false), (408, true), (429, true), (503, true))
  Peers.responses[1] = FakeResponse { status, headers: [("location", "/2.json")] }
  with_tool(() => {
    process = start_command(intake_command())
    process.type_text(crash(1, "00"))
    process.close_input()
    expect (process.wait_for_exit(29s) is none) == is_on_its_way
    expect process.wait_for_exit(2s) == 0
    expect summary(process.stdout()) == "1 waiting" and not Peers.requested.has(2)
  })
}

test "the worker doesn't wait at the end for a table whose reports were given up" with scenarios {
  Peers.responses[1] = FakeResponse { status: 503 }
  with_tool(() => {
    process = start_command(intake_command("--waiting-kib 0"))
    process.type_text(crash(1, "00"))
    wait(1m)
    process.close_input()
    expect process.wait_for_exit(1s) == 0
    expect summary(process.stdout()) == "1 ungrouped"
  })
}

test "the worker waits only for a table that's on its way and has a report for it" with scenarios {
  (answer, is_on_its_way) = each((0, false), (1, true), (2, false), (3, true))
  Peers.responses[1] = bad_answers[answer]
  Peers.responses[2] = not_found
  is_held = each(false, true)
  does_input_end = each(false, true)
  with_tool(() => {
    too_long = "01 ".repeat(200)
    process = start_command(intake_command("--waiting-kib 1"))
    process.type_text(crash(1, if is_held { "00" } else { too_long[..] }))
    wait(10m)  // for any pause, and the wariness after it

    is_prompt = if does_input_end {
      process.close_input()
      process.wait_for_exit(1s) == 0
    } else {
      process.type_text(crash(2, too_long) + crash(3, "00"))
      is_read_within(1s, 3)
    }

    expect is_prompt == not (is_on_its_way and is_held)
  })
}
