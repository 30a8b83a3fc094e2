// Which failed fetches are logged.
import server/scenarios { FakeResponse, Peers, start_command, wait }
import ../main { with_tool }
import ../symbols { app, function }
import ./helpers/commands { intake_command }
import ./helpers/fake_tables { FakeTables, not_found, upload }
import ./helpers/report_lines { Few, crash, report_line }

with Peers = FakeTables {}

test "the log says that a table is broken, though it was missing at first" with scenarios {
  Peers.responses[1] = not_found
  with_tool(() => {
    process = start_command(intake_command())
    process.type_text(report_line(1, "0x1120 0x1008"))
    wait(2s)  // The tries come after 0, 1, 3, 7 and 15 seconds.
    upload(1, [])
    wait(10s)
    upload(1, app + [function("part", 0x1100, 0x1180)])
    wait(10s)

    expect Peers.requested.size == 5
    expect process.stderr()
        .lines()
        .map(line => line.trim_prefix("release 1 is waiting for its table: "))
      == [
        "answered 404",
        "its table is broken: it has none of the app's functions",
        "its table is broken: the functions part and draw overlap",
      ]
  })
}

test "a reason is logged once, however many tables fail and however long ago" with scenarios {
  for release in 100..400 { Peers.responses[release] = not_found }
  with_tool(() => {
    process = start_command(intake_command("--waiting-kib 0"))
    for _ in 0..2 {
      process.type_text(List.filled_by(300, n => crash(100 + n, "00")).join(""))
      wait(5m)
    }

    expect Peers.requested.size >= 600 and process.stderr().count("answered 404") == 300
  })
}

table Answer | status: Int | body: Str          | reason: Str {
  good       | 200         | `{"functions":[{"name":"a","start":"0x0","end":"0x1"}]}` | ""
  missing    | 404         | ""                 | "answered 404"
  forbidden  | 403         | ""                 | "answered 403"
  failing    | 500         | ""                 | "answered 500"
  overloaded | 503         | ""                 | "answered 503"
  empty      | 200         | `{"functions":[]}` | "none of the app's functions"
  backwards  | 200         | `{"functions":[{"name":"a","start":"0x1","end":"0x0"}]}` | "ends before it starts"
}

// The release crashes, and then 64 others may push its table out of memory.
data Try { release: Few, answer: Answer, is_long_wait: Bool, is_pushed_out: Bool }

type Tries = List<Try> where it.size <= 8

test "the log has each try whose reason differs from its table's last, and no other" (tries: Tries)
    with scenarios {
  room = each(0, 64)  // Without room, the worker soon forgets that it wanted a table.
  with_tool(() => {
    process = start_command(intake_command("--waiting-kib {room} --patience 1s"))
    var answers = Map<Int, Answer>(), given = Map<Int, List<Answer>>()
    for Try { release, answer, is_long_wait, is_pushed_out } in tries {
      answers[release] = answer
      Peers.responses[release] = FakeResponse { status: answer.status, body: answer.body }
      process.type_text(crash(release, "00"))
      wait(1100ms)
      if is_pushed_out {
        process.type_text(List.filled_by(64, n => crash(100 + n, "00")).join(""))
      }

      wait(if is_long_wait { 70s } else { 2s })

      for asked in replace(edit Peers.requested, []) {
        if asked < 100 { given.get_or_insert(asked, []).push(answers[asked]) }
      }
    }

    wait(10ms)  // for a try that's under way
    for release, edit expected in given {
      expected.dedup()
      expected.retain(answer => answer is not :good)
      logged = process.stderr().lines().filter(line => line.starts_with("release {release} "))
      expect logged.size == expected.size
      for at, line in logged { expect line.ends_with(expected[at].reason) }
    }
  })
}
