// How a table's entries put a report in an issue, and which tables are broken.
import json
import server/scenarios { Peers, run_command, start_command, wait }
import ../listing { Listing }
import ../main { with_tool }
import ../symbols { Function, abort, app, function }
import ./helpers/commands {
  intake_command, only_issue, summary, summary_of_intake, summary_of_list,
}
import ./helpers/fake_tables { FakeTables, upload }
import ./helpers/report_lines { crash, report_line }

with Peers = FakeTables {}

test "reports are grouped across releases, and each table is fetched once" with scenarios {
  with_tool(() => {
    input = crash(1, "10 01") + crash(2, "31 20 33 15 06") + crash(1, "20 01") + crash(1, "11 02")
    expect summary_of_intake(input) == "3 open draw<main, 1 open save<main"
    expect Peers.requested.sorted() == [1, 2]
  })
}

test "a call that ends its function is blamed on that function" with scenarios {
  (addresses, functions, id) = each(
    ("0x9010 0x1200 0x1008", "draw main", "426432afb25caf4b"),
    ("0x9010 0x1200 0x1100", "draw main", "426432afb25caf4b"),
    ("0x9010 0x1201 0x1008", "save main", "8562ef63cda84885"),
    ("0x1200 0x1008", "save main", "8562ef63cda84885"),
    ("0x9010 0x1300 0x1008", "save main", "8562ef63cda84885"),
    ("0x1120 0x1000", "draw <unknown>", "0443831db9bbff46"),
    ("0x1120 0x0", "draw <unknown>", "0443831db9bbff46"),
    ("0x1120 0xffffffffffffffff", "draw top", "d5f54e3fa02e30a1"),
  )

  upload(1, app + [function("top", 0xffffffffffffff00, 0xffffffffffffffff)])
  with_tool(() => {
    issue = only_issue(report_line(1, addresses))
    expect issue.functions.join(" ") == functions and issue.id == id
    expect issue.examples[0].addresses.map(address => address.text()).join(" ") == addresses
  })
}

const end_marker = function("_end", 0x1300, 0x1300)

test "an alias or an empty symbol doesn't have a table refused" with scenarios {
  upload(1, app + [each(function("draw_alias", 0x1100, 0x1200), end_marker)])
  with_tool(() => {
    expect summary_of_intake(report_line(1, "0x1120 0x1008")) == "1 open draw<main"
  })
}

test "aliases are one function, under the app's name that sorts first" with scenarios {
  var entries = app + [
    function("draw_alias", 0x1100, 0x1200),
    function("Store", 0x1200, 0x1300),
    function("Copy", 0x1200, 0x1300, is_library: true),
    function("mark", 0x1150, 0x1150),
  ]

  if each(false, true) { entries.reverse() }
  upload(1, entries)
  with_tool(() => {
    ran = run_command(
      intake_command(),
      input: report_line(1, "0x1150 0x1008") + report_line(1, "0x1220 0x1008"),
    )
    expect summary(ran.stdout) == "1 open draw<main, 1 open Store<main"
    expect json.decode<Listing>(ran.stdout).issues[1].id == "6e4bbabc34a0bf08"
  })
}

test "any other overlap, or an end before its start, breaks a table" with scenarios {
  entry = each(function("part", 0x1100, 0x1180), function("backwards", 0x1400, 0x1300))
  upload(1, app + [entry])
  with_tool(() => {
    ran = run_command(intake_command(), input: report_line(1, "0x1120 0x1008"))
    expect ran.exit_code == 0 and summary(ran.stdout) == "1 waiting"
    expect ran.stderr.contains("its table is broken") and ran.stderr.contains(entry.name)
  })
}

test "a table with none of the app's functions leaves its reports for a mended one" with scenarios {
  upload(1, each(List<Function>(), [abort], [abort, end_marker]))
  with_tool(() => {
    input = report_line(1, "0x1120 0x1008") + report_line(1, "0x1220 0x1008")
    ran = run_command(intake_command(), input: input)
    expect ran.exit_code == 0 and summary(ran.stdout) == "2 waiting"
    expect ran.stderr.contains("release 1 is waiting for its table: its table is broken")

    upload(1, app)
    expect summary_of_intake("") == "1 open draw<main, 1 open save<main"
  })
}

test "an empty table is tried again while the worker runs" with scenarios {
  upload(1, [])
  with_tool(() => {
    process = start_command(intake_command())
    process.type_text(report_line(1, "0x1120 0x1008"))
    wait(1m)
    upload(1, app)
    wait(33s)  // for the next try, and the next save
    expect summary_of_list() == "1 open draw<main"
  })
}
