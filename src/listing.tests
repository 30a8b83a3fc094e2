import ./causes { table_of }
import ./reports { Report, stack_of }

test "the list has the commonest issue first, with its status, counts and examples" {
  symbols = table_of("main draw")
  var ledger = Ledger.new()
  ledger.group(Report { stack: stack_of(1, [0]) }, symbols)
  ledger.group(Report { stack: stack_of(2, [16, 1]), details: "on a phone" }, symbols)
  ledger.group(Report { stack: stack_of(1, [17, 1]) }, symbols)
  ledger.hold(Report { stack: stack_of(3, [0]) }, 1000)
  ledger.hold(Report { stack: stack_of(3, [1]) }, 0)

  expected = `{"received":5,"waiting":1,"ungrouped":1,"issues":[`
    + `{"id":"426432afb25caf4b","status":"fixed","fixed_in":3,"count":2,"functions":["draw","main"],`
    + `"releases":[{"release":1,"count":1},{"release":2,"count":1}],"examples":[`
    + `{"release":2,"addresses":["0x10","0x1"],"details":"on a phone"},`
    + `{"release":1,"addresses":["0x11","0x1"]}]},`
    + `{"id":"76e04c1af2183b4d","status":"open","count":1,"functions":["main"],`
    + `"releases":[{"release":1,"count":1}],"examples":[{"release":1,"addresses":["0x0"]}]}]}`
  expect json.encode(Listing.of(ledger, Map.of_pairs([("426432afb25caf4b", 3)]))) == expected
}

// Each crash is a release, the addresses in a table of main, draw, save and load, and any details.
fn ledger_of(crashes: [(Release, List<u64>, Text?)]) -> Ledger {
  symbols = table_of("main draw save load")
  var ledger = Ledger.new()
  for (release, addresses, details) in crashes {
    ledger.group(Report { stack: stack_of(release, addresses), details }, symbols)
  }

  ledger
}
