import ./causes { table_of }
import ./merges { functions, merges_of }
import ./reports { Report, stack_of }

test "the list has the commonest issue first, with its status, counts and examples" {
  symbols = table_of("main draw")
  var ledger = Ledger.new()
  ledger.group(Report { stack: stack_of(1, [0]) }, symbols)
  ledger.group(Report { stack: stack_of(2, [16, 1]), details: "on a phone" }, symbols)
  ledger.group(Report { stack: stack_of(1, [17, 1]) }, symbols)
  ledger.hold(Report { stack: stack_of(3, [0]) }, 1000)
  ledger.hold(Report { stack: stack_of(3, [1]) }, 0)

  expected = `{"received":5,"waiting":1,"ungrouped":1,"issues":[`
    + `{"id":"426432afb25caf4b","status":"fixed","fixed_in":3,"count":2,"functions":["draw","main"],`
    + `"releases":[{"release":1,"count":1},{"release":2,"count":1}],"examples":[`
    + `{"release":2,"addresses":["0x10","0x1"],"details":"on a phone"},`
    + `{"release":1,"addresses":["0x11","0x1"]}]},`
    + `{"id":"76e04c1af2183b4d","status":"open","count":1,"functions":["main"],`
    + `"releases":[{"release":1,"count":1}],"examples":[{"release":1,"addresses":["0x0"]}]}]}`
  expect json.encode(Listing.of(ledger, Map.of_pairs([("426432afb25caf4b", 3)]))) == expected
}

// Each crash is a release, the addresses in a table of main, draw, save and load, and any details.
fn ledger_of(crashes: [(Release, List<u64>, Text?)]) -> Ledger {
  symbols = table_of("main draw save load")
  var ledger = Ledger.new()
  for (release, addresses, details) in crashes {
    ledger.group(Report { stack: stack_of(release, addresses), details }, symbols)
  }

  ledger
}

fn unmerged_list(crashes: [(Release, List<u64>, Text?)], fixes: Fixes = Map()) -> Listing {
  Listing.of(ledger_of(crashes), fixes)
}

test "a merged issue has its members' sums and best examples, and only its own fix" {
  fixes: Fixes = Map.of_pairs([(issue_id(functions("draw main")), 3), ("m6781cd29ff814aa9", 2)])
  unmerged = unmerged_list(
    [(1, [0], none), (1, [16, 1], none), (1, [16, 33], "a"), (2, [16, 33], none)],
    fixes,
  )

  expected = `{"received":4,"waiting":0,"ungrouped":0,"issues":[`
    + `{"id":"m6781cd29ff814aa9","status":"reopened","fixed_in":2,"count":3,"members":2,`
    + `"functions":["draw"],"releases":[{"release":1,"count":2},{"release":2,"count":1}],`
    + `"examples":[{"release":2,"addresses":["0x10","0x21"]},`
    + `{"release":1,"addresses":["0x10","0x21"],"details":"a"},`
    + `{"release":1,"addresses":["0x10","0x1"]}]},`
    + `{"id":"76e04c1af2183b4d","status":"open","count":1,"functions":["main"],`
    + `"releases":[{"release":1,"count":1}],"examples":[{"release":1,"addresses":["0x0"]}]}]}`
  expect json.encode(unmerged.merged(merges_of(["draw", "load"]), fixes)) == expected
}

test "examples that tie are taken in the order of the unmerged list, and not as they came" {
  unmerged = unmerged_list([
    (1, [16, 33, 1], "larger id"),
    (1, [16, 1], "smaller id"),
    (1, [16, 49], "commonest"),
    (1, [16, 49], "also commonest"),
  ])

  expect unmerged.merged(merges_of(["draw"]), Map()).issues[0].examples
      .map(it => it.details else "")
    == ["commonest", "also commonest", "smaller id"]
}

test "among issues with the same count, a merged one is sorted by its own id" {
  unmerged = unmerged_list([(1, [16, 1], none), (1, [16, 33, 1], none), (1, [0], none)])
  expect unmerged.merged(merges_of(["draw", "draw save"]), Map()).issues.map(issue => issue.id)
    == ["76e04c1af2183b4d", "m3e2a8f9b8e617731", "m6781cd29ff814aa9"]
}

test "a release's list has just its own crashes, and counts the others above them" {
  var ledger = ledger_of([(1, [0], none), (1, [16, 1], "old"), (2, [16, 1], "new")])
  for release in [2, 3, 3] { ledger.hold(Report { stack: stack_of(release, [0]) }, 1000) }
  ledger.hold(Report { stack: stack_of(2, [1]) }, 0)

  expected = `{"received":7,"waiting":1,"ungrouped":1,"other_releases":4,"issues":[`
    + `{"id":"426432afb25caf4b","status":"open","count":1,"functions":["draw","main"],`
    + `"releases":[{"release":2,"count":1}],`
    + `"examples":[{"release":2,"addresses":["0x10","0x1"],"details":"new"}]}]}`
  expect json.encode(Listing.of_release(ledger, 2, Set(), Map())) == expected
}

test "in a release's list, a merged issue has examples that later releases crowd out of the whole" {
  ledger = ledger_of([
    (1, [16, 1], "a"),
    (1, [16, 1], "b"),
    (2, [16, 33], "c"),
    (2, [16, 33], "d"),
    (2, [16, 33], "e"),
  ])

  expect Listing.of_release(ledger, 1, merges_of(["draw"]), Map()).issues[0].examples
      .map(it => it.details else "")
    == ["a", "b"]
}

test "in a release's list, examples that tie are taken in the order of its own unmerged list" {
  ledger = ledger_of([
    (1, [16, 33, 1], none),
    (1, [16, 33, 1], none),
    (2, [16, 33, 1], "commonest in all"),
    (2, [16, 1], "smaller id"),
    (2, [16, 49], "commonest"),
    (2, [16, 49], "also commonest"),
  ])

  expect Listing.of_release(ledger, 2, merges_of(["draw"]), Map()).issues[0].examples
      .map(it => it.details else "")
    == ["commonest", "also commonest", "smaller id"]
}

test "an issue that has been reopened isn't shown as fixed in an earlier release's list" {
  ledger = ledger_of([(1, [16, 1], none), (3, [16, 1], none)])
  (fix, status) = each((1, Status.reopened), (2, :reopened), (3, :reopened), (4, :fixed))
  fixes: Fixes = Map.of_pairs([("426432afb25caf4b", fix)])
  [row] = Listing.of_release(ledger, 1, Set(), fixes).issues else panic("there's one issue")
  expect row.status == status and row.fixed_in == fix
}

test "a member that has no crash from the listed release still reopens its merged issue" {
  ledger = ledger_of([(1, [16, 1], none), (3, [16, 33], none)])
  (fix, status) = each((1, Status.reopened), (2, :reopened), (3, :reopened), (4, :fixed))
  fixes: Fixes = Map.of_pairs([("m6781cd29ff814aa9", fix)])
  [row] =
    Listing.of_release(ledger, 1, merges_of(["draw"]), fixes).issues else panic("there's one issue")
  expect row.status == status and row.fixed_in == fix and row.members == 1
}
