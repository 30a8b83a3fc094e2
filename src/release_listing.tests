import ./merges { merges_of }
import ./reports { Report, stack_of }

test "a release's list has just its own crashes, and counts the others above them" {
  var ledger = ledger_of([(1, [0], none), (1, [16, 1], "old"), (2, [16, 1], "new")])
  for release in [2, 3, 3] { ledger.hold(Report { stack: stack_of(release, [0]) }, 1000) }
  ledger.hold(Report { stack: stack_of(2, [1]) }, 0)

  expected = `{"received":7,"waiting":1,"ungrouped":1,"other_releases":4,"issues":[`
    + `{"id":"426432afb25caf4b","status":"open","count":1,"functions":["draw","main"],`
    + `"releases":[{"release":2,"count":1}],`
    + `"examples":[{"release":2,"addresses":["0x10","0x1"],"details":"new"}]}]}`
  expect json.encode(Listing.of_release(ledger, 2, Set(), Map())) == expected
}

test "in a release's list, a merged issue has examples that later releases crowd out of the whole" {
  ledger = ledger_of([
    (1, [16, 1], "a"),
    (1, [16, 1], "b"),
    (2, [16, 33], "c"),
    (2, [16, 33], "d"),
    (2, [16, 33], "e"),
  ])

  expect Listing.of_release(ledger, 1, merges_of(["draw"]), Map()).issues[0].examples
      .map(it => it.details else "")
    == ["a", "b"]
}

test "in a release's list, examples that tie are taken in the order of its own unmerged list" {
  ledger = ledger_of([
    (1, [16, 33, 1], none),
    (1, [16, 33, 1], none),
    (2, [16, 33, 1], "commonest in all"),
    (2, [16, 1], "smaller id"),
    (2, [16, 49], "commonest"),
    (2, [16, 49], "also commonest"),
  ])

  expect Listing.of_release(ledger, 2, merges_of(["draw"]), Map()).issues[0].examples
      .map(it => it.details else "")
    == ["commonest", "also commonest", "smaller id"]
}

test "an issue that has been reopened isn't shown as fixed in an earlier release's list" {
  ledger = ledger_of([(1, [16, 1], none), (3, [16, 1], none)])
  (fix, status) = each((1, Status.reopened), (2, :reopened), (3, :reopened), (4, :fixed))
  fixes: Fixes = Map.of_pairs([("426432afb25caf4b", fix)])
  [row] = Listing.of_release(ledger, 1, Set(), fixes).issues else panic("there's one issue")
  expect row.status == status and row.fixed_in == fix
}

test "a member that has no crash from the listed release still reopens its merged issue" {
  ledger = ledger_of([(1, [16, 1], none), (3, [16, 33], none)])
  (fix, status) = each((1, Status.reopened), (2, :reopened), (3, :reopened), (4, :fixed))
  fixes: Fixes = Map.of_pairs([("m6781cd29ff814aa9", fix)])
  [row] =
    Listing.of_release(ledger, 1, merges_of(["draw"]), fixes).issues else panic("there's one issue")
  expect row.status == status and row.fixed_in == fix and row.members == 1
}
