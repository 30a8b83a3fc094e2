import ./merges { functions, merges_of }

fn unmerged_list(crashes: [(Release, List<u64>, Text?)], fixes: Fixes = Map()) -> Listing {
  Listing.of(ledger_of(crashes), fixes)
}

test "a merged issue has its members' sums and best examples, and only its own fix" {
  fixes: Fixes = Map.of_pairs([(issue_id(functions("draw main")), 3), ("m6781cd29ff814aa9", 2)])
  unmerged = unmerged_list(
    [(1, [0], none), (1, [16, 1], none), (1, [16, 33], "a"), (2, [16, 33], none)],
    fixes,
  )

  expected = `{"received":4,"waiting":0,"ungrouped":0,"issues":[`
    + `{"id":"m6781cd29ff814aa9","status":"reopened","fixed_in":2,"count":3,"members":2,`
    + `"functions":["draw"],"releases":[{"release":1,"count":2},{"release":2,"count":1}],`
    + `"examples":[{"release":2,"addresses":["0x10","0x21"]},`
    + `{"release":1,"addresses":["0x10","0x21"],"details":"a"},`
    + `{"release":1,"addresses":["0x10","0x1"]}]},`
    + `{"id":"76e04c1af2183b4d","status":"open","count":1,"functions":["main"],`
    + `"releases":[{"release":1,"count":1}],"examples":[{"release":1,"addresses":["0x0"]}]}]}`
  expect json.encode(unmerged.merged(merges_of(["draw", "load"]), fixes)) == expected
}

test "examples that tie are taken in the order of the unmerged list, and not as they came" {
  unmerged = unmerged_list([
    (1, [16, 33, 1], "larger id"),
    (1, [16, 1], "smaller id"),
    (1, [16, 49], "commonest"),
    (1, [16, 49], "also commonest"),
  ])

  expect unmerged.merged(merges_of(["draw"]), Map()).issues[0].examples
      .map(it => it.details else "")
    == ["commonest", "also commonest", "smaller id"]
}

test "among issues with the same count, a merged one is sorted by its own id" {
  unmerged = unmerged_list([(1, [16, 1], none), (1, [16, 33, 1], none), (1, [0], none)])
  expect unmerged.merged(merges_of(["draw", "draw save"]), Map()).issues.map(issue => issue.id)
    == ["76e04c1af2183b4d", "m3e2a8f9b8e617731", "m6781cd29ff814aa9"]
}
