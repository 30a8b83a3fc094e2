import ./reports { stack_of }

fn crash(release: Release, details: Text? = none) -> Batch {
  Batch.of(Report { stack: stack_of(release, [1]), details })
}

fn Issue.example_details(self) -> Text {
  @examples.map(example => example.details else "-").join(" ")
}

test "the count goes on after the examples are full" {
  var issue = Issue.new()
  for number in 0..100 { issue.add(crash(1, "{number}")) }
  expect issue.count == 100 and issue.example_details() == "0 1 2"
}

test "examples from later releases are preferred, and then those with details" {
  var issue = Issue.new()
  for batch in [crash(5), crash(5), crash(5, "a"), crash(5, "a")] { issue.add(batch) }
  expect issue.example_details() == "a -"

  for batch in [crash(4, "old"), crash(6, "new"), crash(5, "b")] { issue.add(batch) }
  expect issue.example_details() == "new a b"
  expect issue.by_release == Map.of_pairs([(4, 1), (5, 5), (6, 1)])
}

test "a fixed issue reopens only for the fixing release or a later one" {
  var issue = Issue.new()
  issue.add(crash(9))
  expect issue.status(none) is :open
  expect issue.status(10) is :fixed

  issue.add(crash(each(10, 11, Int.max_value())))
  issue.add(crash(9))
  expect issue.status(10) is :reopened
}
