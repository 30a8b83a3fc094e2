// The program's output: the list of issues, as JSON.
import json { Json }
import ./causes { Cause, issue_id }
import ./issues { Count, Fixes, Issue, Status, max_examples, status_of }
import ./ledger { Ledger }
import ./merges { MergeIndex, Merges, merge_id }
import ./reports { Address, Release }

pub data Listing is Json { received: Int, waiting: Int, ungrouped: Int, issues: List<ListedIssue> }

pub data ListedIssue {
  id: Text,
  status: Status,
  fixed_in: Release?,
  count: Int,
  members: Int? = none,  // Only a merged issue has this.
  functions: Cause,
  releases: List<ReleaseCount>,
  examples: List<Example>,
}

pub data ReleaseCount { release: Release, count: Count }
pub data Example { release: Release, addresses: List<Address>, details: Text? }

// Puts the commonest issues first.
pub fn Listing.of(ledger: Ledger, fixes: Fixes) -> Listing {
  claim result.received == ledger.received
  claim result.received
    == result.issues.sum(issue => issue.count) + result.waiting + result.ungrouped
  claim result.waiting == ledger.waiting.count and result.ungrouped == ledger.ungrouped

  // Each of the ledger's issues is listed once, with its own cause's counts.
  claim result.issues.size == ledger.issues.size
  claim every cause, _ in ledger.issues {
    any row in result.issues { row.functions == cause }
  }

  claim every row in result.issues {
    ledger.issues.get(row.functions) is some(issue) and has_counts_of(row, issue)
  }

  // Each has its own fix, and its status follows from that and the releases that it lists.
  claim every row in result.issues { row.id == issue_id(row.functions) }
  claim every row in result.issues { row.fixed_in == fixes.get(row.id) and has_right_status(row) }

  var listed = ledger.issues.map((cause, issue) => list_issue(cause, issue, fixes))
  sort_commonest_first(edit listed)
  Listing {
    received: ledger.received,
    waiting: ledger.waiting.count,
    ungrouped: ledger.ungrouped,
    issues: listed,
  }
}

fn sort_commonest_first(edit listed: List<ListedIssue>) {
  listed.sort_by(issue => (-issue.count, issue.id[..]))
}

spec fn has_counts_of(row: ListedIssue, issue: Issue) -> Bool {
  row.count == issue.count
    and row.releases.size == issue.by_release.size
    and (every crashed in row.releases { issue.by_release.get(crashed.release) == crashed.count })
    and every release, _ in issue.by_release {
      any crashed in row.releases { crashed.release == release }
    }
}

spec fn has_right_status(row: ListedIssue) -> Bool {
  fix = row.fixed_in else return row.status is :open
  if any crashed in row.releases { crashed.release >= fix } {
    row.status is :reopened
  } else {
    row.status is :fixed
  }
}

fn list_issue(cause: Cause, issue: Issue, fixes: Fixes) -> ListedIssue {
  claim result.count == issue.count
  claim result.status == issue.status(fixes.get(result.id))
  claim result.functions == cause and result.id == issue_id(cause) and has_counts_of(result, issue)
  claim result.fixed_in == fixes.get(result.id) and has_right_status(result)

  id = issue_id(cause)
  fixed_in: Release? = fixes.get(id)
  ListedIssue {
    id,
    status: issue.status(fixed_in),
    fixed_in,
    count: issue.count,
    functions: cause,
    releases: list_releases(issue.by_release),
    examples: issue.examples.map(report => Example {
      release: report.stack.release,
      addresses: report.stack.addresses,
      details: report.details,
    }),
  }
}

fn list_releases(by_release: Map<Release, Count>) -> List<ReleaseCount> {
  releases = by_release.map((release, count) => ReleaseCount { release, count })
  releases.sorted_by(row => row.release)
}

// Takes the unmerged list, and shows each merged issue in place of its members. Nothing of a merged
// issue is saved but its fix, so it can't matter whether a report came before its merge or after.
pub fn Listing.merged(take self, merges: Merges, fixes: Fixes) -> Listing {
  Listing { received, waiting, ungrouped, issues } = take self
  index = MergeIndex.of(merges)
  var listed = List<ListedIssue>(), groups = Map<Cause, List<ListedIssue>>()
  for issue in take issues {
    match index.merge_of(issue.functions) {
      none => listed.push(issue)
      some(merge) => groups.get_or_insert(merge, []).push(issue)
    }
  }

  for merge, members in groups { listed.push(list_merged_issue(merge, members, fixes)) }
  sort_commonest_first(edit listed)
  Listing { received, waiting, ungrouped, issues: listed }
}

// The members are in the order of the unmerged list, which settles ties between their examples.
fn list_merged_issue(merge: Cause, members: [ListedIssue], fixes: Fixes) -> ListedIssue {
  id = merge_id(merge)
  fixed_in: Release? = fixes.get(id)
  by_release = sum_by_release(members)
  ListedIssue {
    id,
    status: status_of(by_release, fixed_in),
    fixed_in,
    count: members.sum(member => member.count),
    members: members.size,
    functions: merge,
    releases: list_releases(by_release),
    examples: best_examples(members),
  }
}

fn sum_by_release(members: [ListedIssue]) -> Map<Release, Count> {
  var sums = Map<Release, Count>()
  for member in members {
    for crashed in member.releases {
      sums[crashed.release] = (sums.get(crashed.release) else 0) + crashed.count
    }
  }

  sums
}

fn best_examples(members: [ListedIssue]) -> List<Example> {
  var examples = List<read Example>()
  for member in members {
    for example in member.examples { examples.push(example) }
  }

  examples.sort_by(example => (-example.release, example.details is none))
  examples.first_items(max_examples).map(example => copy example)
}

pub fn Listing.to_json(self) -> Text { json.pretty(json.encode(self)) + "\n" }
