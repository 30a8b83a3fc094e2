// The program's output: the list of issues, as JSON. This file makes the unmerged list, from which
// the merged list and one release's list are both made.
part merged_listing, release_listing, specs/listing, proofs/listing

import json { Json }
import ./causes { Cause, issue_id }
import ./issues { Count, Fixes, Issue, Status, example_rank, max_examples, status_of }
import ./ledger { Ledger }
import ./merges { MergeIndex, Merges, longest_merge, merge_id }
import ./reports { Address, Release }

pub data Listing is Json {
  received: Int,
  waiting: Int,
  ungrouped: Int,
  other_releases: Int? = none,  // Only the list of one release has this.
  issues: List<ListedIssue>,
}

pub data ListedIssue {
  id: Text,
  status: Status,
  fixed_in: Release?,
  count: Int,
  members: Int? = none,  // Only a merged issue has this.
  functions: Cause,
  releases: List<ReleaseCount>,
  examples: List<Example>,
}

pub data ReleaseCount { release: Release, count: Count }
pub data Example { release: Release, addresses: List<Address>, details: Text? }

// Puts the commonest issues first.
pub fn Listing.of(ledger: Ledger, fixes: Fixes) -> Listing {
  claim result.received == ledger.received
  claim result.received
    == result.issues.sum(issue => issue.count) + result.waiting + result.ungrouped
  claim result.waiting == ledger.waiting.count and result.ungrouped == ledger.ungrouped
  claim every release: Release {
    sum_in(result.issues, release) == grouped_in(ledger, release)
  }

  // Each of the ledger's issues is listed once, with its own cause's counts.
  claim result.issues.size == ledger.issues.size
  claim every cause, _ in ledger.issues {
    any row in result.issues { row.functions == cause }
  }

  claim every row in result.issues {
    ledger.issues.get(row.functions) is some(issue) and has_counts_of(row, issue)
  }

  // Each has its own fix, and its status follows from that and the releases that it lists.
  claim every row in result.issues { row.id == issue_id(row.functions) and row.members is none }
  claim every row in result.issues { row.fixed_in == fixes.get(row.id) and has_right_status(row) }

  var listed = ledger.issues.map((cause, issue) => list_issue(cause, issue, fixes))
  spec unsorted = listed
  prove every release: Release { sum_in(unsorted, release) == grouped_in(ledger, release) }
  sort_commonest_first(edit listed)
  prove every release: Release { sum_in(listed, release) == sum_in(unsorted, release) } by {
    permutation_sum(listed, unsorted, member => crashes_in(member.releases, release))
  }

  Listing {
    received: ledger.received,
    waiting: ledger.waiting.count,
    ungrouped: ledger.ungrouped,
    issues: listed,
  }
}

fn sort_commonest_first(edit listed: List<ListedIssue>) {
  listed.sort_by(issue => (-issue.count, issue.id[..]))
}

fn list_issue(cause: Cause, issue: Issue, fixes: Fixes) -> ListedIssue {
  claim result.count == issue.count and result.members is none
  claim result.status == issue.status(fixes.get(result.id))
  claim result.functions == cause and result.id == issue_id(cause) and has_counts_of(result, issue)
  claim result.fixed_in == fixes.get(result.id) and has_right_status(result)
  claim every release: Release {
    crashes_in(result.releases, release) == (issue.by_release.get(release) else 0)
  }

  id = issue_id(cause)
  fixed_in: Release? = fixes.get(id)
  ListedIssue {
    id,
    status: issue.status(fixed_in),
    fixed_in,
    count: issue.count,
    functions: cause,
    releases: list_releases(issue.by_release),
    examples: issue.examples.map(report => Example {
      release: report.stack.release,
      addresses: report.stack.addresses,
      details: report.details,
    }),
  }
}

fn list_releases(by_release: Map<Release, Count>) -> List<ReleaseCount> {
  claim crashes_in_all(result) == by_release.values().sum()
  claim every release: Release {
    crashes_in(result, release) == (by_release.get(release) else 0)
  }

  releases = by_release.map((release, count) => ReleaseCount { release, count })
  releases.sorted_by(row => row.release)
}

pub fn Listing.to_json(self) -> Text { json.pretty(json.encode(self)) + "\n" }
