// The program's output: the list of issues, as JSON.
import json { Json }
import ./causes { Cause, issue_id }
import ./issues { Fixes, Issue, Status }
import ./ledger { Ledger }
import ./reports { Address, Release }

pub data Listing is Json { received: Int, waiting: Int, ungrouped: Int, issues: List<ListedIssue> }

pub data ListedIssue {
  id: Text,
  status: Status,
  fixed_in: Release?,
  count: Int,
  functions: Cause,
  releases: List<ReleaseCount>,
  examples: List<Example>,
}

pub data ReleaseCount { release: Release, count: Int }
pub data Example { release: Release, addresses: List<Address>, details: Text? }

// Puts the commonest issues first.
pub fn Listing.of(ledger: Ledger, fixes: Fixes) -> Listing {
  claim result.received == ledger.received
  claim result.received
    == result.issues.sum(issue => issue.count) + result.waiting + result.ungrouped
  claim result.waiting == ledger.waiting.count and result.ungrouped == ledger.ungrouped

  // Each of the ledger's issues is listed once, with its own cause's counts.
  claim result.issues.size == ledger.issues.size
  claim every cause, _ in ledger.issues {
    any row in result.issues { row.functions == cause }
  }

  claim every row in result.issues {
    ledger.issues.get(row.functions) is some(issue) and has_counts_of(row, issue)
  }

  // Each has its own fix, and its status follows from that and the releases that it lists.
  claim every row in result.issues { row.id == issue_id(row.functions) }
  claim every row in result.issues { row.fixed_in == fixes.get(row.id) and has_right_status(row) }

  var listed = ledger.issues.map((cause, issue) => list_issue(cause, issue, fixes))
  listed.sort_by(issue => (-issue.count, issue.id[..]))
  Listing {
    received: ledger.received,
    waiting: ledger.waiting.count,
    ungrouped: ledger.ungrouped,
    issues: listed,
  }
}

spec fn has_counts_of(row: ListedIssue, issue: Issue) -> Bool {
  row.count == issue.count
    and row.releases.size == issue.by_release.size
    and (every crashed in row.releases { issue.by_release.get(crashed.release) == crashed.count })
    and every release, _ in issue.by_release {
      any crashed in row.releases { crashed.release == release }
    }
}

spec fn has_right_status(row: ListedIssue) -> Bool {
  fix = row.fixed_in else return row.status is :open
  if any crashed in row.releases { crashed.release >= fix } {
    row.status is :reopened
  } else {
    row.status is :fixed
  }
}

fn list_issue(cause: Cause, issue: Issue, fixes: Fixes) -> ListedIssue {
  claim result.count == issue.count
  claim result.status == issue.status(fixes.get(result.id))
  claim result.functions == cause and result.id == issue_id(cause) and has_counts_of(result, issue)
  claim result.fixed_in == fixes.get(result.id) and has_right_status(result)

  id = issue_id(cause)
  fixed_in: Release? = fixes.get(id)
  releases = issue.by_release.map((release, count) => ReleaseCount { release, count })
  ListedIssue {
    id,
    status: issue.status(fixed_in),
    fixed_in,
    count: issue.count,
    functions: cause,
    releases: releases.sorted_by(row => row.release),
    examples: issue.examples.map(report => Example {
      release: report.stack.release,
      addresses: report.stack.addresses,
      details: report.details,
    }),
  }
}

pub fn Listing.to_json(self) -> Text { json.pretty(json.encode(self)) + "\n" }
