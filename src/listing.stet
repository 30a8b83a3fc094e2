// The program's output: the list of issues, as JSON.
import json { Json }
import ./causes { Cause, issue_id }
import ./issues { Fixes, Issue, Status }
import ./ledger { Ledger }
import ./reports { Address, Release }

pub data Listing is Json { received: Int, waiting: Int, ungrouped: Int, issues: List<ListedIssue> }

pub data ListedIssue {
  id: Text,
  status: Status,
  fixed_in: Release?,
  count: Int,
  functions: Cause,
  releases: List<ReleaseCount>,
  examples: List<Example>,
}

pub data ReleaseCount { release: Release, count: Int }
pub data Example { release: Release, addresses: List<Address>, details: Text? }

// Puts the commonest issues first.
pub fn Listing.of(ledger: Ledger, fixes: Fixes) -> Listing {
  claim result.received == ledger.received
  claim result.received
    == result.issues.sum(issue => issue.count) + result.waiting + result.ungrouped

  var listed = ledger.issues.map((cause, issue) => list_issue(cause, issue, fixes))
  listed.sort_by(issue => (-issue.count, issue.id[..]))
  Listing {
    received: ledger.received,
    waiting: ledger.waiting.count,
    ungrouped: ledger.ungrouped,
    issues: listed,
  }
}

fn list_issue(cause: Cause, issue: Issue, fixes: Fixes) -> ListedIssue {
  claim result.count == issue.count
  claim result.status == issue.status(fixes.get(result.id))

  id = issue_id(cause)
  fixed_in: Release? = fixes.get(id)
  releases = issue.by_release.map((release, count) => ReleaseCount { release, count })
  ListedIssue {
    id,
    status: issue.status(fixed_in),
    fixed_in,
    count: issue.count,
    functions: cause,
    releases: releases.sorted_by(row => row.release),
    examples: issue.examples.map(report => Example {
      release: report.stack.release,
      addresses: report.stack.addresses,
      details: report.details,
    }),
  }
}

pub fn Listing.to_json(self) -> Text { json.pretty(json.encode(self)) + "\n" }
