// The program's output: the list of issues, as JSON.
part specs/listing, proofs/listing

import json { Json }
import ./causes { Cause, issue_id }
import ./issues { Count, Fixes, Issue, Status, max_examples, status_of }
import ./ledger { Ledger }
import ./merges { MergeIndex, Merges, longest_merge, merge_id }
import ./reports { Address, Release }

pub data Listing is Json {
  received: Int,
  waiting: Int,
  ungrouped: Int,
  other_releases: Int? = none,  // Only the list of one release has this.
  issues: List<ListedIssue>,
}

pub data ListedIssue {
  id: Text,
  status: Status,
  fixed_in: Release?,
  count: Int,
  members: Int? = none,  // Only a merged issue has this.
  functions: Cause,
  releases: List<ReleaseCount>,
  examples: List<Example>,
}

pub data ReleaseCount { release: Release, count: Count }
pub data Example { release: Release, addresses: List<Address>, details: Text? }

// Puts the commonest issues first.
pub fn Listing.of(ledger: Ledger, fixes: Fixes) -> Listing {
  claim result.received == ledger.received
  claim result.received
    == result.issues.sum(issue => issue.count) + result.waiting + result.ungrouped
  claim result.waiting == ledger.waiting.count and result.ungrouped == ledger.ungrouped
  claim every release: Release {
    sum_in(result.issues, release) == grouped_in(ledger, release)
  }

  // Each of the ledger's issues is listed once, with its own cause's counts.
  claim result.issues.size == ledger.issues.size
  claim every cause, _ in ledger.issues {
    any row in result.issues { row.functions == cause }
  }

  claim every row in result.issues {
    ledger.issues.get(row.functions) is some(issue) and has_counts_of(row, issue)
  }

  // Each has its own fix, and its status follows from that and the releases that it lists.
  claim every row in result.issues { row.id == issue_id(row.functions) and row.members is none }
  claim every row in result.issues { row.fixed_in == fixes.get(row.id) and has_right_status(row) }

  var listed = ledger.issues.map((cause, issue) => list_issue(cause, issue, fixes))
  spec unsorted = listed
  prove every release: Release { sum_in(unsorted, release) == grouped_in(ledger, release) }
  sort_commonest_first(edit listed)
  prove every release: Release { sum_in(listed, release) == sum_in(unsorted, release) } by {
    permutation_sum(listed, unsorted, member => crashes_in(member.releases, release))
  }

  Listing {
    received: ledger.received,
    waiting: ledger.waiting.count,
    ungrouped: ledger.ungrouped,
    issues: listed,
  }
}

fn sort_commonest_first(edit listed: List<ListedIssue>) {
  listed.sort_by(issue => (-issue.count, issue.id[..]))
}

fn list_issue(cause: Cause, issue: Issue, fixes: Fixes) -> ListedIssue {
  claim result.count == issue.count and result.members is none
  claim result.status == issue.status(fixes.get(result.id))
  claim result.functions == cause and result.id == issue_id(cause) and has_counts_of(result, issue)
  claim result.fixed_in == fixes.get(result.id) and has_right_status(result)
  claim every release: Release {
    crashes_in(result.releases, release) == (issue.by_release.get(release) else 0)
  }

  id = issue_id(cause)
  fixed_in: Release? = fixes.get(id)
  ListedIssue {
    id,
    status: issue.status(fixed_in),
    fixed_in,
    count: issue.count,
    functions: cause,
    releases: list_releases(issue.by_release),
    examples: issue.examples.map(report => Example {
      release: report.stack.release,
      addresses: report.stack.addresses,
      details: report.details,
    }),
  }
}

fn list_releases(by_release: Map<Release, Count>) -> List<ReleaseCount> {
  claim crashes_in_all(result) == by_release.values().sum()
  claim every release: Release {
    crashes_in(result, release) == (by_release.get(release) else 0)
  }

  releases = by_release.map((release, count) => ReleaseCount { release, count })
  releases.sorted_by(row => row.release)
}

// Takes the unmerged list, and shows each merged issue in place of its members. Nothing of a merged
// issue is saved but its fix, so it can't matter whether a report came before its merge or after.
pub fn Listing.merged(take self, merges: Merges, fixes: Fixes) -> Listing {
  proved require every row in @issues { row.members is none }

  // No report is lost, or counted twice.
  claim result.issues.sum(row => row.count) == (old @issues).sum(row => row.count)
  claim result.received == old @received
  claim result.waiting == old @waiting and result.ungrouped == old @ungrouped

  // An issue that no merge fits is listed as it was. Any other is in just one merged issue.
  claim is_permutation(
    result.issues.filter(row => row.members is none),
    (old @issues).filter(row => longest_merge(merges, row.functions) is none),
  )
  claim every member in old @issues {
    if longest_merge(merges, member.functions) is some(merge) {
      result.issues.count(row => row.members is not none and row.functions == merge) == 1
    }
  }

  claim every row in result.issues {
    row.members is none or is_merge_of(row, members_in(old @issues, merges, row.functions), fixes)
  }

  Listing { received, waiting, ungrouped, other_releases, issues } = take self
  groups = group_by_merge(issues, merges)
  merged = list_merged_issues(groups.by_merge, fixes)
  spec grouped = groups
  spec added = merged
  var listed = take groups.alone
  listed.append(merged)
  sort_commonest_first(edit listed)
  proof each_is_listed_once(listed, old @issues, merges, fixes, grouped, added)
  Listing { received, waiting, ungrouped, other_releases, issues: listed }
}

data Groups { alone: List<ListedIssue> = [], by_merge: Map<Cause, List<ListedIssue>> = Map() }

fn group_by_merge(take unmerged: List<ListedIssue>, merges: Merges) -> Groups {
  claim result.are_of(old unmerged, merges)
  claim every release: Release {
    result.release_total(release) == sum_in(old unmerged, release)
  }

  index = MergeIndex.of(merges)
  var groups = Groups {}
  for at, row in take unmerged {
    invariant groups.are_of((old unmerged)[..at], merges)
    invariant every release: Release {
      groups.release_total(release) == sum_in((old unmerged)[..at], release)
    }

    match index.merge_of(row.functions) {
      none => groups.alone.push(row)
      some(merge) => groups.by_merge.get_or_insert(merge, []).push(row)
    }
  }

  groups
}

fn list_merged_issues(by_merge: Map<Cause, List<ListedIssue>>, fixes: Fixes) -> List<ListedIssue> {
  claim are_rows_of(result, by_merge, fixes)

  by_merge.map((merge, members) => list_merged_issue(merge, members, fixes))
}

// The members are in the order of the unmerged list, which settles ties between their examples.
fn list_merged_issue(merge: Cause, members: [ListedIssue], fixes: Fixes) -> ListedIssue {
  claim result.functions == merge and result.members is not none
  claim result.count == members.sum(member => member.count)
  claim members.is_empty() or is_merge_of(result, members, fixes)

  id = merge_id(merge)
  fixed_in: Release? = fixes.get(id)
  by_release = sum_by_release(members)
  ListedIssue {
    id,
    status: status_of(by_release, fixed_in),
    fixed_in,
    count: members.sum(member => member.count),
    members: members.size,
    functions: merge,
    releases: list_releases(by_release),
    examples: best_examples(members),
  }
}

fn sum_by_release(members: [ListedIssue]) -> Map<Release, Count> {
  claim result.values().sum() == members.sum(member => crashes_in_all(member.releases))
  claim every release: Release { (result.get(release) else 0) == sum_in(members, release) }
  claim every release: Release {
    result.has(release) == any member in members {
      any crashed in member.releases { crashed.release == release }
    }
  }

  var sums = Map<Release, Count>()
  for member in members {
    for crashed in member.releases {
      sums[crashed.release] = (sums.get(crashed.release) else 0) + crashed.count
    }
  }

  sums
}

fn best_examples(members: [ListedIssue]) -> List<Example> {
  var examples = List<read Example>()
  for member in members {
    for example in member.examples { examples.push(example) }
  }

  examples.sort_by(example => (-example.release, example.details is none))
  examples.first_items(max_examples).map(example => copy example)
}

// Lists just the issues that have a crash from the release, and counts just those crashes. With no
// merges, it's the release's unmerged list.
pub fn Listing.of_release(
  ledger: Ledger,
  release: Release,
  merges: Merges,
  fixes: Fixes,
) -> Listing {
  claim result.received == ledger.received and result.ungrouped == ledger.ungrouped
  claim result.other_releases is some(others)
    and result.received == total(result.issues) + result.waiting + result.ungrouped + others

  // Each number counts the reports that it should, and isn't just what's left over.
  claim total(result.issues) == grouped_in(ledger, release)
  claim result.waiting == ledger.waiting.count_of_release(release)
  claim result.other_releases is some(others)
    and others
      == ledger.issues.values().sum(issue => issue.count)
        - grouped_in(ledger, release)
        + ledger.waiting.count
        - ledger.waiting.count_of_release(release)

  claim is_release_list(result.issues, Listing.of(ledger, fixes).issues, release, merges, fixes)

  Listing { received, ungrouped, issues, .. } = Listing.of(ledger, fixes)
  listed = list_release(issues, release, merges, fixes)
  waiting = ledger.waiting.count_by_release().get(release) else 0
  Listing {
    received,
    waiting,
    ungrouped,
    other_releases: received - ungrouped - waiting - listed.sum(row => row.count),
    issues: listed,
  }
}

// A release's list shows each issue of the whole list that has a crash from it, and no other. Each
// has its status from there, and the count that it has there for the release. Those add up.
pub proof fn releases_share_out_the_whole_list(
  ledger: Ledger,
  release: Release,
  merges: Merges,
  fixes: Fixes,
) {
  claim is_share_of(
    Listing.of_release(ledger, release, merges, fixes).issues,
    Listing.of(ledger, fixes).merged(merges, fixes).issues,
    release,
  )

  unmerged = Listing.of(ledger, fixes)
  whole = unmerged.merged(merges, fixes).issues
  both_lists_agree(
    Listing.of_release(ledger, release, merges, fixes).issues,
    whole,
    unmerged.issues,
    release,
    merges,
    fixes,
  )
}

// It groups the whole unmerged list, since a member with no crash from the release can still reopen
// its merged issue.
fn list_release(
  take unmerged: List<ListedIssue>,
  release: Release,
  merges: Merges,
  fixes: Fixes,
) -> List<ListedIssue> {
  proved require every row in unmerged { row.members is none }
  claim is_release_list(result, old unmerged, release, merges, fixes)

  groups = group_by_merge(unmerged, merges)
  spec grouped = groups
  Groups { alone, by_merge } = take groups
  var listed = narrow_issues(alone, release)
  merged = narrow_merged_issues(by_merge, release, fixes)
  spec kept = listed
  spec added = merged
  listed.append(merged)
  sort_commonest_first(edit listed)
  proof each_crash_is_listed(listed, old unmerged, release, merges, fixes, grouped, kept, added)
  listed
}

fn narrow_issues(take rows: List<ListedIssue>, release: Release) -> List<ListedIssue> {
  claim are_narrowed(result, old rows, release)

  var narrowed = List<ListedIssue>()
  for row in take rows {
    if narrow_issue(row, release) is some(kept) { narrowed.push(kept) }
  }

  narrowed
}

// It keeps its status, so that an issue which another release has reopened never looks fixed.
fn narrow_issue(take row: ListedIssue, release: Release) -> ListedIssue? {
  claim match result {
    some(narrowed) =>
      is_narrowed(narrowed, old row, release) and narrowed.members == old row.members
    none => crashes_in(old row.releases, release) == 0
  }

  row.releases.retain(crashed => crashed.release == release)
  if row.releases.is_empty() { return none }

  row.examples.retain(example => example.release == release)
  row.count = row.releases.sum(crashed => crashed.count)
  row
}

fn narrow_merged_issues(
  take by_merge: Map<Cause, List<ListedIssue>>,
  release: Release,
  fixes: Fixes,
) -> List<ListedIssue> {
  claim are_narrowed_merges(result, old by_merge, release, fixes)

  var narrowed = List<ListedIssue>()
  for merge, members in take by_merge {
    if narrow_merged_issue(merge, members, release, fixes) is some(kept) { narrowed.push(kept) }
  }

  narrowed
}

fn narrow_merged_issue(
  merge: Cause,
  take members: List<ListedIssue>,
  release: Release,
  fixes: Fixes,
) -> ListedIssue? {
  claim match result {
    some(row) => row.functions == merge and is_narrowed_merge(row, old members, release, fixes)
    none => sum_in(old members, release) == 0
  }

  all_crashes = sum_by_release(members)
  prove every fix: Release? { status_of(all_crashes, fix) == merged_status(members, fix) }
  var crashed = narrow_issues(members, release)
  if crashed.is_empty() { return none }

  spec unsorted = crashed
  sort_commonest_first(edit crashed)
  var row = list_merged_issue(merge, crashed, fixes)
  proof merge_is_only_of(row, crashed, unsorted, release, fixes)
  row.status = status_of(all_crashes, row.fixed_in)
  row
}

pub fn Listing.to_json(self) -> Text { json.pretty(json.encode(self)) + "\n" }
