// One release's list, merged or not.
part of listing

// Lists just the issues that have a crash from the release, and counts just those crashes. With no
// merges, it's the release's unmerged list.
pub fn Listing.of_release(
  ledger: Ledger,
  release: Release,
  merges: Merges,
  fixes: Fixes,
) -> Listing {
  claim result.received == ledger.received and result.ungrouped == ledger.ungrouped
  claim result.other_releases is some(others)
    and result.received == total(result.issues) + result.waiting + result.ungrouped + others

  // Each number counts the reports that it should, and isn't just what's left over.
  claim total(result.issues) == grouped_in(ledger, release)
  claim result.waiting == ledger.waiting.count_of_release(release)
  claim result.other_releases is some(others)
    and others
      == ledger.issues.values().sum(issue => issue.count)
        - grouped_in(ledger, release)
        + ledger.waiting.count
        - ledger.waiting.count_of_release(release)

  claim is_release_list(result.issues, Listing.of(ledger, fixes).issues, release, merges, fixes)

  Listing { received, ungrouped, issues, .. } = Listing.of(ledger, fixes)
  listed = list_release(issues, release, merges, fixes)
  waiting = ledger.waiting.count_by_release().get(release) else 0
  Listing {
    received,
    waiting,
    ungrouped,
    other_releases: received - ungrouped - waiting - listed.sum(row => row.count),
    issues: listed,
  }
}

// A release's list shows each issue of the whole list that has a crash from it, and no other. Each
// has its status from there, and the count that it has there for the release. Those add up.
pub proof fn releases_share_out_the_whole_list(
  ledger: Ledger,
  release: Release,
  merges: Merges,
  fixes: Fixes,
) {
  claim is_share_of(
    Listing.of_release(ledger, release, merges, fixes).issues,
    Listing.of(ledger, fixes).merged(merges, fixes).issues,
    release,
  )

  unmerged = Listing.of(ledger, fixes)
  whole = unmerged.merged(merges, fixes).issues
  both_lists_agree(
    Listing.of_release(ledger, release, merges, fixes).issues,
    whole,
    unmerged.issues,
    release,
    merges,
    fixes,
  )
}

// It groups the whole unmerged list, since a member with no crash from the release can still reopen
// its merged issue.
fn list_release(
  take unmerged: List<ListedIssue>,
  release: Release,
  merges: Merges,
  fixes: Fixes,
) -> List<ListedIssue> {
  proved require every row in unmerged { row.members is none }
  claim is_release_list(result, old unmerged, release, merges, fixes)

  groups = group_by_merge(unmerged, merges)
  spec grouped = groups
  Groups { alone, by_merge } = take groups
  var listed = narrow_issues(alone, release)
  merged = narrow_merged_issues(by_merge, release, fixes)
  spec kept = listed
  spec added = merged
  listed.append(merged)
  sort_commonest_first(edit listed)
  proof each_crash_is_listed(listed, old unmerged, release, merges, fixes, grouped, kept, added)
  listed
}

fn narrow_issues(take rows: List<ListedIssue>, release: Release) -> List<ListedIssue> {
  claim are_narrowed(result, old rows, release)

  var narrowed = List<ListedIssue>()
  for row in take rows {
    if narrow_issue(row, release) is some(kept) { narrowed.push(kept) }
  }

  narrowed
}

// It keeps its status, so that an issue which another release has reopened never looks fixed.
fn narrow_issue(take row: ListedIssue, release: Release) -> ListedIssue? {
  claim match result {
    some(narrowed) =>
      is_narrowed(narrowed, old row, release) and narrowed.members == old row.members
    none => crashes_in(old row.releases, release) == 0
  }

  row.releases.retain(crashed => crashed.release == release)
  if row.releases.is_empty() { return none }

  row.examples.retain(example => example.release == release)
  row.count = row.releases.sum(crashed => crashed.count)
  row
}

fn narrow_merged_issues(
  take by_merge: Map<Cause, List<ListedIssue>>,
  release: Release,
  fixes: Fixes,
) -> List<ListedIssue> {
  claim are_narrowed_merges(result, old by_merge, release, fixes)

  var narrowed = List<ListedIssue>()
  for merge, members in take by_merge {
    if narrow_merged_issue(merge, members, release, fixes) is some(kept) { narrowed.push(kept) }
  }

  narrowed
}

fn narrow_merged_issue(
  merge: Cause,
  take members: List<ListedIssue>,
  release: Release,
  fixes: Fixes,
) -> ListedIssue? {
  claim match result {
    some(row) => row.functions == merge and is_narrowed_merge(row, old members, release, fixes)
    none => sum_in(old members, release) == 0
  }

  all_crashes = sum_by_release(members)
  prove every fix: Release? { status_of(all_crashes, fix) == merged_status(members, fix) }
  var crashed = narrow_issues(members, release)
  if crashed.is_empty() { return none }

  spec unsorted = crashed
  sort_commonest_first(edit crashed)
  var row = list_merged_issue(merge, crashed, fixes)
  proof merge_is_only_of(row, crashed, unsorted, release, fixes)
  row.status = status_of(all_crashes, row.fixed_in)
  row
}
