// The merged list, which has each merged issue in place of its members.
part of listing

// Takes the unmerged list, and shows each merged issue in place of its members. Nothing of a merged
// issue is saved but its fix, so it can't matter whether a report came before its merge or after.
pub fn Listing.merged(take self, merges: Merges, fixes: Fixes) -> Listing {
  proved require every row in @issues { row.members is none }

  // No report is lost, or counted twice.
  claim result.issues.sum(row => row.count) == (old @issues).sum(row => row.count)
  claim result.received == old @received
  claim result.waiting == old @waiting and result.ungrouped == old @ungrouped

  // An issue that no merge fits is listed as it was. Any other is in just one merged issue.
  claim is_permutation(
    result.issues.filter(row => row.members is none),
    (old @issues).filter(row => longest_merge(merges, row.functions) is none),
  )
  claim every member in old @issues {
    if longest_merge(merges, member.functions) is some(merge) {
      result.issues.count(row => row.members is not none and row.functions == merge) == 1
    }
  }

  claim every row in result.issues {
    row.members is none or is_merge_of(row, members_in(old @issues, merges, row.functions), fixes)
  }

  Listing { received, waiting, ungrouped, other_releases, issues } = take self
  groups = group_by_merge(issues, merges)
  merged = list_merged_issues(groups.by_merge, fixes)
  spec grouped = groups
  spec added = merged
  var listed = take groups.alone
  listed.append(merged)
  sort_commonest_first(edit listed)
  proof each_is_listed_once(listed, old @issues, merges, fixes, grouped, added)
  Listing { received, waiting, ungrouped, other_releases, issues: listed }
}

data Groups { alone: List<ListedIssue> = [], by_merge: Map<Cause, List<ListedIssue>> = Map() }

fn group_by_merge(take unmerged: List<ListedIssue>, merges: Merges) -> Groups {
  claim result.are_of(old unmerged, merges)
  claim every release: Release {
    result.release_total(release) == sum_in(old unmerged, release)
  }

  index = MergeIndex.of(merges)
  var groups = Groups {}
  for at, row in take unmerged {
    invariant groups.are_of((old unmerged)[..at], merges)
    invariant every release: Release {
      groups.release_total(release) == sum_in((old unmerged)[..at], release)
    }

    match index.merge_of(row.functions) {
      none => groups.alone.push(row)
      some(merge) => groups.by_merge.get_or_insert(merge, []).push(row)
    }
  }

  groups
}

fn list_merged_issues(by_merge: Map<Cause, List<ListedIssue>>, fixes: Fixes) -> List<ListedIssue> {
  claim are_rows_of(result, by_merge, fixes)

  by_merge.map((merge, members) => list_merged_issue(merge, members, fixes))
}

// The members are in the order of the unmerged list, which settles ties between their examples.
fn list_merged_issue(merge: Cause, members: [ListedIssue], fixes: Fixes) -> ListedIssue {
  claim result.functions == merge and result.members is not none
  claim result.count == members.sum(member => member.count)
  claim members.is_empty() or is_merge_of(result, members, fixes)

  id = merge_id(merge)
  fixed_in: Release? = fixes.get(id)
  by_release = sum_by_release(members)
  ListedIssue {
    id,
    status: status_of(by_release, fixed_in),
    fixed_in,
    count: members.sum(member => member.count),
    members: members.size,
    functions: merge,
    releases: list_releases(by_release),
    examples: best_examples(members),
  }
}

fn sum_by_release(members: [ListedIssue]) -> Map<Release, Count> {
  claim result.values().sum() == members.sum(member => crashes_in_all(member.releases))
  claim every release: Release { (result.get(release) else 0) == sum_in(members, release) }
  claim every release: Release {
    result.has(release) == any member in members {
      any crashed in member.releases { crashed.release == release }
    }
  }

  var sums = Map<Release, Count>()
  for member in members {
    for crashed in member.releases {
      sums[crashed.release] = (sums.get(crashed.release) else 0) + crashed.count
    }
  }

  sums
}

fn best_examples(members: [ListedIssue]) -> List<Example> {
  var examples = List<read Example>()
  for member in members {
    for example in member.examples { examples.push(example) }
  }

  examples.sort_by(example => example_rank(example.release, example.details))
  examples.first_items(max_examples).map(example => copy example)
}
