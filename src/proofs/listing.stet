// The steps behind the claims in listing.stet.
part of listing

// There's one row for each merge.
spec fn are_rows_of(
  rows: [ListedIssue],
  by_merge: Map<Cause, List<ListedIssue>>,
  fixes: Fixes,
) -> Bool {
  rows.map(row => row.functions) == by_merge.keys()
    and total(rows) == by_merge.values().sum(members => total(members))
    and every row in rows {
      row.members is not none
        and by_merge.get(row.functions) is some(members)
        and (members.is_empty() or is_merge_of(row, members, fixes))
    }
}

proof fn each_is_listed_once(
  listed: [ListedIssue],
  unmerged: [ListedIssue],
  merges: Merges,
  fixes: Fixes,
  groups: Groups,
  merged: [ListedIssue],
) {
  require every row in unmerged { row.members is none }
  require groups.are_of(unmerged, merges) and are_rows_of(merged, groups.by_merge, fixes)
  require is_permutation(listed, groups.alone + merged)
  claim total(listed) == total(unmerged)
  claim is_permutation(listed.filter(row => row.members is none), groups.alone)
  claim every member in unmerged {
    if longest_merge(merges, member.functions) is some(merge) {
      listed.count(row => row.members is not none and row.functions == merge) == 1
    }
  }

  claim every row in listed {
    row.members is none or is_merge_of(row, members_in(unmerged, merges, row.functions), fixes)
  }

  permutation_sum(listed, groups.alone + merged, row => row.count)
  permutation_filter(listed, groups.alone + merged, row => row.members is none)
  permutation_has_same_items(listed, groups.alone + merged)
  prove every row in groups.alone { row.members is none }
  prove (groups.alone + merged).filter(row => row.members is none) == groups.alone
  prove every merge, _ in groups.by_merge {
    listed.count(row => row.members is not none and row.functions == merge) == 1
  } by {
    prove groups.by_merge.keys().count(key => key == merge) == 1
    prove merged.map(row => row.functions).count(key => key == merge) == 1
    prove merged.count(row => row.functions == merge) == 1
    prove merged.count(row => row.members is not none and row.functions == merge) == 1
    prove groups.alone.count(row => row.members is not none and row.functions == merge) == 0
    prove (groups.alone + merged).count(row => row.members is not none and row.functions == merge)
      == 1
  }
}
