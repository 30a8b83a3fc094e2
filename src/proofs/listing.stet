// The steps behind the claims about the lists.
part of listing

proof fn each_is_listed_once(
  listed: [ListedIssue],
  unmerged: [ListedIssue],
  merges: Merges,
  fixes: Fixes,
  groups: Groups,
  merged: [ListedIssue],
) {
  require every row in unmerged { row.members is none }
  require groups.are_of(unmerged, merges) and are_rows_of(merged, groups.by_merge, fixes)
  require is_permutation(listed, groups.alone + merged)
  claim total(listed) == total(unmerged)
  claim is_permutation(listed.filter(row => row.members is none), groups.alone)
  claim every member in unmerged {
    if longest_merge(merges, member.functions) is some(merge) {
      listed.count(row => row.members is not none and row.functions == merge) == 1
    }
  }

  claim every row in listed {
    row.members is none or is_merge_of(row, members_in(unmerged, merges, row.functions), fixes)
  }

  permutation_sum(listed, groups.alone + merged, row => row.count)
  permutation_filter(listed, groups.alone + merged, row => row.members is none)
  permutation_has_same_items(listed, groups.alone + merged)
  prove every row in groups.alone { row.members is none }
  prove (groups.alone + merged).filter(row => row.members is none) == groups.alone
  prove every merge, _ in groups.by_merge {
    listed.count(row => row.members is not none and row.functions == merge) == 1
  } by {
    prove groups.by_merge.keys().count(key => key == merge) == 1
    prove merged.map(row => row.functions).count(key => key == merge) == 1
    prove merged.count(row => row.functions == merge) == 1
    prove merged.count(row => row.members is not none and row.functions == merge) == 1
    prove groups.alone.count(row => row.members is not none and row.functions == merge) == 0
    prove (groups.alone + merged).count(row => row.members is not none and row.functions == merge)
      == 1
  }
}

proof fn merge_is_only_of(
  row: ListedIssue,
  members: [ListedIssue],
  unsorted: [ListedIssue],
  release: Release,
  fixes: Fixes,
) {
  require is_merge_of(row, members, fixes) and is_permutation(members, unsorted)
  require every member in unsorted { is_only_of(member, release) }
  claim is_only_of(row, release) and row.count == total(unsorted)

  prove every member in members { is_only_of(member, release) }

  // So the merged row, which has their sums, has no crash from another release either.
  prove every other: Release { other == release or sum_in(members, other) == 0 }
}

proof fn each_crash_is_listed(
  listed: [ListedIssue],
  unmerged: [ListedIssue],
  release: Release,
  merges: Merges,
  fixes: Fixes,
  groups: Groups,
  alone: [ListedIssue],
  merged: [ListedIssue],
) {
  require every row in unmerged { row.members is none }
  require groups.are_of(unmerged, merges)
  require groups.release_total(release) == sum_in(unmerged, release)
  require are_narrowed(alone, groups.alone, release)
  require are_narrowed_merges(merged, groups.by_merge, release, fixes)
  require is_permutation(listed, alone + merged)
  claim is_release_list(listed, unmerged, release, merges, fixes)

  permutation_sum(listed, alone + merged, row => row.count)
  permutation_has_same_items(listed, alone + merged)
  prove every row in groups.alone { row.members is none }
  prove every whole in groups.alone {
    if has_crash(whole, release) {
      any row in alone { row.members is none and is_narrowed(row, whole, release) }
    }
  }

  prove every row in alone {
    any same in listed { identical(same, row) }
  }

  prove every whole in groups.alone {
    if has_crash(whole, release) {
      any row in listed { row.members is none and is_narrowed(row, whole, release) }
    }
  }

  prove every whole in unmerged {
    if longest_merge(merges, whole.functions) is none {
      any same in groups.alone { identical(same, whole) }
    }
  }
}

proof fn both_lists_agree(
  rows: [ListedIssue],
  whole: [ListedIssue],
  unmerged: [ListedIssue],
  release: Release,
  merges: Merges,
  fixes: Fixes,
) {
  require every row in unmerged {
    row.members is none and row.count == crashes_in_all(row.releases)
  }

  require is_release_list(rows, unmerged, release, merges, fixes)
  require is_permutation(
    whole.filter(row => row.members is none),
    unmerged.filter(row => longest_merge(merges, row.functions) is none),
  )
  require every member in unmerged {
    if longest_merge(merges, member.functions) is some(merge) {
      whole.count(row => row.members is not none and row.functions == merge) == 1
    }
  }

  require every row in whole {
    row.members is none or is_merge_of(row, members_in(unmerged, merges, row.functions), fixes)
  }

  claim is_share_of(rows, whole, release)

  permutation_has_same_items(
    whole.filter(row => row.members is none),
    unmerged.filter(row => longest_merge(merges, row.functions) is none),
  )
  prove every row in whole {
    if row.members is none {
      longest_merge(merges, row.functions) is none and any same in unmerged { identical(same, row) }
    }
  }

  prove every row in unmerged {
    if longest_merge(merges, row.functions) is none {
      any same in whole { identical(same, row) }
    }
  }

  prove every row in rows {
    if row.members is not none {
      any issue in whole {
        issue.members is not none and issue.functions == row.functions
      }
    }
  } by {
    if row.members is not none {
      prove members_in(unmerged, merges, row.functions).size > 0
      prove any member in unmerged { longest_merge(merges, member.functions) == row.functions }
    }
  }
}
