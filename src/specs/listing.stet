// The terms that the claims about the lists are written in. None of this is built into the program.
part of listing

// ---- Sums

spec fn total(rows: [ListedIssue]) -> Int { rows.sum(row => row.count) }

spec fn crashes_in(releases: [ReleaseCount], release: Release) -> Int {
  releases.sum(crashed => if crashed.release == release { crashed.count } else { 0 })
}

spec fn crashes_in_all(releases: [ReleaseCount]) -> Int { releases.sum(crashed => crashed.count) }

spec fn sum_in(members: [ListedIssue], release: Release) -> Int {
  members.sum(member => crashes_in(member.releases, release))
}

spec fn grouped_in(ledger: Ledger, release: Release) -> Int {
  ledger.issues.values().sum(issue => issue.by_release.get(release) else 0)
}

// ---- The unmerged list

spec fn has_counts_of(row: ListedIssue, issue: Issue) -> Bool {
  row.count == issue.count
    and row.count == crashes_in_all(row.releases)
    and row.releases.size == issue.by_release.size
    and (every crashed in row.releases { issue.by_release.get(crashed.release) == crashed.count })
    and every release, _ in issue.by_release {
      any crashed in row.releases { crashed.release == release }
    }
}

spec fn has_right_status(row: ListedIssue) -> Bool {
  fix = row.fixed_in else return row.status is :open
  if any crashed in row.releases { crashed.release >= fix } {
    row.status is :reopened
  } else {
    row.status is :fixed
  }
}

// ---- The merged list

spec fn members_in(unmerged: [ListedIssue], merges: Merges, merge: [Text]) -> [ListedIssue] {
  unmerged.filter(row => longest_merge(merges, row.functions) == merge)
}

// The row has its members' sums and its own fix, which only their crashes can reopen.
spec fn is_merge_of(row: ListedIssue, members: [ListedIssue], fixes: Fixes) -> Bool {
  row.members == members.size
    and members.size >= 1
    and row.count == members.sum(member => member.count)
    and crashes_in_all(row.releases) == members.sum(member => crashes_in_all(member.releases))
    and (every release: Release {
      crashes_in(row.releases, release) == sum_in(members, release)
    })
    and row.id == merge_id(row.functions)
    and row.fixed_in == fixes.get(row.id)
    and row.status == merged_status(members, row.fixed_in)
}

spec fn merged_status(members: [ListedIssue], fixed_in: Release?) -> Status {
  fix = fixed_in else return :open
  if any member in members {
    any crashed in member.releases { crashed.release >= fix }
  } {
    :reopened
  } else {
    :fixed
  }
}

spec fn Groups.are_of(self, unmerged: [ListedIssue], merges: Merges) -> Bool {
  @alone == unmerged.filter(row => longest_merge(merges, row.functions) is none)
    and (every merge: Cause {
      @by_merge.has(merge) or members_in(unmerged, merges, merge).is_empty()
    })
    and (every merge, members in @by_merge {
      members.size >= 1 and members == members_in(unmerged, merges, merge)
    })
    and total(@alone) + @by_merge.values().sum(members => total(members)) == total(unmerged)
}

spec fn Groups.release_total(self, release: Release) -> Int {
  sum_in(@alone, release) + @by_merge.values().sum(members => sum_in(members, release))
}

// There's one row for each merge.
spec fn are_rows_of(
  rows: [ListedIssue],
  by_merge: Map<Cause, List<ListedIssue>>,
  fixes: Fixes,
) -> Bool {
  rows.map(row => row.functions) == by_merge.keys()
    and total(rows) == by_merge.values().sum(members => total(members))
    and every row in rows {
      row.members is not none
        and by_merge.get(row.functions) is some(members)
        and (members.is_empty() or is_merge_of(row, members, fixes))
    }
}

// ---- One release's list

spec fn has_crash(row: ListedIssue, release: Release) -> Bool {
  crashes_in(row.releases, release) > 0
}

// The row has crashes from the release, and from no other.
spec fn is_only_of(row: ListedIssue, release: Release) -> Bool {
  row.count >= 1
    and row.count == crashes_in(row.releases, release)
    and (every other: Release { other == release or crashes_in(row.releases, other) == 0 })
}

// The row is the same issue, with the same fix and status, but counts only the release's crashes.
spec fn is_narrowed(row: ListedIssue, whole: ListedIssue, release: Release) -> Bool {
  is_only_of(row, release)
    and row.count == crashes_in(whole.releases, release)
    and row.id == whole.id
    and row.functions == whole.functions
    and row.fixed_in == whole.fixed_in
    and row.status == whole.status
}

spec fn is_narrowed_merge(
  row: ListedIssue,
  members: [ListedIssue],
  release: Release,
  fixes: Fixes,
) -> Bool {
  is_only_of(row, release)
    and row.count == sum_in(members, release)
    and row.members == members.count(member => has_crash(member, release))
    and row.id == merge_id(row.functions)
    and row.fixed_in == fixes.get(row.id)
    and row.status == merged_status(members, row.fixed_in)
}

// They're the rows that have a crash from the release, each narrowed to it.
spec fn are_narrowed(narrowed: [ListedIssue], rows: [ListedIssue], release: Release) -> Bool {
  total(narrowed) == sum_in(rows, release)
    and narrowed.size == rows.count(row => has_crash(row, release))
    and (every row in narrowed {
      any whole in rows {
        is_narrowed(row, whole, release) and row.members == whole.members
      }
    })
    and every whole in rows {
      if has_crash(whole, release) {
        any row in narrowed {
          is_narrowed(row, whole, release) and row.members == whole.members
        }
      }
    }
}

// There's a row for each merge whose members have a crash from the release.
spec fn are_narrowed_merges(
  rows: [ListedIssue],
  by_merge: Map<Cause, List<ListedIssue>>,
  release: Release,
  fixes: Fixes,
) -> Bool {
  total(rows) == by_merge.values().sum(members => sum_in(members, release))
    and (every row in rows {
      by_merge.get(row.functions) is some(members)
        and is_narrowed_merge(row, members, release, fixes)
    })
    and every merge, members in by_merge {
      if sum_in(members, release) > 0 {
        any row in rows { row.functions == merge }
      }
    }
}

spec fn is_release_list(
  rows: [ListedIssue],
  unmerged: [ListedIssue],
  release: Release,
  merges: Merges,
  fixes: Fixes,
) -> Bool {
  total(rows) == sum_in(unmerged, release)
    and (every row in rows {
      if row.members is none {
        longest_merge(merges, row.functions) is none
          and any whole in unmerged { is_narrowed(row, whole, release) }
      } else {
        is_narrowed_merge(row, members_in(unmerged, merges, row.functions), release, fixes)
      }
    })
    and (every whole in unmerged {
      if has_crash(whole, release) and longest_merge(merges, whole.functions) is none {
        any row in rows { row.members is none and is_narrowed(row, whole, release) }
      }
    })
    and every merge: Cause {
      if sum_in(members_in(unmerged, merges, merge), release) > 0 {
        any row in rows { row.members is not none and row.functions == merge }
      }
    }
}

spec fn is_share_of(rows: [ListedIssue], whole: [ListedIssue], release: Release) -> Bool {
  (every row in rows {
    any issue in whole { is_narrowed(row, issue, release) }
  })
    and every issue in whole {
      issue.count == crashes_in_all(issue.releases)
        and if has_crash(issue, release) {
          any row in rows { is_narrowed(row, issue, release) }
        }
    }
}
