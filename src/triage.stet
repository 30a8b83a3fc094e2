// The rules for the commands that name an issue by its id.
import ./causes { Cause, unknown }
import ./issues { Issue }
import ./ledger { Ledger }
import ./merges { MergeIndex, Merges, merge_id }

pub type Depth = Int where it >= 1

pub type Refusal =
  | no_issue
  | member(merged_id: Text)
  | too_deep(functions: Size)
  | only_unknown
  | no_merge

pub fn Refusal.message(self, id: Str) -> Text {
  match self {
    :no_issue => "there's no issue {id}"
    :member(merged_id) => "{id} is a member of {merged_id}, so fix that issue instead"
    :too_deep(functions) => "{id} has only {functions.with_noun("function", "functions")}"
    :only_unknown => "merging {id} by {unknown} alone would join unrelated crashes"
    :no_merge => "there's no merge {id} in force"
  }
}

// The unmerged issues that a fix would cover. Only an issue that `list` shows can be fixed.
pub fn issues_to_fix(merges: Merges, ledger: Ledger, id: Str) -> List<read Issue> fails Refusal {
  from ledger

  cause = ledger.cause_with_id(id) else {
    functions = listed_merge(merges, ledger, id) else fail Refusal.no_issue
    return members_of(merges, ledger, functions)
  }

  if MergeIndex.of(merges).merge_of(cause) is some(found) { fail Refusal.member(merge_id(found)) }
  [ledger.issues[cause]]
}

// Puts the merge of the issue's first functions in force, and returns those.
pub fn merge(edit merges: Merges, ledger: Ledger, id: Str, depth: Depth) -> Cause fails Refusal {
  functions =
    ledger.cause_with_id(id) else listed_merge(merges, ledger, id) else fail Refusal.no_issue
  if depth > functions.size { fail Refusal.too_deep(functions.size) }

  shared = copy functions[..depth]
  if shared == [unknown] { fail Refusal.only_unknown }
  merges.add(shared)
  shared
}

// Its fix stays recorded under its id, and so comes back with the same merge.
pub fn unmerge(edit merges: Merges, id: Str) fails Refusal {
  functions = merge_with_id(merges, id) else fail Refusal.no_merge
  merges.swap_remove(functions)
}

// A merge is listed only while it has a member.
fn listed_merge(merges: Merges, ledger: Ledger, id: Str) -> Cause? {
  found = try merge_with_id(merges, id)
  if members_of(merges, ledger, found).is_empty() { none } else { found }
}

fn merge_with_id(merges: Merges, id: Str) -> Cause? {
  for functions in merges {
    if merge_id(functions) == id { return functions }
  }

  none
}

pub fn members_of(merges: Merges, ledger: Ledger, functions: Cause) -> List<read Issue> {
  from ledger

  index = MergeIndex.of(merges)
  var members = List<read Issue>()
  for cause, issue in ledger.issues {
    if index.merge_of(cause) is some(found) and found == functions { members.push(issue) }
  }

  members
}
