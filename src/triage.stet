// The rules for the commands that name an issue by its id.
import ./causes { Cause, issue_id, unknown }
import ./issues { Issue }
import ./ledger { Ledger }
import ./merges { MergeIndex, Merges, fits, longest_merge, merge_id }

pub type Depth = Int where it >= 1

pub type Refusal =
  | no_issue
  | member(merged_id: Text)
  | too_deep(functions: Size)
  | only_unknown
  | no_merge

pub fn Refusal.message(self, id: Str) -> Text {
  match self {
    :no_issue => "there's no issue {id}"
    :member(merged_id) => "{id} is a member of {merged_id}, so fix that issue instead"
    :too_deep(functions) => "{id} has only {functions.with_noun("function", "functions")}"
    :only_unknown => "merging {id} by {unknown} alone would join unrelated crashes"
    :no_merge => "there's no merge {id} in force"
  }
}

// The unmerged issues that a fix would cover. Only an issue that `list` shows can be fixed.
pub fn issues_to_fix(merges: Merges, ledger: Ledger, id: Str) -> List<read Issue> fails Refusal {
  from ledger

  // It's an issue that stands alone, or else all the members of a merged one.
  claim if succeeds {
    (any cause, issue in ledger.issues {
      issue_id(cause) == id and longest_merge(merges, cause) is none and identical(result, [issue])
    })
      or any functions in merges {
        is_listed(merges, ledger, functions, id)
          and identical(result, plain_members(merges, ledger, functions))
      }
  }

  cause = ledger.cause_with_id(id) else {
    functions = listed_merge(merges, ledger, id) else fail Refusal.no_issue
    return members_of(merges, ledger, functions)
  }

  if MergeIndex.of(merges).merge_of(cause) is some(found) { fail Refusal.member(merge_id(found)) }
  [ledger.issues[cause]]
}

// Puts the merge of the issue's first functions in force, and returns those.
pub fn merge(edit merges: Merges, ledger: Ledger, id: Str, depth: Depth) -> Cause fails Refusal {
  claim if fails { identical(merges, old merges) }
  claim if succeeds { result.size == depth and result != [unknown] }
  claim if succeeds {
    (any cause, _ in ledger.issues { issue_id(cause) == id and fits(result, cause) })
      or any listed in old merges {
        is_listed(old merges, ledger, listed, id) and fits(result, listed)
      }
  }

  // It adds that merge, and changes no other. Repeating it changes nothing.
  claim if succeeds {
    every other: Cause {
      merges.has(other) == (other == result or (old merges).has(other))
    }
  }

  claim if succeeds and (old merges).has(result) { identical(merges, old merges) }

  functions =
    ledger.cause_with_id(id) else listed_merge(merges, ledger, id) else fail Refusal.no_issue
  if depth > functions.size { fail Refusal.too_deep(functions.size) }

  shared = copy functions[..depth]
  if shared == [unknown] { fail Refusal.only_unknown }
  merges.add(shared)
  shared
}

// Its fix stays recorded under its id, and so comes back with the same merge.
pub fn unmerge(edit merges: Merges, id: Str) fails Refusal {
  claim succeeds == any functions in old merges { merge_id(functions) == id }
  claim if fails { identical(merges, old merges) } else { merges.size == (old merges).size - 1 }
  claim every other in merges { (old merges).has(other) }
  claim every other in old merges { merges.has(other) or merge_id(other) == id }

  functions = merge_with_id(merges, id) else fail Refusal.no_merge
  merges.swap_remove(functions)
}

// A merge is listed only while it has a member.
spec fn is_listed(merges: Merges, ledger: Ledger, functions: Cause, id: Str) -> Bool {
  merge_id(functions) == id and plain_members(merges, ledger, functions).size > 0
}

spec fn plain_members(merges: Merges, ledger: Ledger, functions: Cause) -> [Issue] {
  ledger.issues.entry_list()
    .filter(entry => longest_merge(merges, entry.key) == functions)
    .map(entry => entry.value)
}

fn listed_merge(merges: Merges, ledger: Ledger, id: Str) -> Cause? {
  claim if result is some(found) { merges.has(found) and is_listed(merges, ledger, found, id) }

  found = try merge_with_id(merges, id)
  if members_of(merges, ledger, found).is_empty() { none } else { found }
}

fn merge_with_id(merges: Merges, id: Str) -> Cause? {
  for functions in merges {
    if merge_id(functions) == id { return functions }
  }

  none
}

pub fn members_of(merges: Merges, ledger: Ledger, functions: Cause) -> List<read Issue> {
  from ledger
  claim identical(result, plain_members(merges, ledger, functions))

  index = MergeIndex.of(merges)
  var members = List<read Issue>()
  for cause, issue in ledger.issues {
    if index.merge_of(cause) is some(found) and found == functions { members.push(issue) }
  }

  members
}
