// A merge joins the issues whose functions begin with its own. This finds the merge of an issue.
import ./causes { Cause, issue_id }

// The functions of each merge that's in force, starting with the one nearest to the crash.
pub type Merges = Set<Cause>

pub fn merge_id(merge: [Text]) -> Text { "m{issue_id(merge)}" }

// Fixes are recorded by id, so a merged issue's fix is never that of an issue in the unmerged list.
pub proof fn a_merge_has_no_issues_id(merge: [Text], cause: [Text]) {
  claim merge_id(merge) != issue_id(cause)
}

pub spec fn fits(merge: [Text], cause: [Text]) -> Bool {
  1 <= merge.size <= cause.size and cause[..merge.size] == merge
}

// The merge that the cause's issue is a member of, for claims. It shares no code with the index.
pub spec fn longest_merge(merges: Merges, cause: [Text]) -> [Text]? {
  claim match result {
    some(longest) => merges.has(longest)
      and fits(longest, cause)
      and every merge in merges { merge.size <= longest.size or not fits(merge, cause) }
    none => every merge in merges { not fits(merge, cause) }
  }

  if cause.is_empty() { return none }
  if merges.has(cause) { cause } else { longest_merge(merges, cause[..cause.size - 1]) }
}

// A tree of the merges' functions, with its root first. Finding an issue's merge takes at most one
// step for each of the issue's functions, however many merges there are.
pub type MergeIndex {
  nodes: List<Node>,
  // For each node, the functions on the way to it from the root.
  paths: ProofOnly<List<Cause>>,
  added: ProofOnly<List<Cause>>,
}
  claim @nodes.size == @paths.size and @nodes.size >= 1 and @paths[0].is_empty()
  claim every at, path in @paths { not @paths[..at].has(path) }
  claim every path in @paths {
    every depth in 0..path.size { @paths.has(path[..depth]) }
  }
  claim every at, node in @nodes {
    every name: Text {
      match node.callers.get(name) {
        some(next) => next < @paths.size and @paths[next] == @paths[at] + [name]
        none => not @paths.has(@paths[at] + [name])
      }
    }
  }
  claim every at, node in @nodes { node.is_merge == @added.has(@paths[at]) }
  claim every merge in @added { @paths.has(merge) }

pub spec fn MergeIndex.is_of(self, merges: Merges) -> Bool { @added == merges.keys() }

type Node { callers: Map<Text, Size> = Map(), is_merge: Bool = false }

pub fn MergeIndex.of(merges: Merges) -> MergeIndex {
  claim result.is_of(merges)

  var index = MergeIndex { nodes: [Node {}], paths: proof_only([[]]), added: proof_only([]) }
  for merge in merges { index.add(merge) }
  index
}

fn MergeIndex.add(edit self, merge: Cause) {
  claim @added == old @added + [merge]

  var at: Size = 0
  for depth, name in merge {
    invariant at < @nodes.size and @paths[at] == merge[..depth] and @added == old @added

    at = @add_caller(at, name)
  }

  @nodes[at].is_merge = true
  @added = proof_only(@added + [merge])
}

// Returns the caller's node, which may have been there already.
fn MergeIndex.add_caller(edit self, at: Size, name: Text) -> Size {
  require at < @nodes.size
  claim result < @nodes.size and @paths[result] == (old @paths)[at] + [name]
  claim @added == old @added

  if @nodes[at].callers.get(name) is some(known) { return known }

  next = @nodes.size
  @nodes[at].callers[name] = next
  @nodes.push(Node {})
  @paths = proof_only(@paths + [@paths[at] + [name]])
  next
}

// The longest merge that the cause begins with, or none if its issue stands alone.
pub fn MergeIndex.merge_of(self, cause: [Text]) -> [Text]? {
  from cause
  claim every merges: Merges {
    if @is_of(merges) { result == longest_merge(merges, cause) }
  }

  var at: Size = 0, longest: Size = 0
  for depth, name in cause {
    invariant at < @nodes.size and @paths[at] == cause[..depth]
    invariant longest <= depth and (longest == 0 or @added.has(cause[..longest]))
    invariant every size in longest + 1..=depth { not @added.has(cause[..size]) }

    at = @nodes[at].callers.get(name) else break
    if @nodes[at].is_merge { longest = depth + 1 }
  }

  if longest == 0 { none } else { cause[..longest] }
}
