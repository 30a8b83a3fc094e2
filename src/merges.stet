// A merge joins the issues whose functions begin with its own. This finds the merge of an issue.
import ./causes { Cause, issue_id }

// The functions of each merge that's in force, starting with the one nearest to the crash.
pub type Merges = Set<Cause>

// No other issue has such an id, since "m" isn't a hexadecimal digit.
pub fn merge_id(merge: [Text]) -> Text { "m{issue_id(merge)}" }

// A tree of the merges' functions, with its root first. Finding an issue's merge takes at most one
// step for each of the issue's functions, however many merges there are.
pub type MergeIndex { nodes: List<Node> }

// It stands for the functions on the way to it from the root.
type Node { callers: Map<Text, Size> = Map(), is_merge: Bool = false }

pub fn MergeIndex.of(merges: Merges) -> MergeIndex {
  var index = MergeIndex { nodes: [Node {}] }
  for merge in merges { index.add(merge) }
  index
}

fn MergeIndex.add(edit self, merge: Cause) {
  var at: Size = 0
  for name in merge { at = @add_caller(at, name) }
  @nodes[at].is_merge = true
}

// Returns the caller's node, which may have been there already.
fn MergeIndex.add_caller(edit self, at: Size, name: Text) -> Size {
  if @nodes[at].callers.get(name) is some(known) { return known }

  added = @nodes.size
  @nodes[at].callers[name] = added
  @nodes.push(Node {})
  added
}

// The longest merge that the cause begins with, or none if its issue stands alone.
pub fn MergeIndex.merge_of(self, cause: [Text]) -> [Text]? {
  from cause

  var at: Size = 0, longest: Size = 0
  for depth, name in cause {
    at = @nodes[at].callers.get(name) else break
    if @nodes[at].is_merge { longest = depth + 1 }
  }

  if longest == 0 { none } else { cause[..longest] }
}
