pub fn functions(names: Str) -> Cause { names.words().map(name => copy name) }

pub fn merges_of(merges: [Str]) -> Merges { Set.of(merges.map(names => functions(names))) }

fn merge_for(cause: Str, merges: [Str]) -> Text {
  MergeIndex.of(merges_of(merges)).merge_of(functions(cause))?.join(" ") else "alone"
}

expect merge_id(functions("draw")) == "m6781cd29ff814aa9"
expect merge_id(functions("draw save")) == "m3e2a8f9b8e617731"

test "a merge fits the issues that begin with exactly its functions" {
  for cause in ["draw", "draw main", "draw save main"] {
    expect merge_for(cause, ["draw"]) == "draw"
  }

  for cause in ["", "drawAll main", "dra w", "<unknown> draw main"] {
    expect merge_for(cause, ["draw"]) == "alone"
  }

  expect merge_for("draw", ["draw save"]) == "alone"
}

test "the longest merge that fits wins, even past the start of one that doesn't" {
  var merges: List<Str> = ["draw", "draw save", "draw save load open"]
  if each(false, true) { merges.reverse() }
  expect merge_for("draw save load main", merges) == "draw save"
  expect merge_for("draw save load open main", merges) == "draw save load open"
  expect merge_for("draw load save", merges) == "draw"
}

type Name = draw | save | load
type Names = List<Name> where 1 <= it.size <= 4

fn spelled(names: [Name]) -> Cause { names.map(name => copy name.name) }

test "the index agrees with trying every merge" (merges: List<Names>, cause: Names) {
  longest =
    merges.filter(merge => merge == cause.first_items(merge.size)).max_by(merge => merge.size)
  index = MergeIndex.of(Set.of(merges.map(merge => spelled(merge))))
  expect index.merge_of(spelled(cause))?.join(" ") == longest.map(merge => spelled(merge).join(" "))
}
