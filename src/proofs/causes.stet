// The inductions behind the rules in causes.stet.
part of causes

proof fn kept_once(names: [Text], name: Text) {
  require name != unknown
  claim without_recursion(names).count_of(name) <= if names.has(name) { 1 } else { 0 }

  if names.last() is some(outermost) {
    kept_once(
      names[..if outermost == unknown { names.size - 1 } else { names.find(outermost) else 0 }],
      name,
    )
  }
}

proof fn all_kept(names: [Text]) {
  require every at, name in names { name != unknown and not names[..at].has(name) }
  claim without_recursion(names) == names

  if names.size > 0 { all_kept(names[..names.size - 1]) }
}
