// The inductions behind the rules in causes.stet.
part of causes

proof fn kept_once(names: [Text], name: Text) {
  require name != unknown
  claim without_recursion(names).count_of(name) <= if names.has(name) { 1 } else { 0 }

  if names.last() is some(outermost) {
    kept_once(
      names[..if outermost == unknown { names.size - 1 } else { names.find(outermost) else 0 }],
      name,
    )
  }
}

proof fn all_kept(names: [Text]) {
  require every at, name in names { name != unknown and not names[..at].has(name) }
  claim without_recursion(names) == names

  if names.size > 0 { all_kept(names[..names.size - 1]) }
}

proof fn any_depth(inner: [Text], cycle: [Text], outer: [Text], depth: Int) {
  require depth >= 1
  claim without_recursion(inner + repeated(cycle, depth) + outer)
    == without_recursion(inner + cycle + outer)

  if depth > 1 {
    any_depth(inner, cycle, outer, depth - 1)
    start = inner + repeated(cycle, depth - 2)
    second_round(start, cycle, cycle.size)
    same_callers(start + cycle, cycle, outer)
  }
}

// Partway through a second round, the cause is what it was at that point in the first. Until the
// round has reached a named function, it has only added an unknown address.
proof fn second_round(inner: [Text], cycle: [Text], done: Int) {
  require 0 <= done <= cycle.size
  claim if any name in cycle[..done] { name != unknown } {
    without_recursion(inner + cycle + cycle[..done]) == without_recursion(inner + cycle[..done])
  } else if done > 0 {
    without_recursion(inner + cycle + cycle[..done])
        == ending_in_unknown(without_recursion(inner + cycle))
      and without_recursion(inner + cycle[..done]) == ending_in_unknown(without_recursion(inner))
  } else {
    true
  }

  if done > 0 { second_round(inner, cycle, done - 1) }
}

// What lies outside a function's innermost call is cut out when it's called again.
proof fn back_to(names: [Text], more: [Text], name: Text) {
  require name != unknown and names.has(name) and (names + more).last() == name
  claim without_recursion(names + more)
    == without_recursion(names[..names.find(name) else 0]) + [name]
}

// Calls that changed nothing and brought no new name still change nothing, whatever called them.
proof fn same_callers(names: [Text], again: [Text], outer: [Text]) {
  require without_recursion(names + again) == without_recursion(names)
  require every name in again { names.has(name) }
  claim without_recursion(names + again + outer) == without_recursion(names + outer)

  if outer.last() is some(name) {
    if name != unknown and names.has(name) {
      back_to(names, again + outer, name)
    } else {
      at = if name == unknown { outer.size - 1 } else { outer.find(name) else 0 }
      same_callers(names, again, outer[..at])
      prove name == unknown or (names + outer).find(name) == names.size + at
    }
  }
}
