// The steps behind the claims in symbols.stet.
part of symbols

proof fn first_aliases_are_kept(sorted: [Function]) {
  require every at in 1..sorted.size {
    if are_aliases(sorted[at - 1], sorted[at]) { sorted[at - 1].stands_for(sorted[at]) }
  }

  spec kept = sorted.deduped_by(entry => (entry.start.value, entry.end.value))
  claim every entry in sorted {
    any function in kept { function.stands_for(entry) }
  }

  claim sorted.size == 0 or kept[kept.size - 1].stands_for(sorted[sorted.size - 1])

  if sorted.size > 0 { first_aliases_are_kept(sorted[..sorted.size - 1]) }
}

proof fn apart_is_sound(functions: [Function], entries: [Function]) {
  require are_functions_of(functions, entries) and are_apart(functions)
  require any function in functions { not function.is_library }
  claim is_sound(entries)
}

proof fn same_functions(functions: [Function], others: [Function], entries: [Function]) {
  require are_functions_of(functions, entries) and are_apart(functions)
  require are_functions_of(others, entries) and are_apart(others)
  claim functions == others
}
