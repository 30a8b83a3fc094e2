// A release's lookup table, which says which function each address is in.
part proofs/symbols

import json { Json }
import ./reports { Address }

// It has the addresses from `start` up to, but not including, `end`.
pub data Function { name: Text, start: Address, end: Address, is_library: Bool = false }

Function is Json { is_library as "library" }

data TableFile is Json { functions: List<Function> }

pub type Table { pub readonly functions: List<Function> }
  claim are_apart(@functions)
  // Only a Table can put a report in an issue, and one that names nothing can't tell crashes apart.
  claim any function in @functions { not function.is_library }

// Each function ends before any later one starts, so no address is in two of them.
spec fn are_apart(functions: [Function]) -> Bool {
  (every function in functions { function.start.value < function.end.value })
    and every later in 0..functions.size {
      every earlier in 0..later { functions[earlier].end.value <= functions[later].start.value }
    }
}

pub type BadTable = backwards(Text) | overlap(Text, Text) | no_app_function

pub BadTable is Shown {
  fn text(self) -> LogLine {
    match self {
      :backwards(name) => "the function {name} ends before it starts"
      :overlap(first, second) => "the functions {first} and {second} overlap"
      :no_app_function => "it has none of the app's functions"
    }
  }
}

pub fn parse(source: [u8]) -> Table { Table.new(json.decode<TableFile>(source).functions) }

// An ambiguous or empty table is refused. Its reports can wait for a mended one, but they can't be
// taken back out of the wrong issue.
pub fn Table.new(take entries: List<Function>) -> Table {
  claim succeeds == is_sound(old entries)
  claim if succeeds { are_functions_of(result.functions, old entries) }

  functions = functions_of(entries)
  for at, function in functions {
    if function.end.value < function.start.value { fail BadTable.backwards(function.name) }
    if at > 0 and function.start.value < functions[at - 1].end.value {
      fail BadTable.overlap(functions[at - 1].name, function.name)
    }
  }

  if functions.all(function => function.is_library) { fail BadTable.no_app_function }
  proof apart_is_sound(functions, old entries)
  Table { functions }
}

// Leaves out the empty entries, and keeps one of each function's aliases.
fn functions_of(take entries: List<Function>) -> List<Function> {
  claim are_functions_of(result, old entries)
  claim every at in 1..result.size {
    result[at - 1].start.value <= result[at].start.value
      and not are_aliases(result[at - 1], result[at])
  }

  entries.retain(entry => entry.start != entry.end)
  entries.sort_by(entry => (entry.start.value, entry.end.value, entry.is_library, entry.name[..]))
  proof first_aliases_are_kept(entries)
  entries.dedup_by(entry => (entry.start.value, entry.end.value))
  entries
}

// Which entries make a table.
spec fn is_sound(entries: [Function]) -> Bool {
  (every entry in entries { entry.start.value <= entry.end.value })
    and (every entry in entries {
      every other in entries { not clash(entry, other) }
    })
    and any entry in entries { not entry.is_empty() and not entry.is_library }
}

spec fn clash(entry: Function, other: Function) -> Bool {
  max(entry.start.value, other.start.value) < min(entry.end.value, other.end.value)
    and not are_aliases(entry, other)
}

// Each function is an entry that isn't empty, and each such entry has its function.
spec fn are_functions_of(functions: [Function], entries: [Function]) -> Bool {
  (every function in functions { entries.has(function) and not function.is_empty() })
    and every entry in entries {
      entry.is_empty() or any function in functions { function.stands_for(entry) }
    }
}

// Of a function's aliases, the app's come before a library's, and then the first name is kept.
spec fn Function.stands_for(self, entry: Function) -> Bool {
  are_aliases(self, entry)
    and if @is_library == entry.is_library { @name <= entry.name } else { entry.is_library }
}

spec fn are_aliases(entry: Function, other: Function) -> Bool {
  entry.start == other.start and entry.end == other.end
}

spec fn Function.is_empty(self) -> Bool { @start == @end }

// The order of the entries changes neither whether they're accepted nor the table that they make.
pub proof fn order_is_ignored(entries: List<Function>, shuffled: List<Function>) {
  require is_permutation(entries, shuffled)
  claim (Table.new(entries) succeeds) == (Table.new(shuffled) succeeds)
  claim if Table.new(entries) returns symbols and Table.new(shuffled) returns other {
    symbols.functions == other.functions
  }

  if Table.new(entries) returns symbols and Table.new(shuffled) returns other {
    same_functions(symbols.functions, other.functions, entries)
  }
}

spec fn Function.covers(self, address: Address) -> Bool {
  @start.value <= address.value < @end.value
}

pub fn Table.function_at(self, address: Address) -> read Function? {
  claim if result is some(found) { @functions.has(found) and found.covers(address) }
  claim if result is none {
    every function in @functions { not function.covers(address) }
  }

  function = try @functions.get(@functions.partition_point(f => f.end.value <= address.value))
  if function.start.value <= address.value { function } else { none }
}
