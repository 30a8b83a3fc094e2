import ./symbols { Function, app, encode_table }

// Gives each function 16 addresses. Those whose names begin with "lib" are a library's.
pub fn table_of(names: Str, first_address: u64 = 0) -> Table {
  var functions = List<Function>(), start = first_address
  for name in names.words() {
    functions.push(Function {
      name,
      start: Address { value: start },
      end: Address { value: start + 16 },
      is_library: name.starts_with("lib"),
    })

    start += 16
  }

  Table.new(functions) catch e { panic("{e}") }
}

fn cause_at(symbols: Table, addresses: [u64]) -> Text {
  cause_of(symbols, addresses.map(value => Address { value })).join(" ")
}

fn collapsed(names: Str) -> Text {
  collapse_recursion(names.words().map(name => copy name)).join(" ")
}

test "the same functions are the same cause in releases that are laid out differently" {
  expect cause_at(table_of("main draw"), [17, 3]) == "draw main"
  expect cause_at(table_of("draw save main", 1000), [1015, 1033]) == "draw main"
}

test "library functions are ignored, even in the middle of a recursion" {
  symbols = table_of("main draw lib_sort")
  expect cause_at(symbols, [32, 17, 34, 18, 1, 35]) == "draw main"
  expect cause_at(symbols, [32, 33]) == ""
}

test "unknown addresses all have one name" {
  expect cause_at(table_of("main"), [500, 600, 1]) == "<unknown> main"
}

test "a caller's address of 0x0 is unknown, even if a function starts there" {
  expect cause_at(table_of("main"), [0, 0]) == "main <unknown>"
}

test "a table's own <unknown> is grouped like an unknown address" {
  expect cause_at(table_of("<unknown> draw <unknown>"), [0, 500, 17, 33])
    == "<unknown> draw <unknown>"
}

fn issue_at(addresses: [u64]) -> Text {
  cause = cause_of(symbols.parse(encode_table(app)), addresses.map(value => Address { value }))
  "{cause.join(" ")}: {issue_id(cause)}"
}

test "an unknown address is never a return to an earlier call" {
  expect issue_at([0x0, 0x1120, 0x1008, 0x7f00])
    == "<unknown> draw main <unknown>: cf208f4f880a953b"
  expect issue_at([0x0, 0x1220, 0x1008, 0x7f00])
    == "<unknown> save main <unknown>: 419b9e1f0cfdbd37"
  expect issue_at([0x1220, 0x7000, 0x1120, 0x1008, 0x7f00])
    == "save <unknown> draw main <unknown>: 6201fe7ed7334c8b"
}

test "unknown addresses with only library functions between them become one" {
  expect issue_at([0x0, 0x8, 0x1008]) == "<unknown> main: e8a10d35da561a0d"
  expect issue_at([0x7000, 0x9010, 0x7100, 0x1120, 0x1008, 0x7f00, 0x7f80])
    == "<unknown> draw main <unknown>: cf208f4f880a953b"
}

test "a return to a named function cuts out the unknown addresses in between" {
  expect issue_at([0x1220, 0x7000, 0x1120, 0x7000, 0x1120, 0x7100, 0x1120, 0x1008, 0x7f00])
    == "save <unknown> draw main <unknown>: 6201fe7ed7334c8b"
}

expect collapsed("") == ""
expect collapsed("crash walk walk walk main") == "crash walk main"
expect collapsed("crash odd even odd even odd even main") == "crash odd even main"
expect collapsed("crash eval call eval branch eval call eval main") == "crash eval main"

type Name = unknown | a | b | c | d | e  // With so few, most lists have recursion in them.

fn texts(names: [Name]) -> List<Text> {
  names.map(name => if name is :unknown { "<unknown>" } else { copy name.name })
}

test "the depth of a recursion makes no difference" (
  inner: List<Name>,
  cycle: List<Name>,
  outer: List<Name>,
) {
  expect collapse_recursion(texts(inner + cycle + cycle + outer))
    == collapse_recursion(texts(inner + cycle + outer))
}

test "collapsing agrees with following the calls one at a time" (names: List<Name>) {
  var path = List<Name>()
  for _, name in reverse names {
    if name is not :unknown and path.find(name) is some(at) { path.truncate(at) }
    path.push(name)
  }

  path.dedup()  // Only unknown addresses can still be next to each other.
  expect collapse_recursion(texts(names)) == texts(path.reversed())
}

test "collapsing keeps the function that crashed, and invents no call" (names: List<Name>) {
  calls = texts(names)
  cause = collapse_recursion(calls)
  expect cause.first() == calls.first() and cause.last() == calls.last()
  for at in 1..cause.size {
    expect calls.join(" ").contains("{cause[at - 1]} {cause[at]}")
  }
}

test "an issue's id never changes, and depends on where each name ends" {
  expect issue_id(["draw", "main"]) == "426432afb25caf4b"
  expect issue_id(["ab", "c"]) != issue_id(["a", "bc"])
}
