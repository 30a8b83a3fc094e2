import random

pub fn function(name: Str, start: u64, end: u64, is_library: Bool = false) -> Function {
  Function { name, start: Address { value: start }, end: Address { value: end }, is_library }
}

pub const abort = function("abort", 0x9000, 0x9100, is_library: true)

// An app's table. It has one library function, and leaves out the rest of the system's.
pub const app: List<Function> = [
  function("main", 0x1000, 0x1100),
  function("draw", 0x1100, 0x1200),
  function("save", 0x1200, 0x1300),
  abort,
]

pub fn encode_table(entries: [Function]) -> Text { json.encode(TableFile { functions: entries }) }

fn Table.name_at(self, value: u64) -> Text { @function_at(Address { value })?.name else "nothing" }

test "a function has its start but not its end, in whatever order it's listed" {
  symbols = Table.new([function("c", 40, 50), function("a", 10, 20), function("b", 20, 30)])
  addresses: List<u64> = [9, 10, 19, 20, 29, 30, 39, 40, 49, 50]
  expect addresses.map(address => symbols.name_at(address)).join(" ")
    == "nothing a a b b nothing nothing c c nothing"
}

test "a table is read from JSON" {
  source = `{"functions":[{"name":"malloc","start":"0x10","end":"0x20","library":true},`
    + `{"name":"main","start":"0x20","end":"0x30"}]}`
  expect parse(source).functions
    == [function("malloc", 16, 32, is_library: true), function("main", 32, 48)]
}

test "a table that's ambiguous, empty or cut short is refused" {
  expect Table.new([function("b", 19, 30), function("a", 10, 20)]) fails :overlap("a", "b")
  expect Table.new([function("a", 10, 9)]) fails :backwards("a")
  expect Table.new([function("a", 10, 10)]) fails :no_app_function
  expect parse(`{"functions":[{"name":"a","start":"0x10","end":"0x20"}`) fails json.Error { .. }
  expect parse(`{"functions":[]}`) fails :no_app_function
  expect parse(`{}`) fails json.Error { .. }
}

test "any functions that don't overlap make a table that finds each one" (spans: List<(u8, u8)>) {
  var functions = List<Function>(), end: u64 = 0
  for index, (gap, extra) in spans {
    start = end + u64(gap)
    end = start + u64(extra) + 1
    functions.push(function("f{index}", start, end))
  }

  if spans.is_empty() {
    expect Table.new(functions) fails :no_app_function
    return
  }

  symbols = Table.new(functions.reversed())
  for listed in functions {
    expect symbols.name_at(listed.start.value) == listed.name
    expect symbols.name_at(listed.end.value - 1) == listed.name
  }
}

// With so few places, entries are often empty, aliases or overlapping.
type Place = Int where 0 <= it <= 3
type Entry { name: Place, start: Place, size: Place, is_library: Bool }

// They're in the order of their bytes, which isn't that of a dictionary or of UTF-16.
const names = ["Z", "a", "\u{ff5e}", "\u{10000}"]

fn entries_at(entries: [Entry], address: Int) -> List<Entry> {
  entries.filter(entry => entry.start <= address < entry.start + entry.size)
}

test "a table agrees with a model, in whatever order its entries come" (
  entries: List<Entry>,
  seed: u64,
) {
  var functions = entries.map(entry => {
    function(names[entry.name], u64(entry.start), u64(entry.start + entry.size), entry.is_library)
  })

  var rng = random.new(seed)
  rng.shuffle(edit functions)

  sharers = List.filled_by(7, address => entries_at(entries, address))
  has_overlap = sharers.any(found => Set.of(found.map(entry => (entry.start, entry.size))).size > 1)
  if has_overlap or sharers.all(found => found.all(entry => entry.is_library)) {
    expect Table.new(functions) fails BadTable(_)
    return
  }

  symbols = Table.new(functions)
  for address, found in sharers {
    app_name = found.filter(entry => not entry.is_library).map(entry => entry.name).min()
    match symbols.function_at(Address { value: u64(address) }) {
      none => expect found.is_empty()
      some(function) => match app_name {
        none => expect function.is_library and not found.is_empty()
        some(name) => expect not function.is_library and function.name == names[name]
      }
    }
  }
}
