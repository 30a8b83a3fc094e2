// Reduces a list of addresses to its cause, which is what reports are grouped by.
part proofs/causes

import codec
import sha256
import ./reports { Address }
import ./symbols { Function, Table }

// The names of the app's own functions, starting with the one nearest to the crash.
pub type Cause = List<Text>

// The name for an address that's in none of the table's functions. It can't be the address itself,
// which would split one cause into many.
pub const unknown = "<unknown>"

pub fn cause_of(symbols: Table, addresses: [Address]) -> Cause {
  claim result == plain_cause(symbols, addresses)

  collapse_recursion(app_functions(symbols, addresses))
}

// What a cause is, for claims. It's slow, and shares no code with `cause_of`.
pub spec fn plain_cause(symbols: Table, stack: [Address]) -> [Text] {
  opaque
  without_recursion(app_calls(symbols, stack))
}

// The stack's names, without those of library functions.
spec fn app_calls(symbols: Table, stack: [Address]) -> [Text] {
  calls_of(symbols, stack).filter_map(call => name_of(call))
}

spec fn name_of(call: Function?) -> Text? {
  function = call else return unknown
  if function.is_library { none } else { function.name }
}

// The function that each address is from, or none if it's unknown.
spec fn calls_of(symbols: Table, stack: [Address]) -> [Function?] {
  range_list(0, stack.size).map(at => call_at(symbols, at, stack[at]))
}

spec fn call_at(symbols: Table, at: Int, address: Address) -> Function? {
  symbols.functions.first_where(function => is_from(function, at, address))
}

// Whether the stack's address at this position can be from the function. The first is where it
// crashed. Each later one is where a call returns to, which is never the function's start, and is
// its end if the call is the last thing in it.
spec fn is_from(function: Function, at: Int, address: Address) -> Bool {
  if at == 0 {
    function.start.value <= address.value < function.end.value
  } else {
    function.start.value < address.value <= function.end.value
  }
}

// From the outermost call inward, a named function skips to its innermost call.
spec fn without_recursion(names: [Text]) -> [Text] {
  outermost = names.last() else return []
  if outermost == unknown {
    return ending_in_unknown(without_recursion(names[..names.size - 1]))
  }

  without_recursion(names[..names.find(outermost) else 0]) + [outermost]
}

spec fn ending_in_unknown(names: [Text]) -> [Text] {
  if names.last() == unknown { names } else { names + [unknown] }
}

fn app_functions(symbols: Table, addresses: [Address]) -> List<Text> {
  claim result == app_calls(symbols, addresses)

  var names = List<Text>()
  for at, address in addresses {
    invariant names == calls_of(symbols, addresses)[..at].filter_map(call => name_of(call))

    match function_of(symbols, at, address) {
      none => names.push(unknown)
      some(function) => if not function.is_library { names.push(function.name) }
    }
  }

  names
}

// A caller's address is the one after its call, which may already be in the next function.
fn function_of(symbols: Table, at: Size, address: Address) -> read Function? {
  claim result == call_at(symbols, at, address)

  if at == 0 { return symbols.function_at(address) }
  symbols.function_at(Address { value: try address.value.checked_sub(1) })
}

// The cause follows from the functions that crashed and made the calls, wherever in them that was,
// and whatever else the table has. `calls` has none for an address that's from no function.
pub proof fn the_calls_decide_the_cause(symbols: Table, stack: [Address], calls: [Function?]) {
  require calls.size == stack.size
  require every at, call in calls {
    match call {
      some(function) => symbols.functions.has(function) and is_from(function, at, stack[at])
      none => every function in symbols.functions { not is_from(function, at, stack[at]) }
    }
  }

  claim cause_of(symbols, stack) == without_recursion(calls.filter_map(call => name_of(call)))
}

// Stacks that pass through the same functions have the same cause, even across releases.
pub proof fn addresses_are_ignored(
  symbols: Table,
  stack: [Address],
  other: Table,
  moved: [Address],
) {
  require stack.size == moved.size
  require every at in 0..stack.size {
    call_at(symbols, at, stack[at])?.name == call_at(other, at, moved[at])?.name
      and call_at(symbols, at, stack[at])?.is_library == call_at(other, at, moved[at])?.is_library
  }

  claim cause_of(symbols, stack) == cause_of(other, moved)
}

// Neither does it matter which library functions they pass through, or how many.
pub proof fn libraries_are_ignored(
  symbols: Table,
  stack: [Address],
  other: Table,
  moved: [Address],
) {
  require app_calls(symbols, stack) == app_calls(other, moved)
  claim cause_of(symbols, stack) == cause_of(other, moved)
}

// A library's function can be taken out of a stack anywhere, and the cause is the same. If it's the
// one that crashed, the crash moves to its caller's call.
pub proof fn a_library_call_changes_nothing(
  symbols: Table,
  stack: [Address],
  at: Size,
  without: [Address],
) {
  require at < stack.size and call_at(symbols, at, stack[at])?.is_library == true
  require without.size == stack.size - 1
  require if at == 0 and stack.size > 1 {
    without[0].value == stack[1].value - 1 and without[1..] == stack[2..]
  } else {
    without == stack[..at] + stack[at + 1..]
  }

  claim cause_of(symbols, stack) == cause_of(symbols, without)

  calls = calls_of(symbols, stack)
  prove calls_of(symbols, without) == calls[..at] + calls[at + 1..]
}

// A cause names only functions of the app that are on the stack, and each of them once.
pub proof fn only_the_apps_functions_are_named(symbols: Table, stack: [Address], name: Text) {
  require name != unknown
  claim if cause_of(symbols, stack) returns cause and cause.has(name) {
    cause.count_of(name) == 1 and any call in calls_of(symbols, stack) { app_name(call) == name }
  }

  kept_once(app_calls(symbols, stack), name)
}

// Without recursion or unknown addresses, the cause is all of the app's calls, in their order. So
// two such stacks with different calls never share a cause.
pub proof fn other_calls_are_all_kept(symbols: Table, stack: [Address], calls: [Text]) {
  require calls == app_calls(symbols, stack)
  require every at, name in calls { name != unknown and not calls[..at].has(name) }
  claim cause_of(symbols, stack) == calls

  all_kept(calls)
}

// Going round a recursion any number of times gives the same cause as going round it once. The
// cycle may have unknown addresses, and the two stacks may be from different releases.
pub proof fn depth_is_ignored(
  symbols: Table,
  shallow: [Address],
  other: Table,
  deep: [Address],
  inner: [Text],
  cycle: [Text],
  outer: [Text],
  depth: Size,
) {
  require app_calls(symbols, shallow) == inner + cycle + outer
  require depth >= 1 and app_calls(other, deep) == inner + repeated(cycle, depth) + outer
  claim cause_of(symbols, shallow) == cause_of(other, deep)

  any_depth(inner, cycle, outer, depth)
}

spec fn repeated(cycle: [Text], times: Int) -> [Text] {
  if times <= 0 { [] } else { repeated(cycle, times - 1) + cycle }
}

// One of the app's functions is left out of a cause only if it's inside a recursion: the stack has
// the same named function on both sides of it.
pub proof fn only_recursion_is_left_out(
  symbols: Table,
  stack: [Address],
  calls: [Function?],
  at: Size,
  name: Text,
) {
  require calls == calls_of(symbols, stack) and at < calls.size and app_name(calls[at]) == name
  claim if cause_of(symbols, stack) returns cause {
    cause.has(name) or any caller in calls[at + 1..] {
      app_name(caller) is some(recursive)
        and any callee in calls[..at] { app_name(callee) == recursive }
    }
  }

  inner = calls[..at].filter_map(call => name_of(call))
  outer = calls[at + 1..].filter_map(call => name_of(call))
  prove app_calls(symbols, stack) == inner + [name] + outer
  prove if cause_of(symbols, stack) returns cause { cause.has(name) or recurs_across(inner, outer) }
}

// It's none for an unknown address, as well as for a library's function.
spec fn app_name(call: Function?) -> Text? {
  function = try call
  if function.is_library { none } else { function.name }
}

// Cuts out every chain of calls that leads back to the function that it started from. That covers
// direct and mutual recursion of any depth, and what's left is still a path of real calls.
// Two unknown addresses needn't be in the same function, so they never make such a chain, but
// those that are next to each other become one.
fn collapse_recursion(names: [Text]) -> Cause {
  claim result == without_recursion(names)
  claim every at, name in names {
    result.has(name) or recurs_across(names[..at], names[at + 1..])
  }

  var innermost_call = Map<Str, Size>()
  for at, name in reverse names {
    invariant every called, inner in innermost_call {
      inner < names.size and names[inner] == called
    }

    invariant every later in at..names.size {
      innermost_call.get(names[later]) is some(inner) and inner <= later
    }

    innermost_call[name] = at
  }

  var cause = Cause(), left = names.size
  while left > 0 {
    invariant every at in left..names.size {
      cause.has(names[at]) or recurs_across(names[..at], names[at + 1..])
    }

    invariant without_recursion(names)
      == if cause.last() == unknown {
        ending_in_unknown(without_recursion(names[..left])) + cause[..cause.size - 1].reversed()
      } else {
        without_recursion(names[..left]) + cause.reversed()
      }

    name = names[left - 1]
    if name == unknown {
      if cause.last() != unknown { cause.push(name) }
      left -= 1
    } else {
      cause.push(name)
      left = innermost_call.get(name) else panic("every name was recorded")
    }
  }

  cause.reverse()
  cause
}

spec fn recurs_across(inner: [Text], outer: [Text]) -> Bool {
  any name in outer { name != unknown and inner.has(name) }
}

// A short name for the cause's issue, which is the same in every run and on every machine.
pub fn issue_id(cause: [Text]) -> Text {
  // The sizes keep ["ab", "c"] apart from ["a", "bc"].
  spelled_out = cause.map(name => "{name.size}:{name}").join("")
  codec.hex(sha256.sha256(spelled_out)[..8])
}
