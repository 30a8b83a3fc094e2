// Reduces a list of addresses to its cause, which is what reports are grouped by.
import codec
import sha256
import ./reports { Address }
import ./symbols { Table }

// The names of the app's own functions, starting with the one nearest to the crash.
pub type Cause = List<Text>

// The name for an address that's in none of the table's functions. It can't be the address itself,
// which would split one cause into many.
const unknown = "<unknown>"

pub fn cause_of(symbols: Table, addresses: [Address]) -> Cause {
  collapse_recursion(addresses.filter_map(address => app_function(symbols, address)))
}

// Returns none for a library's function.
fn app_function(symbols: Table, address: Address) -> Text? {
  function = symbols.function_at(address) else return unknown
  if function.is_library { none } else { function.name }
}

// Stacks that pass through the same functions have the same cause, even across releases.
pub proof fn addresses_are_ignored(
  symbols: Table,
  stack: [Address],
  other: Table,
  moved: [Address],
) {
  require stack.size == moved.size
  require every at in 0..stack.size {
    symbols.function_at(stack[at])?.name == other.function_at(moved[at])?.name
      and symbols.function_at(stack[at])?.is_library == other.function_at(moved[at])?.is_library
  }

  claim cause_of(symbols, stack) == cause_of(other, moved)

  prove every at in 0..stack.size {
    app_function(symbols, stack[at]) == app_function(other, moved[at])
  }

  prove stack.filter_map(address => app_function(symbols, address))
    == moved.filter_map(address => app_function(other, address))
}

// One of the app's functions is left out of a cause only if it's inside a recursion: the stack has
// the same named function on both sides of it.
pub proof fn only_recursion_is_left_out(symbols: Table, stack: [Address], at: Size, name: Text) {
  require at < stack.size and app_name_at(symbols, stack[at]) == name
  claim if cause_of(symbols, stack) returns cause {
    cause.has(name) or any caller in stack[at + 1..] {
      app_name_at(symbols, caller) is some(recursive)
        and any callee in stack[..at] { app_name_at(symbols, callee) == recursive }
    }
  }

  names = stack.filter_map(address => app_function(symbols, address))
  inner = stack[..at].filter_map(address => app_function(symbols, address))
  outer = stack[at + 1..].filter_map(address => app_function(symbols, address))
  prove names == inner + [name] + outer
  prove if cause_of(symbols, stack) returns cause { cause.has(name) or recurs_across(inner, outer) }
  prove every called in inner {
    called == unknown or any callee in stack[..at] { app_name_at(symbols, callee) == called }
  }

  prove every called in outer {
    called == unknown or any caller in stack[at + 1..] { app_name_at(symbols, caller) == called }
  }
}

// It's none for an unknown address, as well as for a library's function.
spec fn app_name_at(symbols: Table, address: Address) -> Text? {
  function = try symbols.function_at(address)
  if function.is_library { none } else { function.name }
}

// Cuts out every chain of calls that leads back to the function that it started from. That covers
// direct and mutual recursion of any depth, and what's left is still a path of real calls.
// Two unknown addresses needn't be in the same function, so they never make such a chain, but
// those that are next to each other become one.
fn collapse_recursion(names: [Text]) -> Cause {
  claim every at, name in names {
    result.has(name) or recurs_across(names[..at], names[at + 1..])
  }

  var innermost_call = Map<Str, Size>()
  for at, name in reverse names {
    invariant every called, inner in innermost_call {
      inner < names.size and names[inner] == called
    }

    innermost_call[name] = at
  }

  var cause = Cause(), left = names.size
  while left > 0 {
    invariant every at in left..names.size {
      cause.has(names[at]) or recurs_across(names[..at], names[at + 1..])
    }

    name = names[left - 1]
    if name == unknown {
      if cause.last() != unknown { cause.push(name) }
      left -= 1
    } else {
      cause.push(name)
      left = innermost_call.get(name) else panic("every name was recorded")
    }
  }

  cause.reverse()
  cause
}

spec fn recurs_across(inner: [Text], outer: [Text]) -> Bool {
  any name in outer { name != unknown and inner.has(name) }
}

// A short name for the cause's issue, which is the same in every run and on every machine.
pub fn issue_id(cause: [Text]) -> Text {
  // The sizes keep ["ab", "c"] apart from ["a", "bc"].
  spelled_out = cause.map(name => "{name.size}:{name}").join("")
  codec.hex(sha256.sha256(spelled_out)[..8])
}
