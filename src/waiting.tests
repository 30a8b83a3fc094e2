import ./reports { stack_of }

const one_stack = 168  // The size of a stack that has one address.

fn crash(release: Release, address: u64, details: Text? = none) -> Report {
  Report { stack: stack_of(release, [address]), details }
}

test "a flood of one crash takes the room of a few reports" {
  var area = WaitingArea.new()
  for number in 0..10_000 { expect area.hold(crash(1, 5, "{number}"), 1000) == 0 }
  expect area.remove_release(1)
    == [Batch { stack: stack_of(1, [5]), count: 10_000, details: ["0", "1", "2"] }]
  expect area.count == 0 and area.bytes() == 0
}

test "a table takes only its own release's reports" {
  var area = WaitingArea.new()
  for report in [crash(1, 5), crash(2, 5), crash(1, 6)] { _ = area.hold(report, 1000) }
  expect area.remove_release(1) == [Batch.of(crash(1, 5)), Batch.of(crash(1, 6))]
  expect area.releases() == Set.of([2])
}

test "details are discarded before any stack is" {
  var area = WaitingArea.new()
  for address in 0..8 {
    expect area.hold(crash(1, u64(address), "details"), 8 * one_stack) == 0
  }

  expect area.count == 8 and area.detail_bytes == 0
}

test "the rarest and stalest stacks are given up, so a new release always gets in" {
  var area = WaitingArea.new()
  addresses: List<u64> = [0, 0, 0, 1, 2, 3, 4, 5, 6, 7]
  for address in addresses { _ = area.hold(crash(1, address), 8 * one_stack) }

  expect area.hold(crash(2, 0), 8 * one_stack) == 2
  expect area.remove_release(1).map(batch => batch.stack.addresses[0].value) == [0, 3, 4, 5, 6, 7]
  expect area.count_of(stack_of(2, [0])) == 1
}

test "a stack that's larger than the whole area pushes nothing out" {
  var area = WaitingArea.new()
  _ = area.hold(crash(1, 5, "kept"), 1000)
  expect area.hold(Report { stack: stack_of(1, List.filled(1000, u64(5))) }, 1000) == 1
  expect area.remove_release(1) == [Batch.of(crash(1, 5, "kept"))]
}

test "one very long stack doesn't push out a flood of a common crash" {
  var area = WaitingArea.new()
  for _ in 0..1000 { _ = area.hold(crash(1, 5), 8192) }
  expect area.hold(Report { stack: stack_of(1, List.filled(1000, u64(5))) }, 8192) == 1
  expect area.count_of(stack_of(1, [5])) == 1000
}

type Few = Int where 0 <= it <= 3
type Step = hold(release: Few, depth: Few, details: Text?) | table_arrives(Few)

test "the area's sizes are those of what it really holds" (steps: List<Step>, room: u8) {
  limit = 8 * Int(room)
  var area = WaitingArea.new()
  for step in steps {
    match step {
      :hold(release, depth, details) => {
        _ = area.hold(
          Report { stack: stack_of(release, List.filled(depth, u64(1))), details },
          limit,
        )
      }
      :table_arrives(release) => {
        _ = area.remove_release(release)
        expect not area.releases().has(release)
      }
    }

    var held = 0
    for stack, entry in area.entries {
      held += 160 + 8 * stack.addresses.size + entry.details.sum(text => 48 + text.size)
    }

    expect area.bytes() == held and held <= limit
  }
}

test "the commonest stacks, up to half of the area, are never given up" (
  arrivals: List<(u8, Few)>,
  room: u8,
) {
  limit = 1024 + 16 * Int(room)
  var area = WaitingArea.new()
  for (depth, repeats) in arrivals {
    entries = area.entries.entry_list()
    commonest = entries.filter(pair => {
      as_common = entries.filter(other => other.value.count >= pair.value.count)
      as_common.sum(other => 160 + 8 * other.key.addresses.size) <= limit / 2
    })

    report = Report { stack: stack_of(1, List.filled(Int(depth), u64(1))) }
    _ = area.hold(report, limit)
    for pair in commonest { expect area.count_of(pair.key) >= pair.value.count }
    for _ in 0..repeats { _ = area.hold(report, limit) }
  }
}

test "cutting back frees a quarter of the area, and keeps the commonest half and all others" (
  arrivals: List<(Few, u8, Few)>,
  depth: u8,
  room: u8,
) {
  limit = 1024 + 32 * Int(room)
  var area = WaitingArea.new()
  for (release, size, repeats) in arrivals {
    report = Report { stack: stack_of(release, List.filled(Int(size), u64(1))) }
    for _ in 0..=repeats { _ = area.hold(report, 1 << 30) }
  }

  stack = stack_of(9, List.filled(Int(depth), u64(1)))
  if not is_worth_cutting_back_for(stack, limit) { return }

  stalled = Set.of<Release>([0, 1, 2])
  entries = area.entries.entry_list()
  _ = area.cut_back(stalled, stack, limit)
  for pair in entries {
    as_common = entries.filter(other => other.value.count >= pair.value.count)
    if pair.key.release == 3 or as_common.sum(other => size_of_stack(other.key)) <= limit / 2 {
      expect area.count_of(pair.key) == pair.value.count
    }
  }

  _ = area.remove_release(3)
  expect limit - area.bytes() - size_of_stack(stack) >= limit / 4
  expect not area.is_taken_over(stalled, stack, limit)
}
