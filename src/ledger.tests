import ./causes { table_of }
import ./reports { stack_of }

type Few = Int where 0 <= it <= 2
type Name = main | draw | save | lib_sort | unknown  // The last is past the end of each table.
type Step = crash(release: Few, names: List<Name>, offset: Few, details: Text?) | table_arrives(Few)

// Each release has the same functions, at different addresses.
fn table_for(release: Few) -> Table { table_of("main draw save lib_sort", u64(16 * release)) }

// The crash and the calls are at the start, the middle or the very end of their functions. A caller
// is sent as the address after its call.
fn report_for(release: Few, names: [Name], offset: Few, details: Text?) -> Report {
  addresses = List.filled_by(names.size, at => {
    place = 16 * (release + Int(names[at])) + [0, 8, 15][offset]
    u64(if at == 0 { place } else { place + 1 })
  })

  Report { stack: stack_of(release, addresses), details }
}

// The model never sees an address.
fn model_cause(names: [Name]) -> List<Text> {
  var path = List<Text>()
  for _, name in reverse names {
    match name {
      :lib_sort => {}
      :unknown => if path.last() != "<unknown>" { path.push("<unknown>") }
      else => {
        if path.find(name.name) is some(at) { path.truncate(at) }
        path.push(name.name)
      }
    }
  }

  path.reversed()
}

// Takes the steps, and then delivers every table.
fn ledger_after(steps: [Step], waiting_limit: Size) -> Ledger {
  var ledger = Ledger.new(), arrived = Set<Int>()
  for step in steps {
    match step {
      :crash(release, names, offset, details) => {
        report = report_for(release, names, offset, details)
        if arrived.has(release) {
          ledger.group(report, table_for(release))
        } else {
          ledger.hold(report, waiting_limit)
        }
      }
      :table_arrives(release) => {
        arrived.add(release)
        ledger.group_waiting(release, table_for(release))
      }
    }
  }

  for release in 0..=2 { ledger.group_waiting(release, table_for(release)) }
  ledger
}

fn model_counts(steps: [Step]) -> Map<(List<Text>, Int), Int> {
  var counts = Map<(List<Text>, Int), Int>()
  for step in steps {
    if step is :crash(release, names, _, _) { counts.increment((model_cause(names), release)) }
  }

  counts
}

fn Ledger.counts(self) -> Map<(List<Text>, Int), Int> {
  var counts = Map<(List<Text>, Int), Int>()
  for cause, issue in @issues {
    for release, count in issue.by_release { counts[(cause, release)] = count }
  }

  counts
}

test "the counts match a model, whenever the tables arrive" (steps: List<Step>) {
  expect ledger_after(steps, 1 << 30).counts() == model_counts(steps)
}

test "in a small area, an issue lacks only reports that are counted as ungrouped" (
  steps: List<Step>,
  room: u8,
) {
  ledger = ledger_after(steps, 4 * Int(room))
  counts = ledger.counts()
  model = model_counts(steps)
  for key, count in counts { expect count <= model[key] }
  expect counts.values().sum() + ledger.ungrouped == model.values().sum()
}

test "an issue whose details were all discarded has its whole count, and stacks for examples" {
  var ledger = Ledger.new()
  for number in 0..999 {
    ledger.hold(report_for(0, [:draw], number % 3, "{number}"), 3 * 168)
  }

  ledger.group_waiting(0, table_for(0))

  issue = ledger.issues[["draw"]]
  expect issue.count == 999
  expect issue.examples == List.filled_by(3, offset => report_for(0, [:draw], offset, none))
}
