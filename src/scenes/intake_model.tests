// Compares the whole program with a plain model of its counts and fixes.
import json
import server/scenarios { Peers, run_command, start_command, wait }
import ../causes { issue_id }
import ../listing { Listing }
import ../main { with_tool }
import ../reports { Release }
import ./helpers/commands { intake_command, parsed_list }
import ./helpers/fake_tables { FakeTables, not_found }
import ./helpers/report_lines { Few, crash }

with Peers = FakeTables {}

type Crashed = draw | save
type Event = crash(Crashed, release: Few, depth: Few) | upload(Few) | fix(Crashed, Few) | restart
type Events = List<Event> where it.size <= 12

// What the list should say, worked out from names alone.
type Model {
  crashes: List<(Crashed, Int)> = [],
  uploaded: Set<Int> = Set(),
  fixes: Map<Crashed, Int> = Map(),
}

fn Model.releases_of(self, function: Crashed) -> List<Int> {
  @crashes
    .filter(((name, release)) => name == function and @uploaded.has(release))
    .map(pair => pair.1)
    .sorted()
}

fn Model.expect_listed(self, output: Str) {
  listed = json.decode<Listing>(output) catch e { panic("{e}") }
  expect listed.received == @crashes.size and listed.ungrouped == 0
  expect listed.waiting == @crashes.count(((_, release)) => not @uploaded.has(release))
  expect listed.issues.size == Crashed.all.count(function => not @releases_of(function).is_empty())
  for function in Crashed.all {
    releases = @releases_of(function)
    latest = releases.last() else continue
    issue = listed.issues.first_where(row => row.functions.join(" ") == "{function.name} main")
      else panic("{function.name} isn't listed")
    expect issue.count == releases.size
    expect issue.releases.flat_map(row => List.filled(row.count, Int(row.release))) == releases
    expect issue.status.name == match @fixes.get(function) {
      none => "open"
      some(fixed_in) => if latest < fixed_in { "fixed" } else { "reopened" }
    }
  }
}

fn Model.expect_listed_in(self, release: Release) {
  listed = parsed_list("--release {release}")
  own = @crashes.filter(pair => pair.1 == release)
  expect listed.received == @crashes.size and listed.ungrouped == 0
  expect listed.waiting == if @uploaded.has(release) { 0 } else { own.size }
  expect listed.other_releases == @crashes.size - own.size

  var counts = Map<Text, Int>()
  if @uploaded.has(release) {
    for (function, _) in own { counts.increment("{function.name} main") }
  }

  expect listed.issues.size == counts.size
  expect Map.of(listed.issues, issue => (issue.functions.join(" "), issue.count)) == counts
}

test "the list matches a model through late tables, fixes and restarts" (events: Events)
    with scenarios {
  for release in 1..=3 { Peers.responses[release] = not_found }
  with_tool(() => {
    var model = Model {}, process = start_command(intake_command())
    wait(3s)  // for the first save
    for event in events + [:upload(1), :upload(2), :upload(3)] {
      match event {
        :crash(function, release, depth) => {
          // The function calls itself through the library's sort.
          process.type_text(
            crash(release, "3{depth} {Int(function) + 1}{depth} ".repeat(depth) + "01")
          )
          model.crashes.push((function, release))
        }
        :upload(release) => {
          Peers.responses.swap_remove(release)
          model.uploaded.add(release)
          wait(31s)  // for the next try
        }
        :fix(function, release) => {
          id = issue_id([copy function.name, "main"])
          is_listed = not model.releases_of(function).is_empty()
          expect run_command("fix {id} --state s --release {release}").exit_code
            == if is_listed { 0 } else { 1 }
          if is_listed { model.fixes[function] = release }
        }
        :restart => {
          process.signal(:term)
          expect process.wait_for_exit(1s) == 0
          model.expect_listed(process.stdout())
          process = start_command(intake_command())
        }
      }

      wait(3s)
      model.expect_listed(run_command("list --state s").stdout)
      for release in 1..=3 { model.expect_listed_in(release) }
    }
  })
}
