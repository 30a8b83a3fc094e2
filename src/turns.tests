type Few = Int where 0 <= it <= 3

type Step =
  | put(release: Few, delay: Few, failures: Few, demand: Few, is_left_over: Bool)
  | remove(Few)
  | take_next(after: Few)

test "the turns are those that a search through a plain list gives" (steps: List<Step>) {
  var turns = Turns.new(), listed = List<(Release, Standing)>()
  var now = MonotonicTime.distant_past(), taken = 0
  for step in steps + List.filled(5, Step.take_next(3)) {
    match step {
      :put(release, delay, failures, demand, is_left_over) => {
        standing = Standing { due: now + 1s * delay, failures, demand, is_left_over }
        turns.put(release, standing)
        match listed.find_where(row => row.0 == release) {
          some(at) => listed[at].1 = standing
          none => listed.push((release, standing))
        }
      }
      :remove(release) => {
        turns.remove(release)
        listed.retain(row => row.0 != release)
      }
      :take_next(after) => {
        now += 1s * after
        var due = listed.filter(row => row.1.due <= now)
        due.sort_by(row => (row.1.failures, row.1.is_left_over))
        if taken % 2 == 1 { due.sort_by(row => -row.1.demand) }

        next = turns.take_next(now)
        expect next == due.first().map(row => row.0)
        if next is not none { taken += 1 }
        listed.retain(row => row.0 != next)
      }
    }
  }
}
