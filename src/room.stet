// What the reader does when a report finds the waiting area full. It can pause for tables that are
// on their way, and it can ask again for missing ones. Both hold up the input, so each has its own
// back-off (rule 6 in NOTES.md).
import tasks
import ./desk { Desk, fetch_ended, table_wanted }
import ./reports { Release, Stack }

const rest_factor = 10  // A back-off lasts this many times as long as the pause that caused it.
const shortest_discouragement = 1s

pub type RoomSeeker { patience: Duration, pauser: Pauser, asker: Asker }

pub fn RoomSeeker.new(patience: Duration) -> RoomSeeker {
  RoomSeeker { patience, pauser: Pauser { patience }, asker: Asker { patience } }
}

// Tries all that may make room for the stack, before the area gives up its rarest reports for it.
pub fn RoomSeeker.seek(edit self, stack: Stack) {
  if Desk.want_for_unheld_report(stack.release) { table_wanted.wake_all() }

  // Stalled tables lose their room only once they've been asked for again. The stack's own table
  // may come meanwhile, but that doesn't help, since the next release would be crowded out too.
  cutoff = Clock.monotonic() - @patience
  if Desk.is_crowded_out(stack, cutoff) {
    @asker.ask_again(stack.release, () => not Desk.is_crowded_out(stack, cutoff), then: () => {})
    Desk.cut_back_stalled(stack, cutoff)
  }

  @pauser.pause_for_tables(stack)
  if Desk.has_room(stack) { return }

  // A table whose try meets an outage is then on its way, so it gets a pause too.
  @asker.ask_again(
    stack.release,
    () => Desk.has_room(stack),
    then: () => @pauser.pause_for_tables(stack),
  )
}

// Pauses for tables that are on their way. A pause that runs out of patience makes it wary, so that
// a dead server can't keep the input blocked.
type Pauser {
  patience: Duration,
  // Until then it pauses only for new tables, and may lose only `spare_patience` on those pauses.
  wary_until: MonotonicTime = MonotonicTime.distant_past(),
  spare_patience: Duration = 0s,
}

fn Pauser.pause_for_tables(edit self, stack: Stack) {
  if Clock.monotonic() < @wary_until { return @pause_for_new_tables(stack) }

  has_ended_in_time = pause_until(@patience, () => {
    Desk.has_room(stack) or not Desk.has_table_on_its_way(stack.release)
  })

  if not has_ended_in_time {
    Desk.pause_ran_out()
    @wary_until = Clock.monotonic() + @patience * rest_factor
    @spare_patience = @patience
  }
}

// One release's bad table says nothing about another's, which still gets its first try.
fn Pauser.pause_for_new_tables(edit self, stack: Stack) {
  if @spare_patience <= 0s or not Desk.has_new_table_on_its_way(stack.release) { return }

  started = Clock.monotonic()
  _ = pause_until(@spare_patience, () => {
    Desk.has_room(stack) or not Desk.has_new_table_on_its_way(stack.release)
  })

  if not Desk.has_room(stack) { @spare_patience -= Clock.monotonic() - started }
}

// Asks again for missing or broken tables, which may have been uploaded since their last try.
// Asking in vain discourages it, so that tables which never come can't keep the input blocked.
type Asker { patience: Duration, discouraged_until: MonotonicTime = MonotonicTime.distant_past() }

// If any table may be asked for yet, it pauses until a try has helped or all have ended, and calls
// `then`. The time that `then` takes counts as part of the pause.
fn Asker.ask_again(edit self, unheld: Release, has_helped: nonblocking fn() -> Bool, then: fn()) {
  started = Clock.monotonic()
  if started < @discouraged_until or not Desk.choose_urgent_tries(unheld, started) { return }

  table_wanted.wake_all()
  _ = pause_until(@patience, () => has_helped() or not Desk.has_urgent_tries())
  Desk.end_urgency()
  then()
  if has_helped() { return }

  now = Clock.monotonic()
  @discouraged_until = now + max(shortest_discouragement, (now - started) * rest_factor)
}

// Returns false if the time ran out. A signal doesn't cut it short.
fn pause_until(limit: Duration, is_over: nonblocking fn() -> Bool) -> Bool {
  tasks.uncanceled(forever, () => fetch_ended.wait_until(limit, is_over))
}
