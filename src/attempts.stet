// All that's known about getting one release's table. Its state and its due time follow from this.
import backoff
import ./turns { Standing }

const first_delay = 1s
pub const longest_delay = 30s
pub const shortest_delay = 1s  // even for a table that's asked for again

// Both kinds are tried again. A table that's `unavailable` is missing or broken, so it won't come
// until somebody uploads it. After an `outage` it may come at the next try.
pub type Setback = unavailable | outage

pub data Attempts {
  is_needed: Bool = false,     // A report waits for it.
  demand: Int = 0,             // how often it has been wanted, which is about once for each report
  is_left_over: Bool = false,  // Only an earlier run's reports have wanted it.
  is_running: Bool = false,
  has_outlasted_pause: Bool = false,
  failures: Failures? = none,
}

pub data Failures {
  first_at: MonotonicTime,
  last_at: MonotonicTime,
  last_setback: Setback,
  usual_tries: Size,  // those that began a doubling delay, so not the extra ones
  delay_ends: MonotonicTime,
  asked_again_at: MonotonicTime? = none,  // since the last try
}

// When the next try may begin.
pub fn Attempts.due(self) -> MonotonicTime {
  failures = @failures else return MonotonicTime.distant_past()
  usual = max(failures.delay_ends, failures.last_at + shortest_delay)
  min(usual, failures.asked_again_at else usual)
}

// Returns none while it's being fetched, since it then waits for no turn.
pub fn Attempts.standing(self) -> Standing? {
  if @is_running { return none }
  Standing {
    due: @due(),
    failures: @failures?.usual_tries else 0,
    demand: @demand,
    is_left_over: @is_left_over,
  }
}

// When its last try ended, if that found it missing or broken.
pub fn Attempts.unavailable_since(self) -> MonotonicTime? {
  failures = try @failures
  if failures.last_setback is :unavailable { failures.last_at } else { none }
}

// Whether it may come at the next try.
pub fn Attempts.is_on_its_way(self) -> Bool { @unavailable_since() is none }

// Whether it has yet to have its chance.
pub fn Attempts.is_fresh(self) -> Bool { @failures is none and not @has_outlasted_pause }

// Whether it seems not to be coming: it's missing or broken, or its tries have all failed since
// `cutoff` or earlier.
pub fn Attempts.is_stalled(self, cutoff: MonotonicTime) -> Bool {
  failures = @failures else return false
  failures.last_setback is :unavailable or failures.first_at <= cutoff
}

// One more report wants it. `is_held` says whether that report had room to wait.
pub fn Attempts.add_demand(edit self, is_held: Bool) {
  @demand += 1
  @is_left_over = false
  if is_held { @is_needed = true }
}

// Makes it due, for an extra try. One that hasn't failed is due already.
pub fn Attempts.make_due(edit self, now: MonotonicTime) {
  if edit @failures is some(failures) { failures.asked_again_at = failures.asked_again_at else now }
}

pub fn Attempts.record_failure(edit self, setback: Setback, now: MonotonicTime) {
  var failures = @failures else Failures {
    first_at: now,
    last_at: now,
    last_setback: setback,
    usual_tries: 0,
    delay_ends: now,
  }

  failures.last_at = now
  failures.last_setback = setback
  failures.asked_again_at = none

  // An extra try doesn't lengthen the delay, or a flood would put off the usual ones.
  if now >= failures.delay_ends {
    failures.usual_tries += 1
    failures.delay_ends =
      now + backoff.delay_after(failures.usual_tries, first_delay, longest_delay)
  }

  @failures = failures
  @is_running = false
}
