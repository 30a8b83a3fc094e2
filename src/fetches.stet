// Decides which release's table to fetch next, and when to try again.
import backoff
import ./reports { Release }

const first_delay = 1s
const longest_delay = 30s

// Both kinds are tried again. A table that's `unavailable` is missing or broken, so it won't come
// until somebody uploads it. After an `outage` it may come at the next try.
pub type Setback = unavailable | outage

data Attempts {
  is_running: Bool = false,
  failures: Size = 0,
  last_setback: Setback? = none,
  due: MonotonicTime = MonotonicTime.distant_past(),
}

pub type Fetches { wanted: Map<Release, Attempts> = Map() }

pub fn Fetches.new() -> Fetches { Fetches {} }

pub spec fn Fetches.is_wanted(self, release: Release) -> Bool { @wanted.has(release) }

// Returns false if the table was wanted already.
pub fn Fetches.want(edit self, release: Release) -> Bool {
  if @wanted.has(release) { return false }
  @wanted[release] = Attempts {}
  true
}

// Forgets the other releases, apart from those that are being fetched.
pub fn Fetches.keep_only(edit self, releases: Set<Release>) {
  @wanted.retain((release, attempts) => attempts.is_running or releases.has(release))
}

// Whether some table may arrive soon.
pub fn Fetches.is_expecting(self) -> Bool {
  @wanted.any((_, attempts) => attempts.last_setback != :unavailable)
}

// Picks the table that has failed least often, so that hopeless ones don't delay a new release.
// The caller has to report the outcome by `arrived` or `failed`.
pub fn Fetches.start_next(edit self, now: MonotonicTime) -> Release? {
  ready = @wanted.filter_map((release, attempts) => {
    if not attempts.is_running and attempts.due <= now {
      (attempts.failures, release)
    } else {
      none
    }
  })

  (_, next) = try ready.min_by(((failures, _)) => failures)
  @wanted[next].is_running = true
  next
}

pub fn Fetches.arrived(edit self, release: Release) { @wanted.swap_remove(release) }

// Returns true if this is news, because the last try didn't have the same setback.
pub fn Fetches.failed(edit self, release: Release, setback: Setback, now: MonotonicTime) -> Bool {
  edit attempts = @wanted.get(release) else panic("a running fetch is never forgotten")
  attempts.is_running = false
  attempts.failures += 1
  attempts.due = now + backoff.delay_after(attempts.failures, first_delay, longest_delay)
  replace(edit attempts.last_setback, setback) != setback
}
