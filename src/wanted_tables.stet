// The tables that the worker wants. A flood asks about them too often for a search, so they also
// have an index. A table's place in it follows from its Attempts, and only `refile` changes it.
import sorted { SortedSet }
import ./attempts { Attempts }
import ./reports { Release }
import ./turns { Standing, Turns }

pub type WantedTables {
  pub readonly attempts: Map<Release, Attempts> = Map(),
  pub readonly index: Index = Index {},
}
  claim every release: Release {
    @index.unneeded.has(release) == (@attempts.get(release) is some(found) and not found.is_needed)
  }
  claim every release: Release {
    @index.on_their_way.has(release)
      == (@attempts.get(release) is some(found) and found.failures?.last_setback != :unavailable)
  }
  claim every release: Release {
    @index.fresh.has(release)
      == (@attempts.get(release) is some(found)
        and found.failures is none
        and not found.has_outlasted_pause)
  }

pub data Index {
  unneeded: Set<Release> = Set(),
  on_their_way: Set<Release> = Set(),
  fresh: Set<Release> = Set(),
  unavailable: SortedSet<(MonotonicTime, Release)> = SortedSet.new(),
  turns: Turns = Turns.new(),
}

pub fn WantedTables.new() -> WantedTables { WantedTables {} }

pub fn WantedTables.add(edit self, release: Release, take attempts: Attempts) {
  proved require not @attempts.has(release)

  @index.refile(release, nowhere, Filing.of(attempts))
  @attempts[release] = attempts
}

pub fn WantedTables.update(edit self, release: Release, change: pure fn(edit Attempts)) {
  edit attempts = @attempts.get(release) else panic("only a wanted table is updated")
  before = Filing.of(attempts)
  change(edit attempts)
  @index.refile(release, before, Filing.of(attempts))
}

pub fn WantedTables.remove(edit self, release: Release) -> Attempts? {
  attempts = try @attempts.swap_remove(release)
  @index.refile(release, Filing.of(attempts), nowhere)
  attempts
}

pub fn WantedTables.start(edit self, release: Release) {
  @update(release, (edit attempts) => { attempts.is_running = true })
}

// Starts the table whose turn it is, if any is due.
pub fn WantedTables.start_next_in_turn(edit self, now: MonotonicTime) -> Release? {
  next = try @index.turns.take_next(now)
  @start(next)
  next
}

// A table's place in each part of the index.
data Filing {
  is_unneeded: Bool = false,
  is_on_its_way: Bool = false,
  is_fresh: Bool = false,
  unavailable_since: MonotonicTime? = none,
  standing: Standing? = none,
}

const nowhere = Filing {}

fn Filing.of(attempts: Attempts) -> Filing {
  Filing {
    is_unneeded: not attempts.is_needed,
    is_on_its_way: attempts.is_on_its_way(),
    is_fresh: attempts.is_fresh(),
    unavailable_since: attempts.unavailable_since(),
    standing: attempts.standing(),
  }
}

// It touches only what differs, since most calls just add to a table's demand.
fn Index.refile(edit self, release: Release, before: Filing, after: Filing) {
  update_set(edit @unneeded, release, before.is_unneeded, after.is_unneeded)
  update_set(edit @on_their_way, release, before.is_on_its_way, after.is_on_its_way)
  update_set(edit @fresh, release, before.is_fresh, after.is_fresh)
  if before.unavailable_since != after.unavailable_since {
    if before.unavailable_since is some(since) { _ = @unavailable.remove((since, release)) }
    if after.unavailable_since is some(since) { _ = @unavailable.add((since, release)) }
  }

  if before.standing != after.standing {
    match after.standing {
      some(standing) => @turns.put(release, standing)
      none => @turns.remove(release)
    }
  }
}

fn update_set(edit releases: Set<Release>, release: Release, was_in: Bool, is_in: Bool) {
  if is_in and not was_in { releases.add(release) }
  if was_in and not is_in { releases.swap_remove(release) }
}
