// Decides which tables are wanted, which to fetch next, and which are worth waiting for.
import ./attempts { Attempts, Setback, longest_delay, shortest_delay }
import ./reports { Release }
import ./wanted_tables { WantedTables }

const max_set_aside = 256

pub type Fetches {
  wanted: WantedTables = WantedTables.new(),
  urgent: List<Release> = [],  // The input waits for their tries.
  // Tables that failed lately, and that no report waits for now. They aren't fetched. If one is
  // wanted again it carries on from its last try, or it would count as on its way and pause the
  // input every time.
  set_aside: Map<Release, SetAside> = Map(),
}
  claim @set_aside.size <= max_set_aside

// An old failure says nothing, since the table may have been uploaded by now.
data SetAside { attempts: Attempts, expires: MonotonicTime }

// Starts with the tables that an earlier run's reports wait for, given how many wait for each.
pub fn Fetches.new(left_over: Map<Release, Int> = Map()) -> Fetches {
  claim every release, _ in left_over { result.is_wanted(release) }

  var wanted = WantedTables.new()
  for release, demand in left_over {
    // The prover can find this by itself, but it takes a long search.
    invariant every other: Release {
      wanted.attempts.has(other) == (left_over.has(other) and not _rest.has(other))
        and not wanted.index.unneeded.has(other)
    }

    wanted.add(release, Attempts { is_needed: true, demand, is_left_over: true })
  }

  Fetches { wanted }
}

// The table is on the list to fetch, and `forget_unneeded` leaves it there.
pub spec fn Fetches.is_wanted(self, release: Release) -> Bool {
  @wanted.attempts.has(release) and not @wanted.index.unneeded.has(release)
}

// This is for a report that's waiting. Returns false if the table was wanted already.
pub fn Fetches.want_for_held_report(edit self, release: Release) -> Bool {
  claim every other: Release {
    @is_wanted(other) == (other == release or (old self).is_wanted(other))
  }

  @add_demand(release, is_held: true)
}

// The same for a report that has no room to wait, which is no reason to go on wanting its table.
pub fn Fetches.want_for_unheld_report(edit self, release: Release) -> Bool {
  @add_demand(release, is_held: false)
}

fn Fetches.add_demand(edit self, release: Release, is_held: Bool) -> Bool {
  if @wanted.attempts.has(release) {
    @wanted.update(release, (edit attempts) => attempts.add_demand(is_held))
    return false
  }

  var attempts = @set_aside.swap_remove(release)?.attempts else Attempts {}
  attempts.add_demand(is_held)
  @wanted.add(release, attempts)
  true
}

// Records that no report waits for any other release's table.
pub fn Fetches.need_only(edit self, releases: Set<Release>) {
  claim every release in releases { @is_wanted(release) == (old self).is_wanted(release) }

  for release in @wanted.attempts.keys() {
    if releases.has(release) { continue }
    @wanted.update(release, (edit attempts) => { attempts.is_needed = false })
  }
}

// Stops wanting the tables that no report waits for, apart from those that are being fetched.
pub fn Fetches.forget_unneeded(edit self, except: Release?) {
  claim every release: Release { @is_wanted(release) == (old self).is_wanted(release) }

  for release in @wanted.index.unneeded.keys() {
    if release == except or @wanted.attempts[release].is_running { continue }

    attempts = @remove(release) else panic("it was just looked up")
    if attempts.failures is not none and @set_aside.size < max_set_aside {
      @set_aside[release] = SetAside { attempts, expires: attempts.due() + longest_delay }
    }
  }
}

// Whether a table that's worth waiting for may arrive soon. `unheld` is the release of a report
// that has found no room, if there is one.
pub fn Fetches.has_table_on_its_way(self, unheld: Release? = none) -> Bool {
  @wanted.index.on_their_way.any(release => @is_worth_waiting_for(release, unheld))
}

// The same for a table that hasn't yet had its chance.
pub fn Fetches.has_new_table_on_its_way(self, unheld: Release) -> Bool {
  @wanted.index.fresh.any(release => @is_worth_waiting_for(release, unheld))
}

// A table with no report can neither group one nor make room.
fn Fetches.is_worth_waiting_for(self, release: Release, unheld: Release?) -> Bool {
  release == unheld or not @wanted.index.unneeded.has(release)
}

pub fn Fetches.pause_ran_out(edit self) {
  for release in @wanted.index.fresh.keys() {
    @wanted.update(release, (edit attempts) => { attempts.has_outlasted_pause = true })
  }
}

// `cutoff` is as for `Attempts.is_stalled`.
pub fn Fetches.is_stalled(self, release: Release, cutoff: MonotonicTime) -> Bool {
  @wanted.attempts.get(release) is some(attempts) and attempts.is_stalled(cutoff)
}

pub fn Fetches.stalled(self, cutoff: MonotonicTime) -> Set<Release> {
  claim every release in result { @is_stalled(release, cutoff) }

  Set.of(@wanted.attempts.keys().filter(release => @is_stalled(release, cutoff)))
}

// The missing or broken tables that have gone long enough without a try. One that's being fetched
// is among them, since that try may bring it.
pub fn Fetches.worth_asking_again(self, unheld: Release, now: MonotonicTime) -> List<Release> {
  var releases = List<Release>()
  for (last_failed, release) in @wanted.index.unavailable.iter() {
    if now < last_failed + shortest_delay { break }
    if @is_worth_waiting_for(release, unheld) { releases.push(release) }
  }

  releases
}

// Makes these wanted tables due, and puts them ahead of all others until `end_urgency`.
pub fn Fetches.make_urgent(edit self, releases: [Release], now: MonotonicTime) {
  for release in releases {
    @wanted.update(release, (edit attempts) => attempts.make_due(now))
  }

  @urgent = releases
}

// Whether any of those tries has yet to end.
pub fn Fetches.has_urgent_tries(self) -> Bool { not @urgent.is_empty() }

// Tries that haven't begun now take their turn, or slow ones could keep all the fetches for good.
pub fn Fetches.end_urgency(edit self) { @urgent.clear() }

// The caller has to report the outcome by `arrived` or `failed`.
pub fn Fetches.start_next(edit self, now: MonotonicTime) -> Release? {
  @set_aside.retain((_, table) => now < table.expires)

  next: Release = @urgent.first_where(release => not @wanted.attempts[release].is_running)
    else return @wanted.start_next_in_turn(now)
  @wanted.start(next)
  next
}

pub fn Fetches.arrived(edit self, release: Release) { _ = @remove(release) }

fn Fetches.remove(edit self, release: Release) -> Attempts? {
  @urgent.retain(other => other != release)
  @wanted.remove(release)
}

// A running fetch is never forgotten, so its table is still wanted.
pub fn Fetches.failed(edit self, release: Release, setback: Setback, now: MonotonicTime) {
  @wanted.update(release, (edit attempts) => attempts.record_failure(setback, now))
  @urgent.retain(other => other != release)
}
