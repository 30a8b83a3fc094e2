// Decides which release's table to fetch next, and when to try again.
import backoff
import sorted { SortedSet }
import ./reports { Release }
import ./turns { Standing, Turns }

const first_delay = 1s
const longest_delay = 30s
const shortest_delay = 1s  // even for a table that's asked for again
const max_set_aside = 256

// Both kinds are tried again. A table that's `unavailable` is missing or broken, so it won't come
// until somebody uploads it. After an `outage` it may come at the next try.
pub type Setback = unavailable | outage

data Attempts {
  standing: Standing = Standing {},
  is_running: Bool = false,
  last_setback: Setback? = none,
  first_failed: MonotonicTime? = none,
  last_failed: MonotonicTime = MonotonicTime.distant_past(),
  // When the doubling delay ends. `make_urgent` makes a table due before that, for an extra try.
  usual_due: MonotonicTime = MonotonicTime.distant_past(),
}

pub type Fetches {
  wanted: Map<Release, Attempts> = Map(),
  turns: Turns = Turns.new(),          // the wanted tables that aren't being fetched
  urgent: List<Release> = [],          // those whose tries the input waits for, from `make_urgent`
  // These four are among the wanted tables. A flood asks about them too often for a search.
  unneeded: Set<Release> = Set(),      // No report waits for them.
  on_their_way: Set<Release> = Set(),  // They may come at the next try.
  fresh: Set<Release> = Set(),         // They have neither failed nor outlasted a pause.
  // Their last try, which ended at that time, found them missing or broken.
  unavailable: SortedSet<(MonotonicTime, Release)> = SortedSet.new(),
  // Tables that failed lately, and that no report waits for now. They aren't fetched. If one is
  // wanted again it carries on from its last try, or it would count as on its way and pause the
  // input every time.
  set_aside: Map<Release, Attempts> = Map(),
}
  claim @set_aside.size <= max_set_aside
  claim every release in @unneeded { @wanted.has(release) }
  claim every release in @fresh { @wanted.get(release)?.standing.failures == 0 }
  claim every release: Release {
    @on_their_way.has(release)
      == (@wanted.get(release) is some(attempts) and attempts.last_setback != :unavailable)
  }

// Starts with the tables that an earlier run's reports wait for, given how many wait for each.
pub fn Fetches.new(left_over: Map<Release, Int> = Map()) -> Fetches {
  claim every release, _ in left_over { result.is_wanted(release) }

  var wanted = Map<Release, Attempts>(), turns = Turns.new()
  for release, demand in left_over {
    standing = Standing { demand, is_left_over: true }
    wanted[release] = Attempts { standing }
    turns.put(release, standing)
  }

  releases = Set.of(wanted.keys())
  Fetches { wanted, turns, on_their_way: releases, fresh: releases }
}

// The table is on the list to fetch, and `forget_unneeded` leaves it there.
pub spec fn Fetches.is_wanted(self, release: Release) -> Bool {
  @wanted.has(release) and not @unneeded.has(release)
}

// This is for a report that's waiting. Returns false if the table was wanted already.
pub fn Fetches.want_for_held_report(edit self, release: Release) -> Bool {
  claim every other: Release {
    @is_wanted(other) == (other == release or (old self).is_wanted(other))
  }

  @unneeded.swap_remove(release)
  @add_demand(release)
}

// The same for a report that has no room to wait, which is no reason to go on wanting its table.
pub fn Fetches.want_for_unheld_report(edit self, release: Release) -> Bool {
  is_new = @add_demand(release)
  if is_new { @unneeded.add(release) }
  is_new
}

fn Fetches.add_demand(edit self, release: Release) -> Bool {
  is_new = not @wanted.has(release)
  if is_new {
    earlier = @set_aside.swap_remove(release) else Attempts {}
    if earlier.last_setback == :unavailable {
      _ = @unavailable.add((earlier.last_failed, release))
    } else {
      @on_their_way.add(release)
    }

    if earlier.standing.failures == 0 { @fresh.add(release) }
    @wanted[release] = earlier
  }

  edit attempts = @wanted[release]
  attempts.standing.demand += 1
  attempts.standing.is_left_over = false
  if not attempts.is_running { @turns.put(release, attempts.standing) }
  is_new
}

// Records that no report waits for any other release's table.
pub fn Fetches.need_only(edit self, releases: Set<Release>) {
  claim every release in releases { @is_wanted(release) == (old self).is_wanted(release) }

  for release, _ in @wanted {
    if not releases.has(release) { @unneeded.add(release) }
  }
}

// Stops wanting the tables that no report waits for, apart from those that are being fetched.
pub fn Fetches.forget_unneeded(edit self, except: Release?) {
  claim every release: Release { @is_wanted(release) == (old self).is_wanted(release) }

  for release in @unneeded.keys() {
    if release == except or @wanted[release].is_running { continue }

    attempts = @remove(release) else panic("it was just looked up")
    if attempts.standing.failures > 0 and @set_aside.size < max_set_aside {
      @set_aside[release] = attempts
    }
  }
}

// Whether a table that's worth waiting for may arrive soon. `unheld` is the release of a report
// that has found no room, if there is one.
pub fn Fetches.has_table_on_its_way(self, unheld: Release? = none) -> Bool {
  @on_their_way.any(release => @is_worth_waiting_for(release, unheld))
}

// The same for a table that hasn't yet had its chance.
pub fn Fetches.has_new_table_on_its_way(self, unheld: Release) -> Bool {
  @fresh.any(release => @is_worth_waiting_for(release, unheld))
}

// A table with no report can neither group one nor make room.
fn Fetches.is_worth_waiting_for(self, release: Release, unheld: Release?) -> Bool {
  release == unheld or not @unneeded.has(release)
}

pub fn Fetches.pause_ran_out(edit self) { @fresh = Set() }

// Whether the table seems not to be coming: it's missing or broken, or its tries have all failed
// since `cutoff` or earlier.
pub fn Fetches.is_stalled(self, release: Release, cutoff: MonotonicTime) -> Bool {
  attempts = @wanted.get(release) else return false
  attempts.last_setback == :unavailable or (attempts.first_failed is some(at) and at <= cutoff)
}

pub fn Fetches.stalled(self, cutoff: MonotonicTime) -> Set<Release> {
  claim every release in result { @is_stalled(release, cutoff) }

  Set.of(@wanted.keys().filter(release => @is_stalled(release, cutoff)))
}

// The missing or broken tables that have gone long enough without a try. One that's being fetched
// is among them, since that try may bring it.
pub fn Fetches.worth_asking_again(self, unheld: Release, now: MonotonicTime) -> List<Release> {
  var releases = List<Release>()
  for (last_failed, release) in @unavailable.iter() {
    if now < last_failed + shortest_delay { break }
    if @is_worth_waiting_for(release, unheld) { releases.push(release) }
  }

  releases
}

// Makes these wanted tables due, and puts them ahead of all others until `end_urgency`.
pub fn Fetches.make_urgent(edit self, releases: [Release], now: MonotonicTime) {
  for release in releases {
    edit attempts = @wanted[release]
    attempts.standing.due = min(attempts.standing.due, now)
    if not attempts.is_running { @turns.put(release, attempts.standing) }
  }

  @urgent = releases
}

// Whether any of those tries has yet to end.
pub fn Fetches.has_urgent_tries(self) -> Bool { not @urgent.is_empty() }

// Tries that haven't begun now take their turn, or slow ones could keep all the fetches for good.
pub fn Fetches.end_urgency(edit self) { @urgent.clear() }

// The caller has to report the outcome by `arrived` or `failed`.
pub fn Fetches.start_next(edit self, now: MonotonicTime) -> Release? {
  // An old failure says nothing, since the table may have been uploaded by now.
  @set_aside.retain((_, attempts) => now < attempts.standing.due + longest_delay)

  urgent = @urgent.first_where(release => not @wanted[release].is_running)
  next = try (urgent else @turns.take_next(now))
  @turns.remove(next)
  @wanted[next].is_running = true
  next
}

pub fn Fetches.arrived(edit self, release: Release) { _ = @remove(release) }

fn Fetches.remove(edit self, release: Release) -> Attempts? {
  @turns.remove(release)
  @unneeded.swap_remove(release)
  @on_their_way.swap_remove(release)
  @fresh.swap_remove(release)
  @urgent.retain(other => other != release)
  attempts = try @wanted.swap_remove(release)
  _ = @unavailable.remove((attempts.last_failed, release))
  attempts
}

pub fn Fetches.failed(edit self, release: Release, setback: Setback, now: MonotonicTime) {
  edit attempts = @wanted.get(release) else panic("a running fetch is never forgotten")
  @fresh.swap_remove(release)
  @urgent.retain(other => other != release)
  _ = @unavailable.remove((attempts.last_failed, release))
  match setback {
    :outage => @on_their_way.add(release)
    :unavailable => {
      @on_their_way.swap_remove(release)
      _ = @unavailable.add((now, release))
    }
  }

  attempts.is_running = false
  attempts.last_setback = setback
  attempts.first_failed = attempts.first_failed else now
  attempts.last_failed = now

  // An extra try doesn't lengthen the delay, or a flood would put off the usual ones.
  if now >= attempts.usual_due {
    attempts.standing.failures += 1
    attempts.usual_due =
      now + backoff.delay_after(attempts.standing.failures, first_delay, longest_delay)
  }

  attempts.standing.due = max(attempts.usual_due, now + shortest_delay)
  @turns.put(release, attempts.standing)
}
