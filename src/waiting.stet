// The bounded area where reports wait for their release's table.
//
// Reports with the same stack share one entry, so a flood of one crash takes no more room than a
// few reports do. When the area is full it discards details, which costs no issue a report. Only if
// the stacks alone don't fit does it give up some of those.
import bytes { Bytes }
import ./issues { Batch, Count, max_examples }
import ./reports { Release, Report, Stack }

// `last_arrival` is the area's `arrivals` as of this stack's latest report.
data Entry { count: Count, last_arrival: Int, details: List<Text> = [], detail_bytes: Size = 0 }

// The stacks with the fewest reports are given up first, and among equals those seen longest ago.
fn Entry.rank(self) -> (Int, Int) { (@count, @last_arrival) }

pub type WaitingArea {
  pub readonly count: Int = 0,
  pub readonly stack_bytes: Int = 0,
  pub readonly detail_bytes: Int = 0,
  entries: Map<Stack, Entry> = Map(),
  arrivals: Int = 0,
}
  claim @count == @entries.values().sum(entry => entry.count)
  claim @stack_bytes == @entries.entry_list().sum(pair => size_of_stack(pair.key))
  claim @detail_bytes == @entries.values().sum(entry => entry.detail_bytes)

pub WaitingArea is Bytes

// These estimate the memory that's used, including the bookkeeping.
fn size_of_stack(stack: Stack) -> Int { 160 + 8 * stack.addresses.size }
fn size_of_details(details: Str) -> Int { 48 + details.size }

// The parts of the area's limit that its rules go by, in bytes. `after_giving_up`, `taken_over` and
// `after_cutting_back` include the newcomer, which is the stack that wants room.
data Shares {
  commonest: Size,           // The commonest stacks are never given up, as far as they fit in this.
  with_details: Size,        // Details are only taken if they leave the area within this.
  after_giving_up: Size,     // A full area gives up stacks until it's within this.
  taken_over: Size,          // Some releases have taken the area over if they need more than this.
  after_cutting_back: Size,  // They're then cut back to this.
  longest_newcomer: Size,    // They aren't cut back for a stack that needs more than this.
}

fn Shares.of(limit: Size) -> Shares {
  // Giving up makes room, and cutting back ends a takeover without touching the commonest stacks.
  claim result.commonest <= result.after_giving_up <= limit
  claim result.after_cutting_back <= result.taken_over
  claim result.commonest + result.longest_newcomer <= result.after_cutting_back

  half = limit / 2
  quarter = limit / 4
  eighth = limit / 8
  Shares {
    commonest: half,
    with_details: half,
    after_giving_up: limit - eighth,
    taken_over: limit - eighth,
    after_cutting_back: limit - quarter,
    longest_newcomer: quarter,
  }
}

pub fn WaitingArea.new() -> WaitingArea { WaitingArea {} }

pub fn WaitingArea.bytes(self) -> Int { @stack_bytes + @detail_bytes }

pub fn WaitingArea.count_of(self, stack: Stack) -> Int { @entries.get(stack)?.count else 0 }

// The different stacks that wait for this release's table.
pub spec fn WaitingArea.stacks_of(self, release: Release) -> [Stack] {
  @entries.keys().filter(stack => stack.release == release)
}

// How many reports wait for this release's table.
pub spec fn WaitingArea.count_of_release(self, release: Release) -> Int {
  @entries.entry_list().sum(pair => if pair.key.release == release { pair.value.count } else { 0 })
}

pub fn WaitingArea.releases(self) -> Set<Release> {
  claim every stack: Stack { @count_of(stack) == 0 or result.has(stack.release) }

  Set.of(@entries.map((stack, _) => stack.release))
}

pub fn WaitingArea.count_by_release(self) -> Map<Release, Int> {
  claim every stack: Stack { @count_of(stack) == 0 or result.has(stack.release) }
  claim every release: Release { (result.get(release) else 0) == @count_of_release(release) }

  var counts = Map<Release, Int>()
  for stack, entry in @entries { counts.get_or_insert(stack.release, 0) += entry.count }
  counts
}

// Whether a report with this stack can be held without giving up any report.
pub fn WaitingArea.has_room(self, stack: Stack, limit: Size) -> Bool {
  @entries.has(stack) or @stack_bytes + size_of_stack(stack) <= limit
}

// Returns how many reports it had to give up, which the caller has to count.
pub fn WaitingArea.hold(edit self, report: Report, limit: Size) -> Int {
  claim result >= 0 and @count + result == old @count + 1

  // An earlier run with a higher limit may have left it over this one.
  claim @bytes() <= max(limit, (old self).bytes())

  // Discarding details lowers no count.
  claim if (old self).has_room(report.stack, limit) {
    result == 0 and every stack: Stack {
      @count_of(stack) == (old self).count_of(stack) + if stack == report.stack { 1 } else { 0 }
    }
  }

  // So details never take a report's room, and a stack that's waiting always has room for more.
  claim if old @stack_bytes + size_of_stack(report.stack) <= limit { result == 0 }
  claim if (old self).count_of(report.stack) > 0 { result == 0 }

  // Even when it gives some up, no report is moved to another stack.
  claim every stack: Stack {
    @count_of(stack) <= (old self).count_of(stack) + if stack == report.stack { 1 } else { 0 }
  }

  var given_up = 0
  if not @entries.has(report.stack) {
    needed = size_of_stack(report.stack)

    // Freeing more than is needed keeps the sorting rare, and gives new stacks time to repeat. But
    // one report isn't worth the commonest stacks.
    shares = Shares.of(limit)
    kept_bytes = shares.after_giving_up - needed
    if not @has_room(report.stack, limit) and kept_bytes < shares.commonest { return 1 }
    if @bytes() + needed > limit { @discard_details() }
    if @bytes() + needed > limit { given_up = @give_up_rarest(_ => true, kept_bytes) }
  }

  @add(report.stack)
  if report.details is some(details) { @offer_details(report.stack, details, limit) }
  given_up
}

fn WaitingArea.add(edit self, stack: Stack) {
  if edit @entries.get(stack) is some(entry) {
    entry.count += 1
    entry.last_arrival = @arrivals
  } else {
    @entries[stack] = Entry { count: 1, last_arrival: @arrivals }
    @stack_bytes += size_of_stack(stack)
  }

  @count += 1
  @arrivals += 1
}

// Details are only taken while the area is far from full, or a flood would have it collecting and
// discarding them over and over.
fn WaitingArea.offer_details(edit self, stack: Stack, details: Str, limit: Size) {
  needed = size_of_details(details)
  if @bytes() + needed > Shares.of(limit).with_details { return }

  edit entry = @entries.get(stack) else panic("its report was just added")
  if entry.details.size >= max_examples or entry.details.has(details) { return }
  entry.details.push(details)
  entry.detail_bytes += needed
  @detail_bytes += needed
}

fn WaitingArea.discard_details(edit self) {
  claim @detail_bytes == 0 and @stack_bytes == old @stack_bytes and @count == old @count
  claim every stack: Stack { @count_of(stack) == (old self).count_of(stack) }

  if @detail_bytes == 0 { return }
  for _, edit entry in @entries {
    entry.details = []
    entry.detail_bytes = 0
  }

  @detail_bytes = 0
}

// Gives up the chosen releases' rarest stacks, until all the stacks in the area fit in `kept_bytes`
// or theirs are gone. Returns how many reports they had.
fn WaitingArea.give_up_rarest(
  edit self,
  is_chosen: pure fn(Release) -> Bool,
  kept_bytes: Int,
) -> Int {
  claim result >= 0 and @count + result == old @count
  claim @stack_bytes <= kept_bytes or every stack, _ in @entries { not is_chosen(stack.release) }
  claim @stack_bytes <= old @stack_bytes and @detail_bytes <= old @detail_bytes
  claim every stack: Stack { @count_of(stack) <= (old self).count_of(stack) }
  claim every stack: Stack {
    is_chosen(stack.release) or @count_of(stack) == (old self).count_of(stack)
  }

  var ranked = @entries.entry_list()
  ranked.retain(pair => is_chosen(pair.key.release))
  ranked.sort_by(pair => pair.value.rank())

  count_before = @count
  for at, pair in ranked {
    invariant every stack, _ in @entries {
      not is_chosen(stack.release) or ranked[at..].any(later => later.key == stack)
    }

    if @stack_bytes <= kept_bytes { break }
    _ = @remove(pair.key)
  }

  count_before - @count
}

// Whether `cut_back` can make room for this stack, and still keep the commonest ones.
pub fn is_worth_cutting_back_for(stack: Stack, limit: Size) -> Bool {
  size_of_stack(stack) <= Shares.of(limit).longest_newcomer
}

// Whether these releases' stacks and this one would leave hardly any room for others.
pub fn WaitingArea.is_taken_over(self, releases: Set<Release>, stack: Stack, limit: Size) -> Bool {
  @stack_bytes_of(releases) + size_of_stack(stack) > Shares.of(limit).taken_over
}

// Gives up these releases' rarest stacks, until the rest and this one are within their share.
// Returns how many reports they had.
pub fn WaitingArea.cut_back(edit self, releases: Set<Release>, stack: Stack, limit: Size) -> Int {
  claim result >= 0 and @count + result == old @count
  claim @bytes() <= (old self).bytes()
  claim every other: Stack { @count_of(other) <= (old self).count_of(other) }
  claim every other: Stack {
    releases.has(other.release) or @count_of(other) == (old self).count_of(other)
  }

  excess = @stack_bytes_of(releases) + size_of_stack(stack) - Shares.of(limit).after_cutting_back
  @give_up_rarest(release => releases.has(release), @stack_bytes - excess)
}

fn WaitingArea.stack_bytes_of(self, releases: Set<Release>) -> Int {
  var total = 0
  for stack, _ in @entries {
    if releases.has(stack.release) { total += size_of_stack(stack) }
  }

  total
}

// Removes the release's reports, and returns them in the order in which each stack was last seen.
pub fn WaitingArea.remove_release(edit self, release: Release) -> List<Batch> {
  claim @count + result.sum(batch => batch.count) == old @count
  claim @bytes() <= (old self).bytes()
  claim every batch in result { batch.stack.release == release }

  // Each of the release's stacks comes out once, with its whole count, and no other is touched.
  claim is_permutation(result.map(batch => batch.stack), (old self).stacks_of(release))
  claim every batch in result { batch.count == (old self).count_of(batch.stack) }
  claim every stack: Stack {
    @count_of(stack) == if stack.release == release { 0 } else { (old self).count_of(stack) }
  }

  var stacks =
    @entries.filter_map((stack, _) => if stack.release == release { stack } else { none })
  prove stacks == @stacks_of(release)
  stacks.sort_by(stack => @entries[stack].last_arrival)
  prove is_permutation(stacks, @stacks_of(release))

  var batches = List<Batch>()
  for at, stack in stacks {
    invariant batches.map(batch => batch.stack) == stacks[..at]
    invariant every batch in batches { batch.count == (old self).count_of(batch.stack) }
    invariant every other: Stack {
      @count_of(other) == if stacks[..at].has(other) { 0 } else { (old self).count_of(other) }
    }

    batches.push(@remove(stack))
  }

  prove batches.map(batch => batch.stack) == stacks
  batches
}

fn WaitingArea.remove(edit self, stack: Stack) -> Batch {
  entry = @entries.swap_remove(stack) else panic("only stacks that are waiting are removed")
  @count -= entry.count
  @stack_bytes -= size_of_stack(stack)
  @detail_bytes -= entry.detail_bytes
  Batch { stack, count: entry.count, details: entry.details }
}
