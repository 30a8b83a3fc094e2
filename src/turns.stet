// The tables that are waiting to be fetched, kept in order so that no search is needed.
import sorted { SortedSet }
import ./reports { Release }

// What decides when a table's turn comes.
pub data Standing {
  due: MonotonicTime = MonotonicTime.distant_past(),
  failures: Size = 0,
  demand: Int = 0,             // how often it has been wanted, which is about once for each report
  is_left_over: Bool = false,  // Only an earlier run's reports have wanted it.
}

// `ticket` says when it joined, and decides between equals.
data Place { standing: Standing, ticket: Int }

type Rank = (Size, Bool, Int)

fn Place.rank(self) -> Rank { (@standing.failures, @standing.is_left_over, @ticket) }

// Each table is either in `resting`, or in both of the other sets.
pub type Turns {
  places: Map<Release, Place> = Map(),
  resting: SortedSet<(MonotonicTime, Release)> = SortedSet.new(),
  by_failures: SortedSet<(Rank, Release)> = SortedSet.new(),
  by_demand: SortedSet<(Int, Rank, Release)> = SortedSet.new(),
  tickets: Int = 0,
  is_turn_of_demand: Bool = false,
}

pub fn Turns.new() -> Turns { Turns {} }

// A table that's here already keeps its ticket.
pub fn Turns.put(edit self, release: Release, standing: Standing) {
  var ticket = @tickets
  if edit @places.get(release) is some(place) {
    // A flood puts a resting table here for each report, and it needn't move if it's due as before.
    if @resting.has((standing.due, release)) {
      place.standing = standing
      return
    }

    ticket = place.ticket
  }

  @tickets += 1
  @remove(release)
  @places[release] = Place { standing, ticket }
  _ = @resting.add((standing.due, release))
}

pub fn Turns.remove(edit self, release: Release) {
  place = @places.swap_remove(release) else return
  if @resting.remove((place.standing.due, release)) { return }
  _ = @by_failures.remove((place.rank(), release))
  _ = @by_demand.remove((-place.standing.demand, place.rank(), release))
}

// Takes turns between the table that has failed least often, so that hopeless ones don't hold back
// a new release, and the one in most demand, so that made-up releases don't hold back a real one.
pub fn Turns.take_next(edit self, now: MonotonicTime) -> Release? {
  @wake(now)
  next: Release = if @is_turn_of_demand {
    (try @by_demand.first()).2
  } else {
    (try @by_failures.first()).1
  }

  @is_turn_of_demand = not @is_turn_of_demand
  @remove(next)
  next
}

fn Turns.wake(edit self, now: MonotonicTime) {
  while @resting.first() is some((due, release)) and due <= now {
    place = @places[release]
    _ = @by_failures.add((place.rank(), release))
    _ = @by_demand.add((-place.standing.demand, place.rank(), release))
    _ = @resting.pop_first()
  }
}
