// The account of every report that has been received.
part proofs/ledger

import bytes { Bytes }
import ./causes { Cause, cause_of, issue_id, plain_cause }
import ./issues { Batch, Issue }
import ./reports { Release, Report, Stack }
import ./symbols { Table }
import ./waiting { WaitingArea }

pub type Ledger {
  pub readonly received: Int = 0,
  pub readonly issues: Map<Cause, Issue> = Map(),
  pub readonly waiting: WaitingArea = WaitingArea.new(),
  // Reports whose stacks the waiting area had to give up.
  pub readonly ungrouped: Int = 0,
}
  // Every report is counted exactly once.
  claim @received == @issues.values().sum(issue => issue.count) + @waiting.count + @ungrouped
  // No issue's count ever goes down.
  claim every method {
    every cause: Cause {
      issue_count(@issues, cause) >= issue_count(old @issues, cause)
    }
  }

pub Ledger is Bytes { is_saved = true }

pub spec fn issue_count(issues: Map<Cause, Issue>, cause: Cause) -> Int {
  issues.get(cause)?.count else 0
}

// How many of the release's reports are in the cause's issue.
pub spec fn issue_count_in_release(
  issues: Map<Cause, Issue>,
  cause: Cause,
  release: Release,
) -> Int {
  issue = issues.get(cause) else return 0
  issue.by_release.get(release) else 0
}

// How many of the reports that wait for this table have this cause.
pub spec fn waiting_with(
  waiting: WaitingArea,
  release: Release,
  symbols: Table,
  cause: Cause,
) -> Int {
  waiting.stacks_of(release).sum(stack => if plain_cause(symbols, stack.addresses) == cause {
    waiting.count_of(stack)
  } else {
    0
  })
}

// The cause's issue has exactly `added` more reports, and they're all counted under this release.
pub spec fn is_raised(
  after: Map<Cause, Issue>,
  before: Map<Cause, Issue>,
  cause: Cause,
  release: Release,
  added: Int,
) -> Bool {
  issue_count(after, cause) == issue_count(before, cause) + added and every other: Release {
    issue_count_in_release(after, cause, other)
      == issue_count_in_release(before, cause, other) + if other == release { added } else { 0 }
  }
}

// The issue of the stack's cause has one more report, under its release, and no other has changed.
pub spec fn is_counted(
  after: Map<Cause, Issue>,
  before: Map<Cause, Issue>,
  stack: Stack,
  symbols: Table,
) -> Bool {
  every cause: Cause {
    is_raised(
      after,
      before,
      cause,
      stack.release,
      if plain_cause(symbols, stack.addresses) == cause { 1 } else { 0 },
    )
  }
}

pub fn Ledger.new() -> Ledger { Ledger {} }

pub fn Ledger.cause_with_id(self, id: Str) -> Cause? {
  claim match result {
    some(found) => @issues.has(found) and issue_id(found) == id
    none => every cause, _ in @issues { issue_id(cause) != id }
  }

  for cause, _ in @issues {
    if issue_id(cause) == id { return cause }
  }

  none
}

pub fn Ledger.encode(self) -> List<u8> { bytes.encode(self) }

// Receives a report whose release's table is at hand.
pub fn Ledger.group(edit self, report: Report, symbols: Table) {
  claim @received == old @received + 1
  claim every cause: Cause {
    issue_count(@issues, cause)
      == issue_count(old @issues, cause)
        + if cause == cause_of(symbols, report.stack.addresses) { 1 } else { 0 }
  }

  claim is_counted(@issues, old @issues, report.stack, symbols)
  claim identical(@waiting, old @waiting) and @ungrouped == old @ungrouped

  @received += 1
  add_to_issue(edit @issues, Batch.of(report), symbols)
}

// Receives a report whose release's table is missing.
pub fn Ledger.hold(edit self, report: Report, waiting_limit: Size) {
  claim @received == old @received + 1
  claim @waiting.bytes() <= max(waiting_limit, (old @waiting).bytes())
  claim if (old @waiting).has_room(report.stack, waiting_limit) { @ungrouped == old @ungrouped }
  claim identical(@issues, old @issues)
  claim if (old @waiting).has_room(report.stack, waiting_limit) {
    @waiting.count_of(report.stack) == (old @waiting).count_of(report.stack) + 1
  }

  claim every stack: Stack {
    stack == report.stack or @waiting.count_of(stack) <= (old @waiting).count_of(stack)
  }

  @received += 1
  @ungrouped += @waiting.hold(report, waiting_limit)
}

// Makes room for the stack by giving up some of these releases' waiting reports.
pub fn Ledger.cut_back(edit self, releases: Set<Release>, stack: Stack, waiting_limit: Size) {
  claim @received == old @received and identical(@issues, old @issues)
  claim @waiting.bytes() <= (old @waiting).bytes()
  claim every other: Stack { @waiting.count_of(other) <= (old @waiting).count_of(other) }
  claim every other: Stack {
    releases.has(other.release) or @waiting.count_of(other) == (old @waiting).count_of(other)
  }

  @ungrouped += @waiting.cut_back(releases, stack, waiting_limit)
}

// Moves the reports that were waiting for this table to their issues.
pub fn Ledger.group_waiting(edit self, release: Release, symbols: Table) {
  claim @received == old @received and @ungrouped == old @ungrouped

  // Each issue gets just the reports that have its cause.
  claim every cause: Cause {
    is_raised(
      @issues,
      old @issues,
      cause,
      release,
      waiting_with(old @waiting, release, symbols, cause),
    )
  }

  // None of the release's reports is left waiting, and all the others are.
  claim every stack: Stack {
    @waiting.count_of(stack)
      == if stack.release == release { 0 } else { (old @waiting).count_of(stack) }
  }

  batches = @waiting.remove_release(release)
  for at, batch in batches {
    invariant every cause: Cause {
      is_raised(@issues, old @issues, cause, release, count_with(batches[..at], symbols, cause))
    }

    add_to_issue(edit @issues, batch, symbols)
  }

  prove every cause: Cause {
    count_with(batches, symbols, cause) == waiting_with(old @waiting, release, symbols, cause)
  } by {
    batches_are_what_waited(batches, old @waiting, release, symbols, cause)
  }
}

fn add_to_issue(edit issues: Map<Cause, Issue>, batch: Batch, symbols: Table) {
  claim issues.values().sum(issue => issue.count)
    == (old issues).values().sum(issue => issue.count) + batch.count
  claim every cause: Cause {
    is_raised(
      issues,
      old issues,
      cause,
      batch.stack.release,
      if plain_cause(symbols, batch.stack.addresses) == cause { batch.count } else { 0 },
    )
  }

  issues.get_or_insert(cause_of(symbols, batch.stack.addresses), Issue.new()).add(batch)
}
