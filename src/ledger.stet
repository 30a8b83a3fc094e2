// The account of every report that has been received.
import bytes { Bytes }
import ./causes { Cause, cause_of, issue_id }
import ./issues { Batch, Issue }
import ./reports { Release, Report }
import ./symbols { Table }
import ./waiting { WaitingArea }

pub type Ledger {
  pub readonly received: Int = 0,
  pub readonly issues: Map<Cause, Issue> = Map(),
  pub readonly waiting: WaitingArea = WaitingArea.new(),
  // Reports whose stacks the waiting area had to give up.
  pub readonly ungrouped: Int = 0,
}
  // Every report is counted exactly once.
  claim @received == @issues.values().sum(issue => issue.count) + @waiting.count + @ungrouped
  // No issue's count ever goes down.
  claim every method {
    every cause: Cause { count_in(@issues, cause) >= count_in(old @issues, cause) }
  }

pub Ledger is Bytes { is_saved = true }

spec fn count_in(issues: Map<Cause, Issue>, cause: Cause) -> Int { issues.get(cause)?.count else 0 }

pub fn Ledger.new() -> Ledger { Ledger {} }

pub fn Ledger.issue_with_id(self, id: Str) -> read Issue? {
  for cause, issue in @issues {
    if issue_id(cause) == id { return issue }
  }

  none
}

pub fn Ledger.encode(self) -> List<u8> { bytes.encode(self) }

// Receives a report whose release's table is at hand.
pub fn Ledger.group(edit self, report: Report, symbols: Table) {
  claim @received == old @received + 1
  claim every cause: Cause {
    count_in(@issues, cause)
      == count_in(old @issues, cause)
        + if cause == cause_of(symbols, report.stack.addresses) { 1 } else { 0 }
  }

  @received += 1
  add_to_issue(edit @issues, Batch.of(report), symbols)
}

// Receives a report whose release's table is missing.
pub fn Ledger.hold(edit self, report: Report, waiting_limit: Size) {
  claim @received == old @received + 1
  claim @waiting.bytes() <= max(waiting_limit, (old @waiting).bytes())
  claim if (old @waiting).has_room(report.stack, waiting_limit) { @ungrouped == old @ungrouped }

  @received += 1
  @ungrouped += @waiting.hold(report, waiting_limit)
}

// Moves the reports that were waiting for this table to their issues.
pub fn Ledger.group_waiting(edit self, release: Release, symbols: Table) {
  claim @received == old @received and @ungrouped == old @ungrouped

  for batch in @waiting.remove_release(release) { add_to_issue(edit @issues, batch, symbols) }
}

fn add_to_issue(edit issues: Map<Cause, Issue>, batch: Batch, symbols: Table) {
  issues.get_or_insert(cause_of(symbols, batch.stack.addresses), Issue.new()).add(batch)
}
