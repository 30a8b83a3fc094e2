// What's known about one cause: how often it crashed each release, and a few examples.
import bytes { Bytes }
import ./reports { Release, Report, Stack }

pub const max_examples = 3

pub type Count = Int where it >= 1

// Reports that have the same stack. It has the details of only a few of them, or of none.
pub data Batch { stack: Stack, count: Count, details: List<Text> = [] }

pub fn Batch.of(report: Report) -> Batch {
  Batch {
    stack: report.stack,
    count: 1,
    details: if report.details is some(text) { [text] } else { [] },
  }
}

pub type Issue {
  pub readonly count: Int = 0,
  pub readonly by_release: Map<Release, Count> = Map(),
  pub readonly examples: List<Report> = [],
}
  claim @count == @by_release.values().sum()
  claim @examples.size <= max_examples

pub Issue is Bytes

pub fn Issue.new() -> Issue { Issue {} }

pub fn Issue.add(edit self, batch: Batch) {
  // Every report counts toward its own release, whichever examples are kept.
  claim @count == old @count + batch.count
  claim @by_release.get(batch.stack.release)
    == ((old @by_release).get(batch.stack.release) else 0) + batch.count
  claim every other: Release {
    other == batch.stack.release or @by_release.get(other) == (old @by_release).get(other)
  }

  // However many crashes come from users who haven't updated, a fixed issue stays fixed. Any crash
  // from a release that should have the fix reopens it.
  claim every fixed_in: Release {
    if (old self).status(fixed_in) is :fixed {
      @status(fixed_in) == if batch.stack.release < fixed_in { :fixed } else { :reopened }
    }
  }

  release = batch.stack.release
  @by_release[release] = (@by_release.get(release) else 0) + batch.count
  @count += batch.count
  offer_examples(edit @examples, batch)
}

// Examples with a lower rank are preferred. Later releases come first, so that an issue which
// reopens shows a crash that reopened it. Within a release, those that have details do.
pub fn example_rank(release: Release, details: Text?) -> (Int, Bool) { (-release, details is none) }

// Among examples of the same rank, it keeps those that came first.
fn offer_examples(edit examples: List<Report>, batch: Batch) {
  claim examples.size <= max_examples

  if batch.details.is_empty() { examples.push_unique(Report { stack: batch.stack }) }
  for details in batch.details { examples.push_unique(Report { stack: batch.stack, details }) }
  examples.sort_by(example => example_rank(example.stack.release, example.details))
  examples.truncate(max_examples)
}

// The fixing release of each issue that has been fixed, by the issue's id.
pub type Fixes = Map<Text, Release>

pub type Status = open | fixed | reopened

// The status is worked out from the counts each time, so it can't depend on whether a crash was
// counted before or after the fix was recorded.
pub fn Issue.status(self, fixed_in: Release?) -> Status {
  claim (result is :open) == (fixed_in is none)
  claim if fixed_in is some(fix) {
    (result is :reopened) == any release, _ in @by_release { release >= fix }
  }

  status_of(@by_release, fixed_in)
}

pub fn status_of(by_release: Map<Release, Count>, fixed_in: Release?) -> Status {
  fixing_release = fixed_in else return :open
  if by_release.any((release, _) => release >= fixing_release) { :reopened } else { :fixed }
}
