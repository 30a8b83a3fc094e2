// Compares the whole program with a plain model of its merges, and of each release's list.
import server/scenarios { Peers, run_command, start_command, wait }
import ../causes { issue_id }
import ../listing { Example, ListedIssue, ReleaseCount }
import ../main { with_tool }
import ../reports { Release }
import ./helpers/commands { intake_command, parsed_list }
import ./helpers/fake_tables { FakeTables }
import ./helpers/report_lines { Few, report_line }
import ./helpers/sample_issues { upload_five_functions }

with Peers = FakeTables {}

// Some of these begin with others, so that several merges can fit an issue.
const paths = ["draw", "draw main", "draw save", "draw save main", "save main"]

type PathAt = Int where 0 <= it < paths.size

type Triage =
  | crash(PathAt, release: Few, has_details: Bool)
  | merge(PathAt, depth: Few, is_merged_id: Bool)
  | unmerge(PathAt)
  | fix(PathAt, release: Few, is_merged_id: Bool)

type Triages = List<Triage> where it.size <= 12

fn id_of(path: Str, is_merged: Bool = false) -> Text {
  (if is_merged { "m" } else { "" }) + issue_id(path.words().map(name => copy name))
}

fn addresses_of(path: Str) -> Text {
  path.replace("main", "0x1008").replace("draw", "0x1108").replace("save", "0x1208")
}

// What the list should say about merges, given the unmerged list. A path is names with spaces.
type MergeModel { merges: Set<Text> = Set(), fixes: Map<Text, Release> = Map() }

fn MergeModel.merge_of(self, issue: ListedIssue) -> Text? {
  path = issue.functions.join(" ")
  @merges.keys().filter(merge => "{path} ".starts_with("{merge} ")).max_by(merge => merge.size)
}

fn MergeModel.listed(self, unmerged: [ListedIssue]) -> List<ListedIssue> {
  var issues = unmerged.filter(issue => @merge_of(issue) is none)
  for merge in @merges {
    members = unmerged.filter(issue => @merge_of(issue) == merge)
    if not members.is_empty() { issues.push(@merged_issue(merge, members)) }
  }

  issues.sorted_by(issue => (-issue.count, issue.id[..]))
}

fn MergeModel.merged_issue(self, merge: Str, members: [ListedIssue]) -> ListedIssue {
  crashes = members
    .flat_map(member => copy member.releases)
    .flat_map(row => List.filled(row.count, row.release))
  offered = members.flat_map(member => copy member.examples)
  var releases = List<ReleaseCount>(), examples = List<Example>()
  for release in reverse 1..=3 {
    count = crashes.count(crashed => crashed == release)
    if count > 0 { releases.insert(0, ReleaseCount { release, count }) }
    for has_details in [true, false] {
      examples += offered.filter(
        it => it.release == release and (it.details is not none) == has_details
      )
    }
  }

  id = id_of(merge, is_merged: true)
  ListedIssue {
    id,
    status: match @fixes.get(id) {
      none => :open
      some(fix) => if crashes.all(release => release < fix) { :fixed } else { :reopened }
    },
    fixed_in: @fixes.get(id),
    count: crashes.size,
    members: members.size,
    functions: merge.words().map(name => copy name),
    releases,
    examples: copy examples.first_items(3),
  }
}

// What `list --unmerged --release` should say, given the unmerged list.
fn unmerged_in(release: Release, unmerged: [ListedIssue]) -> List<ListedIssue> {
  var issues = List<ListedIssue>()
  for issue in unmerged {
    crashed = issue.releases.first_where(row => row.release == release) else continue
    examples = issue.examples.filter(example => example.release == release)
    issues.push(ListedIssue { ..issue, count: crashed.count, releases: [copy crashed], examples })
  }

  issues.sorted_by(issue => (-issue.count, issue.id[..]))
}

// It's the list that the release's crashes alone would give, with the whole list's statuses.
fn MergeModel.listed_in(self, release: Release, unmerged: [ListedIssue]) -> List<ListedIssue> {
  statuses = Map.of(@listed(unmerged), issue => (issue.id, issue.status))
  @listed(unmerged_in(release, unmerged))
    .map(issue => ListedIssue { ..issue, status: statuses[issue.id] })
}

// Returns what the command should print, or none if it should be refused.
fn MergeModel.merge(edit self, unmerged: [ListedIssue], id: Str, depth: Int) -> Text? {
  issue = copy try (@listed(unmerged) + unmerged).first_where(issue => issue.id == id)
  if depth > issue.functions.size { return none }
  merge = issue.functions[..depth].join(" ")
  @merges.add(merge)
  members = unmerged.count(other => @merge_of(other) == merge)
  "{id_of(merge, is_merged: true)} merges {members} issue{if members == 1 { "" } else { "s" }}\n"
}

fn MergeModel.unmerge(edit self, merge: Str) -> Text? {
  if not @merges.has(merge) { return none }
  @merges.swap_remove(merge)
  "{id_of(merge, is_merged: true)} is unmerged\n"
}

fn MergeModel.fix(edit self, unmerged: [ListedIssue], id: Str, release: Release) -> Text? {
  issue = copy try @listed(unmerged).first_where(issue => issue.id == id)
  @fixes[id] = release
  if issue.releases.all(row => row.release < release) {
    "{id} is fixed in release {release}\n"
  } else {
    "{id} is reopened, since it has already crashed release {release} or a later one\n"
  }
}

fn expect_answer(command: Str, expected: Text?) {
  ran = run_command("{command} --state s")
  expect ran.exit_code == (if expected is none { 1 } else { 0 })
  expect ran.stdout == (expected else "")
}

fn MergeModel.expect_releases_listed(self, unmerged: [ListedIssue]) {
  var totals = Map<Text, Int>()
  for release in 1..=3 {
    expect parsed_list("--unmerged --release {release}").issues == unmerged_in(release, unmerged)
    issues = parsed_list("--release {release}").issues
    expect issues == @listed_in(release, unmerged)
    for issue in issues { totals.get_or_insert(issue.id, 0) += issue.count }
  }

  expect totals == Map.of(parsed_list().issues, issue => (issue.id, issue.count))
}

test "the list matches a model through crashes, merges and fixes in any order" (steps: Triages)
    with scenarios {
  upload_five_functions()
  with_tool(() => {
    var model = MergeModel {}, process = start_command(intake_command())
    for at in [1, 3] { process.type_text(report_line(1, addresses_of(paths[at]))) }

    wait(3s)  // for the first save
    for step in steps {
      before = parsed_list("--unmerged").issues
      match step {
        :crash(at, release, has_details) => {
          details: Text? = if has_details { copy paths[at] } else { none }
          process.type_text(report_line(release, addresses_of(paths[at]), details))
          wait(3s)
        }
        :merge(at, depth, is_merged_id) => {
          id = id_of(paths[at], is_merged_id)
          expect_answer("merge {id} --depth {depth}", model.merge(before, id, depth))
        }
        :unmerge(at) => {
          expect_answer("unmerge {id_of(paths[at], is_merged: true)}", model.unmerge(paths[at]))
        }
        :fix(at, release, is_merged_id) => {
          id = id_of(paths[at], is_merged_id)
          expect_answer("fix {id} --release {release}", model.fix(before, id, release))
        }
      }

      after = parsed_list("--unmerged").issues
      if step is :merge(_, _, _) | :unmerge(_) { expect after == before }
      expect after.all(issue => issue.fixed_in == model.fixes.get(issue.id))
      expect parsed_list().issues == model.listed(after)
      model.expect_releases_listed(after)
    }
  })
}
