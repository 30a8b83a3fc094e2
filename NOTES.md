# Notes

## Rules that must always hold
1. Every report is counted exactly once: in an issue, as waiting, or as ungrouped. A grouped one is
   in just one issue of the whole list, and in that issue in its own release's list, whatever order
   the merges and reports came in. So each list's numbers add up to `received`, and an issue's
   counts in the lists of all its releases add up to its count in the whole list.
2. The same function sequence lands in the same issue, whatever its addresses and release were, and
   in the unmerged list different sequences never share one. That holds even where a call is the
   last thing in its function, and whatever follows that function in the release.
3. No count in the unmerged list ever goes down, even when an example is discarded. No merge or
   unmerge changes an issue's count, examples or fix there.
4. A fixed issue is reopened exactly when it counts a crash from the fixing release or a later one,
   even one that came before the fix was recorded. A merged issue counts its present members'
   crashes, and no issue counts one that's waiting or ungrouped.
5. The waiting area never grows past its limit.
6. Tables that are missing, slow or broken don't stop the reports of other releases, however many
   there are. One can delay them in just three ways:
   - While the waiting area is full and the table is on its way, the input pauses for at most
     `--patience`. A pause that ends sooner doesn't rule out the next, so several tables' delays add
     up. After one that ran out, for ten times as long the input pauses only for a new table's first
     try, until such pauses that made no room add up to `--patience`.
   - Before reports are given up, the input pauses for at most `--patience` while missing or broken
     tables are asked for again. After such a pause has made no room, there's no other for a second,
     or for ten times its length if that's longer.
   - While eight other tables are being fetched, a release's table waits for its turn. A fetch takes
     10 seconds if the server never answers. Turns go alternately to the table that has failed least
     often in this run, and to the one that the most reports have asked for, counting those that an
     earlier run left waiting. Among equals, a release that has crashed in this run goes first.
7. A named function of the app is left out of a cause only when it lies inside a real recursion of a
   named function. The depth of a recursion makes no difference to the issue, even if it passes
   through unknown addresses.
8. A refused table never puts a report in an issue. The order of a table's entries never changes
   whether it's accepted, or which issue a report lands in.
9. SIGTERM, SIGINT and SIGHUP lose at most one half-read line, whatever kind of input the worker
   has. The rest is left on that input.

## Other rules

**Reports**
- A release is a whole number, and "later" means larger. A report with one like "1.2.3" is rejected.
- Details that aren't a string are kept as their JSON text. A report's other fields are ignored.
- Blank lines are skipped. Other lines that aren't reports aren't counted, and the first ten are
  logged.
- Reports have no ids, so one that's sent twice is counted twice.

**Grouping**
- An address that's in no function is named `<unknown>`, and so is a caller's address of 0x0. A
  function that a table itself names `<unknown>` is grouped in the same way.
- Library functions are removed first. Unknown addresses that are then next to each other become one
  `<unknown>`.
- Collapsing recursion cuts out any chain of calls that returns to a named function that's already
  on the stack, including any `<unknown>` in it, so `main`, `a`, `b`, `a`, `c` is `main`, `a`, `c`.
  An unknown address is never such a return, so `<unknown>`, `a`, `<unknown>` keeps all three.
- Reports that have only library functions, or no addresses, share one issue with no functions.
- An issue's id is a hash of its functions, so it's the same in every state folder. A merged issue's
  is `m` and then the id that an issue with just its functions would have.
- A saved issue is never regrouped, even if an earlier version grouped it by another rule.

**Examples**
- Examples from later releases are preferred, then those with details, and then the earliest.
  Reports that waited for their table are as early as the last of them that had the same addresses.
  An example whose details were discarded still has its release and addresses.
- A merged issue chooses three of its members' examples in the same way, but ties go by the order of
  the unmerged list. With `--release N`, it chooses from all that its members have kept from release
  N, and ties go by `list --unmerged --release N`.

**Fixes and merges**
- `merge` takes any id that `list` or `list --unmerged` shows, so not that of a merge with no
  members. It may print `merges 0 issues`, if longer merges have them all.
- `merge` refuses a depth that's larger than the issue's number of functions. A depth below 1, or
  too large for 64 bits, is a wrong option.
- `fix`, `merge` and `unmerge` exit with 2 and change nothing, whatever the id, in a folder whose
  ledger, fixes or merges can't be read. `list --unmerged` doesn't read the merges.

**Fetching tables**
- A table that isn't UTF-8 is broken.
- A failed fetch is tried again after 1 second, doubling up to 30. Redirects aren't followed.
- A failed try is logged unless the table's previous try in this run failed for the same reason.
- A table is "on its way" unless its last try found it broken or got a 3xx or 4xx, apart from 408
  and 429. At the end of its input, the worker waits up to `--patience` for those that are.
- Once all of a table's reports have been given up, nothing waits for it. The worker stops fetching
  it when it next gives up another release's report, unless a fetch is under way just then. For up
  to 256 such tables, the last try still counts until the next one is 30 seconds overdue, so a
  missing table doesn't count as on its way each time that its release crashes.
- The tables that stay in memory are the most recently used. None is kept on disk.

**A full area**
- A run with a lower `--waiting-kib` keeps the waiting reports until it needs room.
- The tables that are asked for again are those that the most reports wait for, counting the one
  that found no room, among those whose last try ended at least a second ago. A try that's under way
  serves as well. While the input pauses for them, they go ahead of other tables, and the pause ends
  as soon as one has made room.
- Such an extra try doesn't double the delay or count as a failure for the turns. It puts off the
  next usual try only to keep a second between the two. If it meets an outage, the table is on its
  way, and the wait for it counts toward that pause's length.
- A table is stalled, or "isn't coming" in README.md, if it's missing or broken, or its tries have
  been failing for `--patience`. Stalled tables are cut back once more than 64 releases' tables have
  come in a run, if another release's report finds no room, and with theirs would take over seven
  eighths of the area. That isn't done for a report which needs over a quarter itself.

**Stopping and saving**
- After a signal, the lines that have been read still get their pauses. The next worker on the same
  input may reject the rest of a half-read line, and so exit with 1. After the last save, a signal
  can cut the printing short. A kill, a power cut or a second Ctrl-C loses the reports that were
  read since the last save.
- Only one `intake` may use a state folder at a time. If a save fails, it carries on and tries
  again. It keeps to the folder that it started with, even if that's moved, and can't save if that's
  removed.
- A state folder may be reached through a link, but the files in it can't be links.
