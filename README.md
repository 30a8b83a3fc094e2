# Crash report intake

This program is for the people who look after an app. After a bad release, its users may send
thousands of crash reports a minute, and most of those come from just a few bugs. The program sorts
the reports by cause and counts them, so that you can see what to fix first, and whether a fix held.

A **report** has a release number and a list of code addresses, which differ from one release to the
next. So for each release you put a **table** on a web server, which says which function each
address is in. The program fetches that table and turns the addresses into function names. It
ignores library functions and collapses recursion, and the names that are left are the report's
**cause**. All the reports with one cause make up an **issue**, which has a count and a few
examples.

A report waits if its table hasn't come yet. If a flood leaves no room to wait, the program discards
details, and at worst gives up the rarest reports, which it then counts as **ungrouped**.

## Try it

Run these from the top of the project. They build the program, serve the example's two tables for
five minutes, and wait until that server answers:

    stet build
    timeout 300 python3 -m http.server 8000 --bind 127.0.0.1 --directory example/tables \
      > /dev/null 2>&1 &
    curl -fs --retry 5 --retry-connrefused -o /dev/null http://127.0.0.1:8000/1.json

The main job is `intake`, which is also called the worker. Give it the three reports in
[example/reports.jsonl](example/reports.jsonl), and a new folder to keep its state in:

    $ tmp/main intake --state tmp/state --tables http://127.0.0.1:8000 < example/reports.jsonl
    release 3 is waiting for its table: answered 404
    {
      "received": 3,
      "waiting": 1,
      "ungrouped": 0,
      "issues": [
        {
          "id": "426432afb25caf4b",
          "status": "open",
          "count": 2,
          "functions": [
            "draw",
            "main"
          ],
          "releases": [
            {
              "release": 1,
              "count": 1
            },
            {
              "release": 2,
              "count": 1
            }
          ],
          "examples": [
            {
              "release": 2,
              "addresses": [
                "0x2040",
                "0x2080",
                "0x2080",
                "0x2104"
              ],
              "details": "on a tablet"
            },
            {
              "release": 1,
              "addresses": [
                "0x9010",
                "0x1120",
                "0x1008"
              ],
              "details": "while opening a photo"
            }
          ]
        }
      ]
    }

The first two reports have different addresses, but both are a crash in `draw`, called by `main`, so
they're one issue. The third waits, because the server has no table for release 3. The line that
says so goes to standard error.

Once you've fixed the bug, say which release has the fix. The issue is then listed as fixed, until
that release or a later one crashes in the same way:

    $ tmp/main fix 426432afb25caf4b --state tmp/state --release 3
    426432afb25caf4b is fixed in release 3
    $ tmp/main list --state tmp/state | grep status
          "status": "fixed",

## Commands

- `intake` reads reports from standard input until it ends or a signal comes, and then prints the
  issues. It saves every 2 seconds and at the end, and the next run carries on from there.
- `list` prints the saved issues as JSON, commonest first. Each has its id, status (`open`, `fixed`
  or `reopened`), functions, counts by release and up to three examples. `--release N` shows just
  [one release](#one-release).
- `fix` records which release fixes an issue that `list` shows.
- `merge` joins the issues of one bug, and `unmerge` undoes that. See [Merging](#merging).

All but `intake` work while a worker is running. Fixes, merges and unmerges that run at the same
time all take effect.

The exit code is 1 if a line, a fix, a merge or an unmerge was refused, 2 for a wrong option or
something that can't be read, and 3 if a save or the output failed. If several apply, it's the
highest.

**A report** is one line of JSON, in which `details` is optional. Each sequence of bytes that isn't
UTF-8 is read as U+FFFD, and then the line is judged as usual.

    {"release": 1, "addresses": ["0x9010", "0x1120", "0x1008"], "details": "while opening a photo"}

Senders must give the address of the crash first, and then each caller's return address, just as it
is on the stack. The worker looks a return address up one byte earlier, where the call is, so a
sender mustn't subtract that byte too. Examples show the addresses as they were sent.

**A table** is fetched from `RELEASE.json` below the `--tables` address, and looks like
[example/tables/1.json](example/tables/1.json). A function's `end` is the first address after it.
- An entry whose end equals its start is ignored.
- Entries with the same start and the same end are one function. If any is the app's, it's the
  app's, under whichever of the app's names sorts first by its bytes.
- A table is broken if it has any other overlap, an end before its start, or no function of the app
  left. The log says why, its reports wait, and it's tried again.

## Merging

A bug that's reached by many paths gets an issue for each. To make them one, give any of them and
the number of functions that they share, starting from the crash. This goes on from "Try it":

    $ tmp/main merge 426432afb25caf4b --state tmp/state --depth 1
    m6781cd29ff814aa9 merges 1 issue
    $ tmp/main fix m6781cd29ff814aa9 --state tmp/state --release 4
    m6781cd29ff814aa9 is fixed in release 4
    $ tmp/main unmerge m6781cd29ff814aa9 --state tmp/state
    m6781cd29ff814aa9 is unmerged

While that merge is in force, every issue that begins with `draw` is a member of it, even one that
first appears later.
- The list shows a merged issue in place of its members, with the shared functions, the sums of
  their counts and the number of `members`. `list --unmerged` ignores all merges.
- If several merges fit an issue, it's a member only of the longest, so a deeper merge splits a
  second bug out of a wide one. A merge with no members isn't listed, but stays in force.
- A merged issue has its own fix, and starts without one. Members keep theirs in the unmerged list,
  and can't be fixed while they're members.
- After `unmerge`, each member goes to the longest merge that's left, or else stands alone. The fix
  comes back if the same merge is made again.

## One release

To see what's crashing in one release, give `list` its number, with or without `--unmerged`. This
goes on from "Try it", and is shortened:

    $ tmp/main list --state tmp/state --release 2
    {
      "received": 3,
      "waiting": 0,
      "ungrouped": 0,
      "other_releases": 2,
      "issues": [
        {
          "id": "426432afb25caf4b",
          "status": "fixed",
          "fixed_in": 3,
          "count": 1,
          ...

It lists just the issues that have a crash from that release.
- `count`, `releases`, `members` and the order go by that release's crashes alone.
- `examples` are those that were kept from that release. There may be none, since examples from
  later releases are preferred.
- `status` and `fixed_in` are the same as in the whole list. So an issue that another release has
  reopened is still shown as reopened.
- `waiting` counts only that release's reports, so a missing table doesn't look like a release with
  no crashes. `other_releases` counts the grouped and waiting reports of all the others.
- `received` and `ungrouped` are those of the whole folder, since an ungrouped report's release
  isn't kept. So some of the ungrouped reports may be from this release.

## In a flood

Reports whose table is missing wait in an area of `--waiting-kib` (32 MiB by default), where those
with the same addresses share one entry and a count. If it fills up, the worker does these in turn:

1. It discards details, which changes no count.
2. It pauses its input for up to `--patience` (30s by default), if a table is on its way. That
   delays the reports of every release.
3. It asks again for up to eight missing or broken tables, in case they've been uploaded, and pauses
   for those tries too. If that makes no room, it doesn't do so again for at least a second.
4. It gives up the rarest lists of addresses, and counts their reports as `ungrouped`. The
   commonest, up to half of the area, are always kept, so a very long list may be given up in their
   place.

Only 64 tables are kept in memory. With more releases than that, their reports keep needing room
while a table is fetched again. So if tables that aren't coming have nearly all of a full area, the
worker skips step 2. It asks for them again, and then gives up just their rarest reports, to free a
quarter of the area.

Either way, `received` is always the issues' counts plus `waiting` plus `ungrouped`, and with
`--release`, plus `other_releases`. The limit is on an estimate of the area's memory, and doesn't
cover tables or issues.

## Limits

- A release that adds an alias which sorts first renames that function, and so starts a new issue.
- Functions with one name are the same function, so give different ones different names.
- Stacks are taken to be whole. A recursion that's cut off at different places can land in several
  issues.
- A release whose reports were all given up looks free of crashes.
- While slow tables take all eight fetches, a good release's reports wait, and may be given up. A
  fetch ends after 10 seconds of silence, or 10 minutes in all.
- While the area is full, the input pauses for each new release's first try, or a real new release
  could lose reports. So if far more than 256 releases whose tables are missing crash in turn, other
  releases go at the pace of those fetches.
- A waiting report keeps its details only if they leave the area at most half full. So one release's
  missing table can cost another the details of the reports that wait for its own.
- A wrong table that was accepted may be used until a restart, and its reports stay where they
  landed.
- A table that has left memory is fetched again, so keep each one on the server for as long as its
  release may crash.
- A table's unknown fields are ignored, so a misspelled `library` goes unnoticed.
- An https server must give a table's length, or send it in chunks.
- A fix can be replaced, but not removed.
- Tables, lines and issues have no size limit, so a huge one can use up the worker's memory.
- Each save writes all of the issues and waiting reports, however little has changed. With 100,000
  issues of 30 functions each, one report a second has the worker write 3 GB in 30 seconds.
- Waiting reports don't expire, so a made-up release's table is asked for again and again. Each such
  release also takes a few dozen bytes of memory until the run ends, so that it's logged only once.
- Lines that are added to an input file during a run are passed over if the worker has already
  reached its end.
- A worker that a signal stops has the usual exit code, which may be 0 with input left unread.
- An id is a 64-bit hash, so two causes can share one, and with it a fix. That's very unlikely by
  chance, but someone who tries can make such a pair in minutes.

## What's proved

The three promises of [SPEC.md](SPEC.md) are proved:

1. The same sequence of functions lands in the same issue, whatever its addresses were.
2. Discarding an example never lowers an issue's count.
3. A fixed issue reopens only for a crash from the fixing release or a later one.

The proofs cover the work that's done in memory. They begin once a report or a table has been read,
and end before the list is written as JSON. Reading, fetching, saving and printing are
[only tested](#whats-only-tested). The rest of this section gives all that's proved in more detail.

**Causes**
- A table's entries are accepted exactly when they aren't broken by the rules above. It then has
  just the functions that those rules give, and their order makes no difference to either.
- Every table that translates a report has one of the app's functions, and no address is in two.
- The first address is named for the function that it's in, and each later one for the function
  that made the call, even if the call is the last thing in it, and whatever follows it.
- Two stacks with the same sequence of the app's functions and unknowns have the same cause,
  whatever their addresses, releases and library functions are.
- Going round a recursion any number of times gives the same cause as going round it once, even if
  it passes through unknown addresses.
- Apart from `<unknown>`, a cause names only the app's functions that are on the stack, each once.
- One of the app's functions is left out of a cause only if it's inside a recursion, with the same
  named function of the app on both sides of it. Unknown addresses never make a recursion. A stack
  with no recursion and no unknown address keeps all of the app's functions, in their order.

**Counts**, where the issues are those of the unmerged list
- Every report that's received is counted exactly once: in an issue, as waiting, or as ungrouped. So
  the list's numbers add up to `received`.
- A report is translated with the table that was fetched for its own release. It's counted in its
  cause's issue, under that release, and in no other issue. That holds whether the table was at hand
  or the report waited for it, and whichever examples are kept.
- When a table comes, all the reports that waited for it are grouped. Later ones don't wait while
  it's in memory, but only 64 tables are kept there, so they may have to wait for it again.
- The table of every waiting report is on the list of those to fetch. That it then gets fetched is
  only tested.
- No issue's count ever goes down during a run.
- The waiting area's estimate of its size never grows past its limit. That the estimate covers all
  that the area holds is only tested.
- No report becomes ungrouped while the waiting reports' addresses fit in the area.
- Freeing a quarter of the area for other releases gives up reports only for the tables that count
  as not coming. Which tables those are, and that it takes more than 64 releases, is only tested.

**The unmerged list.** Here and below, an issue's crashes are those that have been grouped. One
that's waiting or ungrouped reopens nothing.
- Each issue is listed once, with its own cause's count, its counts by release, and the fix that's
  recorded under its id.
- A fixed issue is listed as reopened exactly when it has a crash from the fixing release or a later
  one, and otherwise as fixed.

**Merges**
- Each issue is a member of the longest merge in force that it begins with, and of no other. If
  there's none, it's listed just as in the unmerged list.
- A merge is listed once if it has members, and otherwise not at all. It has their number and the
  sums of their counts, in all and by release, so the list's numbers still add up.
- A merged issue has only the fix that's recorded under its own id, which no unmerged issue can
  have. It's then reopened exactly when a present member has a crash from the fixing release or a
  later one, and is otherwise fixed.
- A `merge` that's accepted adds just the merge of the issue's first functions, never `<unknown>`
  alone, and changes nothing if it's in force already. `unmerge` ends just one merge, with the id
  that it's given, and is refused only if there's none. A refusal changes no merge.
- `merge` and `unmerge` write to the folder only to save the merges. That this leaves the saved
  issues and fixes alone is only tested.
- The check for `fix` passes only an issue that's in no merge, or a merged one that has members.

**One release's list**, merged or not
- It has each issue of the whole list that has a crash from the release, and no other, with the fix
  and the status that it has there.
- An issue's `count` is the one that the whole list gives it for that release, and its `releases`
  has no other. Its counts for all releases add up to its whole count.
- A merged issue's `members` is the number of its members that have a crash from the release.
- The issues' counts add up to the release's grouped reports, `waiting` is its waiting ones, and
  `other_releases` is the rest of both. With the folder's `ungrouped`, they add up to `received`.

## What's only tested

Tests cover the following, and no proof does:
- reading reports and tables, including bytes that aren't UTF-8
- handing each report over once, and asking for the right table's URL
- that each command applies the rules above to the folder and the options that it's given
- where `<unknown>` appears in a cause, the list's order and its JSON
- the choice of examples, and that a release's list has only that release's
- which lists of addresses are given up when the area is full
- retries, asking again before reports are given up, whose table is fetched next, pauses, and how
  long a bad table can delay other releases (rule 6 in NOTES.md)
- which failed tries are logged
- that `merge` and `fix` accept every id that they should, what they print, and that commands which
  run at the same time all take effect
- saving and loading the counts, fixes and merges, even through kills, power cuts and a failing disk
- signals, what they leave on the input, and keeping a second worker out

One test compares the whole program with a plain model, through late tables, fixes and restarts.
Another does so through crashes, merges, unmerges and fixes in any order. Both check each release's
list too.

When saved counts are loaded, the program checks that their totals add up. Other damage to a saved
file, such as a changed name, may go unnoticed.

`stet prove` checks the proofs, and `stet test --scripts` runs the tests. Those in src/scenes/ run
the whole program on a simulated machine, with a file for each subject. The scripts in test/ run the
built program, for what a simulation can't show, such as its speed.
