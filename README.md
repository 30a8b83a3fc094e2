# Crash report intake

A worker that reads crash reports, translates their addresses with a table that it fetches for each
release, and groups them into issues. It reads, fetches and saves at the same time.

## Try it

    stet build
    timeout 10 python3 -m http.server 8000 --bind 127.0.0.1 --directory example/tables &
    tmp/main intake --state tmp/state --tables http://127.0.0.1:8000 < example/reports.jsonl
    tmp/main fix 426432afb25caf4b --state tmp/state --release 3
    tmp/main list --state tmp/state

The first two reports become one issue, `draw` called by `main`. The third waits for its table.

## Commands

- `intake` reads reports from standard input until it ends or a signal comes, and then prints the
  issues. It saves every 2 seconds and at the end, and the next run carries on from there.
- `list` prints the saved issues as JSON, commonest first. Each has its id, status (`open`, `fixed`
  or `reopened`), functions, counts by release and up to three examples.
- `fix` records which release fixes an issue. It and `list` work while a worker is running.

The exit code is 1 if a line or an issue's id was rejected, 2 for a wrong option or something that
can't be read, and 3 if a save or the output failed.

**A report** is one line of JSON. The address of the crash comes first, and `details` is optional.

    {"release": 1, "addresses": ["0x9010", "0x1120", "0x1008"], "details": "while opening a photo"}

**A table** is fetched from `RELEASE.json` below the `--tables` address, and looks like
[example/tables/1.json](example/tables/1.json). A function's `end` is the first address after it.

## In a flood

Reports whose table is missing wait in an area of `--waiting-kib` (32 MiB by default), where those
with the same addresses share one entry and a count. If it fills up, the worker does these in turn:

1. It discards details, which changes no count.
2. It pauses its input for up to `--patience` (30s by default), if a table is on its way.
3. It gives up the rarest lists of addresses, and counts their reports as `ungrouped`.

So `received` is always the issues' counts plus `waiting` plus `ungrouped`. The limit is on an
estimate of the area's memory, and doesn't cover tables or issues.

## What's proved

- Every report that's received is counted exactly once, and the list's numbers add up as above.
- No issue's count ever goes down during a run. Each report that reaches an issue raises its count
  by one, whichever examples are kept.
- Two reports whose addresses are in the same functions have the same cause, even in different
  releases. A report whose table is at hand is counted in that cause's issue, and in no other.
- One of the app's functions is left out of a cause only if it's inside a recursion, with the same
  named function of the app on both sides of it. Unknown addresses never make a recursion.
- A lookup finds the table's function for an address whenever there is one.
- A fixed issue is reopened exactly when it has a crash from the fixing release or a later one.
- The waiting area's recorded size never grows past its limit. While its lists of addresses fit, no
  waiting report loses its count.

These are only tested: reading reports and tables, ignoring library functions, that a recursion is
cut out whatever its depth, where `<unknown>` appears in a cause, that a report which waited reaches
the right issue, that the area's recorded size matches its details, the choice of examples, fetching
and pausing, signals, and saving through kills, power cuts and a failing disk.
