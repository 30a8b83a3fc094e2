# Reviews

## 2027-01-07, of 34ce70c

### Bug: a signal loses the rest of an input file that the next worker shares

**Input.** Serve example/tables as in README.md. Stop a worker part of the way through a file, and
start another on the same standard input, as a restart loop with `done < reports` does:

    yes '{"release":1,"addresses":["0x1120","0x1008"]}' | head -n 3000000 > tmp/reports
    intake="tmp/main intake --state tmp/review --tables http://127.0.0.1:8000"
    { timeout --preserve-status 0.3 $intake; $intake; } < tmp/reports

**Right answer.** The second run ends with `received` at 3,000,000, or one less. NOTES.md says that
SIGTERM loses "only a line that's half read", and README.md that the next run carries on. With
`cat tmp/reports |` in place of `<`, it does end with 2,999,999.

**What it did.** Both runs printed `"received": 799699`, logged nothing and exited with 0. The other
2.2 million reports were neither counted nor left on standard input, which was at its end. The file
itself is unharmed, but giving it again counts its first part twice.

### For the owner to decide

Each of these was seen, and could hurt a user. README.md or NOTES.md named all but the last three.

1. **A release can look free of crashes when it isn't.** With no tables and the default area, I sent
   104,000 stacks twice each from release 1, then 500 once each from release 2, and 1,000 from
   release 3. `list --release 2` had no issues and `waiting` 0. The only sign was the whole folder's
   `ungrouped`. Nor did 500 ungrouped crashes from a fixing release reopen their issue. Should
   ungrouped reports be counted by release?
2. **Eight slow tables can cost a good release its crashes, and not just delay them.** Eight tables
   trickled in for 48 seconds, with `--waiting-kib 64`. Of 5,000 reports from a ninth release, whose
   table was ready all along, 4,650 ended up ungrouped.
3. **A table that has come can be needed again.** After 64 other releases had crashed and the server
   had dropped release 0's table, its next report was left waiting. With 100 releases crashing in
   turn, 400,000 reports took 344 fetches of 8 MB tables.
4. **Stacks that senders cut short split one bug.** A recursion of three functions that was cut at
   126, 127 and 128 addresses made three issues.
5. **Two issues can share an id, and so a fix.** The causes `cocgheofiljoobmc` and
   `ihcmcoejlgdiogfe` are both a9a302347ece343c, and one `fix` marked both as fixed. Finding them
   took 94 seconds.
6. **A stopped worker exits with 0,** so a script that then removes its input loses the unread part.
7. **`--release` shows the whole list's status.** This is the open question in NOTES.md.
8. **Reports that are added to an input file during a run are passed over.** With `intake < file`,
   1,000 lines that were added well before the worker got there weren't counted, and it exited
   with 0. With `cat file | intake` they were.
9. **A changed byte in a saved file can go unnoticed.** One in `fixes` turned a fixed issue into an
   open one, and one in `ledger` renamed `draw` to `eraw`, each with exit code 0.
10. **A misspelled field in a table is ignored.** With `is_library` for `library`, `memcpy` became
    part of a cause, and saved issues are never regrouped.

### What else was tried, with no bug found

- An independent model, over 80 random histories of reports, late tables, fixes, merges and
  unmerges. After each step it checked the whole list and each release's, merged and not.
- Odd reports (half an emoji, deep nesting, repeated fields, CRLF, a byte-order mark, the largest
  release), odd options, and tables that were cut short, empty, compressed or HTML.
- Each saved file cut at every length, links, a file size limit, closed and full outputs, an input
  file emptied while in use, and `list` piped into `intake`.
- A second worker, 100 fixes and merges at once beside a worker, kills during a save, `nohup`, and
  repeated SIGTERMs with restarts on one pipe.
- Floods of 400,000 reports over 20 to 5,000 releases (9 to 18 seconds), 600,000 with no table,
  stacks of 900,000 addresses, and details of 1 MB. Half a million made-up releases took 92 seconds,
  of which 12 were the worker's own computing.

## 2027-01-07, of 040ff4d

A second look at the same code, where the first review didn't look. Its bug is still open.

### Bug 1: one missing table can slow all other releases to a fetch for each report

**Input.** Release 0 has no table, and its reports fill the waiting area. More than 64 other releases
are crashing, and their tables (6 MB each) are all on the server.

    mkdir -p tmp/tables
    python3 -c 'import json; print(json.dumps({"functions": [{"name": f"f{i}",
      "start": hex(i * 256), "end": hex(i * 256 + 256)} for i in range(100000)]}))' > tmp/table
    for n in $(seq 100); do ln -s ../table tmp/tables/$n.json; done
    timeout 300 python3 -m http.server 8000 --bind 127.0.0.1 --directory tmp/tables &
    seq 100000 | sed 's/.*/{"release":0,"addresses":["0x&"]}/' > tmp/old
    seq 5000 | awk '{ printf "{\"release\":%d,\"addresses\":[\"0x1120\"]}\n", $1 % 100 + 1 }' > tmp/new
    intake="tmp/main intake --tables http://127.0.0.1:8000 --state"
    $intake tmp/a < tmp/old
    time $intake tmp/a --waiting-kib 8192 < tmp/new

**Right answer.** About a second and 100 fetches, which is what the last command takes in an empty
folder. NOTES.md allows a run with a lower `--waiting-kib`. Its rule 6 lets a bad table pause the
input only while it's on its way, and one that has answered 404 isn't. The pauses here are for good
tables, but they happen only because of the missing one, and they never stop.

**What it did.** It took 67 seconds and about 5,000 fetches (30 GB) for 5,000 reports. The counts
were right, and the log had only release 0's 404. With tiny tables that each took 50 ms to come:
- 20,000 reports from 100 releases in random order took 366 seconds, against 0.7 with the default
  area. With most of them from a few releases, they took 128.
- It also happens with the default options, while the area is nearly full. 800,000 reports from 200
  releases, 30% of them from release 0, took 46 seconds and 6,626 fetches. With release 0's table on
  the server, they took 2 seconds and 314.

### Bug 2: the log doesn't say that a table is broken, if it was missing first

**Input.** A release crashes before its table is uploaded, and the upload is broken. With the server
above:

    { echo '{"release":101,"addresses":["0x1120"]}'; sleep 2
      echo '{"functions":[]}' > tmp/tables/101.json; sleep 20; } | $intake tmp/b

**Right answer.** The log also has "its table is broken: it has none of the app's functions", as it
does after a restart. Of a broken table, README.md says "The log says why".

**What it did.** It fetched the broken table three times, and its only log line was "release 101 is
waiting for its table: answered 404". The same went for a table with an overlap, over 100 seconds.
So whoever uploaded the table is told that it's missing, while its reports wait or are given up.

### Bug 3, a small one: `fix` writes to a fixes file that the other commands can't read

**Input.** After "Try it" in README.md:

    mv tmp/state/fixes tmp/state/real; ln -s real tmp/state/fixes
    tmp/main fix 426432afb25caf4b --state tmp/state --release 5

**Right answer.** Exit code 2 and no change, as for `merge`. NOTES.md says that the files can't be
links, and that `fix` changes nothing in a folder whose fixes can't be read.

**What it did.** It changed `real`, printed "is fixed in release 5" and exited with 0, though `list`
refuses that folder. If `fixes` is a folder, a pipe or a link to elsewhere, it exits with 3, not 2.

### For the owner to decide

Each was seen. NOTES.md gives the rules behind the first three.

1. **A flood can be given up after its table has been uploaded.** A table was missing for 32
   seconds, and 200,000 reports came 10 seconds after the upload. The next try wasn't due yet, so
   125,844 were ungrouped, and the run ended with no issues. Should a full area ask again first?
2. **A wrong table can't be mended while the worker runs.** One that had only `main` was replaced by
   the whole table. 35 seconds later, crashes in `draw` and in `save` still both went to `<unknown>`
   `main`, where they stay. Only a restart picked up the new table.
3. **One release's missing table can cost another all its details.** With 100,000 stacks waiting,
   which is just over half of the default area, a new release's first 1,000 reports made three issues
   whose examples had no details. In an empty folder, each had three with details.
4. **A large folder is written out whole every 2 seconds, however little has changed.** With 100,000
   issues of 30 functions each, one report a second made the worker write 3 GB in 30 seconds.
5. **A fix can't be taken back.** After a `fix` of the wrong id, that issue is never `open` again.
6. **Some https servers' tables are never accepted.** That's so if the server sends no length and
   then just closes the connection, as Python's can. The log's advice is for a programmer.

The ticket in 121cc64 settled some other limits, so they aren't listed here. It also bears on the
first review's questions 2, 4, 5 and 6.

### What else was tried, with no bug found

- Folders that were saved by builds of 43b76bd and 7e22bda. They list byte for byte as they did, and
  their waiting reports get grouped.
- Tables by https and IPv6, in chunks, with no length over http, with odd headers and statuses, and
  below addresses with a path or a query. The delays between tries are those in NOTES.md.
- Standard input as a socket, a terminal that hangs up, a named or non-blocking pipe, a half-read
  file and a folder. Standard error closed, full or with its reader gone. Odd names for the folder.
- Input that ends during a save, with each sync and rename delayed by half a second.
- 3,000 function names and details made of quotes, brackets and control characters, which all came
  back unchanged after a save.
- 500,000 issues in a ledger of 1.2 GB (`list` took 7 seconds and 7 GB), and 1.5 million reports of
  3,000 releases whose tables all came at once (5 seconds). With a full default area, the worker's
  memory stayed under 80 MB.
