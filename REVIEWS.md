# Reviews

## 2027-01-07, of 34ce70c

### Bug: a signal loses the rest of an input file that the next worker shares

**Input.** Serve example/tables as in README.md. Stop a worker part of the way through a file, and
start another on the same standard input, as a restart loop with `done < reports` does:

    yes '{"release":1,"addresses":["0x1120","0x1008"]}' | head -n 3000000 > tmp/reports
    intake="tmp/main intake --state tmp/review --tables http://127.0.0.1:8000"
    { timeout --preserve-status 0.3 $intake; $intake; } < tmp/reports

**Right answer.** The second run ends with `received` at 3,000,000, or one less. NOTES.md says that
SIGTERM loses "only a line that's half read", and README.md that the next run carries on. With
`cat tmp/reports |` in place of `<`, it does end with 2,999,999.

**What it did.** Both runs printed `"received": 799699`, logged nothing and exited with 0. The other
2.2 million reports were neither counted nor left on standard input, which was at its end. The file
itself is unharmed, but giving it again counts its first part twice.

### For the owner to decide

Each of these was seen, and could hurt a user. README.md or NOTES.md named all but the last three.

1. **A release can look free of crashes when it isn't.** With no tables and the default area, I sent
   104,000 stacks twice each from release 1, then 500 once each from release 2, and 1,000 from
   release 3. `list --release 2` had no issues and `waiting` 0. The only sign was the whole folder's
   `ungrouped`. Nor did 500 ungrouped crashes from a fixing release reopen their issue. Should
   ungrouped reports be counted by release?
2. **Eight slow tables can cost a good release its crashes, and not just delay them.** Eight tables
   trickled in for 48 seconds, with `--waiting-kib 64`. Of 5,000 reports from a ninth release, whose
   table was ready all along, 4,650 ended up ungrouped.
3. **A table that has come can be needed again.** After 64 other releases had crashed and the server
   had dropped release 0's table, its next report was left waiting. With 100 releases crashing in
   turn, 400,000 reports took 344 fetches of 8 MB tables.
4. **Stacks that senders cut short split one bug.** A recursion of three functions that was cut at
   126, 127 and 128 addresses made three issues.
5. **Two issues can share an id, and so a fix.** The causes `cocgheofiljoobmc` and
   `ihcmcoejlgdiogfe` are both a9a302347ece343c, and one `fix` marked both as fixed. Finding them
   took 94 seconds.
6. **A stopped worker exits with 0,** so a script that then removes its input loses the unread part.
7. **`--release` shows the whole list's status.** This is the open question in NOTES.md.
8. **Reports that are added to an input file during a run are passed over.** With `intake < file`,
   1,000 lines that were added well before the worker got there weren't counted, and it exited
   with 0. With `cat file | intake` they were.
9. **A changed byte in a saved file can go unnoticed.** One in `fixes` turned a fixed issue into an
   open one, and one in `ledger` renamed `draw` to `eraw`, each with exit code 0.
10. **A misspelled field in a table is ignored.** With `is_library` for `library`, `memcpy` became
    part of a cause, and saved issues are never regrouped.

### What else was tried, with no bug found

- An independent model, over 80 random histories of reports, late tables, fixes, merges and
  unmerges. After each step it checked the whole list and each release's, merged and not.
- Odd reports (half an emoji, deep nesting, repeated fields, CRLF, a byte-order mark, the largest
  release), odd options, and tables that were cut short, empty, compressed or HTML.
- Each saved file cut at every length, links, a file size limit, closed and full outputs, an input
  file emptied while in use, and `list` piped into `intake`.
- A second worker, 100 fixes and merges at once beside a worker, kills during a save, `nohup`, and
  repeated SIGTERMs with restarts on one pipe.
- Floods of 400,000 reports over 20 to 5,000 releases (9 to 18 seconds), 600,000 with no table,
  stacks of 900,000 addresses, and details of 1 MB. Half a million made-up releases took 92 seconds,
  of which 12 were the worker's own computing.
