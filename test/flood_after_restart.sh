#!/bin/sh
# Floods the built program, $PROGRAM, after an earlier run has left many releases waiting.
# Nothing answers at $URL. It takes seconds, or minutes if a report or a fetch costs a search.
set -eu

intake() { timeout -s KILL 30 "$PROGRAM" intake --state state --tables "$URL" "$@" > out 2> err; }

seq 200000 | sed 's/.*/{"release":&,"addresses":[]}/' > made-up
seq 50000 | sed 's/.*/{"release":0,"addresses":["0x&"]}/' > flood

intake --patience 0s < made-up
intake --waiting-kib 0 --patience 0s < flood
grep -qF '"waiting": 200000' out
grep -qF '"ungrouped": 50000' out
