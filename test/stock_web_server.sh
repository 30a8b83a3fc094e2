#!/bin/sh
# Checks that the built program, $PROGRAM, gets its tables from a stock web server, and that `list`
# then prints what `intake` did. It starts in an empty folder.
set -eu

mkdir tables
echo '{"functions":[{"name":"main","start":"0x10","end":"0x20"}]}' > tables/1.json
timeout 60 python3 -m http.server "$PORT" --bind 127.0.0.1 --directory tables > /dev/null 2>&1 &
server=$!
trap 'kill $server' EXIT

expect_text() {
  grep -qF -- "$2" "$1" || { echo "expected '$2' in $1, but got: $(cat "$1")"; exit 1; }
}

# The worker's retries cover the time that the server takes to start.
printf '{"release":%s,"addresses":["%s"]}\n' 1 0x10 1 0x1f 2 0x10 > reports
"$PROGRAM" intake --state state --tables "$URL" < reports > out 2> err
expect_text out '"count": 2'
expect_text out '"waiting": 1'
expect_text err 'release 2 is waiting for its table'

"$PROGRAM" list --state state > listed
cmp out listed
