#!/usr/bin/env python3
"""Times the built program, $PROGRAM, while missing tables' reports fill its waiting area."""
import json
import os
import shutil
import subprocess
import time

import table_server

PROGRAM = os.environ["PROGRAM"]
TABLE = json.dumps({"functions": [
    {"name": "main", "start": "0x1000", "end": "0x1100"},
    {"name": "draw", "start": "0x1100", "end": "0x1200"},
]}).encode()


def table_of(release):
    """Releases 1 to 100 have a table, which takes 50 ms. The others are missing at once."""
    if not 1 <= release <= 100:
        return None
    time.sleep(0.05)
    return TABLE


def crash(release, *addresses):
    return json.dumps({"release": release, "addresses": [hex(n) for n in addresses]}) + "\n"


def intake(state, waiting_kib, reports, seconds):
    """Returns received, the issues' counts, waiting and ungrouped."""
    options = ["--state", state, "--waiting-kib", str(waiting_kib)]
    ran = subprocess.run(
        [PROGRAM, "intake", "--tables", address, *options],
        input="".join(reports).encode(),
        capture_output=True,
        timeout=seconds,
        check=True,
    )

    listed = json.loads(ran.stdout)
    counts = [issue["count"] for issue in listed["issues"]]
    return listed["received"], counts, listed["waiting"], listed["ungrouped"]


def in_turn(releases):
    return [crash(1 + n % releases, 0x1120, 0x1008) for n in range(2000)]


address = table_server.serve(table_of)

# This takes half a second. The limit allows for a busy machine, and a simulated test holds it to 3.
mixed = [crash(1000 + n % 200, n) + crash(1, 0x1120, 0x1008) for n in range(200_000)]
assert intake("mixed", 64, mixed, seconds=15)[:2] == (400_000, [200_000])

backlog = [crash(0, n) for n in range(100_000)]
assert intake("many", 32768, backlog, seconds=30) == (100_000, [], 100_000, 0)
shutil.copytree("many", "few")
assert intake("many", 8192, in_turn(100), seconds=15)[:2] == (102_000, [2000])
assert intake("few", 8192, in_turn(10), seconds=15) == (102_000, [2000], 100_000, 0)
