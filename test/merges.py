#!/usr/bin/env python3
"""Makes a thousand merges with the built program, $PROGRAM, and lists 100,000 issues under them.

The merges have many depths and share their starts, so that no shortcut finds an issue's merge.
Then it lists one release that has all of the issues, and one that has few.
Usage: merges.py [CALLERS]
"""
import collections
import concurrent.futures
import hashlib
import json
import os
import resource
import subprocess
import sys

import table_server

PROGRAM = os.environ["PROGRAM"]
CALLERS = int(sys.argv[1]) if len(sys.argv) > 1 else 100
MERGES = 1000
CHAIN = 10

TABLE = json.dumps({
    "functions": [
        {"name": f"f{n}", "start": hex(16 * n), "end": hex(16 * n + 16)}
        for n in range(CHAIN + MERGES + CALLERS)
    ]
}).encode()


def run(*args, input=b""):
    command = [PROGRAM, *args, "--state", "state"]
    return subprocess.run(command, input=input, stdout=subprocess.PIPE, check=True).stdout


def bug(n):
    return list(range(n % CHAIN)) + [CHAIN + n]


def names(functions):
    return tuple(f"f{n}" for n in functions)


def intake(stacks, release=1):
    reports = [
        {"release": release, "addresses": [hex(16 * n + 1) for n in stack]} for stack in stacks
    ]
    run("intake", "--tables", address, input="\n".join(map(json.dumps, reports)).encode())


def merge(functions):
    spelled_out = "".join(f"{len(name)}:{name}" for name in names(functions))
    id = hashlib.sha256(spelled_out.encode()).hexdigest()[:16]
    assert run("merge", id, "--depth", str(len(functions))) == f"m{id} merges 1 issue\n".encode()


def cpu_seconds(*args):
    start = resource.getrusage(resource.RUSAGE_CHILDREN).ru_utime
    run(*args)
    return resource.getrusage(resource.RUSAGE_CHILDREN).ru_utime - start


address = table_server.serve(lambda _: TABLE)

# Four merges run at a time, and nearly all of their members come later.
intake(bug(n) for n in range(MERGES))
with concurrent.futures.ThreadPoolExecutor(4) as pool:
    list(pool.map(merge, map(bug, range(MERGES))))
intake(bug(n) + [CHAIN + MERGES + caller] for n in range(MERGES) for caller in range(CALLERS - 1))

issues = json.loads(run("list"))["issues"]
found = collections.Counter((tuple(row["functions"]), row["members"], row["count"]) for row in issues)
assert found == {(names(bug(n)), CALLERS, CALLERS): 1 for n in range(MERGES)}
assert len(json.loads(run("list", "--unmerged"))["issues"]) == MERGES * CALLERS

merged = min(cpu_seconds("list") for _ in range(3))
unmerged = min(cpu_seconds("list", "--unmerged") for _ in range(3))
assert merged < 1.5 * unmerged, f"the list took {merged} s, and {unmerged} s unmerged"

# Release 1 has every crash so far, so its list has the most to do.
for options, whole in [([], merged), (["--unmerged"], unmerged)]:
    expected = {**json.loads(run("list", *options)), "other_releases": 0}
    assert json.loads(run("list", *options, "--release", "1")) == expected
    seconds = min(cpu_seconds("list", *options, "--release", "1") for _ in range(3))
    assert seconds < 1.5 * whole, f"release 1's list took {seconds} s, and the whole {whole} s"

intake((bug(n) for n in range(MERGES)), release=2)
listed = json.loads(run("list", "--release", "2"))
found = collections.Counter(
    (tuple(row["functions"]), row["members"], row["count"]) for row in listed["issues"]
)
assert found == {(names(bug(n)), 1, 1): 1 for n in range(MERGES)}
assert listed["other_releases"] == MERGES * CALLERS
