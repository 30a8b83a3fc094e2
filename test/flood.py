#!/usr/bin/env python3
"""Floods the built program, $PROGRAM, through a real pipe, and checks its counts.

Release 1's table is large, release 2's is uploaded late, and release 3's never comes.
Usage: flood.py [REPORTS_PER_RELEASE [WAITING_KIB]]
"""
import collections
import json
import os
import random
import signal
import subprocess
import sys
import time

import table_server

PROGRAM = os.environ["PROGRAM"]
PER_RELEASE = int(sys.argv[1]) if len(sys.argv) > 1 else 30_000
WAITING_KIB = sys.argv[2] if len(sys.argv) > 2 else "1024"
FUNCTIONS = 100_000
CAUSES = 500

random.seed(1)
tables = {}


def start_of(release, function):
    return (0xFFFF << 48) + 64 * (function + 1000 * release)


def upload(release):
    functions = [
        {
            "name": f"f{n}",
            "start": hex(start_of(release, n)),
            "end": hex(start_of(release, n + 1)),
            "library": n == 0,
        }
        for n in range(FUNCTIONS)
    ]
    random.shuffle(functions)
    tables[release] = json.dumps({"functions": functions}).encode()


def send(release, cause, depth=1, spread=1):
    """Sends a crash whose addresses take up to `spread` values in each function."""
    functions = [0, 10 + cause] + [3, 0, 2] * depth + [1]
    crash, *calls = [start_of(release, n) + random.randrange(spread) for n in functions]
    addresses = [hex(crash)] + [hex(call + 1) for call in calls]
    report = {"release": release, "addresses": addresses, "details": f"{random.random()}" * 10}
    worker.stdin.write(json.dumps(report).encode() + b"\n")
    if release != 3:
        expected[(f"f{10 + cause}", "f3", "f2", "f1")] += 1


def has_release(listed, release):
    return any(row["release"] == release for issue in listed["issues"] for row in issue["releases"])


def wait_until_listed(test):
    deadline = time.time() + 60
    while time.time() < deadline:
        listed = subprocess.run([PROGRAM, "list", "--state", "state"], capture_output=True)
        if listed.returncode == 0 and test(json.loads(listed.stdout)):
            return
        time.sleep(0.5)
    sys.exit("the worker didn't catch up")


upload(1)
address = table_server.serve(tables.get)
worker = subprocess.Popen(
    [PROGRAM, "intake", "--state", "state", "--tables", address, "--waiting-kib", WAITING_KIB],
    stdin=subprocess.PIPE,
    stdout=subprocess.PIPE,
)

try:
    expected = collections.Counter()
    send(1, 0, depth=100_000)  # A stack overflow, which is larger than a small waiting area.
    for n in range(PER_RELEASE):
        send(1, random.randrange(CAUSES), depth=random.randint(1, 8), spread=64)
        send(2, n % 20)
        send(3, random.randrange(CAUSES), depth=4, spread=64)
    worker.stdin.flush()

    upload(2)
    total = 3 * PER_RELEASE + 1
    wait_until_listed(lambda listed: listed["received"] == total and has_release(listed, 2))
    worker.send_signal(signal.SIGTERM)
    result = json.loads(worker.stdout.read())
    assert worker.wait() == 0
finally:
    worker.kill()

counts = {tuple(issue["functions"]): issue["count"] for issue in result["issues"]}
assert counts == expected
assert all(1 <= len(issue["examples"]) <= 3 for issue in result["issues"])
assert result["ungrouped"] > 0
assert result["waiting"] + result["ungrouped"] == PER_RELEASE
