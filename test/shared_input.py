#!/usr/bin/env python3
"""Stops the built program, $PROGRAM, part of the way through its input, and starts another on it.

A simulated machine can't show this, since its programs' input is never a file.
"""
import json
import os
import signal
import socket
import subprocess
import sys
import tempfile

PROGRAM = os.environ["PROGRAM"]
REPORTS = 3_000_000
INPUT = b'{"release":1,"addresses":["0x1120","0x1008"]}\n' * REPORTS

failures = []


def start(state, source):
    return subprocess.Popen(
        [PROGRAM, "intake", "--state", state, "--tables", os.environ["URL"], "--patience", "0s"],
        stdin=source,
        stdout=subprocess.PIPE,
        stderr=subprocess.PIPE,
    )


def received(worker):
    try:
        return json.loads(worker.communicate(timeout=60)[0])["received"]
    finally:
        worker.kill()


def check(name, source, kind):
    state = tempfile.mkdtemp(dir=".")
    worker = start(state, source)
    worker.stderr.readline()  # It logs that nothing answers at $URL once it has begun to read.
    worker.send_signal(kind)
    first, both = received(worker), received(start(state, source))
    if not 0 < first < REPORTS - 1 <= both <= REPORTS:
        failures.append(f"{name}, {kind.name}: {first} reports were counted, and then {both}")


def socket_pair():
    return [end.detach() for end in socket.socketpair()]


with open("reports", "wb") as reports:
    reports.write(INPUT)

for kind in [signal.SIGTERM, signal.SIGINT, signal.SIGHUP]:
    with open("reports", "rb") as source:
        check("a file", source, kind)

with open("reports", "r+b") as source:
    check("a file that's open for writing too", source, signal.SIGTERM)

for name, connect in [("a pipe", os.pipe), ("a socket", socket_pair)]:
    source, sink = connect()
    writer = subprocess.Popen(["cat", "reports"], stdout=sink)
    os.close(sink)
    try:
        check(name, source, signal.SIGTERM)
    finally:
        os.close(source)
        writer.wait(60)

if failures:
    sys.exit("\n".join(failures))
