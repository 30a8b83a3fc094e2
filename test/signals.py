#!/usr/bin/env python3
"""Signals the built program, $PROGRAM, while it's stopping, and checks that it saved what it read.

A simulated machine can't show this, since no time passes there while the program computes.
"""
import fcntl
import json
import os
import signal
import subprocess
import sys
import tempfile
import termios
import time

PROGRAM = os.environ["PROGRAM"]
REPORTS = 150_000  # A large ledger makes stopping take a while.
INPUT = "".join(f'{{"release":1,"addresses":["{hex(n)}"]}}\n' for n in range(REPORTS)).encode()

failures = []


def check(name, stop):
    """Calls `stop` with a worker that has just read all of the reports."""
    state = tempfile.mkdtemp(dir=".")
    worker = subprocess.Popen(
        [PROGRAM, "intake", "--state", state, "--tables", os.environ["URL"], "--patience", "0s"],
        stdin=subprocess.PIPE,
        stdout=subprocess.DEVNULL,
        stderr=subprocess.DEVNULL,
    )

    try:
        worker.stdin.write(INPUT)
        worker.stdin.flush()
        while fcntl.ioctl(worker.stdin, termios.FIONREAD, bytes(4)) != bytes(4):
            assert worker.poll() is None
            time.sleep(0.01)
        stop(worker)
        worker.wait(60)
    finally:
        worker.kill()

    listed = subprocess.run([PROGRAM, "list", "--state", state], capture_output=True)
    saved = json.loads(listed.stdout)["received"] if listed.returncode == 0 else 0
    if saved != REPORTS:
        failures.append(f"{name}: {saved} of {REPORTS} reports were saved")


def end_pipeline(worker, kind):
    worker.stdin.close()
    time.sleep(0.003)
    worker.send_signal(kind)


def keep_signaling(worker, kind, ends_input):
    if ends_input:
        worker.stdin.close()
        time.sleep(0.003)
    deadline = time.time() + 60
    while worker.poll() is None and time.time() < deadline:
        worker.send_signal(kind)
        time.sleep(0.0005)


for kind in [signal.SIGTERM, signal.SIGHUP, signal.SIGINT]:
    check(f"the input ends, and then {kind.name}", lambda worker: end_pipeline(worker, kind))

# One of these arrives at every stage of stopping. A repeated SIGINT is meant to kill the worker.
for kind in [signal.SIGTERM, signal.SIGHUP]:
    for ends_input in [True, False]:
        name = f"{kind.name} over and over, with the input {'ended' if ends_input else 'open'}"
        check(name, lambda worker: keep_signaling(worker, kind, ends_input))

if failures:
    sys.exit("\n".join(failures))
