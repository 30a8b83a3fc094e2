#!/usr/bin/env python3
"""Times the built program, $PROGRAM, while missing tables' reports fill its waiting area."""
import http.server
import json
import os
import shutil
import subprocess
import threading
import time

PROGRAM = os.environ["PROGRAM"]
TABLE = json.dumps({"functions": [
    {"name": "main", "start": "0x1000", "end": "0x1100"},
    {"name": "draw", "start": "0x1100", "end": "0x1200"},
]}).encode()


class Tables(http.server.BaseHTTPRequestHandler):
    """Releases 1 to 100 have a table, which takes 50 ms. The others answer 404 at once."""

    def do_GET(self):
        body = TABLE if 1 <= int(self.path[1:].removesuffix(".json")) <= 100 else b""
        if body:
            time.sleep(0.05)
        self.send_response(200 if body else 404)
        self.send_header("content-length", str(len(body)))
        self.end_headers()
        self.wfile.write(body)

    def log_message(self, *_):
        pass


class Server(http.server.ThreadingHTTPServer):
    request_queue_size = 64  # With the default, some of eight connections wait a second.


def crash(release, *addresses):
    return json.dumps({"release": release, "addresses": [hex(n) for n in addresses]}) + "\n"


def intake(state, waiting_kib, reports, seconds):
    """Returns received, the issues' counts, waiting and ungrouped."""
    options = ["--state", state, "--waiting-kib", str(waiting_kib)]
    ran = subprocess.run(
        [PROGRAM, "intake", "--tables", f"http://127.0.0.1:{server.server_port}", *options],
        input="".join(reports).encode(),
        capture_output=True,
        timeout=seconds,
        check=True,
    )

    listed = json.loads(ran.stdout)
    counts = [issue["count"] for issue in listed["issues"]]
    return listed["received"], counts, listed["waiting"], listed["ungrouped"]


def in_turn(releases):
    return [crash(1 + n % releases, 0x1120, 0x1008) for n in range(2000)]


server = Server(("127.0.0.1", 0), Tables)
threading.Thread(target=server.serve_forever, daemon=True).start()

# This takes half a second. The limit allows for a busy machine, and a simulated test holds it to 3.
mixed = [crash(1000 + n % 200, n) + crash(1, 0x1120, 0x1008) for n in range(200_000)]
assert intake("mixed", 64, mixed, seconds=15)[:2] == (400_000, [200_000])

backlog = [crash(0, n) for n in range(100_000)]
assert intake("many", 32768, backlog, seconds=30) == (100_000, [], 100_000, 0)
shutil.copytree("many", "few")
assert intake("many", 8192, in_turn(100), seconds=15)[:2] == (102_000, [2000])
assert intake("few", 8192, in_turn(10), seconds=15) == (102_000, [2000], 100_000, 0)
