#!/usr/bin/env python3
"""Has both ends of 10,000 tunnels beat for two minutes, and then stop. It takes about four minutes:

    stet build && slow/silence.py tmp/main
"""
import http.client
import sys
import threading
import time
from concurrent.futures import ThreadPoolExecutor
from pathlib import Path

sys.path.insert(0, str(Path(__file__).resolve().parents[1] / "test"))
from harness import TUNNELS, Server


def add_well_tunnel(number):
    tunnel = server.add_tunnel(number)
    for side in "ab":
        ends.append(server.bring_up(tunnel, side))
    return tunnel


def beat(end):
    assert server.heartbeat(end, "established") == {"current": True}


def call_each_tunnel(method, route, body=None):
    list(pool.map(lambda it: server.call(method, f"{it}/{route}", server.admin, body), tunnels))


def count_refreshes():
    stream = http.client.HTTPConnection("127.0.0.1", server.port)
    stream.request("GET", "/board/events", headers=server.admin)
    try:
        for line in stream.getresponse():
            if line.startswith(b"event:") and b"changed" in line:
                refreshes.append(line)
    except (OSError, http.client.HTTPException):
        pass  # The server has been killed.


def silent_ends():
    return server.board().count("silent since")


ends, refreshes = [], []
with Server(sys.argv[1], grace_seconds=100) as server, ThreadPoolExecutor(16) as pool:
    tunnels = list(pool.map(add_well_tunnel, range(TUNNELS)))
    call_each_tunnel("PUT", "silence_limit", {"seconds": 60})

    # This starts all the clocks at once.
    server.kill()
    server.start()
    threading.Thread(target=count_refreshes, daemon=True).start()
    began = time.monotonic()
    for second in range(0, 121, 20):
        time.sleep(max(began + second - time.monotonic(), 0))
        list(pool.map(beat, ends))
    stopped = time.monotonic()
    assert silent_ends() == 0
    assert len(refreshes) == 1, "a stream is told only once, as it opens"

    time.sleep(stopped + 62 - time.monotonic())
    assert silent_ends() == 2 * TUNNELS and len(refreshes) > 1
    server.call("GET", "/tunnels?limit=1000", server.admin)

    # The page shows a silence before it's saved, but only a saved one outlasts a crash.
    server.kill()
    server.start()
    assert silent_ends() == 2 * TUNNELS

    list(pool.map(beat, ends[:TUNNELS]))
    call_each_tunnel("POST", "ends/a/reset")
    call_each_tunnel("DELETE", "silence_limit")
    assert silent_ends() == 0

for route, seconds in server.slowest.items():
    print(f"{route} took at most {seconds:.2f} s")
