#!/usr/bin/env python3
"""Has both ends of 10,000 tunnels beat for two minutes, and then stop. It takes about four minutes:

    stet build && slow/silence.py tmp/main
"""
import http.client
import json
import os
import socket
import subprocess
import sys
import tempfile
import threading
import time
from concurrent.futures import ThreadPoolExecutor

TUNNELS = 10_000
ADMIN = {"name": "admin@example.com", "password": "a long password"}
REPORT = {"event": "established", "generation": 7}
local = threading.local()
slowest = {}

with socket.create_server(("127.0.0.1", 0)) as probe:
    PORT = probe.getsockname()[1]


def start():
    settings = {
        "ADMIN_EMAIL": ADMIN["name"],
        "ADMIN_PASSWORD": ADMIN["password"],
        "MAIL_FROM": "watch@example.com",
        "SMTP": "log",
        "GRACE_PERIOD": "100s",
        "PORT": str(PORT),
    }
    server = subprocess.Popen(
        [os.path.abspath(sys.argv[1])],
        cwd=folder,
        env=os.environ | settings,
        stdout=subprocess.PIPE,
        stderr=subprocess.DEVNULL,
    )
    assert server.stdout.readline().startswith(b"ready")
    return server


def call(method, path, headers, body=None):
    began = time.monotonic()
    if getattr(local, "server", None) is not server or began - local.used_at > 5:
        local.server = server
        local.connection = http.client.HTTPConnection("127.0.0.1", PORT, timeout=60)
    headers = headers | {"content-type": "application/json"}
    local.connection.request(method, path, body and json.dumps(body), headers)
    reply = local.connection.getresponse()
    text = reply.read().decode()
    assert reply.status in (200, 201), (method, path, reply.status, text)
    local.used_at = time.monotonic()
    route = f"{method} {path.split('/')[-1]}"
    slowest[route] = max(slowest.get(route, 0), local.used_at - began)
    return reply, text


def add_tunnel(number):
    labels = {"name": f"{number:0100}", "site_a": "é" * 100, "site_b": "&" * 100}
    path = "/tunnels/" + json.loads(call("POST", "/tunnels", admin, labels)[1])["id"]
    for side in "ab":
        key = json.loads(call("POST", f"{path}/ends/{side}/key", admin)[1])["key"]
        end = {"authorization": f"Bearer {key}"}
        call("POST", "/reports", end, REPORT)
        ends.append(end)
    return path


def beat(end):
    assert json.loads(call("POST", "/heartbeats", end, REPORT)[1]) == {"current": True}


def count_refreshes():
    stream = http.client.HTTPConnection("127.0.0.1", PORT)
    stream.request("GET", "/board/events", headers=admin)
    try:
        for line in stream.getresponse():
            if line.startswith(b"event:") and b"changed" in line:
                refreshes.append(line)
    except (OSError, http.client.HTTPException):
        pass  # The server has been killed.


def silent_ends():
    return call("GET", "/board", admin)[1].count("silent since")


ends, refreshes = [], []
with tempfile.TemporaryDirectory() as folder, ThreadPoolExecutor(16) as pool:
    server = start()
    try:
        admin = {"cookie": call("POST", "/login", {}, ADMIN)[0].getheader("set-cookie").split(";")[0]}
        paths = list(pool.map(add_tunnel, range(TUNNELS)))
        list(pool.map(lambda it: call("PUT", f"{it}/silence_limit", admin, {"seconds": 60}), paths))

        # This starts all the clocks at once.
        server.kill()
        server.wait()
        server = start()
        threading.Thread(target=count_refreshes, daemon=True).start()
        began = time.monotonic()
        for second in range(0, 121, 20):
            time.sleep(max(began + second - time.monotonic(), 0))
            list(pool.map(beat, ends))
        stopped = time.monotonic()
        assert silent_ends() == 0
        assert len(refreshes) == 1, "a stream is told only once, as it opens"

        time.sleep(stopped + 62 - time.monotonic())
        assert silent_ends() == 2 * TUNNELS and len(refreshes) > 1
        call("GET", "/tunnels?limit=1000", admin)

        # The page shows a silence before it's saved, but only a saved one outlasts a crash.
        server.kill()
        server.wait()
        server = start()
        assert silent_ends() == 2 * TUNNELS

        list(pool.map(beat, ends[:TUNNELS]))
        list(pool.map(lambda it: call("POST", f"{it}/ends/a/reset", admin), paths))
        list(pool.map(lambda it: call("DELETE", f"{it}/silence_limit", admin), paths))
        assert silent_ends() == 0
    finally:
        server.kill()
        server.wait()

for route, seconds in slowest.items():
    print(f"{route} took at most {seconds:.2f} s")
