#!/usr/bin/env python3
"""Has an operator come on duty as the server starts with 10,000 overdue alerts for ten others,
which is more than one change could raise. It takes about a minute:

    stet build && slow/overdue.py tmp/main
"""
import http.client
import json
import os
import socket
import subprocess
import sys
import tempfile
import threading
import time
from concurrent.futures import ThreadPoolExecutor

TUNNELS = 10_000
ON_DUTY = 10
GRACE = 30
ADMIN = {"name": "admin@example.com", "password": "a long password"}
local = threading.local()

with socket.create_server(("127.0.0.1", 0)) as probe:
    PORT = probe.getsockname()[1]


def start():
    settings = {
        "ADMIN_EMAIL": ADMIN["name"],
        "ADMIN_PASSWORD": ADMIN["password"],
        "MAIL_FROM": "watch@example.com",
        "SMTP": "log",
        "GRACE_PERIOD": f"{GRACE}s",
        "PORT": str(PORT),
    }
    with open(f"{folder}/server.log", "a") as log:
        server = subprocess.Popen(
            [os.path.abspath(sys.argv[1])],
            cwd=folder,
            env=os.environ | settings,
            stdout=subprocess.PIPE,
            stderr=log,
        )
    assert server.stdout.readline().startswith(b"ready")
    return server


def call(method, path, headers, body=None):
    if getattr(local, "server", None) is not server:
        local.server = server
        local.connection = http.client.HTTPConnection("127.0.0.1", PORT, timeout=60)
    headers = headers | {"content-type": "application/json"}
    local.connection.request(method, path, body and json.dumps(body), headers)
    reply = local.connection.getresponse()
    text = reply.read().decode()
    assert reply.status in (200, 201), (method, path, reply.status, text)
    return reply, text


def add_operator(name):
    new = {"email": f"{name}@example.com", "password": ADMIN["password"]}
    return "/operators/" + json.loads(call("POST", "/operators", admin, new)[1])["id"]


def bring_one_end_up(number):
    labels = {"name": f"{number:0100}", "site_a": "é" * 100, "site_b": "&" * 100}
    path = "/tunnels/" + json.loads(call("POST", "/tunnels", admin, labels)[1])["id"]
    key = json.loads(call("POST", f"{path}/ends/a/key", admin)[1])["key"]
    report = {"event": "established", "generation": 1}
    call("POST", "/reports", {"authorization": f"Bearer {key}"}, report)


with tempfile.TemporaryDirectory() as folder, ThreadPoolExecutor(16) as pool:
    server = start()
    try:
        admin = {"cookie": call("POST", "/login", {}, ADMIN)[0].getheader("set-cookie").split(";")[0]}
        for number in range(ON_DUTY):
            call("PUT", add_operator(f"early{number}") + "/duty", admin, {"on_duty": True})
        bo = add_operator("bo")
        list(pool.map(bring_one_end_up, range(TUNNELS)))
        server.terminate()
        server.wait()
        time.sleep(GRACE)

        server = start()
        began = time.monotonic()
        call("PUT", f"{bo}/duty", admin, {"on_duty": True})
        print(f"coming on duty took {time.monotonic() - began:.2f} s")
        while "waiting" in call("GET", "/board", admin)[1]:
            assert time.monotonic() < began + 300, "the emails weren't sent"
            time.sleep(1)
    finally:
        server.terminate()
        server.wait()

    with open(f"{folder}/server.log") as log:
        emails = log.read()
    assert emails.count('"ALERT: ') == (ON_DUTY + 1) * TUNNELS
    assert emails.count("because you came on duty") == TUNNELS
