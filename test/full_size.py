#!/usr/bin/env python3
"""Runs the built server with as many tunnels as it allows, all disagreeing at once."""
import http.client
import json
import os
import re
import subprocess
import threading
import time
from concurrent.futures import ThreadPoolExecutor

TUNNELS = 10_000
ADMIN = {"name": "admin@example.com", "password": "a long password"}
SETTINGS = {
    "ADMIN_EMAIL": ADMIN["name"],
    "ADMIN_PASSWORD": ADMIN["password"],
    "MAIL_FROM": "watch@example.com",
    "SMTP": "log",
    "GRACE_PERIOD": "1s",
}
local = threading.local()


def start(**settings):
    with open("server.log", "a") as log:
        server = subprocess.Popen(
            [os.environ["PROGRAM"]],
            env=os.environ | SETTINGS | settings,
            stdout=subprocess.PIPE,
            stderr=log,
        )
    assert server.stdout.readline().startswith(b"ready")
    return server


def stop():
    server.terminate()
    assert server.wait(30) == 0


def call(method, path, headers, body=None, status=200):
    if getattr(local, "server", None) is not server:
        local.server = server
        local.connection = http.client.HTTPConnection("127.0.0.1", os.environ["PORT"], timeout=60)
    headers = headers | {"content-type": "application/json"}
    local.connection.request(method, path, body and json.dumps(body), headers)
    reply = local.connection.getresponse()
    text = reply.read().decode()
    assert reply.status == status, (method, path, reply.status, text)
    return reply, text


def add_tunnel(number, status=201):
    labels = {"name": f"{number:0100}", "site_a": "é" * 100, "site_b": "&" * 100}
    return json.loads(call("POST", "/tunnels", admin, labels, status)[1])


def report(key, event):
    call("POST", "/reports", {"authorization": f"Bearer {key}"}, {"event": event, "generation": 1})


def bring_one_end_up(number):
    path = f"/tunnels/{add_tunnel(number)['id']}/ends/a/key"
    key = json.loads(call("POST", path, admin, status=201)[1])["key"]
    report(key, "established")
    return key


def wait_until(alerted, waiting=0):
    deadline = time.monotonic() + 120
    while True:
        board = call("GET", "/board", admin)[1]
        backlog = f">{waiting:,} emails waiting" in board if waiting else "waiting" not in board
        if board.count("'alerted'") == alerted and backlog:
            return
        assert time.monotonic() < deadline, "the emails weren't sent"
        time.sleep(1)


def add_operator(name):
    login = {"name": f"{name}@example.com", "password": ADMIN["password"]}
    new = {"email": login["name"], "password": login["password"]}
    path = "/operators/" + json.loads(call("POST", "/operators", admin, new, 201)[1])["id"]
    return path, log_in(login)


def log_in(login):
    return {"cookie": call("POST", "/login", {}, login)[0].getheader("set-cookie").split(";")[0]}


def put_on_duty(path, caller, status=200):
    call("PUT", f"{path}/duty", caller, {"on_duty": True}, status)


def check_handed_over(count):
    with open("server.log") as log:
        assert log.read().count("because you came on duty") == count * TUNNELS


def check_emails(**each_tunnel_had):
    with open("server.log") as log:
        emails = re.findall(r'"(ALERT|RESOLVED): the ends of tunnel (\d+)', log.read())
    for news, count in each_tunnel_had.items():
        names = sorted(int(name) for word, name in emails if word == news)
        assert names == sorted(list(range(TUNNELS)) * count), news


server = start()
try:
    admin = log_in(ADMIN)
    with ThreadPoolExecutor(16) as pool:
        keys = list(pool.map(bring_one_end_up, range(TUNNELS)))
        add_tunnel(TUNNELS, status=409)
        wait_until(alerted=TUNNELS)
        assert len(json.loads(call("GET", "/tunnels?limit=1000", admin)[1])["tunnels"]) == 1000

        server.kill()
        server.wait()
        server = start()
        list(pool.map(lambda key: report(key, "closed"), keys))
        wait_until(alerted=0)
        stop()
        check_emails(ALERT=1, RESOLVED=1)

        # Every alert is waiting for one operator, who is then removed.
        server = start(SMTP="127.0.0.1:1")
        path, _ = add_operator("ann")
        put_on_duty(path, admin)
        list(pool.map(lambda key: report(key, "established"), keys))
        wait_until(alerted=TUNNELS, waiting=TUNNELS)
        call("DELETE", path, admin, status=204)
        stop()
        server = start()
        wait_until(alerted=TUNNELS)
        stop()
        check_emails(ALERT=2, RESOLVED=1)

        # Bo comes on duty, and is sent every alert.
        server = start()
        (path, bo), (_, cy) = add_operator("bo"), add_operator("cy")
        put_on_duty(path, cy, status=403)
        wait_until(alerted=TUNNELS)
        check_handed_over(0)
        began = time.monotonic()
        put_on_duty(path, bo)
        assert time.monotonic() - began < 10
        wait_until(alerted=TUNNELS)

    stop()
    check_handed_over(1)
    check_emails(ALERT=3, RESOLVED=1)
finally:
    server.kill()
