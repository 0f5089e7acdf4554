#!/usr/bin/env python3
"""Runs the built server with as many tunnels as it allows, all disagreeing at once."""
import os
import re
import time
from concurrent.futures import ThreadPoolExecutor

from harness import TUNNELS, Server, labels


def wait_until(alerted, waiting=0):
    deadline = time.monotonic() + 120
    while True:
        board = server.board()
        backlog = f">{waiting:,} emails waiting" in board if waiting else "waiting" not in board
        if board.count("'alerted'") == alerted and backlog:
            return
        assert time.monotonic() < deadline, "the emails weren't sent"
        time.sleep(1)


def check_handed_over(count):
    assert server.log().count("because you came on duty") == count * TUNNELS


def check_emails(**each_tunnel_had):
    emails = re.findall(r'"(ALERT|RESOLVED): the ends of tunnel (\d+)', server.log())
    for news, count in each_tunnel_had.items():
        names = sorted(int(name) for word, name in emails if word == news)
        assert names == sorted(list(range(TUNNELS)) * count), news


server = Server(os.environ["PROGRAM"], grace_seconds=1, port=int(os.environ["PORT"]))
with server, ThreadPoolExecutor(16) as pool:
    admin = server.admin
    ends = list(pool.map(server.add_broken_tunnel, range(TUNNELS)))
    server.call("POST", "/tunnels", admin, labels(TUNNELS), status=409)
    wait_until(alerted=TUNNELS)
    assert len(server.call("GET", "/tunnels?limit=1000", admin)["tunnels"]) == 1000

    server.kill()
    server.start()
    list(pool.map(lambda end: server.report(end, "closed"), ends))
    wait_until(alerted=0)
    server.stop()
    check_emails(ALERT=1, RESOLVED=1)

    # Every alert is waiting for one operator, who is then removed.
    server.start(SMTP="127.0.0.1:1")
    ann = server.add_operator("ann")
    server.put_on_duty(ann, admin)
    list(pool.map(lambda end: server.report(end, "established"), ends))
    wait_until(alerted=TUNNELS, waiting=TUNNELS)
    server.call("DELETE", ann, admin, status=204)
    server.stop()
    server.start()
    wait_until(alerted=TUNNELS)
    server.stop()
    check_emails(ALERT=2, RESOLVED=1)

    # Bo comes on duty, and is sent every alert.
    server.start()
    bo = server.add_operator("bo")
    server.add_operator("cy")
    as_bo, as_cy = server.log_in("bo"), server.log_in("cy")
    server.put_on_duty(bo, as_cy, status=403)
    wait_until(alerted=TUNNELS)
    check_handed_over(0)
    began = time.monotonic()
    server.put_on_duty(bo, as_bo)
    assert time.monotonic() - began < 10
    wait_until(alerted=TUNNELS)

    server.stop()
    check_handed_over(1)
    check_emails(ALERT=3, RESOLVED=1)
