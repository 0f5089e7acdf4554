#!/usr/bin/env python3
"""Has an operator come on duty as the server starts with 10,000 overdue alerts for ten others,
which is more than one change could raise. It takes about a minute:

    stet build && slow/overdue.py tmp/main
"""
import sys
import time
from concurrent.futures import ThreadPoolExecutor
from pathlib import Path

sys.path.insert(0, str(Path(__file__).resolve().parents[1] / "test"))
from harness import TUNNELS, Server

ON_DUTY = 10
GRACE = 30

with Server(sys.argv[1], GRACE) as server, ThreadPoolExecutor(16) as pool:
    for number in range(ON_DUTY):
        server.put_on_duty(server.add_operator(f"early{number}"), server.admin)
    bo = server.add_operator("bo")
    list(pool.map(server.add_broken_tunnel, range(TUNNELS)))
    server.stop()
    time.sleep(GRACE)

    server.start()
    began = time.monotonic()
    server.put_on_duty(bo, server.admin)
    print(f"coming on duty took {time.monotonic() - began:.2f} s")
    while "waiting" in server.board():
        assert time.monotonic() < began + 300, "the emails weren't sent"
        time.sleep(1)

    server.stop()
    emails = server.log()
    assert emails.count('"ALERT: ') == (ON_DUTY + 1) * TUNNELS
    assert emails.count("because you came on duty") == TUNNELS
