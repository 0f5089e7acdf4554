"""Runs the built server and calls it, for the scripts here and in slow/."""
import http.client
import json
import os
import socket
import subprocess
import tempfile
import threading
import time

TUNNELS = 10_000  # as many as the server allows
PASSWORD = "a long password"


class Server:
    """Use it in a `with`, which starts it on a new data folder and logs in as `admin`."""

    def __init__(self, program, grace_seconds, port=None):
        self.program = os.path.abspath(program)
        self.port = port or free_port()
        self.settings = {
            "ADMIN_EMAIL": "admin@example.com",
            "ADMIN_PASSWORD": PASSWORD,
            "MAIL_FROM": "watch@example.com",
            "SMTP": "log",
            "GRACE_PERIOD": f"{grace_seconds}s",
            "PORT": str(self.port),
        }
        self.slowest = {}  # in seconds, by the method and the last part of the path

    def __enter__(self):
        self.folder = tempfile.TemporaryDirectory()
        self.log_path = f"{self.folder.name}/server.log"
        self.start()
        try:
            self.admin = self.log_in("admin")
        except BaseException:
            self.kill()
            raise
        return self

    def __exit__(self, *_):
        self.kill()
        self.folder.cleanup()

    def start(self, **settings):
        with open(self.log_path, "a") as log:
            self.process = subprocess.Popen(
                [self.program],
                cwd=self.folder.name,
                env=os.environ | self.settings | settings,
                stdout=subprocess.PIPE,
                stderr=log,
            )
        assert self.process.stdout.readline().startswith(b"ready"), self.log()
        self.local = threading.local()  # Each thread has its own connection to this process.

    def stop(self):
        self.process.terminate()
        assert self.process.wait(30) == 0

    def kill(self):
        self.process.kill()
        self.process.wait()

    def log(self):
        with open(self.log_path) as log:
            return log.read()

    def send(self, method, path, caller, body=None, status=200):
        """Returns the reply and its text. A caller is the headers that say who they are."""
        local, began = self.local, time.monotonic()
        # The server closes a connection that's left idle.
        if not hasattr(local, "connection") or began - local.used_at > 5:
            local.connection = http.client.HTTPConnection("127.0.0.1", self.port, timeout=60)
        headers = caller | {"content-type": "application/json"}
        local.connection.request(method, path, body and json.dumps(body), headers)
        reply = local.connection.getresponse()
        text = reply.read().decode()
        local.used_at = time.monotonic()
        assert reply.status == status, (method, path, reply.status, text)
        route = f"{method} {path.split('/')[-1]}"
        self.slowest[route] = max(self.slowest.get(route, 0), local.used_at - began)
        return reply, text

    def call(self, method, path, caller, body=None, status=200):
        """Returns the reply's JSON, if it has any."""
        text = self.send(method, path, caller, body, status)[1]
        return json.loads(text) if text else None

    def board(self):
        return self.send("GET", "/board", self.admin)[1]

    def log_in(self, name):
        login = {"name": f"{name}@example.com", "password": PASSWORD}
        reply = self.send("POST", "/login", {}, login)[0]
        return {"cookie": reply.getheader("set-cookie").split(";")[0]}

    def add_operator(self, name):
        """Returns their path."""
        new = {"email": f"{name}@example.com", "password": PASSWORD}
        return "/operators/" + self.call("POST", "/operators", self.admin, new, 201)["id"]

    def put_on_duty(self, operator, caller, status=200):
        self.call("PUT", f"{operator}/duty", caller, {"on_duty": True}, status)

    def add_tunnel(self, number):
        """Returns its path."""
        return "/tunnels/" + self.call("POST", "/tunnels", self.admin, labels(number), 201)["id"]

    def bring_up(self, tunnel, side):
        """Gives the end a key, has it report that it's established, and returns it as a caller."""
        key = self.call("POST", f"{tunnel}/ends/{side}/key", self.admin, status=201)["key"]
        end = {"authorization": f"Bearer {key}"}
        self.report(end, "established")
        return end

    def add_broken_tunnel(self, number):
        """Only its end a is up, and that's returned."""
        return self.bring_up(self.add_tunnel(number), "a")

    def report(self, end, event):
        self.call("POST", "/reports", end, {"event": event, "generation": 1})

    def heartbeat(self, end, event):
        return self.call("POST", "/heartbeats", end, {"event": event, "generation": 1})


def labels(number):
    """A tunnel's name and sites, each as long as it can be."""
    return {"name": f"{number:0100}", "site_a": "é" * 100, "site_b": "&" * 100}


def free_port():
    with socket.create_server(("127.0.0.1", 0)) as probe:
        return probe.getsockname()[1]
