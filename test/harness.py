"""What the scripts share: two copies of the built server on one database, and ways to call them."""
import http.client
import json
import os
import random
import subprocess
import time
from contextlib import contextmanager

ADMIN = "a token for this script alone"
PORTS = [int(os.environ["PORT"]), int(os.environ["PORT"]) + 1]


@contextmanager
def two_servers():
    servers = []
    try:
        for port in PORTS:
            settings = {**os.environ, "PORT": str(port), "ADMIN_TOKEN": ADMIN, "SQL_POOL": "8"}
            with open(f"server-{port}.log", "w") as log:
                servers.append(subprocess.Popen([os.environ["PROGRAM"]], env=settings, stderr=log))
        for port in PORTS:
            wait_until_up(port)
        yield
    finally:
        for server in servers:
            server.terminate()
            server.wait()


def call(token, method, path, body=None, expect=(200, 201, 204)):
    connection = http.client.HTTPConnection("127.0.0.1", random.choice(PORTS), timeout=60)
    headers = {"authorization": f"Bearer {token}", "content-type": "application/json"}
    connection.request(method, path, None if body is None else json.dumps(body), headers)
    reply = connection.getresponse()
    text = reply.read()
    connection.close()
    assert reply.status in expect, (method, path, reply.status, text[:300])
    return json.loads(text) if text else None


def wait_until_up(port):
    for _ in range(600):
        try:
            connection = http.client.HTTPConnection("127.0.0.1", port, timeout=5)
            connection.request("GET", "/healthz")
            if connection.getresponse().status == 200:
                return
        except OSError:
            pass
        time.sleep(0.1)
    raise SystemExit("the server didn't start")


def add_person(role):
    call(ADMIN, "POST", "/accounts", {"name": role, "role": role})
    return call(ADMIN, "POST", f"/accounts/{role}/token")["token"]


def name(kind, number):
    return f"{kind}-{number:04}".ljust(64, "x")


@contextmanager
def psql():
    """Yields a function that sends statements, and returns the first line that they print. What
    isn't committed is rolled back at the end of the block."""
    command = ["psql", "-XqAt", os.environ["DATABASE_URL"]]
    pipes = {"stdin": subprocess.PIPE, "stdout": subprocess.PIPE}
    with subprocess.Popen(command, text=True, **pipes) as process:
        def ask(statements):
            print(statements, file=process.stdin, flush=True)
            return process.stdout.readline().strip()

        yield ask
