"""Starts, calls and stops copies of the built service, for the scripts beside this file."""
import contextlib
import http.client
import json
import os
import subprocess
import time

TOKEN = "a token for these scripts alone"
PORTS = [int(os.environ["PORT"]), int(os.environ["PORT"]) + 1]
CAVERN, WORKSHOP = 1, 2

copies = {}  # The running processes, by port.
slowest = {}  # The longest that each route has taken to answer, in seconds.


def send(method, path, body=None, port=PORTS[0], together=None):
    """Returns the reply's status and its JSON. Once connected, it waits at the barrier `together`."""
    began = time.monotonic()
    connection = http.client.HTTPConnection("127.0.0.1", port, timeout=60)
    connection.connect()
    if together:
        together.wait(60)
    sent = None if body is None else json.dumps(body, separators=(",", ":"))
    headers = {"authorization": f"Bearer {TOKEN}", "content-type": "application/json"}
    connection.request(method, path, sent, headers)
    reply = connection.getresponse()
    text = reply.read()
    connection.close()

    route = method + " " + "/".join(p for p in path.split("?")[0].split("/") if not p.isdigit())
    slowest[route] = max(slowest.get(route, 0), time.monotonic() - began)
    return reply.status, json.loads(text) if text.startswith(b"{") else None


def call(method, path, body=None, port=PORTS[0], statuses=(200, 201)):
    """Returns the JSON of a reply that has to have one of these statuses."""
    status, reply = send(method, path, body, port)
    assert status in statuses, (method, path, status, reply)
    return reply


def start(port):
    settings = {**os.environ, "PORT": str(port), "ADMIN_TOKEN": TOKEN}
    with open(f"server-{port}.log", "a") as log:
        copies[port] = subprocess.Popen([os.environ["PROGRAM"]], env=settings, stderr=log)
    for _ in range(600):
        try:
            return call("GET", "/healthz", port=port)
        except ConnectionError:
            time.sleep(0.1)
    raise AssertionError("the service didn't start")


def kill(port):
    copy = copies.pop(port)
    copy.kill()
    copy.wait()


@contextlib.contextmanager
def laboratory():
    """Runs a copy on each of PORTS, with a half-life, the cavern and the workshop."""
    try:
        for port in PORTS:
            start(port)
        call("PUT", "/half-life", {"days": 1925.28})
        call("POST", "/places", {"name": "cavern", "rate": 0})
        call("POST", "/places", {"name": "workshop", "rate": 0.25})
        yield
    finally:
        for port in list(copies):
            kill(port)
