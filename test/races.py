#!/usr/bin/env python3
"""Sends requests that clash at the same moment, to one copy of the built service or to two. One has
to go through, and the other has to get the very refusal that it gets when it's sent again."""
import http.client
import json
import os
import subprocess
import threading
import time
from concurrent.futures import ThreadPoolExecutor

TRIES = 200
TOKEN = "a token for this script alone"
PORTS = [int(os.environ["PORT"]), int(os.environ["PORT"]) + 1]
CAVERN, WORKSHOP = 1, 2

servers = []


def send(method, path, body=None, port=PORTS[0], together=None):
    connection = http.client.HTTPConnection("127.0.0.1", port, timeout=60)
    connection.connect()
    if together:
        together.wait(60)
    headers = {"authorization": f"Bearer {TOKEN}", "content-type": "application/json"}
    connection.request(method, path, None if body is None else json.dumps(body), headers)
    reply = connection.getresponse()
    text = reply.read()
    connection.close()
    return reply.status, json.loads(text) if text.startswith(b"{") else None


def call(method, path, body):
    status, reply = send(method, path, body)
    assert status in (200, 201), (method, path, status, reply)
    return reply


def start(port):
    settings = {**os.environ, "PORT": str(port), "ADMIN_TOKEN": TOKEN}
    with open(f"server-{port}.log", "a") as log:
        servers.append(subprocess.Popen([os.environ["PROGRAM"]], env=settings, stderr=log))
    for _ in range(600):
        try:
            return send("GET", "/healthz", port=port)
        except ConnectionError:
            time.sleep(0.1)
    raise AssertionError("the service didn't start")


def race(code, ports, *requests):
    together = threading.Barrier(2)
    with ThreadPoolExecutor(2) as pool:
        replies = list(pool.map(lambda n: send(*requests[n], ports[n], together), range(2)))
    lost = 1 if replies[0][0] == 201 else 0
    assert replies[1 - lost][0] == 201, replies
    assert replies[lost][0] == 409 and replies[lost][1].get("code") == code, replies
    assert replies[lost] == send(*requests[lost]), replies
    return replies[1 - lost][1]


def main():
    for port in PORTS:
        start(port)
    call("PUT", "/half-life", {"days": 1925.28})
    call("POST", "/places", {"name": "cavern", "rate": 0})
    call("POST", "/places", {"name": "workshop", "rate": 0.25})

    for n in range(TRIES):
        ports = [PORTS[0], PORTS[n % 2]]
        register = ("POST", "/pieces", {"label": f"bar {n}", "grams": 5000, "initial_level": 0})
        stays = f"/pieces/{race('label_taken', ports, register, register)['id']}/stays"
        race(
            "overlap",
            ports,
            ("POST", stays, {"kind": "storage", "place_id": CAVERN}),
            ("POST", stays, {"kind": "machining", "place_id": WORKSHOP}),
        )


try:
    main()
finally:
    for server in servers:
        server.kill()
        server.wait()
