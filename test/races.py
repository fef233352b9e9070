#!/usr/bin/env python3
"""Sends requests that clash at the same moment, to one copy of the built service or to two. One has
to go through, and the other has to get the very refusal that it gets when it's sent again."""
import threading
from concurrent.futures import ThreadPoolExecutor

from service import CAVERN, PORTS, WORKSHOP, laboratory, send

TRIES = 200


def race(code, ports, *requests):
    together = threading.Barrier(2)
    with ThreadPoolExecutor(2) as pool:
        replies = list(pool.map(lambda n: send(*requests[n], ports[n], together), range(2)))
    lost = 1 if replies[0][0] == 201 else 0
    assert replies[1 - lost][0] == 201, replies
    assert replies[lost][0] == 409 and replies[lost][1].get("code") == code, replies
    assert replies[lost] == send(*requests[lost]), replies
    return replies[1 - lost][1]


with laboratory():
    for n in range(TRIES):
        ports = [PORTS[0], PORTS[n % 2]]
        register = ("POST", "/pieces", {"label": f"bar {n}", "grams": 5000, "initial_level": 0})
        stays = f"/pieces/{race('label_taken', ports, register, register)['id']}/stays"
        race(
            "overlap",
            ports,
            ("POST", stays, {"kind": "storage", "place_id": CAVERN}),
            ("POST", stays, {"kind": "machining", "place_id": WORKSHOP}),
        )
