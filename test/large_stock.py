#!/usr/bin/env python3
"""Runs the built service on a large stock: a long line of cuts, the widest cuts that a request can
hold and a piece with years of stays. It restarts the service, runs each of TRIALS on that stock, and
prints each route's slowest answer. No trial relies on what another has done."""
import datetime
import os
import time
from concurrent.futures import ThreadPoolExecutor
from typing import NamedTuple

from service import CAVERN, PORTS, WORKSHOP, call, kill, laboratory, slowest, start

GENERATIONS = int(os.environ.get("GENERATIONS", 300))
WIDE_CUTS = int(os.environ.get("WIDE_CUTS", 3))
STAYS = int(os.environ.get("STAYS", 2000))
STAYS_IN_A_DAY = int(os.environ.get("STAYS_IN_A_DAY", 5000))
PARTS_IN_A_DAY = int(os.environ.get("PARTS_IN_A_DAY", 500))
PIECES_PER_CUT = 2000


# Requests

def hour(n):
    return (datetime.datetime(2000, 1, 1) + datetime.timedelta(hours=n)).isoformat() + "Z"


def register(label, grams, level):
    piece = {"label": label, "grams": grams, "initial_level": level, "exists_from": hour(0)}
    return call("POST", "/pieces", piece)["id"]


def record(piece, kind, place, **times):
    call("POST", f"/pieces/{piece}/stays", {"kind": kind, "place_id": place, **times})


def store(label, grams, level, **until):
    """Registers a piece that's in the cavern from the start."""
    piece = register(label, grams, level)
    record(piece, "storage", CAVERN, starts_at=hour(0), **until)
    return piece


def cut(piece, portions, **when):
    pieces = [{"label": label, "grams": grams} for label, grams in portions]
    made = call("POST", f"/pieces/{piece}/cut", {"pieces": pieces, "scrap_grams": 0, **when})
    assert len(made["pieces"]) == len(portions)
    return [new["id"] for new in made["pieces"]]


def cut_into_grams(piece, prefix, grams=PIECES_PER_CUT, **when):
    """With the usual weight it's the widest cut, so only a short prefix fits in the request."""
    return cut(piece, [(f"{prefix}{i}", 1) for i in range(grams)], **when)


def cut_long_line(label):
    """Cuts a gram off a clean bar each hour, and returns what's left of it."""
    rest = store(label, 1_000_000, 0)
    for n in range(1, GENERATIONS + 1):
        rest = cut(rest, [(label, 1_000_000 - n), (f"{label} slice {n}", 1)], at=hour(n))[0]
    return rest


def add_part(grams, day=datetime.date.today() + datetime.timedelta(days=3650)):
    part = {"name": "shield", "grams": grams, "level_limit": 50, "installs_on": str(day)}
    return call("POST", "/parts", part)["id"]


def assign(part, port=PORTS[0], **choice):
    return call("POST", f"/parts/{part}/assignment", choice, port)


def book(piece, workshop=WORKSHOP):
    visit = {"workshop_id": workshop, "home_id": CAVERN, "workshop_minutes": 600}
    visit.update(outbound_minutes=0, return_minutes=0)
    return call("PUT", f"/pieces/{piece}/booking", visit)


def history(piece):
    return call("GET", f"/pieces/{piece}/history")["entries"]


def list_all(path, query=""):
    page = call("GET", f"{path}?{query}")
    found = page["items"]
    while page.get("next"):
        page = call("GET", f"{path}?{query}&after={page['next']}")
        found += page["items"]
    return found


def listed_parts(ids):
    found = [part for part in list_all("/parts") if part["id"] in ids]
    assert len(found) == len(ids)
    return found


def booked_pieces(status):
    found = list_all("/bookings", f"status={status}")
    assert all(booking["status"] == status for booking in found)
    return [booking["piece_id"] for booking in found]


# The stock

class Stock(NamedTuple):
    """Its only two pieces of 5,000 g or more. Each of the others weighs a gram."""

    rest: int  # The last of the long line, which is clean.
    traveler: int  # It has years of stays.


def fill_stock():
    rest = cut_long_line("bar")
    for n in range(WIDE_CUTS):
        cut_into_grams(store("plate", PIECES_PER_CUT, 5), f"{n}.", at=hour(1))

    traveler = register("traveler", 5000, 0)
    for n in range(STAYS):
        record(traveler, "machining", WORKSHOP, starts_at=hour(2 * n), ends_at=hour(2 * n + 1))
    record(traveler, "storage", CAVERN, starts_at=hour(2 * STAYS - 1))
    return Stock(rest, traveler)


# Trials

def try_reading(stock):
    assert len(history(stock.rest)) == GENERATIONS + 1
    assert len(history(stock.traveler)) == 2 * STAYS
    assert len(call("GET", "/pieces")["items"]) == 100
    assert call("GET", "/pieces?label=traveler")["items"][0]["id"] == stock.traveler


def try_choosing_and_planning(stock):
    """The two parts are alike, so naming the other one changes nothing."""
    other_part, own_part = add_part(5000), add_part(5000)
    assert assign(other_part)["piece_id"] == stock.rest
    assert assign(own_part)["piece_id"] == stock.traveler
    assert all(part["status"] == "on_track" for part in listed_parts([other_part, own_part]))

    plan = f"workshop_id={WORKSHOP}&outbound_minutes=60&return_minutes=60"
    path = f"/pieces/{stock.traveler}/visit?{plan}"
    assert call("GET", path)["limited_by"] == "level_limit"
    later = f"{path}&leaves_at={datetime.date.today().year + 2}-01-01T00:00:00Z"
    assert call("GET", f"{later}&part_id={other_part}") == call("GET", later)


def try_choosing_at_once(_):
    """Both copies choose for several parts, which each get a clean gram of their own."""
    parts = [add_part(1) for _ in range(8)]
    with ThreadPoolExecutor(4) as pool:
        given = list(pool.map(lambda part: assign(part, PORTS[part % 2]), parts))
    assert len({part["piece_id"] for part in given}) == 8
    assert all(part["projected_level"] == 0 for part in given)
    assert all(part["status"] == "on_track" for part in listed_parts(parts))


def try_busy_day(_):
    """An assigned piece has thousands of stays on its installation day, and is then cut."""
    today = datetime.datetime.now(datetime.timezone.utc).date()
    piece = store("busy", PIECES_PER_CUT, 0, ends_at=f"{today}T00:00:00Z")
    part = add_part(1, today)
    assign(part, piece_id=piece)

    # They're a microsecond long, so that they've all ended whatever the time is.
    for n in range(STAYS_IN_A_DAY):
        starts_at, ends_at = (f"{today}T00:00:00.{micros:06}Z" for micros in (2 * n, 2 * n + 1))
        record(piece, "trip", WORKSHOP, starts_at=starts_at, ends_at=ends_at)

    # All of the day is at the workshop's rate, for 0.25 less a day's decay.
    assert listed_parts([part])[0]["projected_level"] == 0.249956
    cut_into_grams(piece, "b")


def try_bookings(stock):
    """Cuts a booked piece in the workshop, where it would otherwise be far over its limit."""
    under_way, overdue = booked_pieces("under_way"), booked_pieces("overdue")
    now = datetime.datetime.now(datetime.timezone.utc).strftime("%Y-%m-%dT%H:%M:%SZ")
    piece = store("booked", PIECES_PER_CUT, 0, ends_at=now)
    record(piece, "machining", WORKSHOP)
    for each in [*stock, piece]:
        assert book(each)["status"] == "under_way"
    part = add_part(1)
    level = assign(part, piece_id=piece)["projected_level"]

    made = cut_into_grams(piece, "v")
    assert call("GET", f"/parts/{part}")["projected_level"] == level
    assert booked_pieces("under_way") == [*stock, *under_way, *made]
    assert booked_pieces("overdue") == overdue
    assert assign(add_part(1))["status"] == "on_track"
    for each in stock:
        call("DELETE", f"/pieces/{each}/booking", statuses=(204,))


def try_held_up(_):
    """Cuts a piece that's booked to be underground at once, and is still on the surface."""
    under_way, overdue = booked_pieces("under_way"), booked_pieces("overdue")
    piece = register("held up", PIECES_PER_CUT, 0)
    record(piece, "storage", WORKSHOP)
    book(piece, workshop=CAVERN)

    made = cut_into_grams(piece, "h")
    assert booked_pieces("overdue") == overdue + made
    assert booked_pieces("under_way") == under_way


def try_moving_a_day(_):
    """Moves hundreds of assigned parts, by both copies at once and then through a crash."""
    days = [f"{datetime.date.today().year + 20}-06-0{n}" for n in range(1, 5)]
    parts = []
    for piece in cut_into_grams(store("sheet", PARTS_IN_A_DAY, 0), "s", PARTS_IN_A_DAY, at=hour(1)):
        parts.append(add_part(1, days[0]))
        assign(parts[-1], piece_id=piece)

    def move(day, to, port):
        return call("POST", "/parts/reschedule", {"from": day, "to": to}, port, (200, 409))

    def shared_day():
        [day] = {part["installs_on"] for part in listed_parts(set(parts))}
        return day

    with ThreadPoolExecutor(2) as pool:
        replies = list(pool.map(lambda n: move(days[0], days[1 + n], PORTS[n]), range(2)))
    day = shared_day()
    assert replies.pop(days.index(day) - 1) == {"part_ids": parts}
    assert replies[0]["code"] == "no_parts"

    # The second copy is killed as it moves them.
    with ThreadPoolExecutor(1) as pool:
        pool.submit(move, day, days[3], PORTS[1])
        time.sleep(0.01)
        kill(PORTS[1])
    again = move(day, days[3], PORTS[0])
    assert again == {"part_ids": parts} or again["code"] == "no_parts"
    assert shared_day() == days[3]
    start(PORTS[1])


def try_striking_out(_):
    """Strikes out the stay that a long line of cuts passed on, and the one that a wide cut did."""
    last = cut_long_line("rod")
    gram = cut_into_grams(store("plate", PIECES_PER_CUT, 5), "x", at=hour(1))[0]
    for descendant, pieces_lost in [(last, 1 + 2 * GENERATIONS), (gram, 1 + PIECES_PER_CUT)]:
        piece_ids = call("DELETE", f"/stays/{history(descendant)[0]['stay']['id']}")["piece_ids"]
        assert len(piece_ids) == pieces_lost and piece_ids == sorted(set(piece_ids))
        assert all(entry["stay"] is None for entry in history(descendant))


TRIALS = [
    try_reading,
    try_choosing_and_planning,
    try_choosing_at_once,
    try_busy_day,
    try_bookings,
    try_held_up,
    try_moving_a_day,
    try_striking_out,
]


def main():
    stock = fill_stock()
    for port in PORTS:
        kill(port)
    for port in PORTS:
        start(port)

    for trial in TRIALS:
        trial(stock)
    for route, seconds in sorted(slowest.items()):
        print(f"{seconds:6.3f} s  {route}")


with laboratory():
    main()
