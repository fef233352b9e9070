#!/usr/bin/env python3
"""Runs the built service on a large stock: a long line of cuts, the widest cuts that a request can
hold and a piece with years of stays. Then it restarts the service, and races two copies of it.
Next, a piece has thousands of stays on its installation day, and then the widest cut, as do one
that's booked and one that's held up. A day with hundreds of assigned parts is moved, by both copies
at once and through a crash. Last, it strikes out the stays that the long line and a wide cut passed
on."""
import datetime
import os
import time
from concurrent.futures import ThreadPoolExecutor

from service import CAVERN, PORTS, WORKSHOP, call, kill, laboratory, slowest, start

GENERATIONS = int(os.environ.get("GENERATIONS", 300))
WIDE_CUTS = int(os.environ.get("WIDE_CUTS", 3))
STAYS = int(os.environ.get("STAYS", 2000))
STAYS_IN_A_DAY = int(os.environ.get("STAYS_IN_A_DAY", 5000))
PARTS_IN_A_DAY = int(os.environ.get("PARTS_IN_A_DAY", 500))
PIECES_PER_CUT = 2000


def hour(n):
    return (datetime.datetime(2000, 1, 1) + datetime.timedelta(hours=n)).isoformat() + "Z"


def register(label, grams, level):
    piece = {"label": label, "grams": grams, "initial_level": level, "exists_from": hour(0)}
    return call("POST", "/pieces", piece)["id"]


def store(piece, since):
    stay = {"kind": "storage", "place_id": CAVERN, "starts_at": hour(since)}
    call("POST", f"/pieces/{piece}/stays", stay)


def cut(piece, at, portions):
    pieces = [{"label": label, "grams": grams} for label, grams in portions]
    made = call("POST", f"/pieces/{piece}/cut", {"pieces": pieces, "scrap_grams": 0, "at": hour(at)})
    return [new["id"] for new in made["pieces"]]


def add_part(grams, day=datetime.date.today() + datetime.timedelta(days=3650)):
    part = {"name": "shield", "grams": grams, "level_limit": 50, "installs_on": str(day)}
    return call("POST", "/parts", part)["id"]


def fill_stock():
    """Returns the last piece of the long line, and the piece with the most stays."""
    rest = register("bar", 1_000_000, 0)
    store(rest, 0)
    for n in range(1, GENERATIONS + 1):
        rest = cut(rest, n, [("bar", 1_000_000 - n), (f"slice {n}", 1)])[0]

    for n in range(WIDE_CUTS):
        plate = register("plate", PIECES_PER_CUT, 5)
        store(plate, 0)
        cut(plate, 1, [(f"{n}.{i}", 1) for i in range(PIECES_PER_CUT)])

    traveler = register("traveler", 5000, 0)
    for n in range(STAYS):
        stay = {"kind": "machining", "place_id": WORKSHOP}
        stay.update(starts_at=hour(2 * n), ends_at=hour(2 * n + 1))
        call("POST", f"/pieces/{traveler}/stays", stay)
    store(traveler, 2 * STAYS - 1)
    return rest, traveler


def try_busy_day():
    piece = register("busy", PIECES_PER_CUT, 0)
    today = datetime.datetime.now(datetime.timezone.utc).date()
    stored = {"kind": "storage", "place_id": CAVERN}
    stored.update(starts_at=hour(0), ends_at=f"{today}T00:00:00Z")
    call("POST", f"/pieces/{piece}/stays", stored)
    part = add_part(1, today)
    call("POST", f"/parts/{part}/assignment", {"piece_id": piece})

    # They're a microsecond long, so that they've all ended whatever the time is.
    for n in range(STAYS_IN_A_DAY):
        stay = {"kind": "trip", "place_id": WORKSHOP}
        stay.update(starts_at=f"{today}T00:00:00.{2 * n:06}Z")
        stay.update(ends_at=f"{today}T00:00:00.{2 * n + 1:06}Z")
        call("POST", f"/pieces/{piece}/stays", stay)

    # All of the day is at the workshop's rate, for 0.25 less a day's decay.
    assert call("GET", "/parts")["items"][-1]["projected_level"] == 0.249956

    pieces = [{"label": f"b{i}", "grams": 1} for i in range(PIECES_PER_CUT)]
    made = call("POST", f"/pieces/{piece}/cut", {"pieces": pieces, "scrap_grams": 0})
    assert len(made["pieces"]) == PIECES_PER_CUT


def book(piece, workshop=WORKSHOP):
    visit = {"workshop_id": workshop, "home_id": CAVERN, "workshop_minutes": 600}
    visit.update(outbound_minutes=0, return_minutes=0)
    return call("PUT", f"/pieces/{piece}/booking", visit)


def list_all(path, query=""):
    page = call("GET", f"{path}?{query}")
    found = page["items"]
    while page.get("next"):
        page = call("GET", f"{path}?{query}&after={page['next']}")
        found += page["items"]
    return found


def booked_pieces(query):
    return [booking["piece_id"] for booking in list_all("/bookings", query)]


def try_bookings(long_lived):
    """Cuts a booked piece in the workshop, where it would otherwise be far over its limit."""
    piece = register("booked", PIECES_PER_CUT, 0)
    part = add_part(1)
    now = datetime.datetime.now(datetime.timezone.utc).strftime("%Y-%m-%dT%H:%M:%SZ")
    stored = {"kind": "storage", "place_id": CAVERN, "starts_at": hour(0), "ends_at": now}
    call("POST", f"/pieces/{piece}/stays", stored)
    call("POST", f"/pieces/{piece}/stays", {"kind": "machining", "place_id": WORKSHOP})
    for each in long_lived + [piece]:
        assert book(each)["status"] == "under_way"
    level = call("POST", f"/parts/{part}/assignment", {"piece_id": piece})["projected_level"]

    pieces = [{"label": f"v{i}", "grams": 1} for i in range(PIECES_PER_CUT)]
    made = call("POST", f"/pieces/{piece}/cut", {"pieces": pieces, "scrap_grams": 0})
    assert call("GET", f"/parts/{part}")["projected_level"] == level
    assert booked_pieces("status=under_way") == long_lived + [new["id"] for new in made["pieces"]]
    assert booked_pieces("status=overdue") == []
    assert call("POST", f"/parts/{add_part(1)}/assignment", {})["status"] == "on_track"
    for each in long_lived:
        call("DELETE", f"/pieces/{each}/booking", statuses=(204,))


def try_held_up():
    """Cuts a piece that's booked to be underground at once, and is still on the surface."""
    piece = register("held up", PIECES_PER_CUT, 0)
    call("POST", f"/pieces/{piece}/stays", {"kind": "storage", "place_id": WORKSHOP})
    under_way = booked_pieces("status=under_way")
    book(piece, workshop=CAVERN)

    pieces = [{"label": f"h{i}", "grams": 1} for i in range(PIECES_PER_CUT)]
    made = call("POST", f"/pieces/{piece}/cut", {"pieces": pieces, "scrap_grams": 0})
    overdue = list_all("/bookings", "status=overdue")
    assert [booking["piece_id"] for booking in overdue] == [new["id"] for new in made["pieces"]]
    assert all(booking["status"] == "overdue" for booking in overdue)
    assert booked_pieces("status=under_way") == under_way


def try_moving_a_day():
    days = [f"{datetime.date.today().year + 20}-06-0{n}" for n in range(1, 5)]
    sheet = register("sheet", PARTS_IN_A_DAY, 0)
    store(sheet, 0)
    parts = []
    for piece in cut(sheet, 1, [(f"s{i}", 1) for i in range(PARTS_IN_A_DAY)]):
        parts.append(add_part(1, days[0]))
        call("POST", f"/parts/{parts[-1]}/assignment", {"piece_id": piece})

    def move(day, to, port):
        return call("POST", "/parts/reschedule", {"from": day, "to": to}, port, (200, 409))

    def shared_day():
        [day] = {part["installs_on"] for part in list_all("/parts") if part["id"] >= parts[0]}
        return day

    with ThreadPoolExecutor(2) as pool:
        replies = list(pool.map(lambda n: move(days[0], days[1 + n], PORTS[n]), range(2)))
    day = shared_day()
    assert replies.pop(days.index(day) - 1) == {"part_ids": parts}
    assert replies[0]["code"] == "no_parts"

    # The second copy is killed as it moves them.
    with ThreadPoolExecutor(1) as pool:
        pool.submit(move, day, days[3], PORTS[1])
        time.sleep(0.01)
        kill(PORTS[1])
    again = move(day, days[3], PORTS[0])
    assert again == {"part_ids": parts} or again["code"] == "no_parts"
    assert shared_day() == days[3]


def try_strike(descendant, pieces_lost):
    """Strikes out the first stay in a piece's history, which all the rest of it came from."""
    first = call("GET", f"/pieces/{descendant}/history")["entries"][0]["stay"]["id"]
    piece_ids = call("DELETE", f"/stays/{first}")["piece_ids"]
    assert len(piece_ids) == pieces_lost and piece_ids == sorted(set(piece_ids))
    entries = call("GET", f"/pieces/{descendant}/history")["entries"]
    assert all(entry["stay"] is None for entry in entries)


def main():
    rest, traveler = fill_stock()

    for port in PORTS:
        kill(port)
    for port in PORTS:
        start(port)

    assert len(call("GET", f"/pieces/{rest}/history")["entries"]) == GENERATIONS + 1
    assert len(call("GET", f"/pieces/{traveler}/history")["entries"]) == 2 * STAYS
    assert len(call("GET", "/pieces")["items"]) == 100
    assert call("POST", f"/parts/{add_part(5000)}/assignment", {})["piece_id"] == rest
    assert call("POST", f"/parts/{add_part(5000)}/assignment", {})["piece_id"] == traveler
    plan = f"workshop_id={WORKSHOP}&outbound_minutes=60&return_minutes=60"
    assert call("GET", f"/pieces/{traveler}/visit?{plan}")["limited_by"] == "level_limit"
    path = f"/pieces/{traveler}/visit?{plan}&leaves_at={datetime.date.today().year + 2}-01-01T00:00:00Z"
    assert call("GET", f"{path}&part_id=1") == call("GET", path)

    def assign(part):
        return call("POST", f"/parts/{part}/assignment", {}, port=PORTS[part % 2])

    with ThreadPoolExecutor(4) as pool:
        given = list(pool.map(assign, [add_part(1) for _ in range(8)]))
    assert len({part["piece_id"] for part in given}) == 8
    assert all(part["projected_level"] == 0 for part in given)
    assert all(part["status"] == "on_track" for part in call("GET", "/parts")["items"])

    try_busy_day()
    try_bookings([rest, traveler])
    try_held_up()
    try_moving_a_day()
    try_strike(rest, 1 + 2 * GENERATIONS)
    try_strike(call("GET", "/pieces?label=0.0")["items"][0]["id"], 1 + PIECES_PER_CUT)
    for route, seconds in sorted(slowest.items()):
        print(f"{seconds:6.3f} s  {route}")


with laboratory():
    main()
