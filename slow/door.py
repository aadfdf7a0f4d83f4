#!/usr/bin/env -S python3 -B
"""Has a manager correct a door with the most behind it, while one customer keeps changing a hold.

Run it from the project's top, after `stet build`, with an empty database in DATABASE_URL.
"""
import os
import sys
import threading
import time
from concurrent.futures import ThreadPoolExecutor

sys.path.append("test")
os.environ.update(PROGRAM="tmp/main", PORT="8089", URL="http://127.0.0.1:8089")

from server import TOMORROW, run, send, size, sql

UNITS = 5000
SLOWEST_NAME = "a" + "\N{LINE SEPARATOR}" * 99
ITEMS = [{"name": SLOWEST_NAME, "size": size(2, 2, 2), "upright": False,
          "strength": "bears_weight", "quantity": 5}] * 200


def door(width):
    return {"kind": "door", "name": "Gate", "width": width, "height": 84}


def hold_every_unit():
    """Returns the first hold's token."""
    send("POST", "/facilities", {"name": "Dock Street", "address": "1 Dock St", "city": "Tulsa"}).expect(201)
    send("POST", "/facilities/1/openings", door(48)).expect(201)
    sql(f"""
        insert into unit (facility_id, label, width, depth, height, door_width, door_height,
          monthly_cents, vacant)
        select 1, n::text, 60, 120, 96, 48, 84, 1, true from generate_series(1, {UNITS}) n;
        insert into way_step (facility_id, unit_id, position, opening_id)
        select 1, id, 0, 1 from unit""")
    token = send("POST", "/holds", {"unit_id": 1, "items": ITEMS, "monthly_cents": 1, "until": TOMORROW,
                            "name": "Cy", "contact": "555-0100"}).expect(201)["token"]
    sql(f"""
        insert into hold (facility_id, unit_id, token_hash, address, status,
          monthly_cents, name, contact, until, items, layout)
        select 1, n, int8send(n), n, status, monthly_cents, name, contact, until, items, layout
        from hold, generate_series(2, {UNITS}) n""")
    return token


def correct_the_door(widths, path, body, token):
    is_done = threading.Event()

    def once_a_second():
        while not is_done.wait(1):
            send("PUT", path, body, token=token).expect(200)

    with ThreadPoolExecutor(1) as pool:
        customer = pool.submit(once_a_second)
        try:
            for width in widths:
                started = time.monotonic()
                reply = send("PUT", "/openings/1", door(width))
                print(f"beside {path}, the door took {time.monotonic() - started:.1f} s")
                assert reply.expect(200)["width"] == width, reply
        finally:
            is_done.set()
        customer.result()


def main():
    token = hold_every_unit()
    correct_the_door([49, 50, 51], "/hold/until", {"until": TOMORROW}, token)
    correct_the_door([52, 53, 2], "/hold/items", {"items": ITEMS}, token)
    refusal = send("PUT", "/openings/1", door(1)).expect(409)
    assert refusal["code"] == "unit_held", refusal["code"]
    assert refusal["hold_ids"] == list(range(1, UNITS + 1))


run(main)
