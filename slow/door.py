#!/usr/bin/env -S python3 -B
"""Has a manager correct a door with the most behind it, while one customer keeps changing a hold.

by_hand.py says how to run it.
"""
import threading
import time
from concurrent.futures import ThreadPoolExecutor

import by_hand
from fixtures import (TOMORROW, UNITS, add_facility, add_opening, add_units, door, hold,
                      hold_every_unit, item, size)
from server import run, send

SLOWEST_NAME = "a" + "\N{LINE SEPARATOR}" * 99
ITEMS = [item(SLOWEST_NAME, size(2, 2, 2), quantity=5)] * 200


def correct_the_door(widths, path, body, token):
    is_done = threading.Event()

    def once_a_second():
        while not is_done.wait(1):
            send("PUT", path, body, token=token).expect(200)

    with ThreadPoolExecutor(1) as pool:
        customer = pool.submit(once_a_second)
        try:
            for width in widths:
                started = time.monotonic()
                reply = send("PUT", "/openings/1", door(width, 84))
                print(f"beside {path}, the door took {time.monotonic() - started:.1f} s")
                assert reply.expect(200)["width"] == width, reply
        finally:
            is_done.set()
        customer.result()


def main():
    facility = add_facility("Tulsa")
    way = [add_opening(facility, door(48, 84))]
    add_units([facility], UNITS, (60, 120, 96), (48, 84), way, monthly_cents=1)
    token = hold_every_unit(hold(1, ITEMS))["token"]
    correct_the_door([49, 50, 51], "/hold/until", {"until": TOMORROW}, token)
    correct_the_door([52, 53, 2], "/hold/items", {"items": ITEMS}, token)
    refusal = send("PUT", "/openings/1", door(1, 84)).expect(409)
    assert refusal["code"] == "unit_held", refusal["code"]
    assert refusal["hold_ids"] == list(range(1, UNITS + 1))


run(main)
