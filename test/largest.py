#!/usr/bin/env -S python3 -B
"""Runs the largest search through the built server, and checks its layouts from the outside."""
import random
import time
from collections import Counter
from concurrent.futures import ThreadPoolExecutor
from itertools import combinations

from fixtures import SIDES, UNITS, WAY, add_facility, add_opening, add_units, size
from server import run, send

FITS, ITEMS, QUANTITY = 20, 200, 5


def longest_name(number):
    return str(number).ljust(100, "\N{PACKAGE}")


def fill_facility():
    name = longest_name(0)
    facility = add_facility(name)
    door = {"width": 60, "height": 84}
    elevator = {"kind": "elevator", "name": name, "door": door, "cab": size(96, 96, 96)}
    way = [add_opening(facility, elevator) for _ in range(WAY)]

    def add_large_unit(number):
        send("POST", f"/facilities/{facility}/units", {
            "label": longest_name(number), "size": size(480 + number, 720, 120), "door": door,
            "way": way, "monthly_cents": 100_000 + number, "vacant": True,
        }).expect(201)

    with ThreadPoolExecutor(8) as pool:
        list(pool.map(add_large_unit, range(FITS)))

    # Each of these is cheaper, has a size of its own, and takes most of the list.
    add_units([facility], UNITS - FITS, ("260 + n % 70", "260 + n / 70", 96), (60, 84), way)


def belongings():
    draw = random.Random(1)
    return [{
        "name": longest_name(number),
        "size": size(*(draw.randint(6, 42) for _ in SIDES)),
        "upright": number % 3 == 0,
        "strength": "fragile" if number % 5 == 0 else "bears_weight",
        "quantity": QUANTITY,
    } for number in range(ITEMS)]


def check_layout(fit, items):
    assert Counter(piece["item"] for piece in fit["layout"]) == dict.fromkeys(range(ITEMS), QUANTITY)
    placed = []
    for piece in sorted(fit["layout"], key=lambda piece: piece["z"]):
        item = items[piece["item"]]
        assert piece["name"] == item["name"]
        assert sorted(piece["size"].values()) == sorted(item["size"].values())
        assert not item["upright"] or piece["size"]["height"] == item["size"]["height"]
        spans = [(piece[axis], piece[axis] + piece["size"][side]) for axis, side in zip("xyz", SIDES)]
        for (start, end), side in zip(spans, SIDES):
            assert 0 <= start and end <= fit["unit"]["size"][side]
        placed.append((item, *spans))

    for (item, x, y, z), (_, upper_x, upper_y, upper_z) in combinations(placed, 2):
        if x[0] < upper_x[1] and upper_x[0] < x[1] and y[0] < upper_y[1] and upper_y[0] < y[1]:
            assert z[1] <= upper_z[0] and item["strength"] != "fragile"


def main():
    fill_facility()
    items = belongings()
    started = time.monotonic()
    found = send("POST", "/search", {"items": items, "max_fits": FITS}).expect(200)
    print(f"the largest search took {time.monotonic() - started:.1f} s")

    assert found["miss_count"] == UNITS - FITS, found["miss_count"]
    assert [fit["unit"]["monthly_cents"] - 100_000 for fit in found["fits"]] == list(range(FITS))
    for fit in found["fits"]:
        check_layout(fit, items)

    # The most memory and the longest reply: every item defeats every unit.
    too_large = [{**item, "size": size(99, 99, 99)} for item in items]
    found = send("POST", "/search", {"items": too_large}).expect(200)
    assert found["fits"] == [] and found["miss_count"] == UNITS
    assert [len(miss["defeated_by"]) for miss in found["misses"]] == [ITEMS] * 100


run(main)
