#!/usr/bin/env -S python3 -B
"""Runs the slowest searches that are known, and checks that other callers are served meanwhile.

Thin items leave the most spaces to look through, and a unit that they don't fit is packed in all
eight ways. The time is in proportion to the number of units.
"""
import random
import time
from concurrent.futures import ThreadPoolExecutor

from server import run, send, size, sql

BOX = {"name": "box", "size": size(9, 9, 9), "upright": False, "strength": "fragile"}
draw = random.Random(1).randint


def thin_item(measures, is_fragile):
    strength = "fragile" if is_fragile else "bears_weight"
    return {"name": "thin", "size": measures, "upright": False, "strength": strength, "quantity": 5}


def boards():
    return [thin_item(size(1, draw(60, 84), draw(60, 190)), n % 2) for n in range(200)]


def rods():
    return [thin_item(size(draw(1, 19), draw(1, 16), draw(150, 1600)), n % 10 == 0)
            for n in range(200)]


def add_facility(name, units, width, depth, height):
    facility = send("POST", "/facilities", {"name": name, "address": name, "city": name}).expect(201)["id"]
    sql(f"""
        insert into unit (facility_id, label, width, depth, height, door_width, door_height,
          monthly_cents, vacant)
        select {facility}, n::text, {width} + n % 70, {depth} + n / 70, {height}, {width}, {height},
          n, true
        from generate_series(1, {units}) n""")


def search_beside_others(name, units, items):
    started = time.monotonic()
    with ThreadPoolExecutor(1) as pool:
        hard = pool.submit(send, "POST", "/search", {"items": items, "city": name})
        time.sleep(0.2)
        easy = send("POST", "/search", {"items": [BOX], "city": name}).expect(200)
        assert len(easy["fits"]) == 3
        send("POST", "/managers", {"name": name}).expect(201)
        assert not hard.done(), "the other callers had to wait for it"
        found = hard.result().expect(200)

    print(f"the search for {name} over {units} units took {time.monotonic() - started:.1f} s")
    assert found["fits"] == [] and found["miss_count"] == units, found["miss_count"]
    for miss in found["misses"]:
        assert {defeat["reason"] for defeat in miss["defeated_by"]} == {"no_room"}


def main():
    add_facility("boards", 5000, 200, 200, 96)
    search_beside_others("boards", 5000, boards())

    # Scripts get a development build, which would take most of a minute over 5,000 of these.
    add_facility("rods", 1000, 1800, 1700, 25)
    search_beside_others("rods", 1000, rods())


if __name__ == "__main__":
    run(main)
