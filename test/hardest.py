#!/usr/bin/env -S python3 -B
"""Runs the slowest searches that are known, and checks that other callers are served meanwhile.

A unit that the list doesn't fit is packed in all eight ways. The time is in proportion to the
number of units.
"""
import time
from concurrent.futures import ThreadPoolExecutor

from fixtures import BOX, UNITS, add_graded_facility, boards, rods
from server import run, send


def search_beside_others(name, units, items):
    started = time.monotonic()
    with ThreadPoolExecutor(1) as pool:
        hard = pool.submit(send, "POST", "/search", {"items": items, "city": name})
        time.sleep(0.2)
        easy = send("POST", "/search", {"items": [BOX], "city": name}).expect(200)
        assert len(easy["fits"]) == 3
        send("POST", "/managers", {"name": name}).expect(201)
        assert not hard.done(), "the other callers had to wait for it"
        found = hard.result().expect(200)

    print(f"the search for {name} over {units} units took {time.monotonic() - started:.1f} s")
    assert found["fits"] == [] and found["miss_count"] == units, found["miss_count"]
    for miss in found["misses"]:
        assert {defeat["reason"] for defeat in miss["defeated_by"]} == {"no_room"}


def main():
    add_graded_facility("boards", UNITS, 200, 200, 96)
    search_beside_others("boards", UNITS, boards())

    # Scripts get a development build, which would take most of a minute over 5,000 of these.
    add_graded_facility("rods", 1000, 1800, 1700, 25)
    search_beside_others("rods", 1000, rods())


run(main)
