#!/usr/bin/env -S python3 -B
"""Runs the searches that read the most from the database, alone and several at once."""
from concurrent.futures import ThreadPoolExecutor

from fixtures import CRATES, UNITS, WAY, add_city
from server import run, send


def search(city, customer):
    found = send("POST", "/search", {"items": CRATES, "city": city}, customer).expect(200)
    assert found["fits"] == [] and found["miss_count"] == UNITS, found["miss_count"]
    shown = {opening["id"] for miss in found["misses"] for opening in miss["unit"]["way"]}
    assert len(shown) == 100 * WAY


def main():
    # The fewest facilities that may have so many openings, and the most that a search can cover.
    for city, facilities in [("few", 200), ("many", UNITS)]:
        add_city(city, facilities)
        search(city, customer=1)
        with ThreadPoolExecutor(3) as pool:
            list(pool.map(search, [city] * 3, [1, 2, 3]))


run(main)
