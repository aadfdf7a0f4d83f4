#!/usr/bin/env -S python3 -B
"""Times the slowest known search while one other address sends a minute's worth of them.

It needs an idle machine with four cores. by_hand.py says how to run it.
"""
import time
from concurrent.futures import ThreadPoolExecutor

import by_hand
from fixtures import UNITS, add_graded_facility, rods
from server import run, send

SEARCH = {"items": rods()}


def seconds_for_search():
    started = time.monotonic()
    send("POST", "/search", SEARCH).expect(200)
    return time.monotonic() - started


def main():
    add_graded_facility("rods", UNITS, 1800, 1700, 25)
    alone = seconds_for_search()
    with ThreadPoolExecutor(60) as pool:
        flood = [pool.submit(send, "POST", "/search", SEARCH, customer=2) for _ in range(60)]
        time.sleep(1)
        beside = seconds_for_search()

    print(f"a search took {alone:.0f} s alone, and {beside:.0f} s beside the flood")
    assert beside < 3 * alone
    assert {sent.result().status for sent in flood} == {200, 429}


run(main)
