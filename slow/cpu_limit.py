#!/usr/bin/env -S python3 -B
"""Sends the searches that read the most, one at a time, with lists of every length.

Some end just as they reach a search's limit on CPU time. This takes about nine minutes.
by_hand.py says how to run it.
"""
import itertools

import by_hand
from fixtures import CRATES, add_city
from server import cpu_seconds, run, send, sql

LIMIT = 0.75  # seconds, as in src/time_limits.stet
customers = itertools.count(1)


def search(lines):
    body = {"items": CRATES[:lines], "city": "few"}
    reply = send("POST", "/search", body, customer=next(customers))
    assert reply.status == 200, (lines, reply)


def search_every_length():
    for n in range(200):
        search(10 + n * 190 // 199)


def search_near_the_limit():
    """Lengthens or shortens each list so that it takes about the limit, on any machine."""
    lines = 100
    for n in range(150):
        before = cpu_seconds()
        search(lines)
        is_quick = cpu_seconds() - before < LIMIT + n * 0.002
        lines = max(1, min(lines + (3 if is_quick else -3), 200))


def main():
    add_city("few", 200)
    search_every_length()
    sql("update unit set vacant = id <= 500")
    search_every_length()

    # Now every unit is vacant, and each facility's units share one way, so little is read.
    sql("""
        update unit set vacant = true;
        update way_step step set opening_id = first.opening_id from way_step first
        where first.facility_id = step.facility_id and first.position = step.position
          and first.unit_id = (select min(id) from unit where facility_id = step.facility_id)""")
    search_near_the_limit()


run(main)
