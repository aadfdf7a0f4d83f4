#!/usr/bin/env -S python3 -B
"""Sends the searches that read the most, one at a time, with lists of every length.

Some end just as they reach the route's limit on CPU time. This takes about eight minutes. Run it from
the project's top, after `stet build`, with an empty database in DATABASE_URL.
"""
import itertools
import os
import sys

sys.path.append("test")
os.environ.update(PROGRAM="tmp/main", PORT="8089", URL="http://127.0.0.1:8089")

from server import run, send, sql
from widest import CRATES, add_city

customers = itertools.count(1)


def search(lines):
    body = {"items": CRATES[:lines], "city": "few"}
    status, reply = send("POST", "/search", body, customer=next(customers))
    assert status == 200, (lines, status, reply)


def search_every_length():
    for n in range(200):
        search(10 + n * 190 // 199)


def main():
    add_city("few", 200)
    search_every_length()
    sql("update unit set vacant = id <= 500")
    search_every_length()


run(main)
