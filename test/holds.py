#!/usr/bin/env -S python3 -B
"""Runs the largest holds through each route, and has a crowd ask for units at once."""
import time
from concurrent.futures import ThreadPoolExecutor

from fixtures import (BOX, LONGEST_NAME, TOMORROW, UNITS, WAY, add_facility, add_opening, add_units,
                      door, hold, hold_every_unit, rods, size)
from server import run, send, sql

CROWD = 100
LARGEST_LIST = [{**rod, "name": LONGEST_NAME} for rod in rods()]


def timed(status, method, path, body=None, **caller):
    started = time.monotonic()
    reply = send(method, path, body, **caller)
    print(f"{method} {path} took {time.monotonic() - started:.3f} s")
    return reply.expect(status)


def long_named_hold(unit, items):
    return hold(unit, items, name=LONGEST_NAME, contact=LONGEST_NAME)


def fill_facility():
    facility = add_facility(LONGEST_NAME)
    way = [add_opening(facility, door(99, 99, LONGEST_NAME)) for _ in range(WAY)]
    add_units([facility], UNITS, (2400, 2400, 25), (99, 25), way, monthly_cents=1)


def ask_at_once(units):
    def ask(customer, unit):
        return send("POST", "/holds", long_named_hold(unit, [BOX]), customer=customer).status

    started = time.monotonic()
    with ThreadPoolExecutor(CROWD) as pool:
        statuses = sorted(pool.map(ask, range(2, 2 + CROWD), units))
    print(f"{CROWD} holds at once took {time.monotonic() - started:.3f} s")
    return statuses


def expire_every_hold():
    sql("update hold set until = now() where status = 'held'")


def come_back_at_once():
    def move(customer, token):
        return send("PUT", "/hold/until", {"until": TOMORROW}, customer, token).status

    tokens = []
    for customer in range(2, 2 + CROWD):
        made = send("POST", "/holds", long_named_hold(99, [BOX]), customer).expect(201)
        tokens.append(made["token"])
        expire_every_hold()

    with ThreadPoolExecutor(CROWD) as pool:
        statuses = sorted(pool.map(move, range(2, 2 + CROWD), tokens))
    assert statuses == [200] + [409] * (CROWD - 1), statuses


def serve_a_crowd():
    for_one = ask_at_once([100] * CROWD)
    assert for_one == [201] + [404] * (CROWD - 1), for_one
    for_one_each = ask_at_once(range(101, 101 + CROWD))
    assert for_one_each == [201] * CROWD, for_one_each
    come_back_at_once()
    sql("update hold set status = 'cancelled'")


def use_the_largest_hold():
    made = timed(201, "POST", "/holds", long_named_hold(1, LARGEST_LIST))
    token = made.pop("token")
    assert len(made["layout"]) == 1000 and len(made["unit"]["way"]) == WAY
    assert timed(200, "PUT", "/hold/items", {"items": LARGEST_LIST}, token=token) == made
    assert timed(200, "GET", "/hold", token=token) == made
    assert timed(200, "GET", f"/holds/{made['id']}") == made

    assert timed(200, "PUT", "/hold/until", {"until": TOMORROW}, token=token) == made
    expire_every_hold()
    assert timed(200, "PUT", "/hold/until", {"until": TOMORROW}, token=token) == made

    too_small = {"size": size(1800, 1700, 25)}
    timed(200, "PATCH", "/units/1", {"size": size(2500, 2500, 25)})
    assert timed(409, "PATCH", "/units/1", too_small)["hold_ids"] == [made["id"]]
    assert timed(409, "DELETE", "/units/1")["hold_ids"] == [made["id"]]
    assert timed(200, "POST", "/hold/cancel", token=token)["layout"] == made["layout"]
    timed(200, "PATCH", "/units/1", too_small)
    refused = timed(409, "POST", "/holds", long_named_hold(1, LARGEST_LIST))
    assert refused["code"] == "does_not_fit"
    timed(200, "PATCH", "/units/1", {"size": size(2400, 2400, 25)})


def manage_a_facility_of_largest_holds():
    first = hold_every_unit(long_named_hold(1, LARGEST_LIST))["id"]
    assert timed(200, "POST", "/search", {"items": [BOX]})["fits"] == []
    assert all("hold_id" in unit for unit in timed(200, "GET", "/facilities/1/units")["items"])
    assert len(timed(200, "GET", "/facilities/1/holds")["items"]) == 100
    refused = timed(409, "PUT", "/openings/1", door(15, 15, LONGEST_NAME))
    assert refused["hold_ids"] == list(range(first, first + UNITS))
    assert timed(200, "POST", f"/holds/{first}/move_in")["status"] == "moved_in"
    expire_every_hold()
    timed(200, "PUT", "/openings/1", door(15, 15, LONGEST_NAME))


def main():
    fill_facility()
    serve_a_crowd()
    use_the_largest_hold()
    manage_a_facility_of_largest_holds()


run(main)
