#!/usr/bin/env -S python3 -B
"""Runs the largest holds through each route, and has a crowd ask for units at once."""
import time
from concurrent.futures import ThreadPoolExecutor

from hardest import BOX, rods
from server import TOMORROW, run, send, size, sql

UNITS, WAY, CROWD = 5000, 20, 100
LONGEST_NAME = "\N{PACKAGE}" * 100
LARGEST_LIST = [{**rod, "name": LONGEST_NAME} for rod in rods()]


def timed(status, method, path, body=None, **caller):
    started = time.monotonic()
    reply = send(method, path, body, **caller)
    print(f"{method} {path} took {time.monotonic() - started:.3f} s")
    return reply.expect(status)


def door(inches):
    return {"kind": "door", "name": LONGEST_NAME, "width": inches, "height": inches}


def hold(unit, items):
    return {"unit_id": unit, "items": items, "monthly_cents": 1, "until": TOMORROW,
            "name": LONGEST_NAME, "contact": LONGEST_NAME}


def add_facility():
    send("POST", "/facilities", dict.fromkeys(["name", "address", "city"], LONGEST_NAME)).expect(201)
    for _ in range(WAY):
        send("POST", "/facilities/1/openings", door(99)).expect(201)
    sql(f"""
        insert into unit (facility_id, label, width, depth, height, door_width, door_height,
          monthly_cents, vacant)
        select 1, n::text, 2400, 2400, 25, 99, 25, 1, true from generate_series(1, {UNITS}) n;
        insert into way_step (facility_id, unit_id, position, opening_id)
        select 1, unit.id, opening.id, opening.id from unit, opening""")


def ask_at_once(units):
    def ask(customer, unit):
        return send("POST", "/holds", hold(unit, [BOX]), customer=customer).status

    started = time.monotonic()
    with ThreadPoolExecutor(CROWD) as pool:
        statuses = sorted(pool.map(ask, range(2, 2 + CROWD), units))
    print(f"{CROWD} holds at once took {time.monotonic() - started:.3f} s")
    return statuses


def expire_every_hold():
    sql("update hold set until = now() where status = 'held'")


def come_back_at_once():
    def move(customer, token):
        return send("PUT", "/hold/until", {"until": TOMORROW}, customer, token).status

    tokens = []
    for customer in range(2, 2 + CROWD):
        tokens.append(send("POST", "/holds", hold(99, [BOX]), customer).expect(201)["token"])
        expire_every_hold()

    with ThreadPoolExecutor(CROWD) as pool:
        statuses = sorted(pool.map(move, range(2, 2 + CROWD), tokens))
    assert statuses == [200] + [409] * (CROWD - 1), statuses


def serve_a_crowd():
    for_one = ask_at_once([100] * CROWD)
    assert for_one == [201] + [404] * (CROWD - 1), for_one
    for_one_each = ask_at_once(range(101, 101 + CROWD))
    assert for_one_each == [201] * CROWD, for_one_each
    come_back_at_once()
    sql("update hold set status = 'cancelled'")


def use_the_largest_hold():
    made = timed(201, "POST", "/holds", hold(1, LARGEST_LIST))
    token = made.pop("token")
    assert len(made["layout"]) == 1000 and len(made["unit"]["way"]) == WAY
    assert timed(200, "PUT", "/hold/items", {"items": LARGEST_LIST}, token=token) == made
    assert timed(200, "GET", "/hold", token=token) == made
    assert timed(200, "GET", f"/holds/{made['id']}") == made

    assert timed(200, "PUT", "/hold/until", {"until": TOMORROW}, token=token) == made
    expire_every_hold()
    assert timed(200, "PUT", "/hold/until", {"until": TOMORROW}, token=token) == made

    too_small = {"size": size(1800, 1700, 25)}
    timed(200, "PATCH", "/units/1", {"size": size(2500, 2500, 25)})
    assert timed(409, "PATCH", "/units/1", too_small)["hold_ids"] == [made["id"]]
    assert timed(409, "DELETE", "/units/1")["hold_ids"] == [made["id"]]
    assert timed(200, "POST", "/hold/cancel", token=token)["layout"] == made["layout"]
    timed(200, "PATCH", "/units/1", too_small)
    assert timed(409, "POST", "/holds", hold(1, LARGEST_LIST))["code"] == "does_not_fit"
    timed(200, "PATCH", "/units/1", {"size": size(2400, 2400, 25)})


def hold_every_unit():
    first = send("POST", "/holds", hold(1, LARGEST_LIST)).expect(201)["id"]
    sql(f"""
        insert into hold (facility_id, unit_id, token_hash, address, status,
          monthly_cents, name, contact, until, items, layout)
        select 1, n, int8send(n), n, status, monthly_cents, name, contact, until, items, layout
        from hold, generate_series(2, {UNITS}) n where id = {first}""")

    assert timed(200, "POST", "/search", {"items": [BOX]})["fits"] == []
    assert all("hold_id" in unit for unit in timed(200, "GET", "/facilities/1/units")["items"])
    assert len(timed(200, "GET", "/facilities/1/holds")["items"]) == 100
    refused = timed(409, "PUT", "/openings/1", door(15))
    assert refused["hold_ids"] == list(range(first, first + UNITS))
    assert timed(200, "POST", f"/holds/{first}/move_in")["status"] == "moved_in"
    expire_every_hold()
    timed(200, "PUT", "/openings/1", door(15))


def main():
    add_facility()
    serve_a_crowd()
    use_the_largest_hold()
    hold_every_unit()


run(main)
