#!/usr/bin/env -S python3 -B
"""Runs the searches that read the most from the database, alone and several at once."""
from concurrent.futures import ThreadPoolExecutor

from server import run, send, size, sql

UNITS, WAY = 5000, 20
LONGEST_NAME = "repeat('\N{PACKAGE}', 100)"
CRATES = [{"name": "crate", "size": size(30, 30, 30), "upright": False, "strength": "fragile"}] * 200


def add_city(city, facilities):
    """Shares the units among the facilities. Each has the longest way, which no other unit shares."""
    sql(f"""
        with site as (
          insert into facility (manager_id, name, address, city, city_key)
          select 1, {LONGEST_NAME}, {LONGEST_NAME}, '{city}', '{city}'
          from generate_series(1, {facilities}) returning id
        ), added as (
          insert into unit (facility_id, label, width, depth, height, door_width, door_height,
            monthly_cents, vacant)
          select site.id, left(n || {LONGEST_NAME}, 100), 100, 100, 96, 60, 84, n, true
          from site, generate_series(1, {UNITS // facilities}) n returning id, facility_id
        ), step as (
          select facility_id, id, position, nextval('opening_id_seq') as opening_id
          from added, generate_series(1, {WAY}) position
        ), elevator as (
          insert into opening (id, facility_id, name, door_width, door_height,
            cab_width, cab_depth, cab_height)
          select opening_id, facility_id, {LONGEST_NAME}, 60, 84, 96, 96, 96 from step)
        insert into way_step (facility_id, unit_id, position, opening_id) select * from step""")


def search(city, customer):
    found = send("POST", "/search", {"items": CRATES, "city": city}, customer).expect(200)
    assert found["fits"] == [] and found["miss_count"] == UNITS, found["miss_count"]
    shown = {opening["id"] for miss in found["misses"] for opening in miss["unit"]["way"]}
    assert len(shown) == 100 * WAY


def main():
    # The fewest facilities that may have so many openings, and the most that a search can cover.
    for city, facilities in [("few", 200), ("many", UNITS)]:
        add_city(city, facilities)
        search(city, customer=1)
        with ThreadPoolExecutor(3) as pool:
            list(pool.map(search, [city] * 3, [1, 2, 3]))


if __name__ == "__main__":
    run(main)
