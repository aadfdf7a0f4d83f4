"""The lists, facilities and holds that the scripts in test/ and slow/ share."""
import random
import time

from server import send, sql

SIDES = ("width", "depth", "height")
TOMORROW = time.strftime("%Y-%m-%dT%H:%M:%SZ", time.gmtime(time.time() + 86400))
LONGEST_NAME = "\N{PACKAGE}" * 100

# These are the most that a facility and a way may have.
UNITS, WAY = 5000, 20


def size(*inches):
    return dict(zip(SIDES, inches))


def item(name, measures, is_fragile=False, quantity=1):
    return {"name": name, "size": measures, "upright": False,
            "strength": "fragile" if is_fragile else "bears_weight", "quantity": quantity}


BOX = item("box", size(9, 9, 9), is_fragile=True)
CRATES = [item("crate", size(30, 30, 30), is_fragile=True)] * 200

# Thin items leave the most spaces to look through, so they're the slowest to pack.
draw = random.Random(1).randint


def boards():
    return [item("thin", size(1, draw(60, 84), draw(60, 190)), n % 2, quantity=5)
            for n in range(200)]


def rods():
    return [item("thin", size(draw(1, 19), draw(1, 16), draw(150, 1600)), n % 10 == 0, quantity=5)
            for n in range(200)]


def door(width, height, name="Gate"):
    return {"kind": "door", "name": name, "width": width, "height": height}


def hold(unit, items, monthly_cents=1, name="Cy", contact="555-0100"):
    return {"unit_id": unit, "items": items, "monthly_cents": monthly_cents, "until": TOMORROW,
            "name": name, "contact": contact}


def add_facility(name):
    """Its city has the same name. Returns its id."""
    body = {"name": name, "address": name, "city": name}
    return send("POST", "/facilities", body).expect(201)["id"]


def add_opening(facility, opening):
    return send("POST", f"/facilities/{facility}/openings", opening).expect(201)["id"]


def add_units(facilities, count, room, doorway, way=(), monthly_cents="n", label="n::text"):
    """Adds `count` vacant units to each facility, by SQL since the route would be too slow.

    `room` is a width, a depth and a height, and `doorway` a width and a height. Each of those, the
    price and the label may be SQL in which n is the unit's number in its facility, from 1.
    """
    sql(f"""
        with added as (
          insert into unit (facility_id, label, width, depth, height, door_width, door_height,
            monthly_cents, vacant)
          select facility, {label}, {", ".join(map(str, room + doorway))}, {monthly_cents}, true
          from unnest(array{facilities}) facility, generate_series(1, {count}) n
          returning facility_id, id)
        insert into way_step (facility_id, unit_id, position, opening_id)
        select facility_id, id, position, opening
        from added, unnest(array{list(way)}::bigint[]) with ordinality step (opening, position)""")


def add_graded_facility(name, units, width, depth, height):
    """Each unit has its own size, from the one that's given upward, and costs its number."""
    room = (f"{width} + n % 70", f"{depth} + n / 70", height)
    add_units([add_facility(name)], units, room, (width, height))


def add_city(city, facilities):
    """Shares UNITS among the facilities. Each has the longest way, which no other unit shares."""
    ids = sql(f"""
        insert into facility (manager_id, name, address, city, city_key)
        select 1, '{LONGEST_NAME}', '{LONGEST_NAME}', '{city}', '{city}'
        from generate_series(1, {facilities}) returning id""").split()
    add_units(list(map(int, ids)), UNITS // facilities, (100, 100, 96), (60, 84),
              label=f"left(n || '{LONGEST_NAME}', 100)")
    sql(f"""
        with step as (
          select facility_id, id, position, nextval('opening_id_seq') as opening_id
          from unit, generate_series(1, {WAY}) position
          where facility_id in (select id from facility where city = '{city}')
        ), elevator as (
          insert into opening (id, facility_id, name, door_width, door_height,
            cab_width, cab_depth, cab_height)
          select opening_id, facility_id, '{LONGEST_NAME}', 60, 84, 96, 96, 96 from step)
        insert into way_step (facility_id, unit_id, position, opening_id) select * from step""")


def hold_every_unit(first):
    """Makes the `first` hold, on unit 1, and returns it. The other UNITS each get a copy."""
    made = send("POST", "/holds", first).expect(201)
    sql(f"""
        insert into hold (facility_id, unit_id, token_hash, address, status,
          monthly_cents, name, contact, until, items, layout)
        select facility_id, n, int8send(n), n, status,
          monthly_cents, name, contact, until, items, layout
        from hold, generate_series(2, {UNITS}) n where id = {made["id"]}""")
    return made
