#!/usr/bin/env -S python3 -B
"""Retries each failed hold with its key, while connections to the database are being dropped."""
import os
import random
import select
import socket
import threading
from concurrent.futures import ThreadPoolExecutor
from urllib.parse import urlsplit

from fixtures import BOX, add_graded_facility, hold
from server import run, send, sql

UNITS, TRIES = 300, 30
DATABASE = urlsplit(os.environ["DATABASE_URL"])
is_failing = threading.Event()


def relay(server_end):
    """Passes packets between the server and the database, until it drops their connection."""
    with server_end, socket.create_connection((DATABASE.hostname, DATABASE.port)) as database:
        database.setsockopt(socket.IPPROTO_TCP, socket.TCP_NODELAY, 1)
        server_end.setsockopt(socket.IPPROTO_TCP, socket.TCP_NODELAY, 1)
        try:
            while True:
                source = select.select([server_end, database], [], [])[0][0]
                packet = source.recv(65536)
                one_in = 20 if source is database and b"COMMIT\0" in packet else 100
                if not packet or (is_failing.is_set() and random.randrange(one_in) == 0):
                    return
                (server_end if source is database else database).sendall(packet)
        except ConnectionError:
            pass


def start_relay():
    """Returns the address that the server should have for its database."""
    listener = socket.create_server(("127.0.0.1", 0))

    def accept():
        while True:
            threading.Thread(target=relay, args=[listener.accept()[0]], daemon=True).start()

    threading.Thread(target=accept, daemon=True).start()
    user = DATABASE.netloc.rpartition("@")[0]
    return DATABASE._replace(netloc=f"{user}@127.0.0.1:{listener.getsockname()[1]}").geturl()


def ask_until_answered(unit):
    body = hold(unit, [BOX], monthly_cents=unit)
    for _ in range(TRIES):
        reply = send("POST", "/holds", body, customer=unit, key=f"the key for {unit}")
        if reply.status not in (500, 503):
            return "made" if reply.status == 201 else reply.json()["code"]
    return "failing"


def main():
    add_graded_facility("Tulsa", UNITS, 60, 120, 96)
    units = range(1, UNITS + 1)
    is_failing.set()
    with ThreadPoolExecutor(16) as pool:
        outcomes = list(pool.map(ask_until_answered, units))

    is_failing.clear()
    outcomes = [ask_until_answered(unit) if outcome == "failing" else outcome
                for unit, outcome in zip(units, outcomes)]
    print({outcome: outcomes.count(outcome) for outcome in set(outcomes)})
    assert set(outcomes) <= {"made", "already_done"}
    assert sql("select unit_id from hold order by 1").split() == [str(unit) for unit in units]


run(main, DATABASE_URL=start_relay())
