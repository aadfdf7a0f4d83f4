"""Starts the built server for a script, and calls it as the admin."""
import contextlib
import json
import os
import subprocess
import time
import urllib.request
from typing import NamedTuple
from urllib.error import HTTPError

TOKEN = "the-admin-token-for-this-script"


class Reply(NamedTuple):
    status: int
    text: bytes

    def json(self):
        return json.loads(self.text)

    def expect(self, status):
        """Returns the reply's JSON, and fails if it has any other status."""
        assert self.status == status, (self.status, self.text[:200])
        return self.json()


def send(method, path, body=None, customer=1, token=TOKEN, key=None):
    """Each customer has an address of their own, which is given as a proxy would give it."""
    request = urllib.request.Request(
        os.environ["URL"] + path,
        data=None if body is None else json.dumps(body).encode(),
        method=method,
        headers={
            "authorization": f"Bearer {token}",
            "content-type": "application/json",
            "x-forwarded-for": f"10.0.{customer // 256}.{customer % 256}",
            **({"idempotency-key": key} if key else {}),
        },
    )
    try:
        with urllib.request.urlopen(request, timeout=120) as reply:
            return Reply(reply.status, reply.read())
    except HTTPError as refusal:
        return Reply(refusal.code, refusal.read())


def wait_for_server():
    for _ in range(600):
        with contextlib.suppress(OSError):
            if send("GET", "/healthz").status == 200:
                return
        time.sleep(0.1)
    raise AssertionError("the server didn't start")


def sql(statements):
    return subprocess.check_output(
        ["psql", "-qAt", "-v", "ON_ERROR_STOP=1", os.environ["DATABASE_URL"], "-c", statements],
        text=True,
    )


def cpu_seconds():
    """How much CPU time the server has used."""
    with open(f"/proc/{server.pid}/stat") as stat:
        return sum(map(int, stat.read().split()[13:15])) / os.sysconf("SC_CLK_TCK")


def run(script, **settings):
    global server
    env = {**os.environ, "ADMIN_TOKEN": TOKEN, "STET_BEHIND_PROXY": "http", **settings}
    with subprocess.Popen([os.environ["PROGRAM"]], env=env) as server:
        try:
            wait_for_server()
            script()
        finally:
            server.terminate()
