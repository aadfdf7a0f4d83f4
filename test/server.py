"""Starts the built server for a script, and calls it as the admin."""
import json
import os
import subprocess
import time
import urllib.request
from urllib.error import HTTPError

TOKEN = "the-admin-token-for-this-script"
SIDES = ("width", "depth", "height")
TOMORROW = time.strftime("%Y-%m-%dT%H:%M:%SZ", time.gmtime(time.time() + 86400))


def call(path, body=None, customer=1, token=TOKEN, method=None, key=None):
    """Each customer has an address of their own, which is given as a proxy would give it."""
    request = urllib.request.Request(
        os.environ["URL"] + path,
        data=None if body is None else json.dumps(body).encode(),
        method=method,
        headers={
            "authorization": f"Bearer {token}",
            "content-type": "application/json",
            "x-forwarded-for": f"10.0.{customer // 256}.{customer % 256}",
            **({"idempotency-key": key} if key else {}),
        },
    )
    with urllib.request.urlopen(request, timeout=120) as reply:
        return reply.read()


def post(path, body, customer=1):
    return json.loads(call(path, body, customer))


def send(method, path, body=None, **caller):
    """Returns the status, which is 200 for any success, and the reply."""
    try:
        return 200, json.loads(call(path, body, method=method, **caller))
    except HTTPError as refusal:
        return refusal.code, json.load(refusal)


def wait_for_server():
    for _ in range(600):
        try:
            return call("/healthz")
        except OSError:
            time.sleep(0.1)
    raise AssertionError("the server didn't start")


def size(*inches):
    return dict(zip(SIDES, inches))


def sql(statements):
    return subprocess.check_output(
        ["psql", "-qAt", "-v", "ON_ERROR_STOP=1", os.environ["DATABASE_URL"], "-c", statements],
        text=True,
    )


def cpu_seconds():
    """How much CPU time the server has used."""
    with open(f"/proc/{server.pid}/stat") as stat:
        return sum(map(int, stat.read().split()[13:15])) / os.sysconf("SC_CLK_TCK")


def run(script, **settings):
    global server
    env = {**os.environ, "ADMIN_TOKEN": TOKEN, "STET_BEHIND_PROXY": "http", **settings}
    with subprocess.Popen([os.environ["PROGRAM"]], env=env) as server:
        try:
            wait_for_server()
            script()
        finally:
            server.terminate()
