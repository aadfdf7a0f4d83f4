"""Starts the built server for a script, and calls it as the admin."""
import json
import os
import subprocess
import time
import urllib.request

TOKEN = "the-admin-token-for-this-script"
SIDES = ("width", "depth", "height")


def call(path, body=None, customer=1, token=TOKEN, method=None):
    """Each customer has an address of their own, which is given as a proxy would give it."""
    request = urllib.request.Request(
        os.environ["URL"] + path,
        data=None if body is None else json.dumps(body).encode(),
        method=method,
        headers={
            "authorization": f"Bearer {token}",
            "content-type": "application/json",
            "x-forwarded-for": f"192.0.2.{customer}",
        },
    )
    with urllib.request.urlopen(request, timeout=120) as reply:
        return reply.read()


def post(path, body, customer=1):
    return json.loads(call(path, body, customer))


def wait_for_server():
    for _ in range(600):
        try:
            return call("/healthz")
        except OSError:
            time.sleep(0.1)
    raise AssertionError("the server didn't start")


def size(*inches):
    return dict(zip(SIDES, inches))


def sql(statements):
    subprocess.run(
        ["psql", "-q", "-v", "ON_ERROR_STOP=1", os.environ["DATABASE_URL"], "-c", statements],
        check=True,
    )


def run(script):
    env = {**os.environ, "ADMIN_TOKEN": TOKEN, "STET_BEHIND_PROXY": "http"}
    with subprocess.Popen([os.environ["PROGRAM"]], env=env) as server:
        try:
            wait_for_server()
            script()
        finally:
            server.terminate()
