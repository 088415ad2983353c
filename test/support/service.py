"""What the scripts share: starting the built server, calling it, and filling its database."""
import contextlib
import json
import os
import subprocess
import time
import urllib.error
import urllib.request

ADMIN_TOKEN = "a token for this script"


def call(method, path, body=None, token=ADMIN_TOKEN, key=None):
    headers = {"authorization": f"Bearer {token}", "content-type": "application/json"}
    request = urllib.request.Request(
        os.environ["URL"] + path,
        method=method,
        data=None if body is None else json.dumps(body, ensure_ascii=False).encode(),
        headers=headers | ({"idempotency-key": key} if key else {}),
    )
    try:
        with urllib.request.urlopen(request, timeout=300) as reply:
            return reply.status, None if reply.status == 204 else json.load(reply)
    except urllib.error.HTTPError as reply:
        return reply.code, json.load(reply)


def wait_until_up():
    for _ in range(300):
        try:
            return call("GET", "/tulips")
        except OSError:
            time.sleep(0.1)
    raise SystemExit("the server didn't start")


def run_sql(statements):
    psql = ["psql", os.environ["DATABASE_URL"], "-q", "-v", "ON_ERROR_STOP=1", "-c", statements]
    subprocess.run(psql, check=True, stdout=subprocess.DEVNULL)


@contextlib.contextmanager
def serving():
    server = subprocess.Popen([os.environ["PROGRAM"]], env=os.environ | {"ADMIN_TOKEN": ADMIN_TOKEN})
    try:
        wait_until_up()
        yield
    finally:
        server.terminate()
        server.wait()
