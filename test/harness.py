"""What the scripts share: the built program, and calls to it and to its database."""
import json
import os
import subprocess
import time
import urllib.error
import urllib.request
from contextlib import contextmanager

ADMIN = "the-admin-token-for-this-script"
PSQL = ["psql", "-qAt", "-v", "ON_ERROR_STOP=1", os.environ["DATABASE_URL"]]


def call(token, path, body=None, method=None):
    data = None if body is None else json.dumps(body, separators=(",", ":")).encode()
    headers = {"authorization": f"Bearer {token}", "content-type": "application/json"}
    request = urllib.request.Request(os.environ["URL"] + path, data, headers, method=method)
    with urllib.request.urlopen(request) as reply:
        return None if reply.status == 204 else json.load(reply)


def call_quickly(token, path, body, method=None):
    started = time.time()
    reply = call(token, path, body, method)
    took = time.time() - started
    assert took < 3, f"{path} took {took:.1f} s"
    return reply


def call_timed(seconds, token, path, body=None, method=None):
    started = time.time()
    reply = call(token, path, body, method)
    took = time.time() - started
    print(f"{method or ('GET' if body is None else 'POST')} {path} took {took:.2f} s")
    assert took < seconds, path
    return reply


def open_account(**fields):
    account = call(ADMIN, "/accounts", fields)
    return call(ADMIN, f"/accounts/{account['id']}/token", {})["token"]


def add_draft(manager, name, references):
    path = f"/releases/{call(manager, '/projects/1/releases', {'name': name})['id']}"
    for start in range(0, len(references), 1800):  # This nearly fills a request's 64 KiB.
        call_quickly(manager, path + "/references", {"add": references[start : start + 1800]})
    return path


def sql(statements):
    return subprocess.check_output(PSQL, input=statements, text=True).strip()


def wait_until_up():
    for _ in range(600):
        try:
            return call(ADMIN, "/accounts")
        except urllib.error.URLError:
            time.sleep(0.1)
    raise SystemExit("the server didn't start")


@contextmanager
def running_server():
    server = subprocess.Popen([os.environ["PROGRAM"]], env={**os.environ, "ADMIN_TOKEN": ADMIN})
    try:
        wait_until_up()
        yield server
    finally:
        server.terminate()
        server.wait()
