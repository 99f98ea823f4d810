"""What the scripts share: the built program, and calls to it and to its database."""
import json
import os
import subprocess
import time
import urllib.error
import urllib.request
from collections import namedtuple
from contextlib import contextmanager

ADMIN = "the-admin-token-for-this-script"
PSQL = ["psql", "-qAt", "-v", "ON_ERROR_STOP=1", os.environ["DATABASE_URL"]]
MAX_BODY = 65_536
QUICKLY = 3  # The seconds that a request may take if it adds or changes one record.

Reply = namedtuple("Reply", "status body")


def encode(value):
    return json.dumps(value, separators=(",", ":")).encode()


def send(token, path, body=None, method=None, within=None):
    """Returns the reply, even if it's a refusal. It has to come within that many seconds."""
    headers = {"authorization": f"Bearer {token}", "content-type": "application/json"}
    data = None if body is None else encode(body)
    request = urllib.request.Request(os.environ["URL"] + path, data, headers, method=method)
    started = time.time()
    try:
        response = urllib.request.urlopen(request)
    except urllib.error.HTTPError as refusal:
        response = refusal
    with response:
        reply = Reply(response.status, json.loads(response.read() or "null"))

    took = time.time() - started
    if within is not None:
        timing = f"{request.get_method()} {path} took {took:.2f} s"
        assert took < within, timing
        if took >= 0.1:
            print(timing)
    return reply


def call(token, path, body=None, method=None, within=None):
    """Like `send`, for a request that has to succeed. Returns just the reply's body."""
    reply = send(token, path, body, method, within)
    assert reply.status < 300, (path, reply)
    return reply.body


def open_account(**fields):
    account = call(ADMIN, "/accounts", fields)
    return call(ADMIN, f"/accounts/{account['id']}/token", {})["token"]


def edit_draft(manager, release, action, references, within=None):
    """The action is "add" or "remove". Each batch nearly fills a request."""
    longest = max((len(encode(one)) for one in references), default=0)
    size = (MAX_BODY - len(encode({action: []}))) // (longest + 1)
    for start in range(0, len(references), size):
        call(manager, release + "/references", {action: references[start : start + size]}, within=within)


def add_draft(manager, name, references=()):
    """Adds it to project 1, and returns its path."""
    release = f"/releases/{call(manager, '/projects/1/releases', {'name': name})['id']}"
    edit_draft(manager, release, "add", references, within=QUICKLY)
    return release


def check_too_large(manager, release):
    """The release has to be the project's latest."""
    status, body = send(manager, release + "/sign-off", {})
    assert (status, body.get("code")) == (409, "too_large"), (status, body)
    assert "split the release" in body["error"]
    assert call(manager, "/projects/1/releases")["items"][-1]["status"] == "draft"
    assert send(manager, release + "/sign-off").status == 404


def sql(statements):
    return subprocess.check_output(PSQL, input=statements, text=True).strip()


def wait_until_up():
    for _ in range(600):
        try:
            if send(ADMIN, "/accounts").status == 200:
                return
        except urllib.error.URLError:
            pass
        time.sleep(0.1)
    raise SystemExit("the server didn't start")


@contextmanager
def running_server():
    server = subprocess.Popen([os.environ["PROGRAM"]], env={**os.environ, "ADMIN_TOKEN": ADMIN})
    try:
        wait_until_up()
        yield server
    finally:
        server.terminate()
        server.wait()
