"""Starts the built program and calls it, for the scripts beside this file."""
import json
import os
import subprocess
import time
import urllib.error
import urllib.request
from contextlib import contextmanager
from decimal import Decimal

ADVISER = "a token that is only for this test"


class Refused(Exception):
    def __init__(self, status, details):
        super().__init__(status, details)
        self.status = status


def call(token, method, path, body=None):
    """Returns the reply's JSON, if it has any. Raises Refused unless the request succeeded."""
    headers = {"authorization": f"Bearer {token}", "content-type": "application/json"}
    request = urllib.request.Request(
        os.environ["URL"] + path, body and json.dumps(body).encode(), headers, method=method)
    try:
        with urllib.request.urlopen(request) as reply:
            text = reply.read()
    except urllib.error.HTTPError as refusal:
        raise Refused(refusal.code, f"{method} {path}: {refusal.read().decode()}") from None
    return json.loads(text, parse_float=Decimal) if text else None


def issue_token(account):
    return call(ADVISER, "POST", f"/accounts/{account}/token")["token"]


def timed_report(name, query="", token=ADVISER):
    """Returns a report on the first two assessments, and the seconds that it took."""
    began = time.monotonic()
    reply = call(token, "GET", f"/reports/{name}?from=1&to=2{query}")
    seconds = time.monotonic() - began
    print(f"{name}{query} took {seconds:.2f} s for {'the adviser' if token == ADVISER else 'a clerk'}")
    assert seconds < 10
    return reply, seconds


def report(name, query="", token=ADVISER):
    return timed_report(name, query, token)[0]


def wait_for_server():
    for _ in range(600):
        try:
            return call(ADVISER, "GET", "/schools")
        except OSError:
            time.sleep(0.1)
    raise SystemExit("the server didn't start:\n" + open("log").read())


@contextmanager
def running():
    """Runs the program for the length of a `with` block, and then kills it without warning."""
    server = subprocess.Popen(
        [os.environ["PROGRAM"]], env={**os.environ, "ADMIN_TOKEN": ADVISER}, stderr=open("log", "a"))
    try:
        wait_for_server()
        yield
    finally:
        server.kill()
        server.wait()
