"""Starts the built program for a script, and calls it, by default as the admin."""
import contextlib
import json
import os
import secrets
import subprocess
import time
import urllib.error
import urllib.request
from decimal import Decimal

TOKEN = secrets.token_hex(16)


def call(method, path, body=None, token=TOKEN):
    """Returns the reply's JSON with exact numbers, and raises unless its status is 2xx."""
    data = None if body is None else json.dumps(body, separators=(",", ":")).encode()
    headers = {"authorization": f"Bearer {token}", "content-type": "application/json"}
    request = urllib.request.Request(os.environ["URL"] + path, data, headers, method=method)
    try:
        with urllib.request.urlopen(request, timeout=150) as reply:
            return json.loads(reply.read() or "null", parse_float=Decimal)
    except urllib.error.HTTPError as refusal:
        raise AssertionError(f"{method} {path}: {refusal.code} {refusal.read()}") from None


def timed(method, path, body=None):
    began = time.monotonic()
    reply = call(method, path, body)
    print(f"{time.monotonic() - began:6.2f} s  {method} {path}")
    return reply


def expect_refusal(code, method, path, body=None):
    try:
        call(method, path, body)
    except AssertionError as refusal:
        assert f'"code":"{code}"' in str(refusal), refusal
    else:
        raise AssertionError(f"{method} {path} wasn't refused with {code}")


@contextlib.contextmanager
def running():
    server = subprocess.Popen([os.environ["PROGRAM"]], env={**os.environ, "ADMIN_TOKEN": TOKEN})
    try:
        deadline = time.monotonic() + 60
        while True:
            try:
                urllib.request.urlopen(os.environ["URL"] + "/healthz", timeout=5).close()
                break
            except OSError:
                assert server.poll() is None and time.monotonic() < deadline, "it didn't start"
                time.sleep(0.1)
        yield
    finally:
        server.terminate()
        server.wait()
