"""Starts the built server and calls it, for the scripts in this folder."""
import json
import os
import subprocess
import time
import urllib.error
import urllib.request
import uuid
import zipfile
from contextlib import contextmanager
from pathlib import Path

URL = os.environ["URL"].rstrip("/")
HEAD = {"email": "head@example.com", "password": "a-long-test-password"}
browser = urllib.request.build_opener(urllib.request.HTTPCookieProcessor())


def unpack_data(zip_name):
    """Puts the data that an earlier program saved where the server will look for it."""
    os.umask(0o077)
    zipfile.ZipFile(Path(__file__).with_name(zip_name)).extractall()


@contextmanager
def server(**settings):
    process = subprocess.Popen([os.environ["PROGRAM"]], env={**os.environ, **settings})
    try:
        wait_until_healthy()
        yield
    finally:
        process.terminate()
        process.wait()


def wait_until_healthy():
    for _ in range(300):
        try:
            return browser.open(f"{URL}/healthz").close()
        except OSError:
            time.sleep(0.1)
    raise SystemExit("the server didn't start")


def call(export, **arguments):
    headers = {"content-type": "application/json", "origin": URL, "idempotency-key": uuid.uuid4().hex}
    request = urllib.request.Request(f"{URL}/_calls/{export}", json.dumps(arguments).encode(), headers)
    try:
        with browser.open(request) as reply:
            return json.loads(reply.read() or "null")
    except urllib.error.HTTPError as refusal:
        raise SystemExit(f"{export}: {refusal.code} {refusal.read().decode()}")
