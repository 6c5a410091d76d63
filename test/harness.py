"""What the scripts in this folder share: they start the built server, call it, and make keys."""

import base64
import json
import os
import subprocess
import time
import urllib.error
import urllib.request
from contextlib import contextmanager
from datetime import datetime
from http.client import HTTPException

PASSWORD = "a long test password"
DATABASE = os.environ["DATABASE_URL"]
FIRST_PORT = int(os.environ["PORT"])

servers = {}  # Each copy's process, by its number.
deadline = 0


def start(copy=0):
    settings = {"PORT": str(FIRST_PORT + copy), "ADMIN_NAME": "admin", "ADMIN_PASSWORD": PASSWORD}
    with open(f"server{copy}.log", "a") as log:
        servers[copy] = subprocess.Popen(
            [os.environ["PROGRAM"]], env=os.environ | settings, stdout=log, stderr=log
        )


def kill(copy=0):
    servers[copy].kill()
    servers[copy].wait()


@contextmanager
def running(copies=1, time_limit=240):
    """Runs that many copies of the server, and gives the admin's token."""
    global deadline
    deadline = time.monotonic() + time_limit
    try:
        for copy in range(copies):
            start(copy)
        yield call("POST", "/login", body={"name": "admin", "password": PASSWORD})["token"]
    finally:
        for copy in servers:
            kill(copy)


def call(method, path, token=None, body=None, status=200, copy=0, retry_key=None, or_code=None):
    """Sends a request to that copy, and tries the next for as long as one is down or busy. The reply
    has to have that status, or be a refusal with the code `or_code`."""
    headers = {"content-type": "application/json"}
    if token:
        headers["authorization"] = f"Bearer {token}"
    if retry_key:
        headers["idempotency-key"] = retry_key
    data = None if body is None else json.dumps(body).encode()
    while time.monotonic() < deadline:
        url = f"http://127.0.0.1:{FIRST_PORT + copy % len(servers)}{path}"
        try:
            reply = urllib.request.urlopen(urllib.request.Request(url, data, headers, method=method))
            got, text = reply.status, reply.read()
        except urllib.error.HTTPError as refusal:
            got, text = refusal.code, refusal.read()
        except (OSError, HTTPException):
            got = None
        if got not in (None, 503):
            answer = json.loads(text) if text else {}
            assert got == status or (or_code and answer.get("code") == or_code), (path, got, text)
            return answer
        copy += 1
        time.sleep(0.05)
    raise TimeoutError(path)


def register(admin, name, key, timing, copy=0):
    call("POST", "/zones", admin, {"name": name, "key": key, "timing": timing}, 201, copy)


def issue_signer_key(admin, name, copy=0):
    return call("POST", f"/zones/{name}/signer-key", admin, {"password": PASSWORD}, 201, copy)["key"]


def wait_for_version(signer, version):
    while call("GET", "/signer/keys", signer)["version"] != version:
        time.sleep(0.05)


def dnskey(algorithm, public_key):
    return f"257 3 {algorithm} {base64.b64encode(public_key).decode()}"


def new_key():
    return dnskey(13, os.urandom(64))


def parse_time(text):
    return datetime.fromisoformat(text.replace("Z", "+00:00"))


def sql(statement):
    subprocess.run(["psql", DATABASE, "-q", "-c", statement], check=True)
