#!/usr/bin/env python3
"""Checks that plans go by the database's clock, when that's days behind or ahead of the server's."""

import base64
import json
import os
import subprocess
import time
import urllib.error
import urllib.request
from datetime import datetime, timedelta, timezone

PASSWORD = "a long test password"
WAIT = 2
DEADLINE = time.monotonic() + 120


def sql(statement):
    subprocess.run(["psql", os.environ["DATABASE_URL"], "-q", "-c", statement], check=True)


def shift_database_clock(days):
    for clock in ["now", "clock_timestamp", "statement_timestamp", "transaction_timestamp"]:
        sql(f"""create or replace function shifted.{clock}() returns timestamptz language sql
            as $$ select pg_catalog.{clock}() + interval '{24 * days} hours' $$""")


def call(method, path, token="", body=None, status=200):
    """Sends a request, and tries again for as long as the server is starting or busy."""
    headers = {"content-type": "application/json", "authorization": f"Bearer {token}"}
    data = None if body is None else json.dumps(body).encode()
    request = urllib.request.Request(os.environ["URL"] + path, data, headers, method=method)
    while time.monotonic() < DEADLINE:
        try:
            reply = urllib.request.urlopen(request)
        except urllib.error.HTTPError as refusal:
            reply = refusal
        except OSError:
            reply = None
        if reply and reply.status != 503:
            text = reply.read()
            assert reply.status == status, (path, reply.status, text)
            return json.loads(text) if text else {}
        time.sleep(0.05)
    raise TimeoutError(path)


def key(number):
    return f"257 3 15 {base64.b64encode(bytes([number] * 32)).decode()}"


def wait_for_version(signer, version):
    while call("GET", "/signer/keys", signer)["version"] != version:
        time.sleep(0.05)


def check_rollover(name, days):
    shift_database_clock(days)
    database_now = datetime.now(timezone.utc) + timedelta(days=days)
    path = f"/zones/{name}"
    timing = {"key_ttl": WAIT, "max_record_ttl": 0, "delegation_ttl": 0, "margin": 0}
    call("POST", "/zones", admin, {"name": name, "key": key(1), "timing": timing}, 201)
    signer = call("POST", f"{path}/signer-key", admin, {"password": PASSWORD}, 201)["key"]
    call("POST", f"{path}/rollover", admin, {"new_key": key(2)}, 201)

    # The step is neither early nor days late.
    wait_for_version(signer, 2)
    confirmed_at = time.monotonic()
    call("POST", "/signer/confirm", signer, {"version": 2}, 204)
    wait_for_version(signer, 3)
    assert time.monotonic() - confirmed_at >= WAIT

    rollover = call("GET", path, admin)["rollover"]
    steps = rollover["steps"]
    for text in [rollover["requested_at"], steps[0]["completed_at"], steps[1]["ran_at"]]:
        recorded = datetime.fromisoformat(text.replace("Z", "+00:00"))
        assert abs(recorded - database_now) < timedelta(minutes=5), rollover

    for hours, status in [(-1, 400), (1, 200)]:
        until = (database_now + timedelta(hours=hours)).isoformat()
        call("POST", f"{path}/rollover/postpone", admin, {"until": until}, status)


def check_schedule(name, days):
    shift_database_clock(days)
    path = f"/zones/{name}"
    timing = {"key_ttl": 0, "max_record_ttl": 0, "delegation_ttl": 0, "margin": 0}
    call("POST", "/zones", admin, {"name": name, "key": key(1), "timing": timing}, 201)
    signer = call("POST", f"{path}/signer-key", admin, {"password": PASSWORD}, 201)["key"]
    call("POST", "/signer/next-key", signer, {"key": key(2)}, 204)

    # The start is neither early nor days late.
    set_at = time.monotonic()
    call("POST", f"{path}/schedule", admin, {"every": WAIT})
    wait_for_version(signer, 2)
    assert time.monotonic() - set_at >= WAIT


# Functions in a schema that's searched before pg_catalog take the place of Postgres's own.
sql("""create schema shifted; do $$ begin execute format(
    'alter role current_user in database %I set search_path = public, shifted, pg_catalog',
    current_database()); end $$""")
shift_database_clock(-3)
settings = {"ADMIN_NAME": "admin", "ADMIN_PASSWORD": PASSWORD}
with open("server.log", "w") as log:
    server = subprocess.Popen([os.environ["PROGRAM"]], env=os.environ | settings, stdout=log, stderr=log)

try:
    admin = call("POST", "/login", body={"name": "admin", "password": PASSWORD})["token"]
    check_rollover("behind.example", -3)
    check_schedule("behind-schedule.example", -3)
    check_rollover("ahead.example", 3)
    check_schedule("ahead-schedule.example", 3)
finally:
    server.kill()
    server.wait()
