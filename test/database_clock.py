#!/usr/bin/env python3
"""Checks that plans go by the database's clock, when that's days behind or ahead of the server's."""

import time
from datetime import datetime, timedelta, timezone

from harness import call, issue_signer_key, new_key, parse_time, register, running, sql, wait_for_version

WAIT = 2


def shift_database_clock(days):
    for clock in ["now", "clock_timestamp", "statement_timestamp", "transaction_timestamp"]:
        sql(f"""create or replace function shifted.{clock}() returns timestamptz language sql
            as $$ select pg_catalog.{clock}() + interval '{24 * days} hours' $$""")


def check_rollover(name, days):
    shift_database_clock(days)
    database_now = datetime.now(timezone.utc) + timedelta(days=days)
    path = f"/zones/{name}"
    timing = {"key_ttl": WAIT, "max_record_ttl": 0, "delegation_ttl": 0, "margin": 0}
    register(admin, name, new_key(), timing)
    signer = issue_signer_key(admin, name)
    call("POST", f"{path}/rollover", admin, {"new_key": new_key()}, 201)

    # The step is neither early nor days late.
    wait_for_version(signer, 2)
    confirmed_at = time.monotonic()
    call("POST", "/signer/confirm", signer, {"version": 2}, 204)
    wait_for_version(signer, 3)
    assert time.monotonic() - confirmed_at >= WAIT

    rollover = call("GET", path, admin)["rollover"]
    steps = rollover["steps"]
    for text in [rollover["requested_at"], steps[0]["completed_at"], steps[1]["ran_at"]]:
        recorded = parse_time(text)
        assert abs(recorded - database_now) < timedelta(minutes=5), rollover

    for hours, status in [(-1, 400), (1, 200)]:
        until = (database_now + timedelta(hours=hours)).isoformat()
        call("POST", f"{path}/rollover/postpone", admin, {"until": until}, status)


def check_schedule(name, days):
    shift_database_clock(days)
    path = f"/zones/{name}"
    timing = {"key_ttl": 0, "max_record_ttl": 0, "delegation_ttl": 0, "margin": 0}
    register(admin, name, new_key(), timing)
    signer = issue_signer_key(admin, name)
    call("POST", "/signer/next-key", signer, {"key": new_key()}, 204)

    # The start is neither early nor days late.
    set_at = time.monotonic()
    call("POST", f"{path}/schedule", admin, {"every": WAIT})
    wait_for_version(signer, 2)
    assert time.monotonic() - set_at >= WAIT


# Functions in a schema that's searched before pg_catalog take the place of Postgres's own.
sql("""create schema shifted; do $$ begin execute format(
    'alter role current_user in database %I set search_path = public, shifted, pg_catalog',
    current_database()); end $$""")
shift_database_clock(-3)

with running(time_limit=120) as admin:
    check_rollover("behind.example", -3)
    check_schedule("behind-schedule.example", -3)
    check_rollover("ahead.example", 3)
    check_schedule("ahead-schedule.example", 3)
