#!/usr/bin/env python3
"""Checks three things on two copies of the built server:
- 300 zones roll at once, by hand and then on a schedule, while each copy is killed along the way.
- The largest zone works, with the longest name, keys and values.
- Edits of one zone that race on both copies each take effect."""

import os
import time
from concurrent.futures import ThreadPoolExecutor

from harness import (
    call, dnskey, issue_signer_key, kill, new_key, parse_time, register, running, sql, start,
    wait_for_version,
)

ZONES = 300
EVERY = 7_776_000
LIMIT = 2_592_000
TIMING = {"key_ttl": 1, "max_record_ttl": 2, "delegation_ttl": 3, "margin": 1}
FORWARD = [("publish_new", 0), ("sign_with_new", 2), ("delegate_to_new", 0), ("retire_old", 4)]
# By the number of steps that ran before the abort.
BACK = {
    1: [("withdraw_new", 0)],
    2: [("sign_with_old", 0), ("withdraw_new", 3)],
    3: [("sign_with_old", 0), ("delegate_to_old", 0), ("withdraw_new", 4)],
}


def largest_key():
    exponent, modulus = b"\xff" + os.urandom(254), b"\xff" + os.urandom(511)
    return dnskey(8, bytes([len(exponent)]) + exponent + modulus)


class Zone:
    """A zone's signer and its operator. Three in four are aborted, each after a different step."""

    def __init__(self, number):
        name = f"zone{number}.example"
        self.number, self.path = number, f"/zones/{name}"
        self.old, self.new = new_key(), new_key()
        self.abort_after = number % 4
        self.is_done = False
        self.first_version, self.is_scheduled = 1, False
        register(admin, name, self.old, TIMING, number)
        self.token = issue_signer_key(admin, name, number)

    def roll(self):
        call("POST", f"{self.path}/rollover", admin, {"new_key": self.new}, 201, self.number)

    def schedule(self):
        """Begins a second round, which is long overdue but has no key yet."""
        body = {"every": EVERY, "next_at": "2000-01-01T00:00:00Z"}
        keys = call("POST", f"{self.path}/schedule", admin, body, copy=self.number)["key_set"]
        self.old, self.new = keys["sign_records_with"], new_key()
        self.first_version, self.is_scheduled = keys["version"], True
        self.is_done = self.has_offered = False

    def take_turn(self):
        if self.is_scheduled and not self.has_offered:
            call("POST", "/signer/next-key", self.token, {"key": self.new}, 204, self.number, "offer")
            self.has_offered = True
        keys = call("GET", "/signer/keys", self.token, copy=self.number)
        assert keys["sign_records_with"] in keys["publish"], keys
        if self.abort_after and keys["version"] == self.first_version + self.abort_after:
            call("POST", f"{self.path}/rollover/abort", admin, copy=self.number)
            return
        # A confirmation whose reply was lost in a kill may be out of date when it's sent again.
        body = {"version": keys["version"]}
        call("POST", "/signer/confirm", self.token, body, 204, self.number + 1, or_code="wrong_version")
        rollover = call("GET", self.path, admin, copy=self.number)["rollover"]
        if rollover["waiting_for"] == "parent":
            call("POST", f"{self.path}/delegation", admin, {"ds": keys["ds"]}, copy=self.number)
        self.is_done = rollover["waiting_for"] is None and rollover["new_key"] == self.new

    def check(self):
        shown = call("GET", self.path, admin)
        rollover = shown["rollover"]
        expected = FORWARD[: self.abort_after] + BACK[self.abort_after] if self.abort_after else FORWARD
        ran = [step for step in rollover["steps"] if step["ran_at"]]
        assert [(step["action"], step["wait"]) for step in ran] == expected, shown
        assert shown["key_set"]["version"] == self.first_version + len(ran), shown
        assert rollover["scheduled"] == self.is_scheduled and shown["next_key"] is None, shown
        if self.is_scheduled:
            due = "2000-01-01T00:00:00Z" if self.abort_after else ran[-1]["completed_at"]
            moved_by = seconds(shown["schedule"]["next_at"]) - seconds(due)
            assert round(moved_by, 3) == (0 if self.abort_after else EVERY), shown
        assert shown["key_set"]["publish"] == [self.old if self.abort_after else self.new], shown

        previous = rollover["requested_at"]
        for step in ran:
            assert seconds(step["ran_at"]) - seconds(previous) >= step["wait"], shown
            previous = step["completed_at"] or rollover["aborted_at"]


def seconds(text):
    return parse_time(text).timestamp()


def check_largest_zone(letter, stored):
    """An earlier build may have stored values above the limit."""
    name = ".".join([letter * 63] * 3 + [letter * 61])
    timing = dict.fromkeys([*TIMING, "parent_delay"], LIMIT)
    register(admin, name, largest_key(), timing)
    values = ", ".join(f"{field} = {stored}" for field in timing)
    sql(f"update zone set {values} where name = '{name}'")
    started = call("POST", f"/zones/{name}/rollover", admin, {"new_key": largest_key()}, 201)
    assert started["rollover"]["steps"][3]["wait"] == 2 * stored

    token = issue_signer_key(admin, name)
    offer = {"key": largest_key()}
    call("POST", "/signer/next-key", token, offer, 204)
    assert call("GET", "/signer/next-key", token) == offer
    scheduled = call("POST", f"/zones/{name}/schedule", admin, {"every": 2**31 - 1})
    assert scheduled["next_key"] == offer["key"] and scheduled["schedule"]["every"] == 2**31 - 1

    # The longest TTLs are remembered once they're lowered, and the rollover keeps its waits.
    wait_for_version(token, 2)
    for wanted in [dict.fromkeys(timing, 0), timing]:
        assert call("POST", f"/zones/{name}/timing", admin, wanted)["timing"] == wanted
    call("POST", "/signer/confirm", token, {"version": 2}, 204)
    rollover = call("POST", f"/zones/{name}/timing", admin, timing)["rollover"]
    waited = seconds(rollover["next_step_at"]) - seconds(rollover["steps"][0]["completed_at"])
    assert round(waited, 3) == rollover["steps"][1]["wait"] == 2 * stored, rollover


def check_edits_at_once(pool, zone):
    """Five callers each keep raising a field of their own, on both copies."""

    def raise_field(field):
        for value in range(10, 30):
            edited = call("POST", f"{zone.path}/timing", admin, {field: value}, copy=value)
            assert edited["timing"][field] == value, edited

    fields = [*TIMING, "parent_delay"]
    list(pool.map(raise_field, fields))
    assert call("GET", zone.path, admin)["timing"] == dict.fromkeys(fields, 29)


def count_listed(query=""):
    page = call("GET", f"/zones?{query}", admin)
    count = len(page["items"])
    while page.get("next"):
        page = call("GET", f"/zones?{query}&after={page['next']}", admin)
        count += len(page["items"])
    return count


def finish_rollovers(pool, zones):
    rounds = 0
    while waiting := [zone for zone in zones if not zone.is_done]:
        turns = pool.map(Zone.take_turn, waiting)
        time.sleep(0.3)
        if rounds < 4:
            kill(rounds % 2)
            start(rounds % 2)
        list(turns)
        rounds += 1
    list(pool.map(Zone.check, zones))


with running(copies=2) as admin:
    check_largest_zone("a", LIMIT)
    check_largest_zone("b", 2**31 - 1)

    with ThreadPoolExecutor(8) as pool:
        zones = list(pool.map(Zone, range(ZONES)))
        list(pool.map(Zone.roll, zones))
        finish_rollovers(pool, zones)

        list(pool.map(Zone.schedule, zones))
        assert count_listed("waiting_for=key") == ZONES
        finish_rollovers(pool, zones)
        assert count_listed("waiting_for=operator") == ZONES * 3 // 4
        check_edits_at_once(pool, zones[0])

    assert count_listed() == ZONES + 2
