#!/usr/bin/env python3
"""Restores a real backup, and follows README.md's steps to recover zones whose signers had gone on
to each point of a rollover or an abort."""

import subprocess
import time
from concurrent.futures import ThreadPoolExecutor

from harness import DATABASE, call, issue_signer_key, kill, new_key, register, running, sql, start

TIMING = {"key_ttl": 1, "max_record_ttl": 1, "delegation_ttl": 1, "margin": 0}
A, B, C = new_key(), new_key(), new_key()

# How many steps of the rollover to B the signer has served, and then how many of its abort.
PROGRESS = [(1, 0), (2, 0), (3, 0), (4, 0), (1, 1), (2, 1), (2, 2), (3, 1), (3, 2), (3, 3)]


class Zone:
    def __init__(self, backed_up_after, forward, back):
        self.name = f"zone-{backed_up_after}-{forward}-{back}.example"
        self.path = f"/zones/{self.name}"
        self.backed_up_after, self.forward, self.back = backed_up_after, forward, back
        register(admin, self.name, A, TIMING)
        self.token = issue_signer_key(admin, self.name)
        self.served = call("GET", "/signer/keys", self.token)

    def roll(self, key):
        call("POST", f"{self.path}/rollover", admin, {"new_key": key}, 201)

    def wait_for(self, version):
        while call("GET", self.path, admin)["key_set"]["version"] < version:
            time.sleep(0.05)

    def confirm(self, token, version, status=204):
        return call("POST", "/signer/confirm", token, {"version": version}, status)

    def confirm_served(self):
        self.confirm(self.token, self.served["version"])
        rollover = call("GET", self.path, admin)["rollover"]
        if rollover and rollover["waiting_for"] == "parent":
            call("POST", f"{self.path}/delegation", admin, {"ds": self.served["ds"]})

    def serve_steps(self, count, confirms_first=True):
        """Leaves the last step unconfirmed, so that the plan stands still."""
        for step in range(count):
            if step > 0 or confirms_first:
                self.confirm_served()
            self.wait_for(self.served["version"] + 1)
            self.served = call("GET", "/signer/keys", self.token)

    def before_backup(self):
        if self.backed_up_after:
            self.roll(B)
            self.serve_steps(self.backed_up_after, confirms_first=False)

    def after_backup(self):
        if not self.backed_up_after:
            self.roll(B)
        self.serve_steps(self.forward - self.backed_up_after, confirms_first=self.backed_up_after > 0)
        if self.back:
            call("POST", f"{self.path}/rollover/abort", admin)
            self.serve_steps(self.back, confirms_first=False)
        elif self.forward == 4:
            self.confirm_served()

    def check_refusal(self):
        restored = call("GET", self.path, admin)
        assert self.confirm(self.token, self.served["version"], 409)["code"] == "version_ahead"
        assert call("GET", self.path, admin) == restored

    def recover(self):
        """These are README.md's steps."""
        signing = self.served["sign_records_with"]
        others = [key for key in self.served["publish"] if key != signing]

        call("DELETE", f"{self.path}/signer-key", admin, status=204)
        sql(f"delete from rollover using zone where id = zone_id and name = '{self.name}'")
        call("DELETE", self.path, admin, status=204)

        register(admin, self.name, others[0] if others else signing, TIMING)
        if others:
            self.roll(signing)
            stand_in = issue_signer_key(admin, self.name)
            for version in [2, 3]:
                self.wait_for(version)
                self.confirm(stand_in, version)
            self.wait_for(4)
        self.token = issue_signer_key(admin, self.name)

    def check_recovery(self):
        before, self.served = self.served, call("GET", "/signer/keys", self.token)
        assert sorted(self.served["publish"]) == sorted(before["publish"]), self.served
        assert self.served["sign_records_with"] == before["sign_records_with"], self.served

        self.serve_steps(len(before["publish"]) - 1)
        self.confirm_served()
        assert self.served["publish"] == [before["sign_records_with"]], self.served

        self.roll(C)
        self.serve_steps(4, confirms_first=False)
        assert self.served["publish"] == [C], self.served


def for_each_zone(*actions):
    with ThreadPoolExecutor(len(zones)) as pool:
        for action in actions:
            list(pool.map(action, zones))


with running() as admin:
    # Some zones are backed up during their rollover.
    zones = [Zone(0, *progress) for progress in PROGRESS] + [Zone(1, *progress) for progress in PROGRESS[1:]]
    for_each_zone(Zone.before_backup)
    subprocess.run(["pg_dump", DATABASE, "--clean", "--no-owner", "--file", "backup.sql"], check=True)
    for_each_zone(Zone.after_backup)

    kill()
    subprocess.run(["psql", DATABASE, "-q", "-v", "ON_ERROR_STOP=1", "-f", "backup.sql"], check=True)
    start()
    for_each_zone(Zone.check_refusal, Zone.recover, Zone.check_recovery)
