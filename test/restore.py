#!/usr/bin/env python3
"""Restores a real backup, and follows README.md's steps to recover zones whose signers had gone on
to each point of a rollover or an abort."""

import base64
import json
import os
import subprocess
import time
import urllib.error
import urllib.request
from concurrent.futures import ThreadPoolExecutor

PASSWORD = "a long test password"
DATABASE = os.environ["DATABASE_URL"]
TIMING = {"key_ttl": 1, "max_record_ttl": 1, "delegation_ttl": 1, "margin": 0}
DEADLINE = time.monotonic() + 240
A, B, C = (f"257 3 15 {base64.b64encode(letter * 32).decode()}" for letter in [b"A", b"B", b"C"])

# How many steps of the rollover to B the signer has served, and then how many of its abort.
PROGRESS = [(1, 0), (2, 0), (3, 0), (4, 0), (1, 1), (2, 1), (2, 2), (3, 1), (3, 2), (3, 3)]


def start():
    settings = {"ADMIN_NAME": "admin", "ADMIN_PASSWORD": PASSWORD}
    with open("server.log", "a") as log:
        return subprocess.Popen([os.environ["PROGRAM"]], env=os.environ | settings, stdout=log, stderr=log)


def call(method, path, token="", body=None, status=200):
    """Sends a request, and tries again for as long as the server is starting or busy."""
    headers = {"content-type": "application/json", "authorization": f"Bearer {token}"}
    data = None if body is None else json.dumps(body).encode()
    request = urllib.request.Request(os.environ["URL"] + path, data, headers, method=method)
    while time.monotonic() < DEADLINE:
        try:
            reply = urllib.request.urlopen(request)
        except urllib.error.HTTPError as refusal:
            reply = refusal
        except OSError:
            reply = None
        if reply and reply.status != 503:
            text = reply.read()
            assert reply.status == status, (path, reply.status, text)
            return json.loads(text) if text else {}
        time.sleep(0.05)
    raise TimeoutError(path)


class Zone:
    def __init__(self, backed_up_after, forward, back):
        self.name = f"zone-{backed_up_after}-{forward}-{back}.example"
        self.path = f"/zones/{self.name}"
        self.backed_up_after, self.forward, self.back = backed_up_after, forward, back
        self.register(A)
        self.token = self.issue_key()
        self.served = call("GET", "/signer/keys", self.token)

    def register(self, key):
        call("POST", "/zones", admin, {"name": self.name, "key": key, "timing": TIMING}, 201)

    def issue_key(self):
        return call("POST", f"{self.path}/signer-key", admin, {"password": PASSWORD}, 201)["key"]

    def roll(self, key):
        call("POST", f"{self.path}/rollover", admin, {"new_key": key}, 201)

    def wait_for(self, version):
        while call("GET", self.path, admin)["key_set"]["version"] < version:
            time.sleep(0.05)

    def confirm(self, token, version, status=204):
        return call("POST", "/signer/confirm", token, {"version": version}, status)

    def confirm_served(self):
        self.confirm(self.token, self.served["version"])
        rollover = call("GET", self.path, admin)["rollover"]
        if rollover and rollover["waiting_for"] == "parent":
            call("POST", f"{self.path}/delegation", admin, {"ds": self.served["ds"]})

    def serve_steps(self, count, confirms_first=True):
        """Leaves the last step unconfirmed, so that the plan stands still."""
        for step in range(count):
            if step > 0 or confirms_first:
                self.confirm_served()
            self.wait_for(self.served["version"] + 1)
            self.served = call("GET", "/signer/keys", self.token)

    def before_backup(self):
        if self.backed_up_after:
            self.roll(B)
            self.serve_steps(self.backed_up_after, confirms_first=False)

    def after_backup(self):
        if not self.backed_up_after:
            self.roll(B)
        self.serve_steps(self.forward - self.backed_up_after, confirms_first=self.backed_up_after > 0)
        if self.back:
            call("POST", f"{self.path}/rollover/abort", admin)
            self.serve_steps(self.back, confirms_first=False)
        elif self.forward == 4:
            self.confirm_served()

    def check_refusal(self):
        restored = call("GET", self.path, admin)
        assert self.confirm(self.token, self.served["version"], 409)["code"] == "version_ahead"
        assert call("GET", self.path, admin) == restored

    def recover(self):
        """These are README.md's steps."""
        signing = self.served["sign_records_with"]
        others = [key for key in self.served["publish"] if key != signing]

        call("DELETE", f"{self.path}/signer-key", admin, status=204)
        forget = f"delete from rollover using zone where id = zone_id and name = '{self.name}'"
        subprocess.run(["psql", DATABASE, "-q", "-c", forget], check=True)
        call("DELETE", self.path, admin, status=204)

        self.register(others[0] if others else signing)
        if others:
            self.roll(signing)
            stand_in = self.issue_key()
            for version in [2, 3]:
                self.wait_for(version)
                self.confirm(stand_in, version)
            self.wait_for(4)
        self.token = self.issue_key()

    def check_recovery(self):
        before, self.served = self.served, call("GET", "/signer/keys", self.token)
        assert sorted(self.served["publish"]) == sorted(before["publish"]), self.served
        assert self.served["sign_records_with"] == before["sign_records_with"], self.served

        self.serve_steps(len(before["publish"]) - 1)
        self.confirm_served()
        assert self.served["publish"] == [before["sign_records_with"]], self.served

        self.roll(C)
        self.serve_steps(4, confirms_first=False)
        assert self.served["publish"] == [C], self.served


def for_each_zone(*actions):
    with ThreadPoolExecutor(len(zones)) as pool:
        for action in actions:
            list(pool.map(action, zones))


server = start()
try:
    admin = call("POST", "/login", body={"name": "admin", "password": PASSWORD})["token"]
    # Some zones are backed up during their rollover.
    zones = [Zone(0, *progress) for progress in PROGRESS] + [Zone(1, *progress) for progress in PROGRESS[1:]]
    for_each_zone(Zone.before_backup)
    subprocess.run(["pg_dump", DATABASE, "--clean", "--no-owner", "--file", "backup.sql"], check=True)
    for_each_zone(Zone.after_backup)

    server.kill()
    server.wait()
    subprocess.run(["psql", DATABASE, "-q", "-v", "ON_ERROR_STOP=1", "-f", "backup.sql"], check=True)
    server = start()
    for_each_zone(Zone.check_refusal, Zone.recover, Zone.check_recovery)
finally:
    server.kill()
    server.wait()
