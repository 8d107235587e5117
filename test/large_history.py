#!/usr/bin/env python3
"""Gives the built server years' worth of incidents, kills it, and reads the record back."""
import http.cookiejar
import json
import os
import subprocess
import time
import urllib.request
from concurrent.futures import ThreadPoolExecutor
from contextlib import contextmanager

INCIDENTS, POSTS_EACH, LONGEST = 1000, 5, 200
ADMIN = {"email": "admin@example.com", "password": "a-password"}


@contextmanager
def server():
    settings = {"DATA": "data", "ADMIN_EMAIL": ADMIN["email"], "ADMIN_PASSWORD": ADMIN["password"]}
    with open("server.log", "a") as log:
        process = subprocess.Popen([os.environ["PROGRAM"]], env=os.environ | settings, stderr=log)
    try:
        client = Client(os.environ["URL"])
        client.wait_until_up()
        yield client
    finally:
        process.kill()
        process.wait()


class Client:
    def __init__(self, address):
        self.address = address
        cookies = urllib.request.HTTPCookieProcessor(http.cookiejar.CookieJar())
        self.opener = urllib.request.build_opener(urllib.request.ProxyHandler({}), cookies)

    def get(self, path):
        return self.opener.open(self.address + path, timeout=30).read().decode()

    def call(self, export, **arguments):
        request = urllib.request.Request(
            f"{self.address}/_calls/{export}",
            json.dumps(arguments).encode(),
            {"content-type": "application/json"},
        )
        return json.loads(self.opener.open(request, timeout=30).read() or "null")

    def wait_until_up(self):
        for _ in range(300):
            try:
                return self.get("/healthz")
            except OSError:
                time.sleep(0.1)
        raise TimeoutError("the server didn't start")


def run_incident(client, post_count):
    closing = {"text": "x" * 2000, "stage": "resolved", "impact": "degraded"}
    promising = closing | {"stage": "monitoring", "next": {"in_minutes": 60}}
    incident_id = client.call("posting/open", title="Checkout is failing", update=promising)
    for update in [promising] * (post_count - 2) + [closing]:
        client.call("posting/publish", id=incident_id, update=update)
    return incident_id


with server() as admin:
    admin.call("account/sign_in", **ADMIN)
    post_counts = [LONGEST] + [POSTS_EACH] * INCIDENTS
    with ThreadPoolExecutor(16) as pool:
        ids = list(pool.map(lambda count: run_incident(admin, count), post_counts))

with server() as visitor:
    kept = INCIDENTS * (POSTS_EACH - 1) + LONGEST - 1
    assert visitor.call("record/recent")["tally"] == {"kept": kept, "missed": 0, "minutes_late": 0}
    assert visitor.call("record/closed", query={})["total"] == INCIDENTS + 1
    assert len(visitor.call("status/incident", id=ids[0])["posts"]) == LONGEST
    assert visitor.call("status/open_incidents") == []
