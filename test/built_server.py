"""Starts the built server for the scripts beside this file, and calls its exports."""
import http.cookiejar
import json
import os
import subprocess
import time
import urllib.request
from contextlib import contextmanager

ADMIN = {"email": "admin@example.com", "password": "a-password"}


def promising(minutes, text):
    """An update for posting/open or posting/publish, whose next is due in this many minutes."""
    return closing(text) | {"stage": "monitoring", "next": {"in_minutes": minutes}}


def closing(text):
    return {"text": text, "stage": "resolved", "impact": "degraded"}


@contextmanager
def server(**more_settings):
    settings = {
        "DATA": "data",
        "SMTP": "log",
        "ADMIN_EMAIL": ADMIN["email"],
        "ADMIN_PASSWORD": ADMIN["password"],
    } | more_settings
    with open("server.log", "a") as log:
        process = subprocess.Popen([os.environ["PROGRAM"]], env=os.environ | settings, stderr=log)
    try:
        client = Client(os.environ["URL"])
        client.wait_until_up()
        yield client
    finally:
        process.kill()
        process.wait()


class Client:
    def __init__(self, address):
        self.address = address
        cookies = urllib.request.HTTPCookieProcessor(http.cookiejar.CookieJar())
        self.opener = urllib.request.build_opener(urllib.request.ProxyHandler({}), cookies)

    def get(self, path):
        return self.opener.open(self.address + path, timeout=30).read().decode()

    def call(self, export, **arguments):
        request = urllib.request.Request(
            f"{self.address}/_calls/{export}",
            json.dumps(arguments).encode(),
            {"content-type": "application/json"},
        )
        return json.loads(self.opener.open(request, timeout=30).read() or "null")

    def wait_until_up(self):
        for _ in range(300):
            try:
                return self.get("/healthz")
            except OSError:
                time.sleep(0.1)
        raise TimeoutError("the server didn't start")
