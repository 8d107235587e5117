#!/usr/bin/env python3
"""Reads the list of people while invitations come and go, which only races on several cores."""
import threading
from concurrent.futures import ThreadPoolExecutor

from built_server import ADMIN, server

PEOPLE, READERS, WITHDRAWALS = 200, 6, 300


def invite(admin, name):
    admin.call("people/invite", name=name, email=f"{name}@example.com", role="responder")


def keep_reading(admin, done):
    while not done.is_set():
        for person in admin.call("people/list"):
            assert person["email"] == f"{person['name'].lower()}@example.com"


with server() as admin, ThreadPoolExecutor(READERS) as pool:
    admin.call("account/sign_in", **ADMIN)
    for number in range(PEOPLE):
        invite(admin, f"person{number}")

    done = threading.Event()
    readers = [pool.submit(keep_reading, admin, done) for _ in range(READERS)]
    try:
        for _ in range(WITHDRAWALS):
            invite(admin, "typo")
            admin.call("people/withdraw", id=admin.call("people/list")[-1]["id"])
    finally:
        done.set()

    for reader in readers:
        reader.result()
