#!/usr/bin/env python3
"""Has the built server mail an hour's worth of new followers, through a relay that refuses some."""
import re
import threading
import time
from concurrent.futures import ThreadPoolExecutor
from urllib.error import HTTPError

from built_server import ADMIN, Client, promising, server
from mail_relay import mail_relay, wait_until

# With the one who asks later, that's all that the site takes in an hour.
FOLLOWERS = [f"fan{number}@example.com" for number in range(999)]
POSTS = 5

OBJECTIONS = {
    (FOLLOWERS[0], "RCPT"): "550 5.1.1 no such user",
    (FOLLOWERS[1], "."): "552 5.3.4 too big",
    (FOLLOWERS[2], "RCPT"): "554 5.7.1 not allowed",
    (FOLLOWERS[3], "."): "554 looks like spam",
} | {(address, "RCPT"): "451 try later" for address in FOLLOWERS[4:24]}
SKIPPED, PUT_OFF, ACCEPTED = FOLLOWERS[:2], FOLLOWERS[2:24], FOLLOWERS[24:]


def numbered(number):
    return promising(60, f"Post {number}. ".ljust(2000, "é"))


def posts_heard(address):
    return [int(number) for number in re.findall(r"Post (\d+)\.", "".join(relay.inboxes[address]))]


def follow(address):
    visitor.call("following/ask", email=address)
    visitor.call("following/confirm", code=relay.code_for("follow", address), zone="Europe/Berlin")


def promptly(export, **arguments):
    started = time.monotonic()
    result = admin.call(export, **arguments)
    seconds = time.monotonic() - started
    print(f"{export} took {seconds:.3f} s")
    assert seconds < 1
    return result


def hold_followers_mail(address, step):
    if address.startswith("fan"):
        released.wait()
    return OBJECTIONS.get((address, step))


with mail_relay() as relay, server(**relay.settings) as admin:
    visitor = Client(admin.address)
    admin.call("account/sign_in", **ADMIN)
    admin.call("people/invite", name="Bo", email="bo@example.com", role="responder")
    code = relay.code_for("reset", "bo@example.com")
    visitor.call("reset/set_password", code=code, password="a-password")
    with ThreadPoolExecutor(16) as pool:
        list(pool.map(follow, FOLLOWERS))

    released = threading.Event()
    relay.objection = hold_followers_mail
    incident_id = promptly("posting/open", title="Two\nlines".ljust(120, "é"), update=numbered(0))
    for number in range(1, POSTS):
        promptly("posting/publish", id=incident_id, update=numbered(number))
    assert admin.call("desk/follower_count", id=incident_id) == len(FOLLOWERS)

    # Neither team mail nor a link waits for the followers' mail.
    bo_id = admin.call("people/list")[-1]["id"]
    admin.call("handovers/hand_over", id=incident_id, shown=0, to_id=bo_id, note="")
    visitor.call("following/ask", email="kim@example.com")
    wait_until(lambda: "handed to you" in relay.inboxes["bo@example.com"][-1], seconds=10)
    wait_until(lambda: relay.inboxes["kim@example.com"], seconds=10)
    try:
        visitor.call("following/ask", email="lee@example.com")
        raise AssertionError("the site took more than its limit of requests")
    except HTTPError as refusal:
        assert b"Too many people have asked" in refusal.read()

    released.set()
    wait_until(lambda: all(len(relay.inboxes[address]) > POSTS for address in ACCEPTED))

    # The mail that was called bad has been skipped, and the rest that was refused has waited.
    time.sleep(2)
    relay.objection = lambda address, step: None
    promptly("posting/publish", id=incident_id, update=numbered(POSTS))
    wait_until(lambda: all(len(relay.inboxes[address]) > POSTS + 1 for address in PUT_OFF + ACCEPTED))
    wait_until(lambda: all(posts_heard(address) == [POSTS] for address in SKIPPED), seconds=10)
    assert all(posts_heard(address) == list(range(POSTS + 1)) for address in PUT_OFF + ACCEPTED)
