#!/usr/bin/env python3
"""Checks that mail which is dropped while the relay keeps the server waiting isn't sent."""
import threading

from built_server import ADMIN, promising, server
from mail_relay import mail_relay, wait_until

PAT = "pat@example.com"


def keep_waiting(address, step):
    reached.set()
    released.wait()


with mail_relay() as relay, server(**relay.settings) as client:
    client.call("account/sign_in", **ADMIN)
    incident_id = client.call("posting/open", title="Login", update=promising(60, "First"))
    client.call("following/ask", email=PAT)
    client.call("following/confirm", code=relay.code_for("follow", PAT))
    stop_code = relay.code_for("stop", PAT)

    reached, released = threading.Event(), threading.Event()
    relay.objection = keep_waiting
    client.call("posting/publish", id=incident_id, update=promising(60, "Second"))
    wait_until(reached.is_set)
    assert client.call("following/stop", code=stop_code)
    reached.clear()
    released.set()
    assert not reached.wait(2), "the mail was completed"
    assert len(relay.inboxes[PAT]) == 2
