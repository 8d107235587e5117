#!/usr/bin/env python3
"""Gives the built server years' worth of incidents, kills it, and reads the record back."""
from concurrent.futures import ThreadPoolExecutor
from urllib.error import HTTPError

from built_server import ADMIN, closing, promising, server

INCIDENTS, POSTS_EACH, LONGEST = 1000, 5, 200
LONGEST_TEXT = "x" * 2000


def run_incident(client, post_count):
    hourly = promising(60, LONGEST_TEXT)
    incident_id = client.call("posting/open", title="Checkout is failing", update=hourly)
    for update in [hourly] * (post_count - 2) + [closing(LONGEST_TEXT)]:
        client.call("posting/publish", id=incident_id, update=update)
    return incident_id


with server() as admin:
    admin.call("account/sign_in", **ADMIN)
    post_counts = [LONGEST] + [POSTS_EACH] * INCIDENTS
    with ThreadPoolExecutor(16) as pool:
        ids = list(pool.map(lambda count: run_incident(admin, count), post_counts))

with server() as visitor:
    kept = INCIDENTS * (POSTS_EACH - 1) + LONGEST - 1
    assert visitor.call("record/recent")["tally"] == {"kept": kept, "missed": 0, "minutes_late": 0}
    assert visitor.call("record/closed", query={})["total"] == INCIDENTS + 1
    assert len(visitor.call("status/incident", id=ids[0])["posts"]) == LONGEST
    assert visitor.call("status/open_incidents") == []

# On top of all that, say "no news yet" as many times in a row as a promise's 7 days allow.
with server() as admin:
    admin.call("account/sign_in", **ADMIN)
    incident_id = admin.call("posting/open", title="x" * 120, update=promising(15, LONGEST_TEXT))
    beats = 7 * 24 * 4
    for _ in range(beats - 1):
        shown = admin.call("no_news/offer", id=incident_id)
        admin.call("no_news/publish", id=incident_id, shown=shown)

    posts = admin.call("status/incident", id=incident_id)["posts"]
    assert len(posts) == beats and posts[-1]["next_due"] == shown["next_due"]
    try:
        admin.call("no_news/offer", id=incident_id)
        raise AssertionError("it offered a promise that's over 7 days off")
    except HTTPError as refusal:
        assert "more than 7 days off" in refusal.read().decode()
