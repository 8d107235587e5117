#!/usr/bin/env python3
"""Gives the built server years' worth of incidents, kills it, and reads the record back."""
from concurrent.futures import ThreadPoolExecutor

from built_server import ADMIN, server

INCIDENTS, POSTS_EACH, LONGEST = 1000, 5, 200


def run_incident(client, post_count):
    closing = {"text": "x" * 2000, "stage": "resolved", "impact": "degraded"}
    promising = closing | {"stage": "monitoring", "next": {"in_minutes": 60}}
    incident_id = client.call("posting/open", title="Checkout is failing", update=promising)
    for update in [promising] * (post_count - 2) + [closing]:
        client.call("posting/publish", id=incident_id, update=update)
    return incident_id


with server() as admin:
    admin.call("account/sign_in", **ADMIN)
    post_counts = [LONGEST] + [POSTS_EACH] * INCIDENTS
    with ThreadPoolExecutor(16) as pool:
        ids = list(pool.map(lambda count: run_incident(admin, count), post_counts))

with server() as visitor:
    kept = INCIDENTS * (POSTS_EACH - 1) + LONGEST - 1
    assert visitor.call("record/recent")["tally"] == {"kept": kept, "missed": 0, "minutes_late": 0}
    assert visitor.call("record/closed", query={})["total"] == INCIDENTS + 1
    assert len(visitor.call("status/incident", id=ids[0])["posts"]) == LONGEST
    assert visitor.call("status/open_incidents") == []
