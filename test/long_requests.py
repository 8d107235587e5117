#!/usr/bin/env python3
"""Checks that a visitor can't keep the built server busy with one long request."""
import time
from urllib.error import HTTPError

from built_server import server

# These take hundredths of a second if the work is linear, and half a minute or more if it isn't.
SECONDS_ALLOWED = 5


def is_prompt(visitor, export, arguments):
    started = time.monotonic()
    try:
        visitor.call(export, **arguments)
    except HTTPError as refusal:
        if refusal.code not in (400, 404):
            return False
    except OSError:
        return False
    return time.monotonic() - started < SECONDS_ALLOWED


with server() as visitor:
    search = " ".join(map(str, range(200_000)))
    assert is_prompt(visitor, "record/closed", {"query": {"search": search}})
