#!/usr/bin/env python3
"""Checks that a visitor can't keep the built server busy with one long request."""
import re
import time
from pathlib import Path
from urllib.error import HTTPError

from built_server import server

# These take hundredths of a second if the work is linear, and half a minute or more if it isn't.
SECONDS_ALLOWED = 5


def requests_with(text):
    """For each public query, every way to pass it this text."""
    return {
        "status/open_incidents": [],
        "status/incident": [{"id": text}],
        "record/recent": [],
        "record/last_closed": [],
        "record/closed": [{"query": {part: text}} for part in ("search", "filter", "sort")],
        "service/name": [],
        "account/me": [],
    }


def long_text(pattern):
    """Repeats the pattern with different numbers, to nearly the largest body that's accepted."""
    return "".join(pattern.format(number) for number in range(400_000))[:1_900_000]


def is_prompt(visitor, export, arguments):
    started = time.monotonic()
    try:
        visitor.call(export, **arguments)
    except HTTPError as refusal:
        if refusal.code not in (400, 404):
            return False
    except OSError:
        return False
    return time.monotonic() - started < SECONDS_ALLOWED


privacy_source = (Path(__file__).parent / "../src/privacy.stet").read_text()
public_queries = re.findall(r'\| "(\w+/\w+)"', privacy_source)
assert set(public_queries) == set(requests_with("")), "list every public query in requests_with"

with server() as visitor:
    slow = [
        f"{export} {str(arguments)[:50]}"
        for pattern in ("{}", "{} ", "{},", "impact:{},")
        for export, requests in requests_with(long_text(pattern)).items()
        for arguments in requests
        if not is_prompt(visitor, export, arguments)
    ]
    assert not slow, "\n".join(slow)
