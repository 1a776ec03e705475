#!/usr/bin/env python3
"""Checks that the built server never compresses a link's code.

Otherwise a supplier could write guesses at the code in their notes, and tell the right ones by the
size of what the planner's browser is sent (the BREACH attack).
"""
import gzip
import json
import tempfile
from urllib.parse import quote

from support.built_server import call, fetch, server, sign_in

FROM_A_BOOKMARK = {"Accept": "text/html", "Sec-Fetch-Site": "none"}


def compressed_text(path, body=None, headers={}):
    """Returns the reply's text if that came compressed, and otherwise nothing."""
    reply = fetch(path, body, headers | {"Accept-Encoding": "gzip"})
    assert reply.status == 200, (path, reply.status)
    return gzip.decompress(reply.read()).decode() if reply.headers["Content-Encoding"] else ""


def compressed_replies(wedding):
    """Yields each screen's document, each query's reply, and a live update that has them all."""
    for screen in ["", "/day", "/sheet", "/changes", "/team"]:
        yield screen, compressed_text(f"/weddings/{wedding}{screen}", headers=FROM_A_BOOKMARK)

    arguments = json.dumps({"wedding_id": wedding})
    queries = ["/_calls/weddings/day", "/_calls/history/latest", "/_calls/invitations/links"]
    for query in queries:
        yield query, compressed_text(query, arguments.encode())

    following = {
        "Stet-Owner": call("people/list")[0]["id"],
        "Stet-Stamp": "none",
        "Stet-Queries": ",".join(f"{quote(it, safe='')} {quote(arguments)} none" for it in queries),
    }
    assert b'"code"' in fetch("/_calls/live", b"", following).read()
    yield "/_calls/live", compressed_text("/_calls/live", b"", following)


with tempfile.TemporaryDirectory() as folder, server(f"{folder}/data"):
    sign_in()
    wedding_id = call("sample/load")
    call("invitations/create", wedding_id=wedding_id, seat_id=1)
    code = call("invitations/links", wedding_id=wedding_id)[0]["code"]

    leaks = [name for name, text in compressed_replies(wedding_id) if code in text]
    assert leaks == [], leaks
