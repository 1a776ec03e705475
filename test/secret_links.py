#!/usr/bin/env python3
"""Checks that the built server never compresses a link's code along with a supplier's text.

Otherwise a supplier could write guesses at the code in their notes, and tell the right ones by the
size of what the planner's browser is sent (the BREACH attack).
"""
import gzip
import tempfile

from support.built_server import call, fetch, server, sign_in

FROM_A_BOOKMARK = {"Accept": "text/html", "Sec-Fetch-Site": "none"}


def compressed_text(path, body=None, headers={}):
    """Returns the reply's text if that came compressed, and otherwise nothing."""
    reply = fetch(path, body, headers | {"Accept-Encoding": "gzip"})
    assert reply.status == 200, (path, reply.status)
    return gzip.decompress(reply.read()).decode() if reply.headers["Content-Encoding"] else ""


with tempfile.TemporaryDirectory() as folder, server(f"{folder}/data"):
    sign_in()
    wedding = call("sample/load")
    call("invitations/create", wedding_id=wedding, seat_id=1)
    code = call("invitations/links", wedding_id=wedding)[0]["code"]

    text = compressed_text(f"/weddings/{wedding}/team", headers=FROM_A_BOOKMARK)
    assert not (code in text and "nut allergy" in text)
