#!/usr/bin/env python3
"""Measures where Chromium draws each letter beside an Arabic or a Hebrew name.

A scene can't, since the page's text is in the right order even when it's drawn in the wrong one.
"""
import json
import pathlib
import tempfile

from support.built_server import URL, call, cookies, server, sign_in
from support.chromium import open_tab

DRAWN_ORDER = (pathlib.Path(__file__).parent / "support/drawn_order.js").read_text()


def blocks(tab, names):
    return tab.run(f"({DRAWN_ORDER})({json.dumps(names)})")


def edit_task(wedding, id, **changes):
    items = call("weddings/day", wedding_id=wedding)["sheet"]["items"]
    was = next(item for item in items if item["id"] == id)["plan"]["task"]
    call("items/edit_task", wedding_id=wedding, id=id, change={"was": was, "now": was | changes})


def check_the_sample(tab):
    band, dinner = "الفرقة", "ארוחת ערב"
    wedding = call("sample/load")
    call("team/rename_seat", wedding_id=wedding, seat_id=3, name={"was": "Band", "now": band})
    edit_task(wedding, 13, title=dinner)

    for query, name, expected in [
        ("item=17", band, f"{band[::-1]} · 20:10–22:40 · Barn"),
        ("item=13&delay=30", dinner, f"Trying “{dinner[::-1]}” 30 min late. The plan hasn't changed."),
    ]:
        tab.visit(f"{URL}/weddings/{wedding}?{query}")
        tab.wait_for(".item-panel")
        drawn = [block["drawn"] for block in blocks(tab, [name])]
        assert expected.replace(" ", "") in drawn, (expected, drawn)


with tempfile.TemporaryDirectory() as folder, server(f"{folder}/data"), open_tab() as tab:
    sign_in()
    tab.set_cookies(URL, cookies)
    check_the_sample(tab)
