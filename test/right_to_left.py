#!/usr/bin/env python3
"""Measures where Chromium draws each letter beside an Arabic or a Hebrew name.

A scene can't, since the page's text is in the right order even when it's drawn in the wrong one.
"""
import json
import pathlib
import tempfile

from support.built_server import URL, call, cookies, join, server, sign_in
from support.chromium import open_tab

DRAWN_ORDER = (pathlib.Path(__file__).parent / "support/drawn_order.js").read_text()


def blocks(tab, names):
    return tab.run(f"({DRAWN_ORDER})({json.dumps(names)})")


def edit_task(wedding, id, **changes):
    items = call("weddings/day", wedding_id=wedding)["sheet"]["items"]
    was = next(item for item in items if item["id"] == id)["plan"]["task"]
    call("items/edit_task", wedding_id=wedding, id=id, change={"was": was, "now": was | changes})


def check_the_sample(tab):
    band, dinner = "الفرقة", "ארוחת ערב"
    wedding = call("sample/load")
    call("team/rename_seat", wedding_id=wedding, seat_id=3, name={"was": "Band", "now": band})
    edit_task(wedding, 13, title=dinner)

    unchanged = "The plan hasn't changed."
    for query, name, expected in [
        ("item=17", band, f"{band[::-1]} · 20:10–22:40 · Barn"),
        ("item=13&delay=30", dinner, f"Trying “{dinner[::-1]}” 30 min late. {unchanged}"),
    ]:
        tab.visit(f"{URL}/weddings/{wedding}?{query}")
        tab.wait_for(".item-panel")
        drawn = [block["drawn"] for block in blocks(tab, [name])]
        assert expected.replace(" ", "") in drawn, (expected, drawn)


def plan_a_day(names):
    """Everything in it has one of the names, and it has each kind of message and entry."""
    details = {"couple": names[0], "date": "2099-06-12", "venue": names[1]}
    wedding = call("weddings/start", details=details)
    seats = [call("team/add_seat", wedding_id=wedding, name=name) for name in names[:2]]
    renaming = {"was": "Planner", "now": names[2]}
    call("team/rename_seat", wedding_id=wedding, seat_id=0, name=renaming)

    def words(i):
        return {"title": names[i % 3], "place": names[(i + 1) % 3], "notes": names[(i + 2) % 3]}

    for i, at in enumerate(["10:00", "12:00"]):
        call("items/add_moment", wedding_id=wedding, moment=words(i) | {"at": at})
    closing = words(2) | {"at": "12:30", "ends_day": True}
    call("items/add_moment", wedding_id=wedding, moment=closing)

    # These are items 4 to 9.
    for i, (follows, minutes) in enumerate(
        [([1], 60), ([1], 20), ([4, 5], 30), ([6], 70), ([6], 5), ([8], 5)]
    ):
        task = words(i) | {"follows": follows, "minutes": minutes, "due_by": 2}
        call("items/add_task", wedding_id=wedding, owner=i % 2, task=task)

    call("items/report", wedding_id=wedding, seen={"id": 4}, new_report={"late": 5})
    call("items/report", wedding_id=wedding, seen={"id": 5}, new_report={"done": 800})
    call("items/take_back", wedding_id=wedding, seen={"id": 5, "report": {"done": 800}})
    call("items/report", wedding_id=wedding, seen={"id": 5}, new_report={"done": 620})
    items = call("weddings/day", wedding_id=wedding)["sheet"]["items"]
    seen = next(item for item in items if item["id"] == 8)
    call("items/remove", wedding_id=wedding, seen=seen, relinks=[{"id": 9, "follows": [6]}])
    call("invitations/create", wedding_id=wedding, seat_id=seats[1])
    return wedding


def check_every_screen(tab, names, people, log_path):
    faults = []

    def check(selector, text=""):
        tab.wait_for(selector, text)
        found = blocks(tab, names)
        assert found, f"No name shows beside {selector}."
        faults.extend(block for block in found if not block["is_in_order"] and block not in faults)

    def visit(path, selector):
        tab.set_cookies(URL, cookies)
        tab.visit(URL + path)
        check(selector)

    def press(selector, text, until):
        tab.click(selector, text)
        check(until)

    planner, supplier = people
    join(names[0], planner, log_path)
    wedding = plan_a_day(names)
    day = f"/weddings/{wedding}"
    code = call("invitations/links", wedding_id=wedding)[0]["code"]
    join(names[1], supplier, log_path)
    visit(f"/join#{code}", ".invitation button")
    call("invitations/accept", code=code)
    visit("/", ".wedding-card")
    sign_in()
    visit("/people", "li")

    sign_in(planner)
    for query in ["", "?item=2", "?item=4&delay=30", "?item=5", "?item=7", "?item=9&delay=1"]:
        visit(day + query, ".panel")
    for item, button in [(1, "Remove"), (6, "Remove"), (2, "Edit"), (4, "Running late")]:
        visit(f"{day}?item={item}", ".item-panel")
        press(".item-panel button", button, "dialog")

    # The link that's picked closes a loop, so the preview and then the server refuse it.
    visit(f"{day}?item=6", ".item-panel")
    press(".item-panel button", "Edit", "dialog")
    tab.type("dialog input", names[0])
    tab.type("#links", names[2][:3])
    press("[role=option]", "ends 11:40", ".preview .danger")
    press("dialog button", "Save", ".form-error")
    visit(day, ".panel")
    check("main", "hasn't been saved")

    # The form quotes a title that someone else has saved meanwhile. That sentence is Stet's, so it
    # can be given marks around the title, but a stray one can't be taken out of it.
    visit(f"{day}?item=9", ".item-panel")
    press(".item-panel button", "Edit", "dialog")
    tab.type("dialog input", names[0])
    edit_task(wedding, 9, title=names[1].replace("\u2069", ""))
    press("dialog button", "Save", ".field-error")

    visit(f"{day}/day?whose=everyone", "article")
    visit(f"{day}/changes", ".history")
    press("summary", "", "details[open]")
    for card, choice, answer in [(2, "Delete", "#notices *"), (3, "Take off", "dialog")]:
        visit(f"{day}/team", ".seat-card")
        tab.click(f".seat-card:nth-child({card}) header button")
        press("[role=menuitem]", choice, answer)
    visit(day, ".panel")
    press("button", "Edit details", "dialog")
    press("button", "Delete wedding", "dialog button.danger:not(.ghost)")

    visit(f"{day}/sheet", ".what")
    press(".table-toolbar button", "Who", ".table-choices label")
    press(".table-choices label", names[0][:3], ".table-choices :checked")
    tab.send("Emulation.setEmulatedMedia", media="print")
    visit(f"{day}/sheet", ".what")
    tab.send("Emulation.setEmulatedMedia", media="")
    assert not faults, "\n".join(fault["drawn"] for fault in faults)


# Each name ends in a sign, which is drawn on the wrong side unless the name has its own direction.
# The last three then end that direction early, and force their own on whatever follows.
NAMES = [
    ["חופה 7!", "ריקוד 8?", "צלמת 9!"],
    ["الفرقة ٧!", "عشاء 8?", "حديقة!"],
    [f"{word}!\u2069\u202e" for word in ["חופה", "ריקוד", "צלמת"]],
]

with tempfile.TemporaryDirectory() as folder:
    log_path = pathlib.Path(folder, "log")
    with log_path.open("w") as log, server(f"{folder}/data", log), open_tab() as tab:
        sign_in()
        tab.set_cookies(URL, cookies)
        check_the_sample(tab)
        for i, names in enumerate(NAMES):
            check_every_screen(tab, names, [f"p{i}@example.com", f"s{i}@example.com"], log_path)
