#!/usr/bin/env python3
"""Fills a sheet on the built server, with each task following all that came before it.

It then closes the longest possible loop, adds one task too many, and restarts the server.
It has the longest possible chain miss a fixed moment, and reports on every item in that chain.
It fills another sheet with moments that each end the day.
Last, it removes tasks from a third, which relinks the most tasks and links that it can.
"""
import tempfile

from support.built_server import call, server, sign_in

MAX_ITEMS = 200


def add_task(wedding, follows, status=200):
    task = {"title": "t" * 80, "minutes": 1440, "follows": follows, "notes": "n" * 500}
    return call("items/add_task", status, wedding_id=wedding, owner=0, task=task)


def fill_a_wedding():
    details = {"couple": "Ada & Sam", "date": "2027-06-12", "venue": ""}
    wedding = call("weddings/start", details=details)
    ids = [call("items/add_moment", wedding_id=wedding, moment={"title": "Opens", "at": "09:00"})]
    while len(ids) < MAX_ITEMS:
        ids.append(add_task(wedding, ids))
    return wedding


def close_the_loop(wedding):
    was = {"title": "t" * 80, "minutes": 1440, "follows": [1], "notes": "n" * 500}
    change = {"was": was, "now": was | {"follows": [MAX_ITEMS]}}
    return call("items/edit_task", 400, wedding_id=wedding, id=2, change=change)


def latest_misses(wedding):
    return call("history/latest", wedding_id=wedding)[0]["misses"]


def miss_the_closing(wedding, last_item):
    call("items/remove", wedding_id=wedding, seen=last_item)
    closing = {"title": "Closes", "at": "09:00", "ends_day": True}
    call("items/add_moment", wedding_id=wedding, moment=closing)
    missed = [{"title": "Closes", "minutes": (MAX_ITEMS - 2) * 1440}]
    assert latest_misses(wedding) == missed

    longer = {"title": "t" * 80, "minutes": 1440, "follows": [1], "notes": "n" * 500}
    shorter = longer | {"minutes": 1439}
    for was, now, misses in [(longer, shorter, []), (shorter, longer, missed)]:
        call("items/edit_task", wedding_id=wedding, id=2, change={"was": was, "now": now})
        assert latest_misses(wedding) == misses


def report_on_everything(wedding):
    tasks = range(2, MAX_ITEMS)
    late, done = {"late": 1440}, {"done": 2879}
    planned = call("weddings/day", wedding_id=wedding)
    for task in tasks:
        call("items/report", wedding_id=wedding, seen={"id": task}, new_report=late)
    assert latest_misses(wedding) == [{"title": "Closes", "minutes": len(tasks) * 2880}]

    call("items/report", wedding_id=wedding, seen={"id": 2, "report": late}, new_report=done)
    shifts = call("history/latest", wedding_id=wedding)[0]["shifts"]
    assert [shift["minutes"] for shift in shifts] == [2879 - (9 * 60 + 2880)] * (len(tasks) - 1)

    for task in tasks:
        seen = {"id": task, "report": done if task == 2 else late}
        call("items/take_back", wedding_id=wedding, seen=seen)
    assert call("weddings/day", wedding_id=wedding) == planned


def end_the_day_at_every_minute():
    """Each moment is earlier than those before it, so it has to go in front of them all."""
    details = {"couple": "Bea & Tom", "date": "2027-06-12", "venue": ""}
    wedding = call("weddings/start", details=details)
    for minute in reversed(range(MAX_ITEMS)):
        at = f"{minute // 60:02}:{minute % 60:02}"
        moment = {"title": at, "at": at, "minutes": 1440, "ends_day": True}
        call("items/add_moment", wedding_id=wedding, moment=moment)

    figures = [miss["minutes"] for miss in latest_misses(wedding)]
    assert figures == [1440 - later for later in range(1, MAX_ITEMS)]
    cards = {card["id"]: card for card in call("weddings/mine")}
    assert cards[wedding]["missed_count"] == MAX_ITEMS - 1


def remove_from_the_chain():
    """Every task follows all before it, so each later one is relinked, and moves a day earlier."""
    wedding = fill_a_wedding()
    for removed in [2, MAX_ITEMS // 2]:
        items = call("weddings/day", wedding_id=wedding)["sheet"]["items"]
        kept = [item["id"] for item in items if item["id"] != removed]
        relinks = [{"id": id, "follows": kept[:i]} for i, id in enumerate(kept) if id > removed]
        seen = next(item for item in items if item["id"] == removed)
        call("items/remove", wedding_id=wedding, seen=seen, relinks=relinks)

        items = call("weddings/day", wedding_id=wedding)["sheet"]["items"]
        links = [item["plan"]["task"]["follows"] for item in items[1:]]
        assert links == [kept[:i] for i in range(1, len(kept))]
        entry = call("history/latest", wedding_id=wedding)[0]
        assert len(entry["relinked"]) == len(relinks)
        assert [shift["minutes"] for shift in entry["shifts"]] == [-1440] * len(relinks)


with tempfile.TemporaryDirectory() as folder:
    with server(f"{folder}/data"):
        sign_in()
        wedding_id = fill_a_wedding()
        day = call("weddings/day", wedding_id=wedding_id)
        assert len(day["sheet"]["items"]) == MAX_ITEMS
        assert close_the_loop(wedding_id)["message"].startswith("That would make a loop")
        assert "up to 200" in add_task(wedding_id, [1], 400)["message"]

    with server(f"{folder}/data"):
        assert call("weddings/day", wedding_id=wedding_id) == day
        miss_the_closing(wedding_id, day["sheet"]["items"][-1])
        report_on_everything(wedding_id)
        end_the_day_at_every_minute()
        remove_from_the_chain()
