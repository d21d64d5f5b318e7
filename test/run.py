#!/usr/bin/env python3
"""Runs the built server on real sockets and files, with as many records as it allows.

RECORDS and TEXT_BYTES set the list's size, for a run by hand.
"""
import os
from concurrent.futures import ThreadPoolExecutor

from served import Member, Server, timed

MAX_RECORDS = 100_000
RECORDS = int(os.environ.get("RECORDS", MAX_RECORDS))
TEXT_BYTES = int(os.environ.get("TEXT_BYTES", 40))

# One record in 25 has these notes. They aren't ASCII, whose case is much quicker to ignore.
NOTES = "Клиент сказал, что доставка опоздала. " * 230
NOTED = len(range(0, RECORDS, 25))


def timed_get(label, path, limit=None):
    with timed(label, limit):
        return root.call("GET", path)


def record(n):
    return {
        "Title": f"Task {n * 7919 % RECORDS:06}".rjust(TEXT_BYTES, "x"),
        "Status": ["Open", "Done"][n % 2],
        "Owner": "root",
        "Due": f"2001-{n % 12 + 1:02}-{n % 28 + 1:02}",
        "Cost": n,
        "Notes": None if n % 25 else NOTES,
    }


def fill_list():
    """Returns the records' ids, by their numbers."""
    for name, kind in [("Title", "text"), ("Owner", "person"), ("Due", "date"), ("Cost", "number")]:
        root.call("POST", "/fields", {"name": name, "kind": kind})
    root.call("POST", "/fields", {"name": "Notes", "kind": "text"})
    root.call("POST", "/fields", {"name": "Status", "kind": "choice", "choices": ["Open", "Done"]})
    ids = root.add_records(map(record, range(RECORDS)))
    if RECORDS == MAX_RECORDS:
        root.call("POST", "/records", {"values": {}}, status=409)
    return ids


def check_ordinary_view():
    """Returns the path of a page, and what it holds."""
    definition = {
        "name": "Mine",
        "filter": {"field": "Owner", "op": "is_me"},
        "group": {"field": "Status"},
        "sort": [{"field": "Cost", "descending": True}],
    }
    view = root.add_view(definition)
    visit = root.open_view(view)
    page = timed_get("a page", f"{visit}/records?limit=200")
    costs = [row["values"]["Cost"] for row in page["records"]]
    assert page["total"] == RECORDS and costs == list(range(RECORDS - 2, RECORDS - 402, -2))

    for row in page["records"]:
        root.call("PATCH", "/records/" + row["id"], {"values": {"Status": "Done"}})
    report = timed_get("a report", f"{root.open_view(view)}/changes?limit=200")
    assert [report[count] for count in ["arrived", "left", "moved"]] == [0, 0, 200]

    # Several readers scan the list at once.
    with ThreadPoolExecutor(4) as pool:
        pages = pool.map(lambda _: root.call("GET", f"{visit}/records?limit=200"), range(16))
        assert all(again == page for again in pages), "the page changed"
    return f"{visit}/records?limit=200", page


def check_largest_view():
    misses = [{"field": "Title", "op": "contains", "value": f"none {i}"} for i in range(98)]
    definition = {
        "name": "Largest",
        "filter": {"any": misses + [{"field": "Due", "op": "less_than", "value": "today"}]},
        "group": {"field": "Title"},
        "sort": [{"field": name} for name in ["Owner", "Status", "Due", "Title", "Cost"]],
    }
    view = root.add_view(definition)
    visit = root.open_view(view)
    page = timed_get("the largest view's page", f"{visit}/records?limit=200&from={RECORDS - 200}")
    assert len(page["records"]) == 200 and page["next"] is None

    root.call("PUT", view, dict(definition, group={"field": "Due", "by": "urgency"}))
    visit = root.open_view(view)
    report = timed_get("the largest view's report", f"{visit}/changes?limit=200")
    assert report["moved"] == RECORDS and report["changes"][0]["cause"]["type"] == "view_edited"


def check_search_of_notes():
    words = [f"Срочно {i}" for i in range(98)] + ["ДОСТАВКА"]
    parts = [{"field": "Notes", "op": "contains", "value": word} for word in words]
    view = root.add_view({"name": "Search", "filter": {"any": parts}})
    root.open_view(view)
    report = timed_get("a report that searches long notes", f"{root.open_view(view)}/changes")
    assert report["previous_total"] == report["total"] == NOTED


def check_each_largest_filter():
    """Every filter that's accepted has to be readable, with the most parts or the longest value."""
    long, longest = "Я" * 270, "Я" * 32_000
    misses = [
        (99, {"field": "Owner", "op": "is_empty"}),
        (49, {"not": {"field": "Owner", "op": "is_me"}}),
        (49, {"not": {"field": "Owner", "op": "equal", "value": "root"}}),
        (99, {"field": "Cost", "op": "less_than", "value": 0}),
        (99, {"field": "Due", "op": "at_most", "value": "2000-12-31"}),
        (99, {"field": "Due", "op": "at_least", "value": "this_week"}),
    ]
    for field in ["Title", "Notes"]:
        for op in ["equal", "contains"]:
            misses.append((99, {"field": field, "op": op, "value": long}))
            misses.append((1, {"field": field, "op": op, "value": longest}))

    for count, part in misses:
        definition = {"name": "Nothing", "filter": {"any": [part] * count}}
        view = root.add_view(definition)
        root.open_view(view)
        report = timed_get(f"{count} of {str(part)[:60]}", f"{root.open_view(view)}/changes")
        assert report["previous_total"] == report["total"] == 0


def check_inbox(ids):
    """Follows 20 views that each match the whole list, and then edits 2,000 records."""
    parts = [
        {"field": "Owner", "op": "is_me"},
        {"field": "Due", "op": "at_most", "value": "this_week"},
    ]
    definition = {"name": "Due", "filter": {"all": parts}, "group": {"field": "Status"}}
    views = [root.follow_new(definition) for _ in range(20)]
    edits = [{"values": {"Status": "Done"}}, {"values": {"Owner": None}}]
    root.call_each("PATCH", [("/records/" + ids[n], edits[n % 2]) for n in range(2000)])

    entries = timed_get("an inbox", "/inbox", limit=5)["views"]
    report = root.call("GET", f"{root.open_view(views[0])}/changes")
    assert len(entries) == 20 and report["left"] == report["moved"] == 1000
    for entry in entries:
        for count in ["previous_total", "arrived", "left", "moved", "total"]:
            assert entry[count] == report[count]
        assert entry["news"] == 0


with Server() as server:
    root = Member("root")
    ids = fill_list()
    path, page = check_ordinary_view()
    check_largest_view()
    check_each_largest_filter()
    check_search_of_notes()
    check_inbox(ids)

    server.kill_and_restart()
    assert root.call("GET", path) == page, "the page changed"
    server.stop()
