#!/usr/bin/env python3
"""Runs the built server on real sockets and files, with as many records as it allows.

RECORDS and TEXT_BYTES set the list's size, for a run by hand.
"""
import http.client
import json
import os
import subprocess
import time
from concurrent.futures import ThreadPoolExecutor

PASSWORD = "a long password"
MAX_RECORDS = 100_000
RECORDS = int(os.environ.get("RECORDS", MAX_RECORDS))
TEXT_BYTES = int(os.environ.get("TEXT_BYTES", 40))

# One record in 25 has these notes. They aren't ASCII, whose case is much quicker to ignore.
NOTES = "Клиент сказал, что доставка опоздала. " * 230
NOTED = len(range(0, RECORDS, 25))


def start():
    settings = dict(os.environ, ADMIN_NAME="root", ADMIN_PASSWORD=PASSWORD)
    with open("server.log", "a") as log:
        server = subprocess.Popen(
            [os.environ["PROGRAM"]], env=settings, stdout=subprocess.PIPE, stderr=log
        )
    assert server.stdout.readline(), "the server didn't start"
    return server


def call(method, path, body=None, status=None, connection=None):
    connection = connection or connect()
    sent = None if body is None else json.dumps(body, ensure_ascii=False).encode()
    connection.request(method, path, sent, headers)
    response = connection.getresponse()
    reply = response.read()
    is_expected = response.status == status if status else response.status < 300
    assert is_expected, (method, path, response.status, reply[:300])
    return json.loads(reply) if reply else None


def connect():
    return http.client.HTTPConnection("127.0.0.1", int(os.environ["PORT"]))


def timed_get(label, path):
    began = time.monotonic()
    reply = call("GET", path)
    print(f"{label}: {time.monotonic() - began:.2f} s", flush=True)
    return reply


def add_records(numbers):
    connection = connect()
    for n in numbers:
        values = {
            "Title": f"Task {n * 7919 % RECORDS:06}".rjust(TEXT_BYTES, "x"),
            "Status": ["Open", "Done"][n % 2],
            "Owner": "root",
            "Due": f"2001-{n % 12 + 1:02}-{n % 28 + 1:02}",
            "Cost": n,
            "Notes": None if n % 25 else NOTES,
        }
        ids[n] = call("POST", "/records", {"values": values}, connection=connection)["id"]


def fill_list():
    for name, kind in [("Title", "text"), ("Owner", "person"), ("Due", "date"), ("Cost", "number")]:
        call("POST", "/fields", {"name": name, "kind": kind})
    call("POST", "/fields", {"name": "Notes", "kind": "text"})
    call("POST", "/fields", {"name": "Status", "kind": "choice", "choices": ["Open", "Done"]})
    with ThreadPoolExecutor(16) as pool:
        list(pool.map(add_records, [range(i, RECORDS, 16) for i in range(16)]))
    if RECORDS == MAX_RECORDS:
        call("POST", "/records", {"values": {}}, status=409)


def open_view(view):
    return f"{view}/visits/{call('POST', view + '/visits')['number']}"


def check_ordinary_view():
    """Returns the path of a page, and what it holds."""
    definition = {
        "name": "Mine",
        "filter": {"field": "Owner", "op": "is_me"},
        "group": {"field": "Status"},
        "sort": [{"field": "Cost", "descending": True}],
    }
    view = "/views/" + call("POST", "/views", definition)["id"]
    visit = open_view(view)
    page = timed_get("a page", f"{visit}/records?limit=200")
    costs = [row["values"]["Cost"] for row in page["records"]]
    assert page["total"] == RECORDS and costs == list(range(RECORDS - 2, RECORDS - 402, -2))

    for row in page["records"]:
        call("PATCH", "/records/" + row["id"], {"values": {"Status": "Done"}})
    report = timed_get("a report", f"{open_view(view)}/changes?limit=200")
    assert [report[count] for count in ["arrived", "left", "moved"]] == [0, 0, 200]

    # Several readers scan the list at once.
    with ThreadPoolExecutor(4) as pool:
        pages = pool.map(lambda _: call("GET", f"{visit}/records?limit=200"), range(16))
        assert all(again == page for again in pages), "the page changed"
    return f"{visit}/records?limit=200", page


def check_largest_view():
    misses = [{"field": "Title", "op": "contains", "value": f"none {i}"} for i in range(98)]
    definition = {
        "name": "Largest",
        "filter": {"any": misses + [{"field": "Due", "op": "less_than", "value": "today"}]},
        "group": {"field": "Title"},
        "sort": [{"field": name} for name in ["Owner", "Status", "Due", "Title", "Cost"]],
    }
    view = "/views/" + call("POST", "/views", definition)["id"]
    visit = open_view(view)
    page = timed_get("the largest view's page", f"{visit}/records?limit=200&from={RECORDS - 200}")
    assert len(page["records"]) == 200 and page["next"] is None

    call("PUT", view, dict(definition, group={"field": "Due", "by": "urgency"}))
    report = timed_get("the largest view's report", f"{open_view(view)}/changes?limit=200")
    assert report["moved"] == RECORDS and report["changes"][0]["cause"]["type"] == "view_edited"


def check_search_of_notes():
    words = [f"Срочно {i}" for i in range(98)] + ["ДОСТАВКА"]
    parts = [{"field": "Notes", "op": "contains", "value": word} for word in words]
    view = "/views/" + call("POST", "/views", {"name": "Search", "filter": {"any": parts}})["id"]
    open_view(view)
    report = timed_get("a report that searches long notes", f"{open_view(view)}/changes")
    assert report["previous_total"] == report["total"] == NOTED


def check_each_largest_filter():
    """Every filter that's accepted has to be readable, with the most parts or the longest value."""
    long, longest = "Я" * 270, "Я" * 32_000
    misses = [
        (99, {"field": "Owner", "op": "is_empty"}),
        (49, {"not": {"field": "Owner", "op": "is_me"}}),
        (49, {"not": {"field": "Owner", "op": "equal", "value": "root"}}),
        (99, {"field": "Cost", "op": "less_than", "value": 0}),
        (99, {"field": "Due", "op": "at_most", "value": "2000-12-31"}),
        (99, {"field": "Due", "op": "at_least", "value": "this_week"}),
    ]
    for field in ["Title", "Notes"]:
        for op in ["equal", "contains"]:
            misses.append((99, {"field": field, "op": op, "value": long}))
            misses.append((1, {"field": field, "op": op, "value": longest}))

    for count, part in misses:
        definition = {"name": "Nothing", "filter": {"any": [part] * count}}
        view = "/views/" + call("POST", "/views", definition)["id"]
        open_view(view)
        report = timed_get(f"{count} of {str(part)[:60]}", f"{open_view(view)}/changes")
        assert report["previous_total"] == report["total"] == 0


def edit_records(numbers):
    connection = connect()
    for n in numbers:
        values = {"Owner": None} if n % 2 else {"Status": "Done"}
        call("PATCH", "/records/" + ids[n], {"values": values}, connection=connection)


def check_inbox():
    """Follows 20 views that each match the whole list, and then edits 2,000 records."""
    parts = [
        {"field": "Owner", "op": "is_me"},
        {"field": "Due", "op": "at_most", "value": "this_week"},
    ]
    definition = {"name": "Due", "filter": {"all": parts}, "group": {"field": "Status"}}
    views = ["/views/" + call("POST", "/views", definition)["id"] for _ in range(20)]
    for view in views:
        open_view(view)
        call("PUT", view + "/mark", {"visit": 1})
    with ThreadPoolExecutor(16) as pool:
        list(pool.map(edit_records, [range(i, 2000, 16) for i in range(16)]))

    began = time.monotonic()
    entries = timed_get("an inbox", "/inbox")["views"]
    assert time.monotonic() - began < 5, "the inbox is too slow"
    report = call("GET", f"{open_view(views[0])}/changes")
    assert len(entries) == 20 and report["left"] == report["moved"] == 1000
    for entry in entries:
        for count in ["previous_total", "arrived", "left", "moved", "total"]:
            assert entry[count] == report[count]
        assert entry["news"] == 0


ids = {}  # by the record's number
headers = {"content-type": "application/json"}
server = start()
try:
    token = call("POST", "/login", {"name": "root", "password": PASSWORD})["token"]
    headers["authorization"] = "Bearer " + token
    fill_list()
    path, page = check_ordinary_view()
    check_largest_view()
    check_each_largest_filter()
    check_search_of_notes()
    check_inbox()
    server.kill()
    server.wait()

    server = start()
    assert call("GET", path) == page, "the page changed"
    server.terminate()
    assert server.wait(30) == 0, "the server didn't stop cleanly"
finally:
    server.kill()
