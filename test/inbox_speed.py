#!/usr/bin/env python3
"""Times the inboxes of a reader whose own edits may be behind each of 100,000 arrivals."""
import time
from concurrent.futures import ThreadPoolExecutor

import served

RECORDS = 100_000
COUNTS = ["previous_total", "arrived", "left", "moved", "total", "news"]


def follow_new(reader, definition):
    view = "/views/" + reader.call("POST", "/views", definition)["id"]
    reader.follow(view)
    return view


def add_records(count):
    connection = served.connect()
    values = {"Title": "Задача", "Owner": "ann", "Due": "2020-01-01"}
    for _ in range(count):
        ann.call("POST", "/records", {"values": values}, connection=connection)


def check_inbox(label, reader, view_count, news, seconds):
    began = time.monotonic()
    entries = reader.call("GET", f"/inbox?limit={view_count}")["views"]
    taken = time.monotonic() - began
    print(f"{label}: {taken:.2f} s", flush=True)
    counts = [[entry[count] for count in COUNTS] for entry in entries]
    assert counts == [[0, RECORDS, 0, 0, RECORDS, news]] * view_count, counts
    assert taken < seconds, "the inbox is too slow"


def save_sorts(owner, view, definition):
    for n in range(200):
        owner.call("PUT", view, dict(definition, sort=[{"field": "Title", "descending": n % 2 == 0}]))


long_parts = [{"field": "Title", "op": "contains", "value": "Я" * 270}] * 98
long_filter = {"not": {"any": long_parts}}
is_due = {"field": "Due", "op": "at_most", "value": "this_week"}
mine = {"all": [{"field": "Owner", "op": "is_me"}, is_due]}
anns = {"name": "Ann's", "filter": {"all": [{"field": "Owner", "op": "equal", "value": "ann"}, is_due]}}

server = served.start()
try:
    root = served.Member("root")
    for name, kind in [("Title", "text"), ("Owner", "person"), ("Due", "date")]:
        root.call("POST", "/fields", {"name": name, "kind": kind})
    ann, bo = root.add_member("ann"), root.add_member("bo")
    bos_view = follow_new(bo, anns)
    long_view = follow_new(ann, {"name": "Long", "filter": long_filter})
    for _ in range(20):
        follow_new(ann, {"name": "Mine", "filter": mine})
    with ThreadPoolExecutor(16) as pool:
        list(pool.map(add_records, [RECORDS // 16] * 16))

    save_sorts(bo, bos_view, anns)
    check_inbox("200 saves of the sort", bo, view_count=1, news=RECORDS, seconds=3)
    check_inbox("a long filter", ann, view_count=1, news=0, seconds=3)
    ann.call("DELETE", long_view)
    check_inbox("twenty views", ann, view_count=20, news=0, seconds=10)
finally:
    server.kill()
    server.wait()
