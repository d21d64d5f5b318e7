#!/usr/bin/env python3
"""Times the inboxes of a reader whose own edits may be behind each of 100,000 arrivals."""
from served import Member, Server, timed

RECORDS = 100_000
COUNTS = ["previous_total", "arrived", "left", "moved", "total", "news"]


def check_inbox(label, reader, view_count, news, seconds):
    with timed(label, limit=seconds):
        entries = reader.call("GET", f"/inbox?limit={view_count}")["views"]
    counts = [[entry[count] for count in COUNTS] for entry in entries]
    assert counts == [[0, RECORDS, 0, 0, RECORDS, news]] * view_count, counts


def save_sorts(owner, view, definition):
    for n in range(200):
        sort = [{"field": "Title", "descending": n % 2 == 0}]
        owner.call("PUT", view, dict(definition, sort=sort))


long_parts = [{"field": "Title", "op": "contains", "value": "Я" * 270}] * 98
long_filter = {"not": {"any": long_parts}}
is_due = {"field": "Due", "op": "at_most", "value": "this_week"}
mine = {"all": [{"field": "Owner", "op": "is_me"}, is_due]}
is_anns = {"field": "Owner", "op": "equal", "value": "ann"}
anns = {"name": "Ann's", "filter": {"all": [is_anns, is_due]}}

with Server():
    root = Member("root")
    for name, kind in [("Title", "text"), ("Owner", "person"), ("Due", "date")]:
        root.call("POST", "/fields", {"name": name, "kind": kind})
    ann, bo = root.add_member("ann"), root.add_member("bo")
    bos_view = bo.follow_new(anns)
    long_view = ann.follow_new({"name": "Long", "filter": long_filter})
    for _ in range(20):
        ann.follow_new({"name": "Mine", "filter": mine})
    ann.add_records([{"Title": "Задача", "Owner": "ann", "Due": "2020-01-01"}] * RECORDS)

    save_sorts(bo, bos_view, anns)
    check_inbox("200 saves of the sort", bo, view_count=1, news=RECORDS, seconds=3)
    check_inbox("a long filter", ann, view_count=1, news=0, seconds=3)
    ann.call("DELETE", long_view)
    check_inbox("twenty views", ann, view_count=20, news=0, seconds=10)
