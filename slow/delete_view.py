#!/usr/bin/env python3
"""Deletes a view that 3,000 members have each opened 100 times.

Run it in an empty folder, with the built server's path in PROGRAM and a free port in PORT.
"""
import os
import sys
from concurrent.futures import ThreadPoolExecutor

sys.path.insert(0, os.path.join(os.path.dirname(__file__), "..", "test"))
from served import Member, Server, connect, timed

READERS, VISITS = 3000, 100


def read_often(reader):
    connection = connect()
    for _ in range(VISITS):
        reader.call("POST", view + "/visits", connection=connection)
    reader.call("PUT", view + "/mark", {"visit": 1})


def check_gone():
    ann.call("DELETE", view, status=404)
    bo = readers[-1]
    assert bo.call("GET", "/inbox")["views"] == []
    for path in ["", "/visits", "/visits/1/records", "/visits/100/changes"]:
        bo.call("GET", view + path, status=404)


with Server() as server:
    root = Member("root")
    ann = root.add_member("ann")
    view = ann.add_view({"name": "All", "is_shared": True})
    with ThreadPoolExecutor(4) as pool:
        readers = list(pool.map(root.add_member, [f"reader{n}" for n in range(READERS)]))
    with ThreadPoolExecutor(16) as pool:
        list(pool.map(read_often, readers))

    with timed("deleting the view"):
        ann.call("DELETE", view, status=204)
    check_gone()

    server.kill_and_restart()
    check_gone()
