#!/usr/bin/env python3
"""Deletes a view that 3,000 members have each opened 100 times.

Run it in an empty folder, with the built server's path in PROGRAM and a free port in PORT.
"""
import os
import sys
import time
from concurrent.futures import ThreadPoolExecutor

sys.path.insert(0, os.path.join(os.path.dirname(__file__), "..", "test"))
import served

READERS, VISITS = 3000, 100


def read_often(reader):
    connection = served.connect()
    for _ in range(VISITS):
        reader.call("POST", view + "/visits", connection=connection)
    reader.call("PUT", view + "/mark", {"visit": 1})


def check_gone():
    ann.call("DELETE", view, status=404)
    bo = readers[-1]
    assert bo.call("GET", "/inbox")["views"] == []
    for path in ["", "/visits", "/visits/1/records", "/visits/100/changes"]:
        bo.call("GET", view + path, status=404)


server = served.start()
try:
    root = served.Member("root")
    ann = root.add_member("ann")
    view = "/views/" + ann.call("POST", "/views", {"name": "All", "is_shared": True})["id"]
    with ThreadPoolExecutor(4) as pool:
        readers = list(pool.map(root.add_member, [f"reader{n}" for n in range(READERS)]))
    with ThreadPoolExecutor(16) as pool:
        list(pool.map(read_often, readers))

    began = time.monotonic()
    ann.call("DELETE", view, status=204)
    print(f"deleting the view: {time.monotonic() - began:.2f} s", flush=True)
    check_gone()
    server.kill()
    server.wait()

    server = served.start()
    check_gone()
finally:
    server.kill()
    server.wait()
