#!/usr/bin/env python3
"""Puts the most fields and choices in order, and sorts a full list by as many as a view can."""
import http.client
import json
import os
import random
import subprocess
import time
from concurrent.futures import ThreadPoolExecutor

PASSWORD = "a long password"
RECORDS, FIELDS, CHOICES = 100_000, 100, 200
USED = 6  # The view is grouped by one field, and sorted by five.


def start():
    settings = dict(os.environ, ADMIN_NAME="root", ADMIN_PASSWORD=PASSWORD)
    with open("server.log", "a") as log:
        server = subprocess.Popen(
            [os.environ["PROGRAM"]], env=settings, stdout=subprocess.PIPE, stderr=log
        )
    assert server.stdout.readline(), "the server didn't start"
    return server


def connect():
    return http.client.HTTPConnection("127.0.0.1", int(os.environ["PORT"]))


def call(method, path, body=None, connection=None):
    connection = connection or connect()
    connection.request(method, path, None if body is None else json.dumps(body), headers)
    response = connection.getresponse()
    reply = response.read()
    assert response.status < 300, (method, path, response.status, reply[:300])
    return json.loads(reply)


def add_fields(ids):
    choices = [str(choice) for choice in range(CHOICES)]
    for field in ids:
        call("POST", "/fields", {"name": str(field), "kind": "choice", "choices": choices})


def add_records(some):
    connection = connect()
    for record in some:
        values = {str(field): str(choice) for field, choice in enumerate(record)}
        call("POST", "/records", {"values": values}, connection)


def open_view(view):
    return f"{view}/visits/{call('POST', view + '/visits')['number']}"


def check_pages(visit, orders):
    places = [{choice: place for place, choice in enumerate(order)} for order in orders]
    expected = sorted(
        records, key=lambda record: [places[i][record[i]] * (-1) ** i for i in range(USED)]
    )
    for first in [0, RECORDS // 2 - 100, RECORDS - 200]:
        began = time.monotonic()
        page = call("GET", f"{visit}/records?limit=200&from={first}")
        print(f"a page: {time.monotonic() - began:.2f} s", flush=True)
        shown = [[int(choice) for choice in row["values"].values()] for row in page["records"]]
        assert shown == expected[first : first + 200]


random.seed(1)
records = [random.choices(range(CHOICES), k=USED) for _ in range(RECORDS)]
orders = [random.sample(range(CHOICES), CHOICES) for _ in range(FIELDS)]
headers = {"content-type": "application/json"}
server = start()
try:
    token = call("POST", "/login", {"name": "root", "password": PASSWORD})["token"]
    headers["authorization"] = "Bearer " + token
    add_fields(range(USED))
    with ThreadPoolExecutor(16) as pool:
        list(pool.map(add_records, [records[i::16] for i in range(16)]))
    add_fields(range(USED, FIELDS))

    sort = [{"field": str(i), "descending": i % 2 == 1} for i in range(1, USED)]
    definition = {"name": "Board", "group": {"field": "0"}, "sort": sort}
    view = "/views/" + call("POST", "/views", definition)["id"]
    earlier = open_view(view)

    began = time.monotonic()
    for field, order in enumerate(orders):
        call("PUT", f"/fields/{field}/order", {"choices": order})
    print(f"{FIELDS} fields put in order: {time.monotonic() - began:.2f} s", flush=True)
    server.kill()
    server.wait()

    server = start()
    for field, order in zip(call("GET", "/fields")["fields"], orders, strict=True):
        assert field["choices"] == [{"id": choice, "name": str(choice)} for choice in order]
    check_pages(earlier, [range(CHOICES)] * USED)
    check_pages(open_view(view), orders)
finally:
    server.kill()
    server.wait()
