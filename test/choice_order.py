#!/usr/bin/env python3
"""Puts the most fields and choices in order, and sorts a full list by as many as a view can."""
import random

from served import Member, Server, timed

RECORDS, FIELDS, CHOICES = 100_000, 100, 200
USED = 6  # The view is grouped by one field, and sorted by five.


def add_fields(ids):
    choices = [str(choice) for choice in range(CHOICES)]
    for field in ids:
        root.call("POST", "/fields", {"name": str(field), "kind": "choice", "choices": choices})


def check_pages(visit, orders):
    places = [{choice: place for place, choice in enumerate(order)} for order in orders]
    expected = sorted(
        records, key=lambda record: [places[i][record[i]] * (-1) ** i for i in range(USED)]
    )
    for first in [0, RECORDS // 2 - 100, RECORDS - 200]:
        with timed("a page"):
            page = root.call("GET", f"{visit}/records?limit=200&from={first}")
        shown = [[int(choice) for choice in row["values"].values()] for row in page["records"]]
        assert shown == expected[first : first + 200]


random.seed(1)
records = [random.choices(range(CHOICES), k=USED) for _ in range(RECORDS)]
orders = [random.sample(range(CHOICES), CHOICES) for _ in range(FIELDS)]
with Server() as server:
    root = Member("root")
    add_fields(range(USED))
    root.add_records(
        {str(field): str(choice) for field, choice in enumerate(record)} for record in records
    )
    add_fields(range(USED, FIELDS))

    sort = [{"field": str(i), "descending": i % 2 == 1} for i in range(1, USED)]
    definition = {"name": "Board", "group": {"field": "0"}, "sort": sort}
    view = root.add_view(definition)
    earlier = root.open_view(view)

    with timed(f"{FIELDS} fields put in order"):
        for field, order in enumerate(orders):
            root.call("PUT", f"/fields/{field}/order", {"choices": order})

    server.kill_and_restart()
    for field, order in zip(root.call("GET", "/fields")["fields"], orders, strict=True):
        assert field["choices"] == [{"id": choice, "name": str(choice)} for choice in order]
    check_pages(earlier, [range(CHOICES)] * USED)
    check_pages(root.open_view(view), orders)
