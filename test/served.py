"""Starts the built server and calls it. This isn't a test, but the scripts share it."""
import http.client
import json
import os
import subprocess
import time
from concurrent.futures import ThreadPoolExecutor
from contextlib import contextmanager

PASSWORD = "a long password"
CONNECTIONS = 16  # for many calls at once


class Server:
    """The built server, which runs until its `with` block ends."""

    def __enter__(self):
        self.start()
        return self

    def __exit__(self, *_):
        self.kill()

    def start(self):
        settings = dict(os.environ, ADMIN_NAME="root", ADMIN_PASSWORD=PASSWORD)
        with open("server.log", "a") as log:
            self.process = subprocess.Popen(
                [os.environ["PROGRAM"]], env=settings, stdout=subprocess.PIPE, stderr=log
            )
        assert self.process.stdout.readline(), "the server didn't start"

    def kill(self):
        self.process.kill()
        self.process.wait()

    def kill_and_restart(self):
        self.kill()
        self.start()

    def stop(self):
        self.process.terminate()
        assert self.process.wait(30) == 0, "the server didn't stop cleanly"


@contextmanager
def timed(label, limit=None):
    """Prints how long its block took, and fails if that reached `limit` seconds."""
    began = time.monotonic()
    yield
    taken = time.monotonic() - began
    print(f"{label}: {taken:.2f} s", flush=True)
    assert limit is None or taken < limit, f"{label} is too slow"


def connect():
    return http.client.HTTPConnection("127.0.0.1", int(os.environ["PORT"]))


class Member:
    """A member who has logged in."""

    def __init__(self, name):
        self.headers = {"content-type": "application/json"}
        token = self.call("POST", "/login", {"name": name, "password": PASSWORD})["token"]
        self.headers["authorization"] = "Bearer " + token

    def call(self, method, path, body=None, status=None, connection=None):
        connection = connection or connect()
        sent = None if body is None else json.dumps(body, ensure_ascii=False).encode()
        connection.request(method, path, sent, self.headers)
        response = connection.getresponse()
        reply = response.read()
        is_expected = response.status == status if status else response.status < 300
        assert is_expected, (method, path, response.status, reply[:300])
        return json.loads(reply) if reply else None

    def call_each(self, method, requests):
        """Sends each path and body, several at once. Returns the replies in the same order."""
        replies = [None] * len(requests)

        def send_share(first):
            connection = connect()
            for at in range(first, len(requests), CONNECTIONS):
                replies[at] = self.call(method, *requests[at], connection=connection)

        with ThreadPoolExecutor(CONNECTIONS) as pool:
            list(pool.map(send_share, range(CONNECTIONS)))
        return replies

    def add_member(self, name):
        self.call("POST", "/members", {"name": name, "password": PASSWORD})
        return Member(name)

    def add_records(self, records):
        """Adds a record with each of these values, and returns their ids."""
        requests = [("/records", {"values": values}) for values in records]
        return [reply["id"] for reply in self.call_each("POST", requests)]

    def add_view(self, definition):
        """Returns the view's path."""
        return "/views/" + self.call("POST", "/views", definition)["id"]

    def open_view(self, view):
        """Returns the visit's path."""
        return f"{view}/visits/{self.call('POST', view + '/visits')['number']}"

    def follow_new(self, definition):
        """Adds a view, marks a first visit to it, and returns its path."""
        view = self.add_view(definition)
        self.open_view(view)
        self.call("PUT", view + "/mark", {"visit": 1})
        return view
