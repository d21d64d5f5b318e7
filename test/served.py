"""Starts the built server and calls it. This isn't a test, but the scripts share it."""
import http.client
import json
import os
import subprocess

PASSWORD = "a long password"


def start():
    settings = dict(os.environ, ADMIN_NAME="root", ADMIN_PASSWORD=PASSWORD)
    with open("server.log", "a") as log:
        server = subprocess.Popen(
            [os.environ["PROGRAM"]], env=settings, stdout=subprocess.PIPE, stderr=log
        )
    assert server.stdout.readline(), "the server didn't start"
    return server


def connect():
    return http.client.HTTPConnection("127.0.0.1", int(os.environ["PORT"]))


class Member:
    """A member who has logged in."""

    def __init__(self, name):
        self.headers = {"content-type": "application/json"}
        token = self.call("POST", "/login", {"name": name, "password": PASSWORD})["token"]
        self.headers["authorization"] = "Bearer " + token

    def call(self, method, path, body=None, status=None, connection=None):
        connection = connection or connect()
        sent = None if body is None else json.dumps(body, ensure_ascii=False).encode()
        connection.request(method, path, sent, self.headers)
        response = connection.getresponse()
        reply = response.read()
        is_expected = response.status == status if status else response.status < 300
        assert is_expected, (method, path, response.status, reply[:300])
        return json.loads(reply) if reply else None

    def add_member(self, name):
        self.call("POST", "/members", {"name": name, "password": PASSWORD})
        return Member(name)

    def follow(self, view):
        self.call("PUT", view + "/mark", {"visit": self.call("POST", view + "/visits")["number"]})
