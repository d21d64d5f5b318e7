#!/usr/bin/env python3
"""Runs the built server on real sockets and files."""
import http.client
import json
import os
import subprocess

PASSWORD = "a long password"


def start():
    settings = dict(os.environ, ADMIN_NAME="root", ADMIN_PASSWORD=PASSWORD)
    server = subprocess.Popen([os.environ["PROGRAM"]], env=settings, stdout=subprocess.PIPE)
    assert server.stdout.readline(), "the server didn't start"
    return server


class Client:
    def __init__(self):
        self.connection = http.client.HTTPConnection("127.0.0.1", int(os.environ["PORT"]))
        self.headers = {"content-type": "application/json"}
        token = self.call("POST", "/login", {"name": "root", "password": PASSWORD})["token"]
        self.headers["authorization"] = "Bearer " + token

    def call(self, method, path, body=None, status=None):
        text = None if body is None else json.dumps(body)
        self.connection.request(method, path, text, self.headers)
        response = self.connection.getresponse()
        reply = response.read()
        is_expected = response.status == status if status else response.status < 300
        assert is_expected, (method, path, response.status, reply[:300])
        return json.loads(reply) if reply else None


server = start()
try:
    Client().call("POST", "/fields", {"name": "Title", "kind": "text"})
    server.kill()
    server.wait()

    server = start()
    Client().call("POST", "/fields", {"name": "Title", "kind": "text"}, status=409)
    server.terminate()
    assert server.wait(30) == 0, "the server didn't stop cleanly"
finally:
    server.kill()
