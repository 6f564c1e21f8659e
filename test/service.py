# Helpers for the scripts here. Each gets the built program's path in PROGRAM, a free port in PORT,
# and an empty database in DATABASE_URL.
import contextlib
import http.client
import json
import os
import socket
import subprocess
import time
from urllib.parse import urlencode

PORT = int(os.environ["PORT"])
TOKEN = "the-marshals-token-for-tests"

# A reply holds up its core while it's written. An order or an edition with every warning is 13 MB.
# Only `published` can have each warning twice.
MAX_REPLY_BYTES = 20_000_000


@contextlib.contextmanager
def running(port=PORT):
    """Runs a copy of the server, from when it's listening until the block ends and kills it."""
    settings = {**os.environ, "MARSHAL_TOKEN": TOKEN, "PORT": str(port)}
    server = subprocess.Popen([os.environ["PROGRAM"]], env=settings)
    try:
        while not is_listening(port):
            assert server.poll() is None, "the server didn't start"
            time.sleep(0.05)
        yield server
    finally:
        server.kill()
        server.wait()


def is_listening(port):
    with socket.socket() as probe:
        return probe.connect_ex(("127.0.0.1", port)) == 0


def call(method, path, body=None, port=PORT, key=None, max_bytes=MAX_REPLY_BYTES):
    """Calls as the marshal, and returns the response's status and its JSON body."""
    headers = {"Content-Type": "application/json", "Authorization": f"Bearer {TOKEN}"}
    if key:
        headers["Idempotency-Key"] = key
    with contextlib.closing(http.client.HTTPConnection("127.0.0.1", port, timeout=60)) as connection:
        connection.request(method, path, None if body is None else json.dumps(body), headers)
        response = connection.getresponse()
        reply = response.read()
        assert len(reply) <= max_bytes, f"{method} {path} sent {len(reply)} bytes"
        return response.status, json.loads(reply or "null")


def create(path, **fields):
    status, reply = call("POST", path, fields)
    assert status == 201, reply
    return reply["id"]


def read(path):
    status, reply = call("GET", path)
    assert status == 200, reply
    return reply


def read_list(path, **query):
    """Follows a list's pages to their end, and returns all of its items."""
    page = read(f"{path}?{urlencode(query)}")
    items = page["items"]
    while "next" in page:
        page = read(f"{path}?{urlencode({**query, 'after': page['next']})}")
        items += page["items"]
    return items
