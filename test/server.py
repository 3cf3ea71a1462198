"""Starts and calls the built server, for the scripts in this folder.

The server's path is in PROGRAM, and a port is in PORT.
"""
import contextlib
import http.client
import json
import os
import socket
import subprocess
import time

PROGRAM = os.environ["PROGRAM"]
PORT = int(os.environ["PORT"])


def token(name):
    return f"token-of-{name}-for-tests"


def environment(trains):
    """Has tokens for those trains, for the engineer `erin` and for `depot`."""
    lists = {"TRAIN_TOKENS": trains, "ENGINEER_TOKENS": ["erin"], "DEPOT_TOKENS": ["depot"]}
    tokens = {key: ",".join(f"{n}:{token(n)}" for n in names) for key, names in lists.items()}
    return {**os.environ, **tokens}


@contextlib.contextmanager
def serving(trains, folder="."):
    """Runs the server on the data in that folder, and then kills it, as a crash would."""
    env = {**environment(trains), "DATA": os.path.join(folder, "data")}
    with open("server.log", "a") as log:
        server = subprocess.Popen([PROGRAM], env=env, stderr=log)
    try:
        while True:
            assert server.poll() is None, "the server didn't start: " + open("server.log").read()
            with contextlib.suppress(ConnectionRefusedError), socket.create_connection(("127.0.0.1", PORT)):
                break
            time.sleep(0.05)
        yield
    finally:
        server.kill()
        server.wait()


def call(caller, method, path, body=None, statuses=(200, 204)):
    """A body that's a string is sent as it is, and any other as JSON."""
    headers = {"Content-Type": "application/json", "Authorization": f"Bearer {token(caller)}"}
    sent = body if body is None or isinstance(body, str) else json.dumps(body)
    connection = http.client.HTTPConnection("127.0.0.1", PORT, timeout=300)
    connection.request(method, path, sent, headers)
    response = connection.getresponse()
    text = response.read()
    connection.close()
    assert response.status in statuses, (path, response.status, text)
    return json.loads(text) if text else None


def timed_get(path, tries=1):
    """Returns an engineer's reply and the shortest time, since other work may hold up any one try."""
    times = []
    for _ in range(tries):
        began = time.monotonic()
        reply = call("erin", "GET", path)
        times.append(time.monotonic() - began)
    return reply, min(times)
