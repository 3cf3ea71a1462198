#!/usr/bin/env python3
"""Checks that the built server's reports answer for trains with many measured wheels.

Usage: many_wheels.py [TRAINS WHEELS]
The server's path is in PROGRAM, and a port is in PORT.
"""
import contextlib
import http.client
import json
import os
import socket
import subprocess
import sys
import tempfile
import time
from datetime import datetime, timedelta, timezone

PORT = int(os.environ["PORT"])
START = datetime(2003, 1, 1, tzinfo=timezone.utc)
MONTH = "from=2003-01-03&to=2003-02-02"
DAYS, TRIPS, BEACONS = 33, 5, 400


def token(name):
    return f"token-of-{name}-for-tests"


@contextlib.contextmanager
def serving(trains):
    """Runs the server on empty data."""
    lists = {"TRAIN_TOKENS": trains, "ENGINEER_TOKENS": ["erin"], "DEPOT_TOKENS": ["depot"]}
    tokens = {key: ",".join(f"{n}:{token(n)}" for n in names) for key, names in lists.items()}
    with tempfile.TemporaryDirectory(dir=".") as folder, open("server.log", "a") as log:
        env = {**os.environ, **tokens, "DATA": os.path.join(folder, "data")}
        server = subprocess.Popen([os.environ["PROGRAM"]], env=env, stderr=log)
        try:
            while True:
                assert server.poll() is None, "the server didn't start: " + open("server.log").read()
                with contextlib.suppress(ConnectionRefusedError), socket.create_connection(("127.0.0.1", PORT)):
                    break
                time.sleep(0.05)
            yield
        finally:
            server.kill()
            server.wait()


def call(caller, method, path, body=None):
    headers = {"Content-Type": "application/json", "Authorization": f"Bearer {token(caller)}"}
    connection = http.client.HTTPConnection("127.0.0.1", PORT, timeout=300)
    connection.request(method, path, body, headers)
    response = connection.getresponse()
    text = response.read()
    connection.close()
    assert response.status in (200, 204), (path, response.status, text)
    return json.loads(text) if text else None


def trip(day, n, wheels):
    """A pulse is a millimeter, and every stretch is counted exactly."""
    return [
        {
            "trip": f"{day}-{n}",
            "number": step,
            "at": (START + timedelta(days=day, hours=5 + 3 * n, seconds=25 * step)).isoformat(),
            "beacon": f"B{BEACONS - 1 - step if n % 2 else step}",
            "mode": ["braking", "driving", "coasting", "coasting"][step % 4],
            "pulses": dict.fromkeys(wheels, step * 300_000),
        }
        for step in range(BEACONS)
    ]


def post(trains, passages):
    body = json.dumps({"passages": passages})
    for train in trains:
        assert call(train, "POST", "/passages", body)["stored"] == len(passages)


def timed_get(path):
    began = time.monotonic()
    reply = call("erin", "GET", path)
    return reply, time.monotonic() - began


def check_fleet(train_count, wheel_count):
    """Returns how many seconds each report took."""
    trains = [f"t{n}" for n in range(train_count)]
    wheels = [f"w{n}" for n in range(wheel_count)]
    seconds = {}

    def check_wheels(name):
        reply, seconds[name] = timed_get("/wheels")
        found = [(w["estimate"]["diameter_mm"], w["wear"]) for w in reply["wheels"]]
        wear = {"days": 30, "worn_mm": 0, "mm_per_30_days": 0}
        assert found == [(904, wear)] * train_count * wheel_count, found

    with serving(trains):
        beacons = [{"beacon": f"B{n}", "position_m": n * 300} for n in range(BEACONS)]
        call("depot", "POST", "/beacons", json.dumps({"track": "red", "since": START.isoformat(), "beacons": beacons}))
        for train in trains:
            for wheel in wheels:
                call("depot", "PUT", f"/trains/{train}/wheels/{wheel}", '{"pulses_per_turn": 2840, "setting_mm": 904}')
        for day in range(DAYS):
            for n in range(TRIPS):
                post(trains, trip(day, n, wheels))

        check_wheels("/wheels")
        for route in ["/track", "/faults"]:
            reply, seconds[route] = timed_get(f"{route}?{MONTH}")
            assert reply.pop("runs_examined") == train_count * wheel_count * 31 * TRIPS * (BEACONS - 1)
            assert not any(reply.values()), reply

        post(trains, trip(DAYS, 0, wheels)[:1])
        check_wheels("/wheels on a new day")

    for name, taken in seconds.items():
        print(f"{taken:6.2f} s  {name}, for {train_count} x {wheel_count} wheels", flush=True)
    return seconds


check_fleet(*map(int, sys.argv[1:] or (2, 12)))
