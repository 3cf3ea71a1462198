#!/usr/bin/env python3
"""Checks that the built server's reports answer for trains with many measured wheels.

Usage: many_wheels.py [TRAINS WHEELS]
Without those, it checks that no report takes much longer per wheel for 64 wheels than for two.
The server's path is in PROGRAM, and a port is in PORT.
"""
import json
import sys
import tempfile
import time
from concurrent.futures import ThreadPoolExecutor
from datetime import datetime, timedelta, timezone

from server import call, serving, timed_get

START = datetime(2003, 1, 1, tzinfo=timezone.utc)
MONTH = "from=2003-01-03&to=2003-02-02"
DAYS, BEACONS = 33, 400
TRIPS = 5 if sys.argv[1:] else 2


def trip(day, n, wheels, coasts=True):
    """A pulse is a millimeter, and every stretch is counted exactly."""
    return [
        {
            "trip": f"{day}-{n}",
            "number": step,
            "at": (START + timedelta(days=day, hours=5 + 3 * n, seconds=25 * step)).isoformat(),
            "beacon": f"B{BEACONS - 1 - step if n % 2 else step}",
            "mode": ["braking", "driving", "coasting", "coasting"][step % 4] if coasts else "driving",
            "pulses": dict.fromkeys(wheels, step * 300_000),
        }
        for step in range(BEACONS)
    ]


def post(trains, passages):
    body = json.dumps({"passages": passages})
    for train in trains:
        assert call(train, "POST", "/passages", body)["stored"] == len(passages)


def check_fleet(folder, train_count, wheel_count, first_coasting_day=0, tries=1):
    """Returns how many seconds each report took."""
    trains = [f"t{n}" for n in range(train_count)]
    wheels = [f"w{n}" for n in range(wheel_count)]
    seconds = {}

    def check_wheels(name):
        reply, seconds[name] = timed_get("/wheels", tries)
        found = [(w["estimate"]["diameter_mm"], w["wear"]) for w in reply["wheels"]]
        wear = {"days": 30, "worn_mm": 0, "mm_per_30_days": 0} if first_coasting_day == 0 else None
        assert found == [(904, wear)] * train_count * wheel_count, found

    with serving(trains, folder):
        beacons = [{"beacon": f"B{n}", "position_m": n * 300} for n in range(BEACONS)]
        call("depot", "POST", "/beacons", {"track": "red", "since": START.isoformat(), "beacons": beacons})
        for train in trains:
            for wheel in wheels:
                call("depot", "PUT", f"/trains/{train}/wheels/{wheel}", {"pulses_per_turn": 2840, "setting_mm": 904})
        for day in range(DAYS):
            for n in range(TRIPS):
                post(trains, trip(day, n, wheels, coasts=day >= first_coasting_day))

        check_wheels("/wheels")
        for route in ["/track", "/faults"]:
            reply, seconds[route] = timed_get(f"{route}?{MONTH}", tries)
            # A day's estimate also covers the two days before it.
            days = min(DAYS - first_coasting_day + 2, 31)
            assert reply.pop("runs_examined") == train_count * wheel_count * days * TRIPS * (BEACONS - 1)
            assert not any(reply.values()), reply

        post(trains, trip(DAYS, 0, wheels)[:1])
        check_wheels("/wheels on a new day")

    for name, taken in seconds.items():
        print(f"{taken:6.2f} s  {name}, for {train_count} x {wheel_count} wheels", flush=True)
    return seconds


def check_report_while_trains_post(folder, train_count, wheel_count):
    """After about a minute of this, the store compacts its files, and ends the reads that are under way."""
    trains = [f"t{n}" for n in range(train_count)]
    wheels = [f"w{n}" for n in range(wheel_count)]

    def late_report():
        time.sleep(50)
        return timed_get(f"/track?{MONTH}")

    with serving(trains, folder), ThreadPoolExecutor() as pool:
        report, day = pool.submit(late_report), 0
        while not report.done():
            day -= 1
            post(trains, [passage for n in range(TRIPS) for passage in trip(day, n, wheels)])
        reply, taken = report.result()
    assert reply["runs_examined"] == train_count * wheel_count * 31 * TRIPS * (BEACONS - 1)
    print(f"{taken:6.2f} s  /track while trains post")


def check_growth(first_coasting_day):
    few, many = (
        check_fleet(tempfile.mkdtemp(dir="."), 1, wheel_count, first_coasting_day, tries=3) for wheel_count in (2, 64)
    )
    per_wheel = {name: round(many[name] / 64 / (few[name] / 2), 1) for name in few}
    assert max(per_wheel.values()) <= 2, f"each wheel took this many times as long: {per_wheel}"


if sys.argv[1:]:
    check_fleet(".", *map(int, sys.argv[1:]))
    check_report_while_trains_post(".", *map(int, sys.argv[1:]))
else:
    check_growth(first_coasting_day=0)
    check_growth(first_coasting_day=20)  # /wheels then looks for `wear` on every day, in vain.
