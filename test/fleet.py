#!/usr/bin/env python3
"""Simulates a noisy metro with planted faults, and checks that the built server finds just those.

Usage: fleet.py [TRAINS DAYS TRIPS_PER_DAY STRETCHES]
The server's path is in PROGRAM, and a port is in PORT.
"""
import json
import math
import os
import random
import subprocess
import sys
import time
from concurrent.futures import ThreadPoolExecutor
from datetime import datetime, timedelta, timezone

from server import PROGRAM, call, environment, serving, timed_get, token

TRAIN_COUNT, DAYS, TRIPS, STRETCHES = map(int, sys.argv[1:] or (8, 10, 10, 80))
MAX_BODY = 1 << 20
rng = random.Random(int(os.environ.get("SEED", 1)))

TRAINS = [f"t{n}" for n in range(TRAIN_COUNT)]
WHEELS = ["front", "rear"]
PULSES_PER_TURN = 200
WEAR_PER_DAY = 0.03
TODAY = datetime.now(timezone.utc).replace(hour=0, minute=0, second=0, microsecond=0)
START = TODAY - timedelta(days=DAYS)

# Every fourth beacon is at a station, so trains drive for a stretch, coast for two and brake.
POSITIONS = [0]
for _ in range(STRETCHES):
    POSITIONS.append(POSITIONS[-1] + rng.randint(120, 420))

MOVED = {10: 1.5, 24: -3.0, 51: 2.0}  # These move two days before the end. 24 is at a station.
ALSO_MOVED = {31: -2.0, 32: -2.0, STRETCHES: 3.0}  # So do two neighbors and the last, which show as:
WRONG_LENGTHS = {(30, 31): -2.0, (32, 33): 2.0, (STRETCHES - 1, STRETCHES): 3.0}
SLIPPERY = {(39, 40), (40, 41), (63, 64)}  # The first two are the two sides of a station.
DEAD = 70  # No train reads this one.
STALE = ("t1", "rear")  # Its setting is 5 mm too large.
REPROFILED = "t2"  # Its wheels lose 12 mm, and nobody updates their settings.
REPROFILED_AT = START + timedelta(days=DAYS - 2, hours=2)
BAD_BRAKES = ["t3", "t4"]  # They slide everywhere.
SENDS_MIXED = TRAINS[::2]  # The others say "braking" if they braked at all.
BUSY = "busy"  # It's not one of the fleet, and posts as much as a train may.


def diameter(train, wheel, at):
    new = 840 - TRAINS.index(train) % 50 - 3 * WHEELS.index(wheel)
    lost = 12 if train == REPROFILED and at >= REPROFILED_AT else 0
    return new - lost - WEAR_PER_DAY * (at - START) / timedelta(days=1)


def grip_error(train, stretch, mode):
    if mode == "coasting":
        return 0
    is_lost = stretch in SLIPPERY and rng.random() < 0.6
    is_lost |= train in BAD_BRAKES and mode == "braking" and rng.random() < 0.3
    return (-1 if mode == "braking" else 1) * rng.uniform(1, 8) if is_lost else 0


def reported_mode(train, modes):
    if train in SENDS_MIXED and {"braking", "driving"} <= modes:
        return "mixed"
    return next((m for m in ("braking", "driving") if m in modes), "coasting")


def trip(train, name, at, is_upward):
    """Returns the passages of one trip from end to end, less the few that the radio loses."""
    order = list(range(len(POSITIONS)))[:: 1 if is_upward else -1]
    moved = MOVED | ALSO_MOVED if at >= TODAY - timedelta(days=2) else {}
    per_meter = {w: 1000 * PULSES_PER_TURN / (math.pi * diameter(train, w, at)) for w in WHEELS}
    passages, modes, slipped, number = [], set(), 0, 0
    for step, beacon in enumerate(order):
        if step > 0:
            mode = ["braking", "driving", "coasting", "coasting"][step % 4]
            modes.add(mode)
            slipped += grip_error(train, tuple(sorted((order[step - 1], beacon))), mode)
        if beacon == DEAD or rng.random() < 0.02:
            continue
        position = POSITIONS[beacon] + moved.get(beacon, 0) + rng.gauss(0, 0.07)
        rolled = 100 + (position - POSITIONS[order[0]]) * (1 if is_upward else -1) + slipped
        number += 1
        if rng.random() >= 0.005:
            passages.append({
                "trip": name,
                "number": number,
                "at": (at + timedelta(seconds=25 * step)).isoformat(),
                "beacon": f"B{beacon}",
                "mode": reported_mode(train, modes),
                "pulses": {w: int(rolled * per_meter[w]) for w in WHEELS},
            })
        modes = set()
    return passages


def get(path):
    reply, seconds = timed_get(path)
    print(f"{seconds:6.2f} s  GET {path}", flush=True)
    return reply


def post_everything():
    beacons = [{"beacon": f"B{n}", "position_m": p} for n, p in enumerate(POSITIONS)]
    call("depot", "POST", "/beacons", {"track": "red", "since": START.isoformat(), "beacons": beacons})
    for train in TRAINS:
        for wheel in WHEELS:
            setting = diameter(train, wheel, START) + (5 if (train, wheel) == STALE else 0)
            body = {"pulses_per_turn": PULSES_PER_TURN, "setting_mm": setting}
            call("depot", "PUT", f"/trains/{train}/wheels/{wheel}", body)

    for day in range(DAYS):
        for train in TRAINS:
            first = START + timedelta(days=day, hours=5)
            passages = []
            for n in range(TRIPS):
                at = first + timedelta(seconds=30 * STRETCHES * n)
                passages += trip(train, f"{day}-{n}", at, n % 2 == 0)
            rng.shuffle(passages)
            assert call(train, "POST", "/passages", {"passages": passages})["stored"] == len(passages)


def post_wheel_changes():
    for wheel in WHEELS:
        path = f"/trains/{REPROFILED}/wheels/{wheel}/changes"
        call("depot", "POST", path, {"at": REPROFILED_AT.isoformat()})


def check_wheels():
    wheels = get("/wheels")["wheels"]
    to_update = {(w["train"], w["wheel"]) for w in wheels if w["status"] != "ok"}
    assert to_update == {STALE, (REPROFILED, "front"), (REPROFILED, "rear")}, to_update
    for w in wheels:
        assert abs(w["estimate"]["diameter_mm"] - diameter(w["train"], w["wheel"], TODAY)) < 0.2, w
        if DAYS <= 14 or w["train"] == REPROFILED:
            assert w["wear"] is None, w
        else:
            assert w["wear"]["days"] == min(DAYS - 1, 30), w
            assert abs(w["wear"]["worn_mm"] - WEAR_PER_DAY * w["wear"]["days"]) < 0.2, w

    path = f"/trains/{REPROFILED}/wheels/front"
    year = f"from={(TODAY - timedelta(days=365)).date()}&to={TODAY.date()}"
    estimates = get(f"{path}/diameters?{year}")["estimates"]
    assert len(estimates) == DAYS, estimates
    for day, estimate in enumerate(estimates):
        real = diameter(REPROFILED, "front", START + timedelta(days=day, hours=12))
        assert abs(estimate["diameter_mm"] - real) < 0.2, (estimate, real)

    runs = get(f"{path}/runs?day={START.date()}")["runs"]
    assert sum(f"B{DEAD}" in run["missed"] for run in runs) == TRIPS


def get_last_days(route, days):
    last = TODAY - timedelta(days=1)
    return get(f"{route}?from={(TODAY - timedelta(days=days)).date()}&to={last.date()}")


def check_faults(days, is_change_posted):
    expected = []
    for age in range(1, min(days, DAYS) + 1):
        day = (TODAY - timedelta(days=age)).date()
        if day == REPROFILED_AT.date() and not is_change_posted:
            expected.append((str(day), REPROFILED, "miscounts", WHEELS))
        expected += [(str(day), train, "slides", WHEELS) for train in BAD_BRAKES]
    faults = get_last_days("/faults", days)["faults"]
    assert [(f["day"], f["train"], f["kind"], f["wheels"]) for f in faults] == expected, faults


def check_track(days):
    found = get_last_days("/track", days)
    shifts = {b["beacon"]: b["shift_m"] for b in found["misplaced_beacons"]}
    assert shifts.keys() == {f"B{n}" for n in MOVED}, shifts
    assert all(abs(shifts[f"B{n}"] - shift) < 0.1 for n, shift in MOVED.items()), shifts
    stretches = {(int(s["from"][1:]), int(s["to"][1:])) for s in found["slippery_stretches"]}
    assert stretches == SLIPPERY, found["slippery_stretches"]
    errors = {(int(s["from"][1:]), int(s["to"][1:])): s["error_m"] for s in found["wrong_lengths"]}
    assert list(errors) == list(WRONG_LENGTHS), errors
    assert all(abs(errors[stretch] - error) < 0.1 for stretch, error in WRONG_LENGTHS.items()), errors
    assert found["unusable_stretches"] == [], found["unusable_stretches"]


def check_track_while_a_train_posts():
    with ThreadPoolExecutor() as pool:
        report = pool.submit(check_track, days=31)
        at, slowest = datetime(2002, 1, 1, tzinfo=timezone.utc), 0
        while not report.done():
            at, began = at + timedelta(hours=1), time.monotonic()
            call("t0", "POST", "/passages", {"passages": trip("t0", "old", at, True)})
            slowest = max(slowest, time.monotonic() - began)
        report.result()
    print(f"{slowest:6.2f} s  the slowest POST /passages meanwhile")


def check_largest_bodies():
    """Posts as many of the smallest passages and beacons as a body holds."""
    def filled(item):
        count = (MAX_BODY - 200) // len(json.dumps(item(10_000)) + ", ")
        return [item(10_000 + n) for n in range(count)]

    at = "2001-01-01T00:00:00Z"
    beacons = filled(lambda n: {"beacon": f"{n}", "position_m": n})
    call("depot", "POST", "/beacons", {"track": "dense", "since": at, "beacons": beacons})
    passages = filled(lambda n: {
        "trip": "x", "number": n, "at": at, "beacon": f"{n}", "mode": "coasting", "pulses": {"rear": 1_000_000 + n * 76},
    })
    assert call("t0", "POST", "/passages", {"passages": passages})["stored"] == len(passages)
    assert len(get("/trains/t0/wheels/rear/runs?day=2001-01-01")["runs"]) == len(passages) - 1
    assert get("/track?to=2001-01-01")["runs_examined"] == len(passages) - 1

    # Two more trains outvote that one, and find every third stretch to be 2 m too long.
    longer = [{**p, "pulses": {"rear": 1_000_000 + (i + i // 3 * 2) * 76}} for i, p in enumerate(passages)]
    for train in TRAINS[1:3]:
        call(train, "POST", "/passages", {"passages": longer})
    assert len(get("/track?to=2001-01-01")["wrong_lengths"]) == (len(passages) - 1) // 3
    assert get("/faults?to=2001-01-01")["faults"] == []

    # A fourth counts 2 m too far on the stretches after those, where the other three are right.
    faulty = [
        {**p, "pulses": {"rear": p["pulses"]["rear"] + (i + 2) // 3 * 2 * 76}} for i, p in enumerate(passages)
    ]
    call("t5", "POST", "/passages", {"passages": faulty})
    [fault] = get("/faults?to=2001-01-01")["faults"]
    assert (fault["train"], fault["kind"], fault["off_runs"]) == ("t5", "miscounts", (len(passages) + 1) // 3), fault

    # Each of these is on a day of its own, which has to be counted.
    daily = filled(lambda n: {**passages[0], "at": f"{(TODAY - timedelta(days=n)).date()}T00:00:00Z"})
    assert call("t3", "POST", "/passages", {"passages": daily})["stored"] == len(daily)


def check_fullest_month():
    """A train fills each day that a month's reports read, with the longest names that there can be."""
    first = datetime(2003, 1, 1, tzinfo=timezone.utc)
    names = [f"{n:064}" for n in range(4)]
    beacons = [{"beacon": name, "position_m": n * 300} for n, name in enumerate(names)]
    call("depot", "POST", "/beacons", {"track": names[0], "since": first.isoformat(), "beacons": beacons})
    call("depot", "PUT", f"/trains/{BUSY}/wheels/w", {"pulses_per_turn": 2840, "setting_mm": 904})

    def passage(day, n):
        number = day * 10_000 + n
        return {
            "trip": names[0],
            "number": number,
            "at": (first + timedelta(days=day, seconds=n)).isoformat(),
            "beacon": names[abs(number % 6 - 3)],
            "mode": "coasting" if day < 30 else "driving",  # So /wheels has to read the whole month.
            "pulses": {"w": number * 300_000},
        }

    for day in range(33):
        for part in range(0, 10_000, 2500):
            call(BUSY, "POST", "/passages", {"passages": [passage(day, part + n) for n in range(2500)]})
    refused = call(BUSY, "POST", "/passages", {"passages": [passage(0, 10_000)]}, statuses=[409])
    assert refused["error"] == "too_many_passages", refused

    month = "from=2003-01-03&to=2003-02-02"
    assert get(f"/track?{month}")["runs_examined"] == 300_000
    assert get(f"/faults?{month}") == {"runs_examined": 300_000, "faults": []}
    assert len(get(f"/trains/{BUSY}/wheels/w/diameters?{month}")["estimates"]) == 30
    assert len(get(f"/trains/{BUSY}/wheels/w/runs?day=2003-01-03")["runs"]) == 10_000
    [wheel] = [w for w in get("/wheels")["wheels"] if w["train"] == BUSY]
    assert (wheel["status"], wheel["wear"]) == ("ok", {"days": 30, "worn_mm": 0, "mm_per_30_days": 0}), wheel


def check_bad_token_lists():
    for key, value in [
        ("DEPOT_TOKENS", f"depot:{token('t0')}"),
        ("DEPOT_TOKENS", f"erin:{token('other')}"),
        ("ENGINEER_TOKENS", f"t0:{token('other')}"),
        ("TRAIN_TOKENS", f"t.0:{token('t0')}"),
    ]:
        env = {**environment(TRAINS), key: value}
        ended = subprocess.run([PROGRAM], env=env, capture_output=True, timeout=30)
        assert ended.returncode == 2 and key.encode() in ended.stderr, ended


check_bad_token_lists()
with serving(TRAINS + [BUSY]):
    post_everything()
    check_faults(days=7, is_change_posted=False)
    check_track(days=7)
    post_wheel_changes()
with serving(TRAINS + [BUSY]):
    check_wheels()
    check_track(days=7)
    check_faults(days=31, is_change_posted=True)
    check_track_while_a_train_posts()
    check_largest_bodies()
    check_fullest_month()
