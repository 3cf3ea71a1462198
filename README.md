# Wheel Wear From Beacons

An HTTP service that compares metro wheel rotations with the known distances between track beacons. It estimates each measured wheel's diameter over time, and from the errors that are left it finds stretches where trains slide, beacons that seem to have moved and stretches of the wrong length.

## Run it

    stet build
    export TRAIN_TOKENS=t1:example-token-of-t1,t2:example-token-of-t2
    export DEPOT_TOKENS=depot:example-token-of-depot
    export ENGINEER_TOKENS=erin:example-token-of-erin
    tmp/main

Each list has `name:token` pairs, and a train's name there is its name everywhere. Use long random tokens. It listens on `HOST` and `PORT` (127.0.0.1:8080), and keeps its data in the folder `DATA` (data). If it's called by a host name, list that in `HOSTS`.

In another shell, the depot places six beacons and registers a wheel. A train coasts over them, and an engineer learns that the wheel is 835 mm, and not the 840 mm that the train assumes:

    as() { who=$1 route=$2; shift 2; curl -H "Authorization: Bearer [REDACTED]" "127.0.0.1:8080$route" "$@"; }

    as depot /beacons --json '{"track": "red", "since": "2027-01-01T00:00:00Z", "beacons": [
      {"beacon": "A", "position_m": 0},   {"beacon": "B", "position_m": 300},  {"beacon": "C", "position_m": 600},
      {"beacon": "D", "position_m": 900}, {"beacon": "E", "position_m": 1200}, {"beacon": "F", "position_m": 1500}]}'
    as depot /trains/t1/wheels/front -X PUT --json '{"pulses_per_turn": 200, "setting_mm": 840}'

    as t1 /passages --json '{"passages": [
      {"trip": "r1", "number": 1, "at": "2027-01-04T08:00:00Z", "beacon": "A", "mode": "driving",  "pulses": {"front": 0}},
      {"trip": "r1", "number": 2, "at": "2027-01-04T08:00:20Z", "beacon": "B", "mode": "coasting", "pulses": {"front": 22873}},
      {"trip": "r1", "number": 3, "at": "2027-01-04T08:00:40Z", "beacon": "C", "mode": "coasting", "pulses": {"front": 45745}},
      {"trip": "r1", "number": 4, "at": "2027-01-04T08:01:00Z", "beacon": "D", "mode": "coasting", "pulses": {"front": 68618}},
      {"trip": "r1", "number": 5, "at": "2027-01-04T08:01:20Z", "beacon": "E", "mode": "coasting", "pulses": {"front": 91490}},
      {"trip": "r1", "number": 6, "at": "2027-01-04T08:01:40Z", "beacon": "F", "mode": "coasting", "pulses": {"front": 114363}}]}'

    as erin '/wheels?status=needs_update'
    as erin '/track?to=2027-01-04'

## Routes

| Route | Who | What |
|-|-|-|
| `POST /passages` | A train | One passage or many, in any order. Repeats are harmless |
| `POST /beacons` | The depot | Where beacons are along a track, from a time on. Post one again when it's been moved or put back |
| `PUT /trains/:train/wheels/:wheel` | The depot | Registers a wheel, or records the diameter that its train is now set to |
| `POST /trains/:train/wheels/:wheel/changes` | The depot | `{"at": TIME}`, when the wheel was replaced or reprofiled. `DELETE …/changes/TIME` takes that back |
| `GET /wheels` | Engineers | Each wheel's estimate, and a status of `ok`, `needs_update` or `unknown`. Takes `status` and `tolerance_mm` |
| `GET /track` | Engineers | `slippery_stretches`, `misplaced_beacons` and `wrong_lengths`. Takes `from` and `to`: the last 7 days unless given, and 31 at most |
| `GET /trains/:train/wheels/:wheel/diameters` | Engineers | The estimates over time. Takes `from` and `to`: the last 31 days unless given, and 366 at most |
| `GET /trains/:train/wheels/:wheel/runs?day=DAY` | Engineers | A day's runs, each with its missed beacons and leftover error |
| `GET /trains/:train/wheels/:wheel`, `GET /beacons` | Engineers | What the depot posted. For more beacons, pass a reply's `next` as `cursor` |
| `GET /healthz` | Anyone | Whether it's up |

The depot can read all that engineers can. Days are in UTC. A body can have 1 MiB, and an error has a code in `error` and words in `message`.

A train starts a new `trip` when it reverses or resets its counters. `number` goes up by one for each beacon that it reads, and `pulses` has each wheel's running count. `mode` is about the way from the last beacon that it read: `coasting` if it coasted all the way, `braking` if it braked at all, and otherwise `driving`.

## How it decides

- **A run** is what one wheel counted between two beacons of a track. Its *error* is how far the wheel rolled, at its estimated size, less the surveyed length.
- **A diameter** is estimated for each day, as the median over the coasting runs of that day and the two before, since the last wheel change. It takes five runs. A setting needs updating when it's more than 2 mm off.
- **A beacon is misplaced** when its two sides have opposite errors of at least 0.5 m that cancel, to within 0.3 m and a tenth. Of each wheel's last five crossings, most have to show the same shift, and those have to come from at least three trains. A positive `shift_m` is toward higher positions. `may_be_poor_grip` says that a slide on one side and a spin on the other would look the same.
- **A stretch has a wrong length** when the median error of each wheel's last five runs over it, taken together, is at least 0.5 m either way. Those are the runs with a mode, in either direction. More than half have to agree with the median, to within 0.3 m and a tenth, and at least two trains need an agreeing run that poor grip can't explain: coasting, too far under braking, or too little under power. Neither of its beacons may be called misplaced. A positive `error_m` is longer than surveyed, and `trains` has all that agree. Look for a moved beacon at the end of a track, two moved neighbors or a mistake in the survey.
- **A stretch is slippery** when at least two trains slid on it (too little under braking) or spun (too much under power), by at least 1 m and 0.5%. What a beacon explains isn't counted, and a wrong length is first taken off the slides or spins of its own sign.

Some faults can't be told apart this way. Where trains only ever brake on a stretch, one that's too short looks like a slide, and where they only drive, one that's too long looks like a spin. Such a stretch is called slippery, so check the survey too if nearly every run on it slides or spins by the same amount. A wrong length hides that much of a slide or a spin of the other sign. A sound beacon between two that moved alike is called misplaced. And if half of a wheel's coasting is on one wrongly surveyed stretch, its estimate is wrong.

## What's proved, and what's tested

Proved, for all inputs:
- An estimate is the median over coasting runs that lie wholly in its period, and adding a run that wasn't coasting doesn't change it. A run only counts as coasting if every part of it was reported so. If most of the values are in a range, so is their median. Choosing the days' runs, and turning pulses into millimeters, are only tested.
- No estimate's period has a wheel change inside it, and the estimate that's given as current is from after the last change.
- A run over a missed beacon has exactly the length and the pulses of its two stretches added up. Splitting a day's passages into runs is only tested.
- A beacon is only called misplaced if three different trains each have a crossing with opposite errors of at least 0.5 m, in the direction that's reported. Collecting each beacon's crossings is only tested, and so is finding a beacon that has really moved.
- A length is only called wrong if neither of its beacons is called misplaced, and two different trains each have a run whose error is in the direction that's reported and can't come from poor grip. Collecting each stretch's runs, the size of the error and how many agree are only tested, and so is finding a length that's really wrong.
- Of the slides or spins of a wrong length's sign, exactly those that go at least 1 m and 0.5% beyond it are counted. Picking out those runs, and matching a stretch with its wrong length, are only tested.
- No route changes or removes a stored passage.

Checked on every write: a train reports only for itself, and only the depot changes beacons and wheels.

Only tested: all else about slippery stretches, the wheels' statuses, who may read, reading rows and writing replies, and that passages survive crashes, retries and races. test/fleet.py runs the built server against a simulated noisy fleet, and expects it to find the planted faults and nothing else. It has seen no real trains.

slow/large_fleet.sh does the same with 100 trains and 6.7 million passages. On four cores that took 0.5 GB of disk and 0.1 GB of memory, and `/wheels` took 0.5 s, a week of `/track` 2 s and a month 8 s.
