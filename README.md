# Wheel Wear From Beacons

An automatic metro train measures distance by counting the turns of a wheel, and corrects itself at beacons that are fixed along the track. Its count goes wrong when the wheel wears smaller, when it slips on the rail, or when a beacon isn't where it should be.

This HTTP service tells those causes apart. Trains post their counts at each beacon, and the depot posts where the beacons are and when wheels are changed. Engineers can then ask which wheels need a new diameter setting and how fast they wear, where the track is slippery, which beacons have moved, and which trains are faulty.

Start with [the words](#the-words-that-it-uses) and [the example](#try-it). If a reply puzzles you, look it up under [Limits](#limits). To see how far you can rely on one, read [what's proved](#whats-proved-and-whats-tested).

## The words that it uses

- The **survey** is the depot's list of where each beacon is, in meters along its track.
- A **stretch** is the track between two beacons, in either direction. If a train misses a beacon, it has gone over a longer stretch, with shorter ones inside it.
- A **passage** is a train's report at one beacon. It has each measured wheel's count of **pulses**, of which every turn gives a fixed number. A **trip** is a series of passages in which the train neither reverses nor resets its counters.
- A **run** is what one wheel counted over one stretch, on one trip. Its **mode** says whether the train was driving, coasting or braking, or `mixed` if it both drove and braked.
- A wheel's **setting** is the diameter that its train assumes, and its **estimate** is the one that this service works out. A coasting wheel doesn't slip, so only coasting runs are used for that.
- A run's **error** is how far the wheel rolled, at its estimated size, less the stretch's surveyed length.
- A **slide** is a braked wheel rolling too little, and a **spin** is a driven wheel rolling too much. Both are signs of **poor grip**.
- A **crossing** is a wheel's two runs on either side of a beacon, one right after the other. A beacon that has moved makes one too long and the other too short by as much.

## Try it

Build the server, give each caller a token, and start it:

    stet build
    export TRAIN_TOKENS=t1:example-token-of-t1,t2:example-token-of-t2
    export DEPOT_TOKENS=depot:example-token-of-depot
    export ENGINEER_TOKENS=erin:example-token-of-erin
    tmp/main

In another shell, define `as`, which calls it with someone's token. As the depot, post seven beacons, and register a wheel on each of two trains. These three calls reply with no body.

    as() { who=$1 route=$2; shift 2; curl -s -w '\n' -H "Authorization: Bearer [REDACTED]" "127.0.0.1:8080$route" "$@"; }
    as depot /beacons --json '{"track": "red", "since": "2027-01-01T00:00:00Z", "beacons": [
      {"beacon": "A", "position_m": 0},    {"beacon": "B", "position_m": 300},  {"beacon": "C", "position_m": 600},
      {"beacon": "D", "position_m": 900},  {"beacon": "E", "position_m": 1200}, {"beacon": "F", "position_m": 1500},
      {"beacon": "G", "position_m": 1800}]}'
    as depot /trains/t1/wheels/front -X PUT --json '{"pulses_per_turn": 200, "setting_mm": 840}'
    as depot /trains/t2/wheels/front -X PUT --json '{"pulses_per_turn": 200, "setting_mm": 835}'

Each train now coasts from A to F, and brakes from F to G. Both get `{"stored":7,"repeated":0}`.

    for train in t1 t2; do as $train /passages --json '{"passages": [
      {"trip": "r1", "number": 1, "at": "2027-01-04T08:00:00Z", "beacon": "A", "mode": "driving",  "pulses": {"front": 0}},
      {"trip": "r1", "number": 2, "at": "2027-01-04T08:00:20Z", "beacon": "B", "mode": "coasting", "pulses": {"front": 22873}},
      {"trip": "r1", "number": 3, "at": "2027-01-04T08:00:40Z", "beacon": "C", "mode": "coasting", "pulses": {"front": 45745}},
      {"trip": "r1", "number": 4, "at": "2027-01-04T08:01:00Z", "beacon": "D", "mode": "coasting", "pulses": {"front": 68618}},
      {"trip": "r1", "number": 5, "at": "2027-01-04T08:01:20Z", "beacon": "E", "mode": "coasting", "pulses": {"front": 91490}},
      {"trip": "r1", "number": 6, "at": "2027-01-04T08:01:40Z", "beacon": "F", "mode": "coasting", "pulses": {"front": 114363}},
      {"trip": "r1", "number": 7, "at": "2027-01-04T08:02:10Z", "beacon": "G", "mode": "braking",  "pulses": {"front": 136931}}]}'
    done

As an engineer, ask which wheels need a new setting. The replies are shown with line breaks added.

    as erin '/wheels?status=needs_update'

```json
{"wheels":[{"train":"t1","wheel":"front","status":"needs_update","setting_mm":840.00,
  "estimate":{"diameter_mm":834.98,"runs":5,"since":"2027-01-02T00:00:00.000Z","until":"2027-01-05T00:00:00.000Z"},
  "wear":null}]}
```

Five coasting runs show that t1's wheel is 834.98 mm, and not the 840 mm that the train assumes. t2's wheel is the same size, but it's set to 835 mm, which is near enough. `wear` is null until a wheel has estimates 14 days apart.

Then ask about the track, for the week up to that day:

    as erin '/track?to=2027-01-04'

```json
{"runs_examined":12,"misplaced_beacons":[],
  "slippery_stretches":[{"track":"red","from":"F","to":"G","slides":2,"braking_runs":2,"spins":0,"driving_runs":0,
    "worst_m":4.002,"trains":["t1","t2"]}],
  "wrong_lengths":[],"unusable_stretches":[]}
```

Both wheels rolled about 4 m too little while braking from F to G, so that stretch is called slippery, and its rails should be looked at. No train has coasted or driven there, so it could also be 4 m shorter than the survey says. The other lists are empty because the other ten runs were right. Always look at `runs_examined`: if it's 0, empty lists mean that nothing is known, and not that the track is sound.

## Run it for a fleet

Each list of tokens has `name:token` pairs, and a train's name there is its name everywhere. Use long random tokens. The server listens on `HOST` and `PORT`, which are 127.0.0.1 and 8080 unless you set them, and keeps its data in the folder `DATA`, or else in data. If it's called by a host name, list that in `HOSTS`.

| Route | Who | What |
|-|-|-|
| `POST /passages` | A train | One passage or many, in any order. Repeats are harmless. A train can have 10,000 in a day |
| `POST /beacons` | The depot | Where beacons are along a track, from a time on. A new place clears what was found beside a beacon. The same place clears nothing, unless its entry has `"put_back": true` |
| `PUT /trains/:train/wheels/:wheel` | The depot | Registers a wheel, or records the diameter that its train is now set to |
| `POST /trains/:train/wheels/:wheel/changes` | The depot | `{"at": TIME}`, when the wheel was replaced or reprofiled. `DELETE …/changes/TIME` takes that back |
| `GET /wheels` | Engineers | Each wheel's estimate, its `wear`, and a status of `ok`, `needs_update` or `unknown`. Takes `status` and `tolerance_mm` |
| `GET /track` | Engineers | `slippery_stretches`, `misplaced_beacons`, `wrong_lengths` and `unusable_stretches`. Takes `from` and `to`: the last 7 days unless given, and 31 at most |
| `GET /faults` | Engineers | `faults`: each train's `slides`, `spins` or `miscounts`, by day and newest first. Takes `from` and `to` as `/track` does |
| `GET /trains/:train/wheels/:wheel/diameters` | Engineers | The estimates over time. Takes `from` and `to`: the last 31 days unless given, and 366 at most |
| `GET /trains/:train/wheels/:wheel/runs?day=DAY` | Engineers | A day's runs, each with its missed beacons and leftover error |
| `GET /trains/:train/wheels/:wheel`, `GET /beacons` | Engineers | What the depot posted, `put_back` included. For more beacons, pass a reply's `next` as `cursor` |
| `GET /healthz` | Anyone | Whether it's up |

The depot can read all that engineers can. Days are in UTC. A body can have 1 MiB, and an error has a code in `error` and words in `message`.

A train starts a new `trip` when it reverses or resets its counters. `number` goes up by one for each beacon that it reads, and `pulses` has each wheel's running count. `mode` is about the way from the last beacon that it read: `coasting` if it coasted all the way, `mixed` if it both drove and braked, and otherwise `driving` or `braking`. A train that doesn't send `mixed` says `braking` if it braked at all.

## How it decides

Only what was posted is stored, and each report is worked out when it's asked for. So a late passage or a correction needs no repair work. These are the exact rules, and NOTES.md has a few finer points.

### Runs
A run that's joined from several reports is `mixed` if one of them is, or if they include both `driving` and `braking`. A `mixed` run is both a braking and a driving one. So it can be a slide or a spin, is counted in both `braking_runs` and `driving_runs`, and never rules out poor grip.

### Diameters and wear
A wheel's diameter is estimated for each day. It's the median over the coasting runs of that day and the two before, since the last wheel change. A setting needs updating when it's more than 2 mm off.

An estimate takes five runs, and they have to be spread along the line, so that one mistake in the survey can't decide it. There's none if half or more of them share any piece of track, in either direction. A run over a missed beacon counts for all the track that it covers, and runs that only meet at a beacon share none.

A wheel's `wear` compares its current estimate with the oldest one since its last change that's 14 to 30 days before, going by the days that they were estimated for. It's null if either is missing.
- `days` is how far apart they are, and `worn_mm` is the earlier diameter less the current one, so it's negative if the wheel now reads larger.
- `mm_per_30_days` is `worn_mm` times 30, divided by `days`, to the nearest 0.01 mm, with halves away from zero. It's rougher over fewer days: over 14, an error in either estimate counts about twice as much as over 30.

### Misplaced beacons
A crossing shows a shift when its two runs have opposite errors of at least 0.5 m that cancel, to within 0.3 m and a tenth. A beacon is misplaced when most of its crossings show the same shift, and those come from at least three trains. Only each wheel's last five crossings count. Where a trip reports a beacon several times in a row, its sides are the run up to the first report and the run from the last.

A positive `shift_m` is toward higher positions. `may_be_poor_grip` says that a slide on one side and a spin on the other would look the same.

### Wrong lengths
A stretch has a wrong length when wheels agree that it isn't as long as surveyed, and neither of its beacons is called misplaced. Look for a moved beacon at the end of a track, two moved neighbors or a mistake in the survey. A positive `error_m` is longer than surveyed, and `trains` has all that agree.

It goes by each wheel's last five runs there that have a mode, in either direction, taken together. All of these have to hold:
- Their median error is at least 0.5 m either way.
- More than half of them agree with the median, to within 0.3 m and a tenth.
- At least two trains have an agreeing run that poor grip can't explain. Its own error is at least 0.5 m, and it was coasting, rolled too far under braking, or rolled too little under power. Too far under braking doesn't count over a missed beacon if trains going that way drive on a part of the stretch, where they could have spun.

### The latest trains
A parked train's runs may all be from before something moved. So if all the trains' crossings don't show a beacon misplaced, the latest trains judge it again. They're the three that crossed it on the latest days, and any that tie with the third. Then each stretch without a wrong length is judged again in the same way, by its runs with a mode. Such a finding has just those trains' figures, and is otherwise like any other.

### Slippery stretches
A stretch is slippery when at least two trains slid or spun on it, by at least 1 m and 0.5% of its length. What a beacon explains isn't counted, and a wrong length is first taken off the slides or spins of its own sign.

A faulty train's day is left out, both in deciding and in every figure. That's its braking runs and slides if it's listed for `slides`, its driving runs and spins for `spins`, and all of those for `miscounts`.

### Unusable stretches
A run is left out if its error is over 50 m and over half of its length, and neither the run before nor the one after makes up for that. A stretch is unusable when runs of at least two trains are left out there, and those outnumber its examined runs. Runs that a placement cleared count as neither. `runs` and `trains` are those left out.

Little or nothing else can be found on such a stretch, so check the survey there, as for a mistyped position or two swapped beacons. A circle line's closing stretch, from its last beacon to its first, is listed too.

### Faulty trains
A train's fault goes with it along the line, to stretches where the other trains are fine. There are three kinds, and each has its own runs:

| `kind` | Its runs | The wheel rolled | What to look for |
|-|-|-|-|
| `slides` | `braking` and `mixed` | too little | Brakes that grab or drag, or wheel slide protection that isn't working. Check those wheels for flats |
| `spins` | `driving` and `mixed` | too much | Traction control or sanders that aren't working, or grease on those wheels |
| `miscounts` | `coasting` | too little or too much | A wheel that was changed or reprofiled, and isn't posted yet. Otherwise a pulse sensor or its cable |

A train is judged for each day and kind, with all of its wheels taken together.
- A run is *off* if its error is as large as a slide or a spin has to be, in the table's direction, and it has no shorter wrong length inside it. A *share* is off runs divided by runs.
- An off run *stands out* if at least two other trains, faulty or not, ran between the same two beacons in either direction, and did much better. Their share there, taken together, has to be lower than this train's share there, and at most a third of its share over the whole day.
- The train is faulty when at least five of its runs stand out, those are at least a tenth of its runs of that kind, and fewer than half of them share any piece of track.

A fault has the day's `runs` of its kind, its `off_runs` whether or not they stand out, and the `wheels` with a run that stands out. If a train has `miscounts`, only that is listed for the day.

## Limits

These are the known cases in which a reply misleads or fails. Find what you see among the headings.

### A wheel is `unknown`, or `runs_examined` is 0

- **A line needs coasting on three stretches at least,** with fewer than half of a wheel's coasting runs on any one. Otherwise that wheel gets no estimate, and `/track` can't use its runs.
- **On a short line, a beacon that's posted past its neighbor can cost the wheels their estimates,** since its stretches then overlap others. A run without an estimate is neither examined nor unusable, and its stretch isn't listed. So check the survey too if `runs_examined` is 0 or wheels are `unknown`.

### A diameter or a wheel's `wear` looks wrong

- **A beacon that moves past its neighbor, or moves twice, can pass for wear.** If that neighbor is often missed, the runs to it and to the next beacon are wrong the same way and share no track. If those are half of a wheel's coasting, they shift its estimate. So can a beacon that moves first one way and then the other within three days.
- **A moved beacon can show as a little `wear`,** since it shifts an estimate within the scatter of the sound runs. With beacons every 120 m, one that moved 3 m showed as up to 0.7 mm.
- **A wheel change that isn't posted passes for `wear`,** for about a month. Once it's posted, `wear` is null until the new wheel has estimates 14 days apart.
- **A dead sensor isn't reported.** A wheel whose count doesn't rise has no runs, and keeps its last estimate and status, so look at the estimate's dates. Once its train has posted for 31 days without a run of that wheel, it's `unknown` and its `wear` is null.
- **A sensor that's wrong for two days takes its wheel's estimate with it.** The wheel can then be `needs_update` with a false size, and its train can be listed for a day when it's sound and not for one when it's wrong. So check `/faults` and `/diameters` before changing a setting after a jump.
- **A trip that lies wholly within one tick of the clock can make an estimate depend on the period that's asked for,** if that tick is the first or the last that the report reads. A run beside it may then count in one reply and not in another, so `worn_mm` matches `/diameters` for some periods and not for all.

### A stretch is called slippery, but its rails are sound

- **A wrong length can look like poor grip.** Where trains only ever brake on a stretch, one that's too short looks like a slide, and where they only drive, one that's too long looks like a spin. Where every run is `mixed`, both do. Such a stretch is called slippery, so check the survey too if nearly every run on it slides or spins by the same amount.
- **A wrong length over a missed beacon isn't taken off a shorter stretch inside it.** If trains only brake or only drive there, the same error also makes that one slippery.
- **Slides beside a moved beacon can hide it,** if they're on half or more of the crossings that count. Its sound side can then be called slippery too, and the slides look larger than they are.
- **A fault that much of the fleet shares is still blamed on the track.** A train isn't listed once the others' share is over a third of its own, as when three trains of four have bad brakes.

### Slides or spins are missing from `/track`

- **Trains that don't send `mixed`** lose their spins wherever they both drive and brake between two beacons that they read. If those spins are alike, they look like a stretch that's too long.
- **A real slide or spin can go uncounted** if a wrong length of the other sign hides that much of it, the run missed a beacon and has a shorter wrong length inside it, or the run before or after happens to make up for its whole error.
- **A beacon that moves can erase earlier slides or spins.** Its shift, or the wrong length that it makes, is taken off the whole period's runs. Ask for the days before it moved to see them.
- **The largest slides are ignored.** One of over 50 m and over half of its stretch is taken for a faulty sensor, and only shows if its stretch is unusable.

### A moved beacon or a mistake in the survey isn't listed

- **Outvoting parked trains takes three trains, and goes by whole days.** If only two have run since a beacon moved, or others were last there earlier on the same day, it can be missed, or a stretch beside it called slippery.
- **Too far under braking** doesn't show a wrong length over a missed beacon, if trains going that way drive on a part of the stretch. Other runs then have to show it.
- **Two neighbors that are posted at the same position** have no run between them, so that stretch is never listed, even as unusable.

A beacon can also be hidden by slides beside it, as above, or by wheels that have no estimate.

### A sound beacon or length is called wrong

- **A sound beacon between two that moved alike** is called misplaced, with the opposite shift.
- **Posting the survey again can undo a later correction.** If an earlier placement is then corrected, the repeated entry moves the beacon back, and clears the runs beside it. Correct that entry too.
- **Until a wheel change is posted,** the new wheel is judged by the old one's size, for up to two days. Its train is then listed with `miscounts`. Where it can't be, as for want of other trains, that can make sound stretches slippery, or their lengths wrong. Posting the change puts it right.

Spins can also pass for a wrong length, if trains don't send `mixed`.

### `/faults` lists a sound train, or misses a faulty one

- **It takes three trains on a stretch** in one day to tell a faulty one from the track. With fewer, no run there stands out.
- **A train is judged by its wheels' estimates.** If it miscounts on two stretches that carry over half of a wheel's coasting, the estimate follows those, and its sound runs elsewhere can get it listed for any kind. So check a listed wheel's `/diameters` for a jump.
- **A damp day can now and then single out a sound train,** if it happens to slide or spin in several places where the others didn't. So can a shower, if the train only ran during that and the others ran all day. Look for the same train on other days before taking it out of service.

See also the limits above on a fault that much of the fleet shares, a wheel change that isn't posted, and a sensor that's dead or wrong.

### `/runs` has a run twice, or one without a mode

- **A passage that leaves a wheel out is a lost report to that wheel.** Its run over that beacon has no mode, and `/runs` calls the beacon missed.
- **A train's clock mustn't be set back, and a repeat has to keep its time.** A clock that goes back past an earlier passage costs the runs there their modes, and `/runs` may list a stretch twice or a beacon as missed. A trip that's posted again with new times counts twice.

### A request is refused or slow, or passages are lost

- **A train can have 10,000 passages in a day,** going by `at`, in UTC. A batch that adds one to a day that would then have more is refused whole, with 409 and `too_many_passages`. Repeats add nothing. Days that were stored before this limit keep all that they have, so a report that reads a month of far fuller ones can still get 507.
- **A month's report fits about 1,200 measured wheels,** such as 100 trains of 12, each with 2,000 passages a day on a line of 400 beacons. A report has two minutes and 2 GiB, and beyond those gets 503, 504 or 507. Its time grows with the wheels, their passages and the days, and its memory with the wheels and the stretches that they run over. For a larger fleet, ask for a week or a day at a time. If that isn't enough, or `/wheels` fails, give each line or each part of the fleet a server of its own, or register fewer wheels. Allow the memory for each report that runs at once. A long report starts again if the store compacts its files meanwhile, and can then take up to twice as long.
- **`/wheels` is slower while the trains' latest day has no run,** as just after midnight, since it then reads a month.
- **A journal that's cut short after a crash loses the passages in that part,** with only a line in the log. Keep backups of `DATA` (`stet doc BACKUPS`). Trains can safely post their passages again.

## What's proved, and what's tested

Stet's compiler proves the claims in src/ for all inputs. In short, it's proved that:
- No route changes or removes an accepted passage, and each counts once, whatever order they arrive in.
- Only coasting runs shape an estimate, and none spans a posted wheel change.
- A run over a missed beacon has exactly the length and the pulses of its two stretches.
- A beacon is only called misplaced when three trains show opposite errors on its two sides.
- The findings in `/track` and `/faults` are those that the rules above and in NOTES.md give.

The proofs show that the rules are followed, and not that they blame the right cause on a real metro. That's only tested, on simulated trains. So are who may call each route, reading requests and writing replies, surviving a crash, and speed.

### What's proved, in detail

- **Storing.** A batch is accepted exactly when none of it is over five minutes ahead, has the time and number of another passage with other values, or is new on a day that would then have over 10,000. All of it is then stored, and nothing else is. However accepted passages are ordered, batched and repeated, they get no conflict over their values, and the same ones are stored.
- **Runs.** Passages have just one order. It goes by time, and by number among a trip's passages in one tick of the clock. Where trips share a tick, one that was under way comes first, and otherwise one that goes on comes last. There's a run from each placed beacon to the next that a wheel counted its way to within a trip and a track, and there are no others. Runs don't overlap in time, use each beacon's latest placement at the time, and are only coasting if every part was reported so.
- **Posting the survey again,** with a new `since` and no `put_back`, leaves the reports the same survey. That their replies are then the same is only tested.
- **Estimates.** Each day, or side of a wheel change, in which a run ended has one estimate if it has enough coasting runs, and there are no others. It's the median of all those that lie wholly in its period and imply a possible diameter, with pi as 355/113. A run is only judged by an estimate whose period holds all of it, and the current estimate is from after the last change.
- **One fault can't take an estimate beyond the sound runs.** If the runs that read too large all share a piece of track, and so do those that read too small, the estimate is within the range of the others. That a wrong stretch or a moved beacon spoils runs in just that way is only tested.
- **A wheel's `wear`,** where one is given, is the exact difference between its current estimate and one from 14 to 30 `days` before, both since its last posted change. Rounding its rate never hides or reverses a loss. That it's measured from the oldest such estimate, and is only null when there's none, is only tested.
- **Wear isn't a slide.** A run that shows its wheel's estimated size to within 0.9 mm has too small an error to be a slide or a spin.
- **All five kinds of finding** are listed exactly when "How it decides" and NOTES.md say, from the runs of every registered wheel, with the sizes, counts and sorted names that they give. In particular:
  - If most of the crossings that count, from three trains, show shifts of 0.5 m or more within 0.3 m of each other, that shift is reported. A beacon that the latest trains show misplaced is always listed.
  - However often a trip reports a beacon in a row, the runs on its two sides are taken as one right after the other. That the replies are then those of reading it once is only tested.
  - A length isn't called wrong if its runs' only errors of 0.5 m or more are slides and spins. That trains which report truly give their runs the right modes is only tested.
  - A slippery stretch takes two trains, each with a slide or a spin there that no listed fault covers. Of the errors of its own wrong length's sign, just those that go at least 1 m and 0.5% beyond that are counted.
  - A train has no fault if the others' runs are off at least as often on every stretch, or if each of its off runs goes over one of two pieces of track. That trouble on two stretches makes no other run off is only tested, for a wheel whose estimate stays true.
- **Reports.** The records that `/track`, `/faults`, `/wheels` and `/runs` reply with hold just those findings, each wheel's current estimate and status, and the day's runs with their errors and missed beacons.

### Where the proofs stop

- The proofs trust the store. It's only tested that reading a train's passages for a period misses none, that the daily limit counts just that train's day, and that nothing of a refused batch is kept. That a report reads no passage from outside its period is checked on each one.
- They begin after a handler has read its request and end before the reply is written as JSON. So passing on a batch, a wheel, the survey or a period, and the default periods, are only tested.
- Of `/diameters` it's proved that no estimate spans a change. Joining its months into one list is only tested, and so is that it gives the same estimates as the shorter periods that `wear` reads.
- The order of findings, faults and missed beacons is only tested, and so are writing a fault's day and taking halfway between two middle values as the median.
- They're about calls that return, and days within 15,000 years of 1970. That no request gets a 500 is only tested, and so is that a report finishes within its time and memory.
- They show that the rules are followed, and not that the thresholds suit a real metro or that the right fault is blamed. That a moved beacon isn't called slippery track is only tested, and has limits. That spins over a missed beacon aren't called a wrong length is only tested too. "Limits" has the known cases where the wrong fault is blamed.

### What's checked or tested

Two rules are checked on every write: a train reports only for itself, and only the depot changes beacons and wheels.

It's only tested who may call each route, what the depot's routes do, that what's posted survives crashes, retries and races, and that a wheel's `wear` doesn't depend on its setting or on other wheels. Tests also compare `wear` with what `/diameters` gives by hand, and compare the faults, and what they leave out of `/track`, with a slow model.

test/fleet.py runs the built server against a simulated noisy fleet, and expects it to find the planted faults and nothing else. The service has seen no real trains. test/many_wheels.py checks that no report takes much longer per wheel for 64 wheels than for two.

Two scripts in slow/ run fleets of 100 trains and about 6.7 million passages, which take 0.5 GB of disk with two wheels a train. large_fleet.sh is test/fleet.py at that size. many_wheels.sh has 12 wheels a train and exact counts, and also asks for a report while the store compacts. These times are for a line of 400 beacons, on four cores, and were up to twice as long when the machine was busy:

| Wheels a train | A month of `/track` or `/faults` | `/wheels` | `/wheels` on a new day | Memory |
|-|-|-|-|-|
| 2 | 8 s | 1 s | 9 s | 0.3 GB |
| 12 | 42 s | 4 s | 27 s | 1.1 GB |

With test/fleet.py's noise and missed beacons, a month for 12 wheels took 56 s and 1.4 GB. One train with 64 wheels and 10,000 passages a day took 15 s and 0.5 GB.

## Change it

NOTES.md has the rules that must always hold, and AGENTS.md says where the code and the tests are. `stet prove` proves the claims, and `stet test --scripts` runs every test but those in slow/.
