# Reviews

These are as they were written. Since then, the first review's bugs 1, 4 and 6, and the second's bug 1 and first gap, have been fixed. The owner has accepted the rest, and README.md gives them as limits.

## 2027-01-09, of e0c1571

All of this was seen on the built server, over HTTP.

**Tried, and found right.** 400 random trains, with wheel changes, missed and late-posted beacons, lost reports and trips over midnight, were posted by 16 callers at once, shuffled and partly twice, and the server was then killed and restarted. Every `/diameters` value, current estimate and `wear` (138 weren't null) matched a model written from README.md. Strangers and wrong roles were refused. Times from the year 0 to 9999, odd numbers, bad queries, reused idempotency keys and 2,500 beacons in pages gave no 500 and lost nothing. I found no bug in the arithmetic of `wear` or in its choice of days. Damaged data files weren't tried.

### Bugs, worst first
Unless one says otherwise, track `red` has A to H, surveyed every 300 m from 0. Four trains each have one wheel of 904 mm with 2840 pulses per turn, and make six trips from A to H on one day. They brake from C to D, drive from D to E and coast elsewhere. `/track` is asked for that day.

1. **A moved beacon that trains read twice passes for slippery track.**
   - Input: D is really at 897 m. Trains stop over it, and report it again a second later, with the next `number` and the same count. An earlier ticket tells of a train that stood over a beacon and kept reporting it.
   - Right: D is misplaced with `shift_m` -3, and nothing is slippery, as without the second report. Four trains show opposite errors on its two sides every time, and rule 5 says that a misplaced beacon doesn't pass for slippery track.
   - Got: no misplaced beacon. C to D is slippery with 24 slides, and D to E with 24 spins. If every other trip runs from H to A, braking into D and driving out, it's two wrong lengths instead, and still no beacon.
2. **Slides on one side of a moved beacon make its sound side slippery.**
   - Input: D is really at 897 m, and is read once. On its last three trips, each train also slides 2 m from C to D. No wheel ever spins.
   - Right: just C to D is slippery, by rule 5. That's the answer, with D misplaced and `worst_m` 2, if they only slide on the last two trips.
   - Got: D isn't listed, C to D has `worst_m` 5, and D to E is slippery too, with 12 spins in 24 runs. README's limit for a wrong length that looks like poor grip says to suspect the survey if nearly every run is off, so it doesn't warn of this.
3. **One moved beacon shows as `wear` once counts have ordinary scatter.**
   - Input: beacons are every 120 m. Eight trains make 20 trips a day for 31 days, driving to C, coasting to F and then braking. Each beacon is picked up with a standard deviation of 0.07 m, as in test/fleet.py. No wheel wears. From the 16th day on, C is 3 m nearer to B.
   - Right: `worn_mm` is about 0, by rule 10. With the same scatter and C in place, it's from -0.13 to 0.13.
   - Got: all eight wheels have `worn_mm` from 0.34 to 0.66, about half of the ticket's 0.9 mm a month, while `/track` rightly lists C. With beacons every 300 m it's from 0.14 to 0.26.
4. **A month of `/track` gets 504 for 100 trains with many measured wheels.**
   - Input: 100 trains with 12 wheels each, on a line of 400 beacons, with 2,000 passages a day each for 33 days. That's the size of slow/large_fleet.sh, which has two wheels a train. A passage may have 64.
   - Right: an answer. An earlier ticket asks for a month of 100 trains, the latest for `/wheels` in a few seconds, and README.md gives no limit on wheels.
   - Got: 504 after 120 s, and `/wheels` took 20 s. With 8 wheels they took 97 s and 8 s. With 4 wheels and 80 beacons they took 22 s and 3 s. One train alone, with 64 wheels and 10,000 passages a day, took 119 s and 14 s.
5. **A listed wrong length is also counted as slides, on a stretch inside it.**
   - Input: C to D is really 297 m, and the other stretches are right. Two of the trains coast all the way and never read D.
   - Right: no slides. Rule 9 says that an error that a listed wrong length explains is never counted as one, and none of its exceptions applies.
   - Got: C to E is a wrong length of -3 m, and C to D is slippery with 12 slides of 3 m.
6. **Small slides, truly reported, can make a length wrong.**
   - Input: every braking run from C to D slides 0.5 m. On their last trip, two trains coast there instead, and count 0.2 m too little, which is within an antenna's scatter.
   - Right: no wrong length, by rule 11. There's none without the slides.
   - Got: C to D is a wrong length of -0.5 m, shown by all four trains.

Bugs 2, 3, 5 and 6 follow README's "How it decides" to the letter, and break a rule that NOTES.md says always holds. So the owner may prefer to accept some of them as limits.

### Gaps, for the owner to decide
- **A dead sensor is reported nowhere.** One wheel's count stayed at 0 for 18 days while its train ran. `/faults` was empty, and `/wheels` had it as `ok`, with only its estimate's dates as a hint.
- **A shower can single out a train that only runs at peak hours.** Four trains all slid alike on three stretches for two hours. The one that ran only then was listed for `slides`, since the others had 14 dry trips each. README's limit for damp days only speaks of places where the others didn't slide.
- **Unposted wheel changes can also make lengths wrong.** Two trains of three lost 12 mm. Five sound stretches were listed as 4 m too long, two as slippery, and no train as faulty. README's limit only names slippery stretches.
- **An unposted change passes for `wear`,** as README.md says: 13.5 mm in 20 days. Posting it made `wear` null, which is NOTES.md's first open question.
- **A wheel that's no longer counted loses its `wear`** once its train has posted only other wheels for 31 days. That's the second open question.
- **A trip within one tick makes an estimate depend on the period,** which is the third. One day had 903.0 or 903.5 mm, and `worn_mm` matched only the latter. It took a one-passage trip in the middle of another, so it's unlikely to hurt.
- **A passage that leaves one wheel out is a lost report to that wheel.** Its run over that beacon has no mode, though every part was reported as coasting, and `/runs` calls the beacon missed. NOTES.md doesn't say so.

## 2027-01-09, a second review, of c9a9292

This one looked where the first didn't: at faults that begin partway through a period, mistakes in the survey, damaged files, old data and reports under load. All of it was seen on the built server, over HTTP. The code hasn't changed since the first review, whose bugs aren't repeated here. README's proved section wasn't checked again.

**Tried, and found right.**
- Data written by 559152c, the first accepted version, opened and gave the same estimates and findings. `DATA` worked through a link, and a second server on the same folder exited.
- With a journal or a table missing, a table cut short or a bit flipped in the journal, it refused to start. A flipped bit in a table got 500 and `damaged`. The one exception is among the gaps.
- A month of 100 trains on 400 beacons took 20 s and 0.7 GB, with 60% of braking and driving runs slipping and 10% of beacons missed. With 30% and 2%, six such reports at once all answered within a minute, in 2 GB, and no post meanwhile took over 0.04 s.
- A circle line, and beacons in pairs 3 m apart with scatter, gave no false findings. Offsets and nanoseconds in a change's time, repeated or reordered JSON names, and two trains with one idempotency key were all handled rightly.

### Bugs, worst first
Track `red` has A to H, surveyed every 300 m from 0. Each train has one wheel of 904 mm with 2840 pulses per turn, and makes six trips a day, A to H and H to A in turn. It drives over a trip's first stretch, brakes over its last and coasts elsewhere. `/track` is asked for Monday to Sunday, which is as long as its default period.

1. **Parked trains outvote the running ones, so a moved beacon passes for slippery track.**
   - Input: eight trains run from Monday to Friday. On Friday night the last beacon, H, moves to 2103 m. Four of the trains run at the weekend, and no wheel ever slips.
   - Right: G to H is a wrong length of 3 m, and nothing is slippery, by rule 5. All 48 runs there since the move show it, and half are too far under braking, which poor grip can't cause. That's the answer for the weekend alone, or if five trains run then.
   - Got: no wrong length, and G to H is slippery with 24 spins in 144 driving runs. Crews would clean sound rails, which an earlier ticket was meant to stop. README's limits don't warn of it, since trains both brake and drive there and few of the week's runs are off. If D moves to 897 m instead of H, the week's report lists nothing.
2. **A beacon that moves erases the real slides from before it moved.**
   - Input: four trains run all week. From Monday to Friday the survey is right, and each slides 4 m whenever it brakes from G to H. On Friday night H moves to 2097 m, and the slides stop.
   - Right: G to H is slippery with 60 slides, as it is for Monday to Friday, and also has a wrong length. README.md says that a real slide goes uncounted in just three cases, and this is none of them.
   - Got: the wrong length of -3 m, and nothing slippery. The slides also vanish if G moves to 1803 m that night instead, or if it's at 1797 m all week. In both, only G is listed, as misplaced.

Both follow README's "How it decides" to the letter, so the owner may prefer to accept them as limits.

### Gaps, for the owner to decide
- **The worst mistakes in a survey leave `/track` looking clean.** With D posted at 9000 m for 900, or H at 1900 m for 2100, all three lists were empty, though every train showed the error on every trip. So they were when C and D, really at 500 and 900 m, were posted the wrong way round. NOTES.md leaves out such large errors, but README's limit only speaks of slides.
- **A sensor that's wrong for two days is listed on a day when it's sound.** One train of four counted 1% too much on Thursday and Friday. `/faults` had `miscounts` for Thursday and Saturday, and not Friday. On Friday and Saturday, `/wheels` had the 904 mm wheel as 895 mm and `needs_update`, so the depot could set it wrongly.
- **Posting the survey again can undo a later correction.** The survey was posted unchanged on Wednesday. The depot then corrected D's first placement to 897 m, where it had always been. Wednesday's entry now moved D back to 900 m, so D was still called misplaced, and the runs beside it from before Wednesday were cleared.
- **`/wheels` is slow while the trains' latest day has no run.** For 100 trains it took 1 s, and then 9 s once each had posted just its first passage of a new day. README's slowest case is 6 s, on a slower machine.
- **A journal that's cut short after a crash loses accepted passages, with only a line in the log.** With half of it cut off, the server started and answered from what was left. After a clean stop it refuses to start. That's the store's way, but README.md says nothing of backups.
