# Notes

## Rules that must always hold
README.md explains the words, and gives the limits that the owner has accepted.

1. **Only coasting runs shape a diameter estimate.**
2. **No estimate, of a diameter or of wear, spans a wheel change,** however late the depot reports it. A run that's under way at a change, or ends at it, counts for neither wheel. On the day of a change, `wear` can be measured from the estimate for the rest of that day.
3. **A missed beacon joins two stretches whose lengths and pulses add exactly.**
4. **A beacon is called misplaced only when several trains show opposite errors on its two sides.**
5. **One fault isn't blamed on another.**
   - A few bad runs don't pass for wear, and nor does one wrongly surveyed stretch, or one beacon that moves once and stays between its neighbors. This stops at the scatter of the sound runs: the estimate stays within their range, but can shift inside it, and that shows as `wear`.
   - Neither wear nor a misplaced beacon passes for slippery track. This stops where a moved beacon goes unlisted, as when trains often slide beside it or too few have run since it moved, and where a wheel's estimate is off, as after a change that isn't posted or a sensor's fault that lasts for days.
6. **A passage that was accepted is kept for good, and is never changed or counted twice.** The order in which accepted passages arrive makes no difference. Of two versions of one, or of more than a day has room for, those that arrive first are accepted.
7. **A train reports only for itself, and only the depot changes wheels and beacons.**
8. **A length is only called wrong when two trains show an error of at least 0.5 m that poor grip can't cause,** going by the modes that they report. So where they report those truly, `mixed` included, no slide or spin makes a length wrong.
9. **An error that a listed wrong length explains is never counted as a slide or a spin, and a real slide on top of it still is,** in `/track` and `/faults` alike. Such a slide is treated as any other, so rule 12 applies to it.
   - It goes uncounted in three cases: a wrong length of the other sign hides that much of it, the run missed a beacon and has a shorter wrong length inside it, or the run before or after happens to make up for its whole error.
   - This stops at the wrong length's own stretch, so it isn't taken off a shorter one inside. And a wrong length or a beacon's shift is taken off the whole period's runs, so it also hides slides and spins from before it arose.
10. **Posting a beacon where it already was changes no estimate or finding,** if it has a new `since` and no `put_back`.
11. **A train is never called faulty if the other trains go wrong as often on every stretch, or for trouble on just one or two stretches.** Trouble means runs that are off by the wheel's estimate.
12. **Slippery stretches are judged from just the runs that no listed fault covers.** So a covered slide or spin never makes a stretch slippery, and where no fault is listed, no train's day is left out. A `mixed` run of a train that's listed for just `slides` counts as a driving run and can be a spin, and likewise for just `spins`.
13. **A wheel's `wear` comes from its own estimates alone.** It doesn't depend on its setting or on any other wheel, and `worn_mm` is the exact difference between two estimates that `/diameters` gives for it, `days` apart. This stops where a whole trip lies within the first or last tick that a report reads. `/diameters` can then give a day different estimates for different periods, and `worn_mm` goes by the periods that `/wheels` reads.
14. **Neither a repeated report nor a parked train hides a moved beacon.** That covers reporting it again with the same count and next in the trip, and trains that were last there on an earlier day than the latest three and their ties, if those show it misplaced.

## Other rules

### Posting
- Names have 1 to 64 letters, digits, `_` or `-`. No name or token may be in two of the token lists.
- A time more than five minutes ahead of the server's clock is refused.
- A passage with the time and number of a stored one, but other values, gets 409. That, or a time in the future, is reported before `too_many_passages`.
- A passage may name a beacon or a wheel that the depot hasn't posted yet. It counts once that's posted, and until then such a beacon is passed over like a missed one.
- Posting a beacon with the same `since` corrects that placement, `put_back` included.
- A wheel change doesn't change the setting, since the train's computer still has the old one.
- A new `pulses_per_turn` is a correction, and applies to all of the wheel's past. A sensor with another resolution needs a new wheel name.

### Runs
- There's no run between two trips or two tracks, or where the count didn't rise. A beacon is on one track at a time.
- A gap in a trip's numbers is a report that hasn't arrived. The run over it has no mode, so it's neither coasting nor a slide.
- A trip may begin at the beacon and the time at which the last one ended, if the two passages have different numbers. Two trips that both lie wholly within one tick of the clock are told apart only by their numbers, and lose runs if those interleave.
- Reports of a beacon are in a row even if their counts differ or their numbers have a gap, but not if it was given a new place between them. What the wheel counted between them is in no run. A row goes on into a trip that begins at the beacon and the time at which the last one ended.
- A run belongs to the day on which it ends. One that began more than two days before that day isn't listed.
- A run on a day without an estimate is judged by a later one whose period holds it, if the report reaches that far. So `/track` may count a slide whose `error_m` is null in `/runs`.

### Wheels
- Diameters are from 200 to 2,000 mm. A coasting run that implies another isn't counted.
- A wheel's current estimate is its newest in the 31 days up to its train's latest passage. Its status is `unknown` if there's none, or if the wheel has been changed since.

### The track and the trains
- A placement clears the runs beside its beacon if it has `put_back`, or another track or position than the previous one by `since`. Those from before it are then left out of any `/track` whose period reaches that time.
- An error that the next or the previous run makes up for isn't a slide or a spin, even if the beacon between them isn't called misplaced. That's judged among the period's runs, before any is left out and before a shift or a wrong length is taken off.
- A crossing's day is its second run's. The latest trains are judged by each wheel's last five crossings or runs, even those from earlier days, and with fewer than three trains all are the latest. Where trains drive on a part of a stretch is always taken from all the trains.
- A stretch over a missed beacon is neither slippery nor a wrong length if a shorter one inside it has a wrong length, and isn't slippery if a shorter one inside it is. An unusable stretch hides no other.
- The counts are of wheels' runs, so a train with two measured wheels adds two.
- Unusable stretches go by runs with or without a mode. A run that no estimate covers is neither left out nor examined.
- Wrong lengths and unusable stretches are in order of track, and then of position.
- `/faults` takes off the misplaced beacons and wrong lengths that `/track` finds for the same period. So a day's faults can differ between two periods that both hold it.
- In `/faults`, a run that's never off, because it's made up for or has a shorter wrong length inside, still counts among the runs. One without a mode counts for no kind.
