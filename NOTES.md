# Notes

## Open questions
- **Should `/track` name a stretch whose runs have no estimate?** On a line with five coasting stretches, a beacon posted just past its neighbor can cost every wheel its estimate. No run then has an error, so none is left out for too large a one. For now every list is empty, and `runs_examined` is 0.

## Rules that must always hold
README.md gives the limits that the owner has accepted.

1. Only coasting runs shape a diameter estimate.
2. No estimate, of a diameter or of wear, spans a wheel change, however late the depot reports it.
3. A missed beacon joins two stretches whose lengths and pulses add exactly.
4. A beacon is called misplaced only when several trains show opposite errors on its two sides.
5. One fault isn't blamed on another: a few bad runs don't pass for wear, and neither wear nor a misplaced beacon passes for slippery track. This stops where a moved beacon goes unlisted, as when trains often slide beside it or too few have run since it moved, and where a wheel's estimate is off, as after a change that isn't posted or a sensor's fault that lasts for days.
6. A passage that was accepted is never lost, changed or counted twice, and the order in which passages arrive makes no difference.
7. A train reports only for itself, and only the depot changes wheels and beacons.
8. A length is only called wrong when two trains show an error that poor grip can't cause, going by the modes that they report.
9. An error that a listed wrong length explains is never counted as a slide or a spin, and a real slide on top of it still is, with three exceptions: a wrong length of the other sign hides that much of it, the run missed a beacon and has a shorter wrong length inside it, or the run before or after happens to make up for its whole error. This stops at the wrong length's own stretch, so it isn't taken off a shorter one inside. And a wrong length or a beacon's shift is taken off the whole period's runs, so it also hides slides and spins from before it arose.
10. One beacon that moves once and stays between its neighbors, or one wrongly surveyed stretch, never passes for wear. This stops at the scatter of the sound runs: the estimate stays within their range, but can shift inside it, and that shows as `wear`.
11. Where trains report their modes truly, `mixed` included, no slide or spin makes a length wrong.
12. Without `put_back`, posting a beacon with a new `since`, where it already was then, changes no estimate or finding.
13. A train is never called faulty if the other trains go wrong as often on every stretch, or for trouble on just one or two stretches. Trouble means runs that are off by the wheel's estimate.
14. A slide or a spin that a listed fault covers never makes a stretch slippery.
15. Where no fault is listed, `/track` leaves no train's day out.
16. `worn_mm` is always the exact difference between two estimates that `/diameters` gives for that wheel, `days` apart. This stops where a whole trip lies within the first or last tick that a report reads. `/diameters` can then give a day different estimates for different periods, and `worn_mm` goes by the periods that `/wheels` reads.
17. A wheel's `wear` doesn't depend on its setting, or on any other wheel.
18. Reporting a beacon again, with the same count and next in the trip, never hides that it has moved.
19. Trains that were last there on an earlier day never hide a misplaced beacon that the latest three trains and their ties show.
20. Errors of under 0.5 m never rule out poor grip.

## Other rules
- Names have 1 to 64 letters, digits, `_` or `-`. No name or token may be in two of the token lists.
- A time more than five minutes ahead of the server's clock is refused.
- Passages are kept for good.
- A batch is stored whole or not at all. A passage with the time and number of a stored one, but other values, gets 409. That, or a time in the future, is reported before `too_many_passages`.
- Rule 6 is about the passages that were accepted. Of two versions of one, or of more than a day has room for, those that arrive first are kept.
- A passage may name a beacon or a wheel that the depot hasn't posted yet. It counts once that's posted, and until then such a beacon is passed over like a missed one.
- A gap in a trip's numbers is a report that hasn't arrived. The run over it has no mode, so it's neither coasting nor a slide.
- A trip may begin at the beacon and the time at which the last one ended, if the two passages have different numbers. Two trips that both lie wholly within one tick of the clock are told apart only by their numbers, and lose runs if those interleave.
- There's no run between two trips or two tracks, or where the count didn't rise. A beacon is on one track at a time.
- Reports of a beacon are in a row even if their counts differ or their numbers have a gap, but not if it was given a new place between them. What the wheel counted between them is in no run. A row goes on into a trip that begins at the beacon and the time at which the last one ended.
- A run belongs to the day on which it ends. One that's under way at a wheel change, or ends at it, counts for neither wheel. One that began more than two days before that day isn't listed.
- A run on a day without an estimate is judged by a later one whose period holds it, if the report reaches that far. So `/track` may count a slide whose `error_m` is null in `/runs`.
- Diameters are from 200 to 2,000 mm. A coasting run that implies another isn't counted.
- Unusable stretches go by wheels' runs, with or without a mode. A run that no estimate covers is neither left out nor examined. They're in the order of wrong lengths, and none hides another or changes anything else in a reply.
- A wheel's current estimate is its newest in the 31 days up to its train's latest passage. Its status is `unknown` if there's none, or if the wheel has been changed since.
- `wear` is only measured from estimates since the last wheel change, and is null for a wheel without a current estimate.
- On the day of a wheel change, `wear` can be measured from the estimate for the rest of that day.
- A wheel change leaves the setting as it was, since the train's computer still has the old one.
- A new `pulses_per_turn` is a correction, and applies to all of the wheel's past. A sensor with another resolution needs a new wheel name.
- Posting a beacon with the same `since` corrects that placement, `put_back` included.
- A placement clears the runs beside its beacon if it has `put_back`, or another track or position than the previous one by `since`. Those from before it are then left out of any `/track` whose period reaches that time.
- An error that the next or the previous run makes up for isn't a slide or a spin, even if the beacon between them isn't called misplaced. That's judged among the period's runs, before any is left out and before a shift or a wrong length is taken off.
- A crossing's day is its second run's. The latest trains are judged by each wheel's last five crossings or runs, even those from earlier days, and with fewer than three trains all are the latest. Where trains drive on a part of a stretch is still taken from all the trains.
- A stretch over a missed beacon is neither slippery nor a wrong length if a shorter one inside it has a wrong length. Wrong lengths are in order of track, and then of position.
- A slippery stretch over a missed beacon isn't listed if a shorter one inside it is. The counts are of wheels' runs, so a train with two measured wheels adds two.
- Rule 9 is about what a wrong length takes off, in `/track` and `/faults` alike. A real slide on top of one is then treated as any other, so rule 14 applies to it.
- `/faults` takes off the misplaced beacons and wrong lengths that `/track` finds for the same period. So a day's faults can differ between two periods that both hold it.
- In `/faults`, a run that's never off, because it's made up for or has a shorter wrong length inside, still counts among the runs. One without a mode counts for no kind.
- A `mixed` run of a train that's listed for just `slides` still counts in `/track` as a driving run and can be a spin, and likewise for just `spins`.
