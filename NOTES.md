# Notes

## Open questions
SPEC.md is a short brief, so these were decided here. Each is worth a look from the owner.
- **Does a train's mode describe the moment at the beacon, or the way there?** It's taken as the way there: `coasting` if it coasted all the way from the last beacon that it read, `braking` if it braked at all, and otherwise `driving`. A mode that's sampled at the beacon would let slides into the estimates.
- **How many trains are "several"?** Three.
- **How large must an error be to matter?** The brief gives no numbers, so the thresholds in README.md are guesses, which should be checked against a real fleet.
- **Who may call?** Trains, the depot and the supplier's engineers each have tokens of their own. The depot also posts the beacons' positions.
- **How long is data kept?** For good. Nothing removes old passages.

## Rules that must always hold
1. Only coasting runs shape a diameter estimate.
2. No estimate spans a wheel change, however late the depot reports it.
3. A missed beacon joins two stretches whose lengths and pulses add exactly.
4. A beacon is called misplaced only when several trains show opposite errors on its two sides.
5. One fault isn't blamed on another: a few bad runs don't pass for wear, and neither wear nor a misplaced beacon passes for slippery track.
6. A passage that was accepted is never lost, changed or counted twice, and the order in which passages arrive makes no difference.
7. A train reports only for itself, and only the depot changes wheels and beacons.
