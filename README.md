# Wheel Wear From Beacons

An HTTP service that compares metro wheel rotations with known distances between track beacons.
