#!/bin/sh
# Runs test/fleet.py with 100 trains for 33 days, which is 6.7 million passages, and then with about
# as many on a line five times as long. Each takes about two minutes. PROGRAM is the built server's
# full path, and PORT is a free port.
set -e
fleet=$(cd "$(dirname "$0")/../test" && pwd)/fleet.py
folder=$(mktemp -d)
trap 'rm -rf "$folder"' EXIT
cd "$folder"
"$fleet" 100 33 26 80
rm -rf data
"$fleet" 100 33 5 400
