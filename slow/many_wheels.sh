#!/bin/sh
# Runs test/many_wheels.py with 100 trains of 12 wheels, which is 74 million runs in a month. It
# takes about five minutes. PROGRAM is the built server's full path, and PORT is a free port.
set -e
script=$(cd "$(dirname "$0")/../test" && pwd)/many_wheels.py
folder=$(mktemp -d)
trap 'rm -rf "$folder"' EXIT
cd "$folder"
"$script" 100 12
