#!/bin/sh
# Takes a video with the most pieces allowed through test/run.py. Run `stet build` first.
# Its steps write thousands of files, so they get as long as the disk needs.
set -e
top=$(cd "$(dirname "$0")/.." && pwd)
scratch=$(mktemp -d)
trap 'rm -rf "$scratch"' EXIT
cd "$scratch"
PATIENT=1 PROGRAM="$top/tmp/main" PORT="${PORT:-7401}" "$top/test/run.py" $((16384 * 4096)) 4096
