#!/bin/sh
# Runs test/largest.py with every quota filled, which takes about four minutes.
#
#     PROGRAM=$PWD/tmp/main PORT=9471 slow/full.sh
set -e
script="$(cd "$(dirname "$0")/.." && pwd)/test/largest.py"
folder=$(mktemp -d)
trap 'rm -r "$folder"' EXIT
cd "$folder"
"$script" --full
