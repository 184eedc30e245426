#!/bin/sh
# Runs test/largest.py with every quota filled, which takes four to seven minutes.
#
#     PROGRAM=$PWD/tmp/main PORT=9471 slow/full.sh
exec "$(dirname "$0")/../test/largest.py" --full
