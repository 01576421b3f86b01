#!/bin/sh
# Mail programs use an office of 256 MB while it tries exchanges that don't fit.
# Run it in an empty folder, with the built server in PROGRAM and two free ports from PORT on.
set -e
exec "$(dirname "$0")/../test/oversized.py" --largest
