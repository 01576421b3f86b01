#!/bin/sh
# Exchanges of more mail than fits in memory, all of it in the largest messages.
# Run it in an empty folder, with the built server in PROGRAM and two free ports from PORT on.
set -e
exec "$(dirname "$0")/../test/memory.py" --largest
