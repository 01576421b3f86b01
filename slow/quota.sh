#!/bin/sh
# The largest exchange: both offices are at their quota, and every number collides.
# Run it in an empty folder, with the built server in PROGRAM and three free ports from PORT on.
set -e
exec "$(dirname "$0")/../test/large_mailboxes.py" --quota
