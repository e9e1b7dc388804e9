#!/bin/sh
# Runs the scripts that hurry the example client, without hurrying it.
#
#     PROGRAM=tmp/main PORT=9000 slow/real_time.sh
set -e
export SPEED=1
"$(dirname "$0")/../test/pauses.py"
"$(dirname "$0")/../test/waiting.py"
