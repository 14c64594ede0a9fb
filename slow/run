#!/bin/sh
# slow/run [SCRIPT...]: runs these scripts, or else all of those in slow/, each on a new database.
# Together they take several minutes, so the gate leaves them out. Run `stet build` first, and then
# this from the same folder.
set -eu
export PROGRAM="${PROGRAM:-tmp/main}" PORT="${PORT:-8089}" PYTHONPATH=test
export URL="http://127.0.0.1:$PORT"

[ $# -gt 0 ] || set -- slow/*.py
for script in "$@"; do
  echo "$script"
  DATA=$(mktemp -d) kit/bin/with-database "$script"
done
