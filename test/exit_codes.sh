#!/bin/sh
# Checks the exit codes that come from the real streams and the real memory.
set -eu

small() { "$PROGRAM" --zones 3 --zone-size 4096 --capacity 2048 --block-size 512; }

# check CODE MESSAGE COMMAND: the command exits with CODE, and has MESSAGE on standard error.
check() {
  code=0
  eval "$3" 2> errors || code=$?
  [ "$code" = "$1" ] || { echo "$3: expected exit code $1, but got $code"; cat errors; exit 1; }
  grep -q "$2" errors || { echo "$3: expected to be told: $2"; cat errors; exit 1; }
}

check 2 "it's a folder" 'small < . > replies'
check 101 "couldn't write its standard output" 'echo "reset 0" | small > /dev/full'
check 101 "couldn't write its standard output" 'echo "reset 3" | small > /dev/full'

# No machine can address this many zones, so the program stops before it has used any memory.
check 102 'ran out of memory' \
  '"$PROGRAM" --zones 1000000000000000 --zone-size 2 --capacity 1 --block-size 1 < /dev/null'

# The replies are far more than a pipe holds, so some are written after the reader has gone.
awk 'BEGIN { for (n = 0; n < 100000; n++) print "reset 0" }' > commands
{ code=0; small < commands || code=$?; echo "$code" > code; } | head -n 1 > replies
[ "$(cat code)" = 141 ] || { echo "a closed pipe: expected exit code 141, but got $(cat code)"; exit 1; }
