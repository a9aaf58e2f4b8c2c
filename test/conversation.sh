#!/bin/sh
# Talks to the built program over pipes, as a log store would: it waits for each reply before it
# sends the next command. A reply that was left in a buffer would hang, so the program is timed out.
set -eu

mkfifo commands replies
timeout 60 "$PROGRAM" --zones 2 --zone-size 16384 --capacity 8192 < commands > replies &
tool=$!
exec 3> commands 4< replies

hear() {
  read -r reply <&4 || { echo "no reply, but expected: $1"; exit 1; }
  [ "$reply" = "$1" ] || { echo "expected: $1"; echo "but got:  $reply"; exit 1; }
}

ask() {
  echo "$1" >&3
  hear "$2"
}

hear 'ready zones=2 zone-size=16384 capacity=8192 block-size=4096'
ask 'append 1 16384 8192' 'ok zone=1 state=full pointer=24576'
ask 'append 1 24576 4096' 'rejected zone-full: reset the zone before appending to it'
ask 'end' 'matched batch=1'
ask 'reset 1' 'ok zone=1 state=empty pointer=16384'
exec 3>&-
hear 'matched batch=2'

code=0
wait "$tool" || code=$?
[ "$code" = 1 ] || { echo "expected exit code 1, but got $code"; exit 1; }
