#!/bin/sh
# Runs the built program on a device as large as a real drive, and on the largest offsets.
set -eu

# check CODE OPTION...: given the file `commands`, the program exits with CODE within a minute, and
# prints just what's in the file `expected`.
check() {
  wanted=$1
  shift
  code=0
  timeout 60 "$PROGRAM" "$@" < commands > replies || code=$?
  [ "$code" = "$wanted" ] || { echo "$*: expected exit code $wanted, but got $code"; exit 1; }
  cmp expected replies || { echo "$*: the replies differ"; diff expected replies | head; exit 1; }
}

# 100,000 zones of 256 MiB. Each is filled by two appends, in batches of 1,000 zones.
awk 'BEGIN {
  size = 256 * 2^20; half = 96 * 2^20
  printf "ready zones=100000 zone-size=%d capacity=%d block-size=4096\n", size, 2 * half > "expected"
  for (zone = 0; zone < 100000; zone++) {
    start = zone * size
    printf "append %d %.0f %d\nappend %d %.0f %d\n", zone, start, half, zone, start + half, half
    printf "ok zone=%d state=open pointer=%.0f\n", zone, start + half > "expected"
    printf "ok zone=%d state=full pointer=%.0f\n", zone, start + 2 * half > "expected"
    if (zone % 1000 == 999) {
      print "end"
      printf "matched batch=%d\n", ++batch > "expected"
    }
  }
}' > commands
check 0 --zones 100000 --zone-size 268435456 --capacity 201326592

# Two zones of 2^62 - 1 bytes, so that an offset plus a length would overflow.
cat > commands <<END
append 1 4611686018427387903 9223372036854775807
append 1 4611686018427387903 4611686018427387902
END
cat > expected <<END
ready zones=2 zone-size=4611686018427387903 capacity=4611686018427387902 block-size=1
rejected past-capacity: length 9223372036854775807 is more than the 4611686018427387902 bytes left in the zone
ok zone=1 state=full pointer=9223372036854775805
matched batch=1
END
check 1 --zones 2 --zone-size 4611686018427387903 --capacity 4611686018427387902 --block-size 1

# A million zones, of which 200,000 are written and closed in turn, until the limit is used up. If
# a command counted the zones, this would take many minutes and not a second or two.
awk 'BEGIN {
  print "ready zones=1000000 zone-size=4 capacity=2 block-size=1 max-open=1 max-active=200000" > "expected"
  for (zone = 0; zone < 200000; zone++) {
    start = zone * 4
    printf "open %d\nappend %d %d 1\nclose %d\nreport %d\n", zone, zone, start, zone, zone
    printf "ok zone=%d state=open pointer=%d\n", zone, start > "expected"
    printf "ok zone=%d state=open pointer=%d\n", zone, start + 1 > "expected"
    printf "ok zone=%d state=closed pointer=%d\n", zone, start + 1 > "expected"
    printf "ok zone=%d state=closed pointer=%d\n", zone, start + 1 > "expected"
  }
  print "open 999999\nreport"
  print "rejected too-many-active: the limit is 200000, so finish or reset an active zone" > "expected"
  printf "active open=none closed=0" > "expected"
  for (zone = 1; zone < 200000; zone++) printf ",%d", zone > "expected"
  print "\nmatched batch=1" > "expected"
}' > commands
check 1 --zones 1000000 --zone-size 4 --capacity 2 --block-size 1 --max-open 1 --max-active 200000

# A million zones again, with both limits raised for each of 200,000 zones, and then lowered too far.
# If `limit` counted or copied the zones, this would take many minutes too.
awk 'BEGIN {
  print "ready zones=1000000 zone-size=4 capacity=2 block-size=1" > "expected"
  for (used = 1; used <= 200000; used++) {
    printf "limit active %d\nlimit open %d\nopen %d\n", used, used, used
    printf "limits max-open=%s max-active=%d\n", (used == 1 ? "none" : used - 1), used > "expected"
    printf "limits max-open=%d max-active=%d\n", used, used > "expected"
    printf "ok zone=%d state=open pointer=%d\n", used, used * 4 > "expected"
  }
  print "limit open 199999\nopen 0"
  print "rejected bad-limit: 200000 zones are open, so close, finish or reset some first" > "expected"
  print "rejected too-many-active: the limit is 200000, so finish or reset an active zone" > "expected"
  print "matched batch=1" > "expected"
}' > commands
check 1 --zones 1000000 --zone-size 4 --capacity 2 --block-size 1
