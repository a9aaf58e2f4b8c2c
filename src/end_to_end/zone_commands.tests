// Sessions that append to zones, and open, close, finish, reset and report them.
import server/scenarios { CommandResult }
import ./runner { check_dialogue, four_zones, run_tool, three_zones, three_zones_ready }

with scenarios

test "a log store's mistakes are rejected, and the session goes on" {
  input = """
    append 0 0 1024
    append 0 0 512
    append 0 1024 1536
    append 0 1024 1024
    end

    finish 1
    append 1 4096 512
    erase 1
    reset 1
    append 1 4096 512
    """
  replies = """
    ok zone=0 state=open pointer=1024
    rejected behind-pointer: offset 0 is before the write pointer 1024
    rejected past-capacity: length 1536 is more than the 1024 bytes left in the zone
    ok zone=0 state=full pointer=2048
    matched batch=1
    ok zone=1 state=finished pointer=4096
    rejected zone-finished: reset the zone before appending to it
    rejected bad-command: expected append, open, close, finish, reset, report, limit or end
    ok zone=1 state=empty pointer=4096
    ok zone=1 state=open pointer=4608
    matched batch=2
    """
  expect run_tool(three_zones, input)
    == CommandResult { exit_code: 1, stdout: "{three_zones_ready}{replies}\n" }
}

test "an append with several mistakes is told the first" {
  dialogue = """
    ready zones=3 zone-size=4096 capacity=2048 block-size=512
    > append 1 4096 512
    ok zone=1 state=open pointer=4608
    > append 3 12289 100
    rejected no-such-zone: the zones are 0 to 2
    > append 1 4097 100
    rejected misaligned-offset: offset 4097 isn't a multiple of the block size 512
    > append 1 0 100
    rejected behind-pointer: offset 0 is before the write pointer 4608
    > append 1 5120 100
    rejected ahead-of-pointer: offset 5120 is after the write pointer 4608
    > append 1 4608 2049
    rejected misaligned-length: length 2049 isn't a multiple of the block size 512
    > append 1 4608 2048
    rejected past-capacity: length 2048 is more than the 1536 bytes left in the zone
    > append 1 4608 1536
    ok zone=1 state=full pointer=6144
    matched batch=1
    """
  check_dialogue(three_zones, 1, dialogue)
}

test "a full or finished zone takes nothing until it's reset" {
  dialogue = """
    ready zones=3 zone-size=4096 capacity=2048 block-size=512
    > append 2 8192 2048
    ok zone=2 state=full pointer=10240
    > append 2 10240 0
    rejected zone-full: reset the zone before appending to it
    > append 2 1 1
    rejected zone-full: reset the zone before appending to it
    > finish 2
    ok zone=2 state=finished pointer=10240
    > append 2 10240 512
    rejected zone-finished: reset the zone before appending to it
    > end
    matched batch=1
    > reset 2
    ok zone=2 state=empty pointer=8192
    > reset 2
    ok zone=2 state=empty pointer=8192
    > append 2 8192 512
    ok zone=2 state=open pointer=8704
    > finish 3
    rejected no-such-zone: the zones are 0 to 2
    > reset 3
    rejected no-such-zone: the zones are 0 to 2
    matched batch=2
    """
  check_dialogue(three_zones, 1, dialogue)
}

test "the largest device can be filled to its last zone's capacity" {
  options = "--zones 7 --zone-size 1317624576693539401 --capacity 1317624576693539400"
  dialogue = """
    ready zones=7 zone-size=1317624576693539401 capacity=1317624576693539400 block-size=1
    > report 6
    ok zone=6 state=empty pointer=7905747460161236406
    > append 6 7905747460161236406 9223372036854775807
    rejected past-capacity: length 9223372036854775807 is more than the 1317624576693539400 bytes left in the zone
    > append 6 7905747460161236406 1317624576693539400
    ok zone=6 state=full pointer=9223372036854775806
    > end
    matched batch=1
    >
    """
  check_dialogue("{options} --block-size 1", 1, dialogue)
}

test "opens and closes follow each zone's state, and move no pointer" {
  dialogue = """
    ready zones=4 zone-size=16384 capacity=12288 block-size=4096
    > close 0
    rejected not-open: the zone is empty
    > open 0
    ok zone=0 state=open pointer=0
    > open 0
    ok zone=0 state=open pointer=0
    > append 0 0 0
    ok zone=0 state=open pointer=0
    > end
    matched batch=1
    > close 0
    ok zone=0 state=empty pointer=0
    > append 0 0 4096
    ok zone=0 state=open pointer=4096
    > close 0
    ok zone=0 state=closed pointer=4096
    > close 0
    ok zone=0 state=closed pointer=4096
    > open 0
    ok zone=0 state=open pointer=4096
    > append 0 4096 8192
    ok zone=0 state=full pointer=12288
    > open 0
    rejected zone-full: reset the zone before appending to it
    > close 0
    rejected not-open: the zone is full
    > finish 1
    ok zone=1 state=finished pointer=16384
    > open 1
    rejected zone-finished: reset the zone before appending to it
    > close 1
    rejected not-open: the zone is finished
    > report 0
    ok zone=0 state=full pointer=12288
    > report 1
    ok zone=1 state=finished pointer=16384
    matched batch=2
    """
  check_dialogue(four_zones, 1, dialogue)
}

test "a report lists zones in rising order" {
  dialogue = """
    ready zones=12 zone-size=16384 capacity=12288 block-size=4096 max-open=3 max-active=3
    > open 10
    ok zone=10 state=open pointer=163840
    > append 9 147456 4096
    ok zone=9 state=open pointer=151552
    > open 2
    ok zone=2 state=open pointer=32768
    > report
    active open=2,9,10 closed=none
    > close 9
    ok zone=9 state=closed pointer=151552
    > end
    matched batch=1
    > report 9
    ok zone=9 state=closed pointer=151552
    > report 11
    ok zone=11 state=empty pointer=180224
    > report
    active open=2,10 closed=9
    matched batch=2
    """
  options = "--zones 12 --zone-size 16384 --capacity 12288 --max-open 3 --max-active 3"
  check_dialogue(options, 0, dialogue)
}

test "an open, a close or a report is told of a missing zone or a wrong word" {
  dialogue = """
    ready zones=4 zone-size=16384 capacity=12288 block-size=4096 max-open=9
    > open 4
    rejected no-such-zone: the zones are 0 to 3
    > close 4
    rejected no-such-zone: the zones are 0 to 3
    > report 4
    rejected no-such-zone: the zones are 0 to 3
    > open
    rejected bad-command: expected open ZONE
    > close 0 1
    rejected bad-command: expected close ZONE
    > report 0 1
    rejected bad-command: expected report or report ZONE
    > report all
    rejected bad-command: expected a decimal number from 0 to 9223372036854775807
    > flush
    rejected bad-command: expected append, open, close, finish, reset, report, limit or end
    matched batch=1
    """
  check_dialogue("{four_zones} --max-open 9", 1, dialogue)
}
