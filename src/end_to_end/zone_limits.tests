// Sessions that meet max-open and max-active, and change them with `limit`.
import server/scenarios
import ./runner { check_dialogue, four_zones }

with scenarios

test "a store meets both limits, and sees which zones use them up" {
  dialogue = """
    ready zones=4 zone-size=16384 capacity=12288 block-size=4096 max-open=2 max-active=3
    > append 0 0 4096
    ok zone=0 state=open pointer=4096
    > append 1 16384 4096
    ok zone=1 state=open pointer=20480
    > append 2 32768 4096
    rejected too-many-open: the limit is 2, so close, finish or reset an open zone
    > close 0
    ok zone=0 state=closed pointer=4096
    > append 2 32768 4096
    ok zone=2 state=open pointer=36864
    > report
    active open=1,2 closed=0
    > append 3 49152 4096
    rejected too-many-active: the limit is 3, so finish or reset an active zone
    > append 0 4096 4096
    rejected too-many-open: the limit is 2, so close, finish or reset an open zone
    > end
    matched batch=1
    > append 1 20480 8192
    ok zone=1 state=full pointer=28672
    > append 0 4096 4096
    ok zone=0 state=open pointer=8192
    > finish 2
    ok zone=2 state=finished pointer=36864
    > append 3 49152 4096
    ok zone=3 state=open pointer=53248
    > report
    active open=0,3 closed=none
    matched batch=2
    """
  check_dialogue("{four_zones} --max-open 2 --max-active 3", 1, dialogue)
}

test "an append of any bytes needs room to open its zone, but other mistakes are told first" {
  dialogue = """
    ready zones=4 zone-size=16384 capacity=12288 block-size=4096 max-open=1
    > append 0 0 4096
    ok zone=0 state=open pointer=4096
    > close 0
    ok zone=0 state=closed pointer=4096
    > open 1
    ok zone=1 state=open pointer=16384
    > open 1
    ok zone=1 state=open pointer=16384
    > append 2 32768 12288
    rejected too-many-open: the limit is 1, so close, finish or reset an open zone
    > append 0 4096 8192
    rejected too-many-open: the limit is 1, so close, finish or reset an open zone
    > append 2 32768 16384
    rejected past-capacity: length 16384 is more than the 12288 bytes left in the zone
    > append 0 0 4096
    rejected behind-pointer: offset 0 is before the write pointer 4096
    > append 2 32768 0
    ok zone=2 state=empty pointer=32768
    > append 0 4096 0
    ok zone=0 state=closed pointer=4096
    > finish 3
    ok zone=3 state=finished pointer=49152
    > reset 1
    ok zone=1 state=empty pointer=16384
    > append 2 32768 12288
    ok zone=2 state=full pointer=45056
    > append 0 4096 8192
    ok zone=0 state=full pointer=12288
    > report
    active open=none closed=none
    matched batch=1
    """
  check_dialogue("{four_zones} --max-open 1", 1, dialogue)
}

test "a zone stays active until it's finished, reset, or closed with nothing in it" {
  dialogue = """
    ready zones=4 zone-size=16384 capacity=12288 block-size=4096 max-active=1
    > append 0 0 4096
    ok zone=0 state=open pointer=4096
    > close 0
    ok zone=0 state=closed pointer=4096
    > open 1
    rejected too-many-active: the limit is 1, so finish or reset an active zone
    > open 0
    ok zone=0 state=open pointer=4096
    > close 0
    ok zone=0 state=closed pointer=4096
    > finish 0
    ok zone=0 state=finished pointer=4096
    > finish 0
    ok zone=0 state=finished pointer=4096
    > open 1
    ok zone=1 state=open pointer=16384
    > reset 0
    ok zone=0 state=empty pointer=0
    > open 2
    rejected too-many-active: the limit is 1, so finish or reset an active zone
    > close 1
    ok zone=1 state=empty pointer=16384
    > append 2 32768 4096
    ok zone=2 state=open pointer=36864
    > close 2
    ok zone=2 state=closed pointer=36864
    > reset 2
    ok zone=2 state=empty pointer=32768
    > open 3
    ok zone=3 state=open pointer=49152
    > end
    matched batch=1
    """
  check_dialogue("{four_zones} --max-active 1", 1, dialogue)
}

test "a raised limit applies from the next line on, and rejections quote it" {
  dialogue = """
    ready zones=4 zone-size=16384 capacity=12288 block-size=4096 max-open=1
    > append 0 0 4096
    ok zone=0 state=open pointer=4096
    > append 1 16384 4096
    rejected too-many-open: the limit is 1, so close, finish or reset an open zone
    > limit open 2
    limits max-open=2 max-active=none
    > append 1 16384 4096
    ok zone=1 state=open pointer=20480
    > open 2
    rejected too-many-open: the limit is 2, so close, finish or reset an open zone
    > report 0
    ok zone=0 state=open pointer=4096
    matched batch=1
    """
  check_dialogue("{four_zones} --max-open 1", 1, dialogue)
}

test "a lowered limit applies from the next line on" {
  dialogue = """
    ready zones=4 zone-size=16384 capacity=12288 block-size=4096 max-open=3 max-active=4
    > append 0 0 4096
    ok zone=0 state=open pointer=4096
    > limit open 2
    limits max-open=2 max-active=4
    > limit active 3
    limits max-open=2 max-active=3
    > append 1 16384 4096
    ok zone=1 state=open pointer=20480
    > open 2
    rejected too-many-open: the limit is 2, so close, finish or reset an open zone
    > close 1
    ok zone=1 state=closed pointer=20480
    > open 2
    ok zone=2 state=open pointer=32768
    > open 3
    rejected too-many-active: the limit is 3, so finish or reset an active zone
    matched batch=1
    """
  check_dialogue("{four_zones} --max-open 3 --max-active 4", 1, dialogue)
}

test "a limit can be set without its option" {
  dialogue = """
    ready zones=4 zone-size=16384 capacity=12288 block-size=4096
    > limit active 2
    limits max-open=none max-active=2
    > append 0 0 4096
    ok zone=0 state=open pointer=4096
    > close 0
    ok zone=0 state=closed pointer=4096
    > open 1
    ok zone=1 state=open pointer=16384
    > open 2
    rejected too-many-active: the limit is 2, so finish or reset an active zone
    > end
    matched batch=1
    > limit active 3
    limits max-open=none max-active=3
    > open 2
    ok zone=2 state=open pointer=32768
    > append 3 49152 4096
    rejected too-many-active: the limit is 3, so finish or reset an active zone
    > report
    active open=1,2 closed=0
    matched batch=2
    """
  check_dialogue(four_zones, 1, dialogue)
}

test "the largest limit is accepted, and a limit begins a batch" {
  dialogue = """
    ready zones=4 zone-size=16384 capacity=12288 block-size=4096
    > limit open 9223372036854775807
    limits max-open=9223372036854775807 max-active=none
    > end
    matched batch=1
    > limit active 9223372036854775807
    limits max-open=9223372036854775807 max-active=9223372036854775807
    matched batch=2
    """
  check_dialogue(four_zones, 0, dialogue)
}

test "a limit can't put max-open above max-active" {
  dialogue = """
    ready zones=4 zone-size=16384 capacity=12288 block-size=4096 max-open=2 max-active=3
    > limit open 4
    rejected bad-limit: max-open can't exceed max-active
    > limit active 1
    rejected bad-limit: max-open can't exceed max-active
    > limit open 2
    limits max-open=2 max-active=3
    > limit active 2
    limits max-open=2 max-active=2
    > limit active 4
    limits max-open=2 max-active=4
    > limit open 4
    limits max-open=4 max-active=4
    matched batch=1
    """
  check_dialogue("{four_zones} --max-open 2 --max-active 3", 1, dialogue)
}

test "a limit can't go below what's in use until some zones are freed" {
  dialogue = """
    ready zones=4 zone-size=16384 capacity=12288 block-size=4096
    > append 0 0 4096
    ok zone=0 state=open pointer=4096
    > append 1 16384 4096
    ok zone=1 state=open pointer=20480
    > limit open 1
    rejected bad-limit: 2 zones are open, so close, finish or reset some first
    > open 2
    ok zone=2 state=open pointer=32768
    > close 0
    ok zone=0 state=closed pointer=4096
    > close 1
    ok zone=1 state=closed pointer=20480
    > limit open 1
    limits max-open=1 max-active=none
    > limit active 2
    rejected bad-limit: 3 zones are active, so finish or reset some first
    > limit open 1
    limits max-open=1 max-active=none
    > finish 0
    ok zone=0 state=finished pointer=4096
    > limit active 2
    limits max-open=1 max-active=2
    > report
    active open=2 closed=1
    matched batch=1
    """
  check_dialogue(four_zones, 1, dialogue)
}

test "a limit that's too low is told how many zones are in use, unless the limits would cross" {
  dialogue = """
    ready zones=4 zone-size=16384 capacity=12288 block-size=4096
    > append 0 0 4096
    ok zone=0 state=open pointer=4096
    > close 0
    ok zone=0 state=closed pointer=4096
    > open 1
    ok zone=1 state=open pointer=16384
    > open 2
    ok zone=2 state=open pointer=32768
    > limit open 1
    rejected bad-limit: 2 zones are open, so close, finish or reset some first
    > limit active 2
    rejected bad-limit: 3 zones are active, so finish or reset some first
    > limit open 2
    limits max-open=2 max-active=none
    > limit active 1
    rejected bad-limit: max-open can't exceed max-active
    > limit active 3
    limits max-open=2 max-active=3
    > close 2
    ok zone=2 state=empty pointer=32768
    > limit open 1
    limits max-open=1 max-active=3
    > open 0
    rejected too-many-open: the limit is 1, so close, finish or reset an open zone
    > report
    active open=1 closed=0
    matched batch=1
    """
  check_dialogue(four_zones, 1, dialogue)
}

test "each mistake in a limit has its own reply" {
  dialogue = """
    ready zones=4 zone-size=16384 capacity=12288 block-size=4096 max-active=2
    > limit
    rejected bad-command: expected limit open N or limit active N
    > limit open
    rejected bad-command: expected limit open N or limit active N
    > limit open 1 2
    rejected bad-command: expected limit open N or limit active N
    > limit zones x
    rejected bad-command: expected limit open N or limit active N
    > limit open none
    rejected bad-command: expected a decimal number from 0 to 9223372036854775807
    > limit active 9223372036854775808
    rejected bad-command: expected a decimal number from 0 to 9223372036854775807
    > limit open 0
    rejected bad-limit: a limit must be at least 1
    > limit active 0
    rejected bad-limit: a limit must be at least 1
    > limits
    rejected bad-command: expected append, open, close, finish, reset, report, limit or end
    > limit open 1
    limits max-open=1 max-active=2
    matched batch=1
    """
  check_dialogue("{four_zones} --max-active 2", 1, dialogue)
}
