import glue
import random
import system { Stdin }
import server/scenarios { CommandResult }
import ./mirror { Zone }
import ./end_to_end/model { GivenLimits, Model, NewLimit, Shape, Step, Target }
import ./end_to_end/runner {
  check_dialogue, four_zones, run_tool, sent_to_device, three_zones, three_zones_ready,
}

with scenarios

test "the first line gives the geometry" {
  expect run_tool(three_zones) == CommandResult { stdout: three_zones_ready }
  expect run_tool("--zones 1 --zone-size 8192 --capacity 4096").stdout
    == "ready zones=1 zone-size=8192 capacity=4096 block-size=4096\n"
}

test "an impossible geometry is refused" {
  expect run_tool("--zones 1 --zone-size 4096 --capacity 8192") == CommandResult {
    exit_code: 2,
    stderr: "zonetrack: the capacity must be smaller than the zone size\n",
  }

  expect run_tool("--zones 0 --zone-size 8192 --capacity 4096").exit_code == 2
  expect run_tool("--zones 1 --zone-size 8192 --capacity 4096 --block-size 0").exit_code == 2
}

test "a refused geometry names the size that's at fault" {
  (options, message) = each(
    (
      "--zones 1 --zone-size 9000 --capacity 4096",
      "the zone size must be a multiple of the block size",
    ),
    (
      "--zones 1 --zone-size 8192 --capacity 4000",
      "the capacity must be a multiple of the block size",
    ),
    (
      "--zones {1 << 50} --zone-size 8192 --capacity 4096",
      "the device must be smaller than 2^63 bytes",
    ),
  )

  expect run_tool(options) == CommandResult { exit_code: 2, stderr: "zonetrack: {message}\n" }
}

test "the first line ends with the limits that were given" {
  most = Int.max_value()
  (options, shown) = each(
    ("--max-open {most}", "max-open={most}"),
    ("--max-active {most}", "max-active={most}"),
    ("--max-active 2 --max-open 1", "max-open=1 max-active=2"),
  )

  expect run_tool("{three_zones} {options}")
    == CommandResult { stdout: "{three_zones_ready.trim()} {shown}\n" }
}

test "a bad limit is refused, and its option is named" {
  option = each("--max-open", "--max-active")
  value = each("0", "-1", "9223372036854775808", "many", "")
  outcome = run_tool("{three_zones} {option} {value}", "report\n")
  expect outcome.exit_code == 2 and outcome.stdout == ""
  expect outcome.stderr.lines()[0].contains(option)
}

test "max-open can't exceed max-active" {
  expect run_tool("{three_zones} --max-open 3 --max-active 2", "report\n")
    == CommandResult { exit_code: 2, stderr: "zonetrack: --max-open can't exceed --max-active\n" }
}

test "a bad size is reported before limits that cross" {
  options = "--zones 4 --zone-size 16384 --capacity 16384 --max-open 3 --max-active 2"
  expect run_tool(options, "report\n") == CommandResult {
    exit_code: 2,
    stderr: "zonetrack: the capacity must be smaller than the zone size\n",
  }
}

test "a log store's mistakes are rejected, and the session goes on" {
  input = """
    append 0 0 1024
    append 0 0 512
    append 0 1024 1536
    append 0 1024 1024
    end

    finish 1
    append 1 4096 512
    erase 1
    reset 1
    append 1 4096 512
    """
  replies = """
    ok zone=0 state=open pointer=1024
    rejected behind-pointer: offset 0 is before the write pointer 1024
    rejected past-capacity: length 1536 is more than the 1024 bytes left in the zone
    ok zone=0 state=full pointer=2048
    matched batch=1
    ok zone=1 state=finished pointer=4096
    rejected zone-finished: reset the zone before appending to it
    rejected bad-command: expected append, open, close, finish, reset, report, limit or end
    ok zone=1 state=empty pointer=4096
    ok zone=1 state=open pointer=4608
    matched batch=2
    """
  expect run_tool(three_zones, input)
    == CommandResult { exit_code: 1, stdout: "{three_zones_ready}{replies}\n" }
}

test "the end of the input ends a batch only if one has begun" {
  one_batch = CommandResult {
    stdout: "{three_zones_ready}ok zone=0 state=empty pointer=0\nmatched batch=1\n",
  }

  expect run_tool(three_zones, "reset 0") == one_batch
  expect run_tool(three_zones, "reset 0\r\nend\r\n\r\n") == one_batch
  expect run_tool(three_zones, "end\nend\n").stdout
    == "{three_zones_ready}matched batch=1\nmatched batch=2\n"
}

test "a last batch that has only a rejected line is still compared" {
  line = each("erase 1", "reset 3", "append 0 512 512")
  expect run_tool(three_zones, line).stdout.ends_with("\nmatched batch=1\n")
  expect run_tool(three_zones, "end\n{line}\n").stdout.ends_with("\nmatched batch=2\n")
}

test "a report begins a batch, and asks the device nothing" {
  (line, reply) = each(
    ("report", "active open=none closed=none"),
    ("report 2", "ok zone=2 state=empty pointer=8192"),
  )

  expect run_tool(three_zones, line)
    == CommandResult { stdout: "{three_zones_ready}{reply}\nmatched batch=1\n" }
  expect sent_to_device().is_empty() and Devices.report.calls.size == 1
}

test "a line that's longer than one read is answered like any other" {
  padding = " ".repeat(100_000)
  expect run_tool(three_zones, "append 0{padding}0 512\n") == CommandResult {
    stdout: "{three_zones_ready}ok zone=0 state=open pointer=512\nmatched batch=1\n",
  }
}

// A caller that waits for each reply would hang if a line were passed over.
test "a line of any bytes gets one reply, unless it's blank" (junk: List<u8>) {
  // Each byte is tried first on a line, where a comment's mark would be.
  rest = junk.filter(byte => byte != '\n')
  var input = List<u8>(), replies = 0
  for first in 0..256 {
    if first == '\n' { continue }
    line = concat([[u8(first)], rest])
    input.extend(concat([line, "\n"]))
    if not line.all(byte => byte is ' ' | '\t' | '\r' | 0x0c) { replies += 1 }
  }

  // The first line is `ready`, and the last ends the batch.
  printed = run_tool(three_zones, input).stdout.lines()
  expect printed.size == 1 + replies + 1
}

test "a mismatch names each zone that differs, and ends the session" {
  Devices.report.answer_next([
    Zone { state: :empty, pointer: 0 },
    Zone { state: :empty, pointer: 4096 },
    Zone { state: :full, pointer: 10240 },
  ])
  replies = """
    ok zone=0 state=open pointer=512
    mismatch batch=1 zone=0 mirror-state=open mirror-pointer=512 device-state=empty device-pointer=0
    mismatch batch=1 zone=2 mirror-state=empty mirror-pointer=8192 device-state=full device-pointer=10240
    """

  // The batch ends with the input, or with an `end` that has more after it.
  expect run_tool(three_zones, "append 0 0 512\n" + each("", "end\nreset 0\n")) == CommandResult {
    exit_code: 3,
    stdout: "{three_zones_ready}{replies}\n",
    stderr: "zonetrack: the device differs from the mirror after batch 1\n",
  }

  expect Devices.reset never called
}

test "a mismatch is found in a later batch, whatever came before it" {
  untouched = [0, 4096, 8192].map(start => Zone { state: :empty, pointer: start })
  var moved = copy untouched
  moved[1] = Zone { state: :open, pointer: 4608 }
  Devices.report.answer_next(untouched)
  Devices.report.answer_next(moved)

  first_batch = each("", "reset 0\n", "reset 3\n", "erase 1\n")
  second_batch = each("end\n", "reset 0\n", "reset 3\n", "erase 1\n")
  outcome = run_tool(three_zones, "{first_batch}end\n{second_batch}")
  expect outcome.exit_code == 3
  expect outcome.stdout.lines().last()
    == "mismatch batch=2 zone=1 mirror-state=empty mirror-pointer=4096 device-state=open device-pointer=4608"
  expect outcome.stderr == "zonetrack: the device differs from the mirror after batch 2\n"
}

test "a command that the device refuses gets no ok, and ends the session" {
  refusal = glue.LibraryError { message: "status 0xbc" }
  command = each("append 0 0 512", "finish 0", "reset 0")
  if command.starts_with("append") { Devices.append.answer_next(refusal) }
  if command.starts_with("finish") { Devices.finish.answer_next(refusal) }
  if command.starts_with("reset") { Devices.reset.answer_next(refusal) }

  expect run_tool(three_zones, "\n{command}\nreset 1\n") == CommandResult {
    exit_code: 3,
    stdout: three_zones_ready,
    stderr: "zonetrack: the device refused line 2, which the mirror accepted: \"status 0xbc\"\n",
  }

  expect Devices.reset(zone: 1) never called
}

test "an open or a close that the device refuses gets no ok, and ends the session" {
  refusal = glue.LibraryError { message: "status 0xbf" }
  verb = each("open", "close")
  if verb == "open" { Devices.open_zone.answer_next(refusal) }
  if verb == "close" { Devices.close_zone.answer_next(refusal) }

  expect run_tool(three_zones, "append 0 0 512\n{verb} 0\nreset 1\n") == CommandResult {
    exit_code: 3,
    stdout: "{three_zones_ready}ok zone=0 state=open pointer=512\n",
    stderr: "zonetrack: the device refused line 2, which the mirror accepted: \"status 0xbf\"\n",
  }
}

test "a limit that the device refuses gets no reply, and ends the session" {
  Devices.set_limits.answer_next(glue.LibraryError { message: "status 0x02" })
  expect run_tool(three_zones, "limit {each("open", "active")} 1\nreset 1\n") == CommandResult {
    exit_code: 3,
    stdout: three_zones_ready,
    stderr: "zonetrack: the device refused line 1, which the mirror accepted: \"status 0x02\"\n",
  }
}

test "a refused command's line number counts every kind of line before it" {
  Devices.finish.answer_next(glue.LibraryError { message: "status 0x80" })
  expect run_tool(three_zones, "reset 0\nreset 3\nerase 1\n\nend\nfinish 0\n").stderr
    == "zonetrack: the device refused line 6, which the mirror accepted: \"status 0x80\"\n"
}

test "input that can't be read ends the session with 2" {
  replied = each("", "ok zone=0 state=empty pointer=0\n")
  var reads = List<Stdin.read>()
  if not replied.is_empty() { reads.push(:ok(copy "reset 0\n".bytes)) }
  reads.push(:failed(:denied))

  expect run_tool(three_zones, "reset 1\n", reads) == CommandResult {
    exit_code: 2,
    stdout: "{three_zones_ready}{replied}",
    stderr: "zonetrack: \"standard input\": access is denied\n",
  }
}

test "a store meets both limits, and sees which zones use them up" {
  dialogue = """
    ready zones=4 zone-size=16384 capacity=12288 block-size=4096 max-open=2 max-active=3
    > append 0 0 4096
    ok zone=0 state=open pointer=4096
    > append 1 16384 4096
    ok zone=1 state=open pointer=20480
    > append 2 32768 4096
    rejected too-many-open: the limit is 2, so close, finish or reset an open zone
    > close 0
    ok zone=0 state=closed pointer=4096
    > append 2 32768 4096
    ok zone=2 state=open pointer=36864
    > report
    active open=1,2 closed=0
    > append 3 49152 4096
    rejected too-many-active: the limit is 3, so finish or reset an active zone
    > append 0 4096 4096
    rejected too-many-open: the limit is 2, so close, finish or reset an open zone
    > end
    matched batch=1
    > append 1 20480 8192
    ok zone=1 state=full pointer=28672
    > append 0 4096 4096
    ok zone=0 state=open pointer=8192
    > finish 2
    ok zone=2 state=finished pointer=36864
    > append 3 49152 4096
    ok zone=3 state=open pointer=53248
    > report
    active open=0,3 closed=none
    matched batch=2
    """
  check_dialogue("{four_zones} --max-open 2 --max-active 3", 1, dialogue)
}

test "opens and closes follow each zone's state, and move no pointer" {
  dialogue = """
    ready zones=4 zone-size=16384 capacity=12288 block-size=4096
    > close 0
    rejected not-open: the zone is empty
    > open 0
    ok zone=0 state=open pointer=0
    > open 0
    ok zone=0 state=open pointer=0
    > append 0 0 0
    ok zone=0 state=open pointer=0
    > end
    matched batch=1
    > close 0
    ok zone=0 state=empty pointer=0
    > append 0 0 4096
    ok zone=0 state=open pointer=4096
    > close 0
    ok zone=0 state=closed pointer=4096
    > close 0
    ok zone=0 state=closed pointer=4096
    > open 0
    ok zone=0 state=open pointer=4096
    > append 0 4096 8192
    ok zone=0 state=full pointer=12288
    > open 0
    rejected zone-full: reset the zone before appending to it
    > close 0
    rejected not-open: the zone is full
    > finish 1
    ok zone=1 state=finished pointer=16384
    > open 1
    rejected zone-finished: reset the zone before appending to it
    > close 1
    rejected not-open: the zone is finished
    > report 0
    ok zone=0 state=full pointer=12288
    > report 1
    ok zone=1 state=finished pointer=16384
    matched batch=2
    """
  check_dialogue(four_zones, 1, dialogue)
}

test "an append needs room to open its zone, unless it has no bytes or breaks an older rule" {
  dialogue = """
    ready zones=4 zone-size=16384 capacity=12288 block-size=4096 max-open=1
    > append 0 0 4096
    ok zone=0 state=open pointer=4096
    > close 0
    ok zone=0 state=closed pointer=4096
    > open 1
    ok zone=1 state=open pointer=16384
    > open 1
    ok zone=1 state=open pointer=16384
    > append 2 32768 12288
    rejected too-many-open: the limit is 1, so close, finish or reset an open zone
    > append 0 4096 8192
    rejected too-many-open: the limit is 1, so close, finish or reset an open zone
    > append 2 32768 16384
    rejected past-capacity: length 16384 is more than the 12288 bytes left in the zone
    > append 0 0 4096
    rejected behind-pointer: offset 0 is before the write pointer 4096
    > append 2 32768 0
    ok zone=2 state=empty pointer=32768
    > append 0 4096 0
    ok zone=0 state=closed pointer=4096
    > finish 3
    ok zone=3 state=finished pointer=49152
    > reset 1
    ok zone=1 state=empty pointer=16384
    > append 2 32768 12288
    ok zone=2 state=full pointer=45056
    > append 0 4096 8192
    ok zone=0 state=full pointer=12288
    > report
    active open=none closed=none
    matched batch=1
    """
  check_dialogue("{four_zones} --max-open 1", 1, dialogue)
}

test "a zone stays active until it's finished, reset, or closed with nothing in it" {
  dialogue = """
    ready zones=4 zone-size=16384 capacity=12288 block-size=4096 max-active=1
    > append 0 0 4096
    ok zone=0 state=open pointer=4096
    > close 0
    ok zone=0 state=closed pointer=4096
    > open 1
    rejected too-many-active: the limit is 1, so finish or reset an active zone
    > open 0
    ok zone=0 state=open pointer=4096
    > close 0
    ok zone=0 state=closed pointer=4096
    > finish 0
    ok zone=0 state=finished pointer=4096
    > finish 0
    ok zone=0 state=finished pointer=4096
    > open 1
    ok zone=1 state=open pointer=16384
    > reset 0
    ok zone=0 state=empty pointer=0
    > open 2
    rejected too-many-active: the limit is 1, so finish or reset an active zone
    > close 1
    ok zone=1 state=empty pointer=16384
    > append 2 32768 4096
    ok zone=2 state=open pointer=36864
    > close 2
    ok zone=2 state=closed pointer=36864
    > reset 2
    ok zone=2 state=empty pointer=32768
    > open 3
    ok zone=3 state=open pointer=49152
    > end
    matched batch=1
    """
  check_dialogue("{four_zones} --max-active 1", 1, dialogue)
}

test "a report lists zones in rising order" {
  dialogue = """
    ready zones=12 zone-size=16384 capacity=12288 block-size=4096 max-open=3 max-active=3
    > open 10
    ok zone=10 state=open pointer=163840
    > append 9 147456 4096
    ok zone=9 state=open pointer=151552
    > open 2
    ok zone=2 state=open pointer=32768
    > report
    active open=2,9,10 closed=none
    > close 9
    ok zone=9 state=closed pointer=151552
    > end
    matched batch=1
    > report 9
    ok zone=9 state=closed pointer=151552
    > report 11
    ok zone=11 state=empty pointer=180224
    > report
    active open=2,10 closed=9
    matched batch=2
    """
  options = "--zones 12 --zone-size 16384 --capacity 12288 --max-open 3 --max-active 3"
  check_dialogue(options, 0, dialogue)
}

test "an open, a close or a report is told of a missing zone or a wrong word" {
  dialogue = """
    ready zones=4 zone-size=16384 capacity=12288 block-size=4096 max-open=9
    > open 4
    rejected no-such-zone: the zones are 0 to 3
    > close 4
    rejected no-such-zone: the zones are 0 to 3
    > report 4
    rejected no-such-zone: the zones are 0 to 3
    > open
    rejected bad-command: expected open ZONE
    > close 0 1
    rejected bad-command: expected close ZONE
    > report 0 1
    rejected bad-command: expected report or report ZONE
    > report all
    rejected bad-command: expected a decimal number from 0 to 9223372036854775807
    > flush
    rejected bad-command: expected append, open, close, finish, reset, report, limit or end
    matched batch=1
    """
  check_dialogue("{four_zones} --max-open 9", 1, dialogue)
}

test "a raised limit applies from the next line on, and rejections quote it" {
  dialogue = """
    ready zones=4 zone-size=16384 capacity=12288 block-size=4096 max-open=1
    > append 0 0 4096
    ok zone=0 state=open pointer=4096
    > append 1 16384 4096
    rejected too-many-open: the limit is 1, so close, finish or reset an open zone
    > limit open 2
    limits max-open=2 max-active=none
    > append 1 16384 4096
    ok zone=1 state=open pointer=20480
    > open 2
    rejected too-many-open: the limit is 2, so close, finish or reset an open zone
    > report 0
    ok zone=0 state=open pointer=4096
    matched batch=1
    """
  check_dialogue("{four_zones} --max-open 1", 1, dialogue)
}

test "a limit can be set without its option" {
  dialogue = """
    ready zones=4 zone-size=16384 capacity=12288 block-size=4096
    > limit active 2
    limits max-open=none max-active=2
    > append 0 0 4096
    ok zone=0 state=open pointer=4096
    > close 0
    ok zone=0 state=closed pointer=4096
    > open 1
    ok zone=1 state=open pointer=16384
    > open 2
    rejected too-many-active: the limit is 2, so finish or reset an active zone
    > end
    matched batch=1
    > limit active 3
    limits max-open=none max-active=3
    > open 2
    ok zone=2 state=open pointer=32768
    > append 3 49152 4096
    rejected too-many-active: the limit is 3, so finish or reset an active zone
    > report
    active open=1,2 closed=0
    matched batch=2
    """
  check_dialogue(four_zones, 1, dialogue)
}

test "a lowered limit applies from the next line on" {
  dialogue = """
    ready zones=4 zone-size=16384 capacity=12288 block-size=4096 max-open=3 max-active=4
    > append 0 0 4096
    ok zone=0 state=open pointer=4096
    > limit open 2
    limits max-open=2 max-active=4
    > limit active 3
    limits max-open=2 max-active=3
    > append 1 16384 4096
    ok zone=1 state=open pointer=20480
    > open 2
    rejected too-many-open: the limit is 2, so close, finish or reset an open zone
    > close 1
    ok zone=1 state=closed pointer=20480
    > open 2
    ok zone=2 state=open pointer=32768
    > open 3
    rejected too-many-active: the limit is 3, so finish or reset an active zone
    matched batch=1
    """
  check_dialogue("{four_zones} --max-open 3 --max-active 4", 1, dialogue)
}

test "a limit can't put max-open above max-active" {
  dialogue = """
    ready zones=4 zone-size=16384 capacity=12288 block-size=4096 max-open=2 max-active=3
    > limit open 4
    rejected bad-limit: max-open can't exceed max-active
    > limit active 1
    rejected bad-limit: max-open can't exceed max-active
    > limit open 2
    limits max-open=2 max-active=3
    > limit active 2
    limits max-open=2 max-active=2
    > limit active 4
    limits max-open=2 max-active=4
    > limit open 4
    limits max-open=4 max-active=4
    matched batch=1
    """
  check_dialogue("{four_zones} --max-open 2 --max-active 3", 1, dialogue)
}

test "the largest limit is accepted, and a limit begins a batch" {
  dialogue = """
    ready zones=4 zone-size=16384 capacity=12288 block-size=4096
    > limit open 9223372036854775807
    limits max-open=9223372036854775807 max-active=none
    > end
    matched batch=1
    > limit active 9223372036854775807
    limits max-open=9223372036854775807 max-active=9223372036854775807
    matched batch=2
    """
  check_dialogue(four_zones, 0, dialogue)
}

test "each mistake in a limit has its own reply" {
  dialogue = """
    ready zones=4 zone-size=16384 capacity=12288 block-size=4096 max-active=2
    > limit
    rejected bad-command: expected limit open N or limit active N
    > limit open
    rejected bad-command: expected limit open N or limit active N
    > limit open 1 2
    rejected bad-command: expected limit open N or limit active N
    > limit zones x
    rejected bad-command: expected limit open N or limit active N
    > limit open none
    rejected bad-command: expected a decimal number from 0 to 9223372036854775807
    > limit active 9223372036854775808
    rejected bad-command: expected a decimal number from 0 to 9223372036854775807
    > limit open 0
    rejected bad-limit: a limit must be at least 1
    > limit active 0
    rejected bad-limit: a limit must be at least 1
    > limits
    rejected bad-command: expected append, open, close, finish, reset, report, limit or end
    > limit open 1
    limits max-open=1 max-active=2
    matched batch=1
    """
  check_dialogue("{four_zones} --max-active 2", 1, dialogue)
}

test "a limit can't go below what's in use until some zones are freed" {
  dialogue = """
    ready zones=4 zone-size=16384 capacity=12288 block-size=4096
    > append 0 0 4096
    ok zone=0 state=open pointer=4096
    > append 1 16384 4096
    ok zone=1 state=open pointer=20480
    > limit open 1
    rejected bad-limit: 2 zones are open, so close, finish or reset some first
    > open 2
    ok zone=2 state=open pointer=32768
    > close 0
    ok zone=0 state=closed pointer=4096
    > close 1
    ok zone=1 state=closed pointer=20480
    > limit open 1
    limits max-open=1 max-active=none
    > limit active 2
    rejected bad-limit: 3 zones are active, so finish or reset some first
    > limit open 1
    limits max-open=1 max-active=none
    > finish 0
    ok zone=0 state=finished pointer=4096
    > limit active 2
    limits max-open=1 max-active=2
    > report
    active open=2 closed=1
    matched batch=1
    """
  check_dialogue(four_zones, 1, dialogue)
}

test "an append with several mistakes is told the first" {
  dialogue = """
    ready zones=3 zone-size=4096 capacity=2048 block-size=512
    > append 1 4096 512
    ok zone=1 state=open pointer=4608
    > append 3 12289 100
    rejected no-such-zone: the zones are 0 to 2
    > append 1 4097 100
    rejected misaligned-offset: offset 4097 isn't a multiple of the block size 512
    > append 1 0 100
    rejected behind-pointer: offset 0 is before the write pointer 4608
    > append 1 5120 100
    rejected ahead-of-pointer: offset 5120 is after the write pointer 4608
    > append 1 4608 2049
    rejected misaligned-length: length 2049 isn't a multiple of the block size 512
    > append 1 4608 2048
    rejected past-capacity: length 2048 is more than the 1536 bytes left in the zone
    > append 1 4608 1536
    ok zone=1 state=full pointer=6144
    matched batch=1
    """
  check_dialogue(three_zones, 1, dialogue)
}

test "a full or finished zone takes nothing until it's reset" {
  dialogue = """
    ready zones=3 zone-size=4096 capacity=2048 block-size=512
    > append 2 8192 2048
    ok zone=2 state=full pointer=10240
    > append 2 10240 0
    rejected zone-full: reset the zone before appending to it
    > append 2 1 1
    rejected zone-full: reset the zone before appending to it
    > finish 2
    ok zone=2 state=finished pointer=10240
    > append 2 10240 512
    rejected zone-finished: reset the zone before appending to it
    > end
    matched batch=1
    > reset 2
    ok zone=2 state=empty pointer=8192
    > reset 2
    ok zone=2 state=empty pointer=8192
    > append 2 8192 512
    ok zone=2 state=open pointer=8704
    > finish 3
    rejected no-such-zone: the zones are 0 to 2
    > reset 3
    rejected no-such-zone: the zones are 0 to 2
    matched batch=2
    """
  check_dialogue(three_zones, 1, dialogue)
}

test "a limit that's too low is told how many zones are in use, unless the limits would cross" {
  dialogue = """
    ready zones=4 zone-size=16384 capacity=12288 block-size=4096
    > append 0 0 4096
    ok zone=0 state=open pointer=4096
    > close 0
    ok zone=0 state=closed pointer=4096
    > open 1
    ok zone=1 state=open pointer=16384
    > open 2
    ok zone=2 state=open pointer=32768
    > limit open 1
    rejected bad-limit: 2 zones are open, so close, finish or reset some first
    > limit active 2
    rejected bad-limit: 3 zones are active, so finish or reset some first
    > limit open 2
    limits max-open=2 max-active=none
    > limit active 1
    rejected bad-limit: max-open can't exceed max-active
    > limit active 3
    limits max-open=2 max-active=3
    > close 2
    ok zone=2 state=empty pointer=32768
    > limit open 1
    limits max-open=1 max-active=3
    > open 0
    rejected too-many-open: the limit is 1, so close, finish or reset an open zone
    > report
    active open=1 closed=0
    matched batch=1
    """
  check_dialogue(four_zones, 1, dialogue)
}

test "a line that isn't a command is told what was expected" {
  dialogue = """
    ready zones=4 zone-size=16384 capacity=12288 block-size=4096
    > append 0 0
    rejected bad-command: expected append ZONE OFFSET LENGTH
    > finish
    rejected bad-command: expected finish ZONE
    > reset x y
    rejected bad-command: expected reset ZONE
    > append 9 0 4k
    rejected bad-command: expected a decimal number from 0 to 9223372036854775807
    > reset -1
    rejected bad-command: expected a decimal number from 0 to 9223372036854775807
    > RESET 0
    rejected bad-command: expected append, open, close, finish, reset, report, limit or end
    > # a comment
    rejected bad-command: expected append, open, close, finish, reset, report, limit or end
    > end
    matched batch=1
    > end 1
    rejected bad-command: expected nothing after end
    matched batch=2
    """
  check_dialogue(four_zones, 1, dialogue)
}

test "the largest device can be filled to its last zone's capacity" {
  options = "--zones 7 --zone-size 1317624576693539401 --capacity 1317624576693539400"
  dialogue = """
    ready zones=7 zone-size=1317624576693539401 capacity=1317624576693539400 block-size=1
    > report 6
    ok zone=6 state=empty pointer=7905747460161236406
    > append 6 7905747460161236406 9223372036854775807
    rejected past-capacity: length 9223372036854775807 is more than the 1317624576693539400 bytes left in the zone
    > append 6 7905747460161236406 1317624576693539400
    ok zone=6 state=full pointer=9223372036854775806
    > end
    matched batch=1
    >
    """
  check_dialogue("{options} --block-size 1", 1, dialogue)
}

test "blank lines, extra spaces, leading zeros and line endings make no difference" {
  input = "\nend\nend\r\n \tappend  01\t016384 4096 \r\n \t\nend\n\r\nfinish 1"
  output = """
    ready zones=4 zone-size=16384 capacity=12288 block-size=4096
    matched batch=1
    matched batch=2
    ok zone=1 state=open pointer=20480
    matched batch=3
    ok zone=1 state=finished pointer=20480
    matched batch=4
    """
  expect run_tool(four_zones, input) == CommandResult { stdout: "{output}\n" }
}

test "an empty input has no batch" {
  check_dialogue(four_zones, 0, "ready zones=4 zone-size=16384 capacity=12288 block-size=4096")
}

fn check_against_model(shape: Shape, limits: GivenLimits, steps: [Step]) {
  var model = Model(shape, limits)
  for step in steps { model.take_step(step) }
  model.end_input()

  outcome = run_tool(model.options(), model.input)
  expect outcome.stdout.lines().map(line => "{line.cut(':').0}") == model.replies
  expect outcome.exit_code == if model.has_rejected { 1 } else { 0 }
  expect outcome.stderr == ""
  expect sent_to_device() == model.accepted
  expect Devices.report.calls.size == model.batches
}

test "the command and the real device agree with a plain model" (shape: Shape, steps: List<Step>) {
  check_against_model(shape, :unlimited, steps)
}

// Generated steps seldom close a written zone while a limit is used up. These keep taking room and
// freeing it, with any `extra` steps mixed in.
fn busy_steps(seed: u64, extra: [Step]) -> List<Step> {
  var choices: List<Step> = [:report_all, :end]
  choices.extend(extra)
  for target in [Target.first, :second, :last] {
    choices += [:write_blocks(target, 1), :write_blocks(target, 2), :write_at_pointer(target, 0)]
    choices += [:open(target), :close(target), :close(target), :finish(target), :reset(target)]
  }

  var rng = random.new(seed)
  List.filled_by(100, _ => choices[rng.below(choices.size)])
}

test "they agree with it under limits too" (
  shape: Shape,
  limits: GivenLimits,
  steps: List<Step>,
  seed: u64,
) {
  check_against_model(shape, limits, busy_steps(seed, []) + steps)
}

test "they agree with it while the limits change" (shape: Shape, limits: GivenLimits, seed: u64) {
  var changes = List<Step>()
  for limit in NewLimit.all { changes += [:limit_open(limit), :limit_active(limit)] }
  check_against_model(shape, limits, busy_steps(seed, changes))
}
