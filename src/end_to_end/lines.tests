// How lines are read, and how they make up batches.
import server/scenarios { CommandResult }
import ../device { Devices }
import ./runner {
  check_dialogue, four_zones, run_tool, sent_to_device, three_zones, three_zones_ready,
}

with scenarios

test "blank lines, extra spaces, leading zeros and line endings make no difference" {
  input = "\nend\nend\r\n \tappend  01\t016384 4096 \r\n \t\nend\n\r\nfinish 1"
  output = """
    ready zones=4 zone-size=16384 capacity=12288 block-size=4096
    matched batch=1
    matched batch=2
    ok zone=1 state=open pointer=20480
    matched batch=3
    ok zone=1 state=finished pointer=20480
    matched batch=4
    """
  expect run_tool(four_zones, input) == CommandResult { stdout: "{output}\n" }
}

test "a line that's longer than one read is answered like any other" {
  padding = " ".repeat(100_000)
  expect run_tool(three_zones, "append 0{padding}0 512\n") == CommandResult {
    stdout: "{three_zones_ready}ok zone=0 state=open pointer=512\nmatched batch=1\n",
  }
}

test "a line that isn't a command is told what was expected" {
  dialogue = """
    ready zones=4 zone-size=16384 capacity=12288 block-size=4096
    > append 0 0
    rejected bad-command: expected append ZONE OFFSET LENGTH
    > finish
    rejected bad-command: expected finish ZONE
    > reset x y
    rejected bad-command: expected reset ZONE
    > append 9 0 4k
    rejected bad-command: expected a decimal number from 0 to 9223372036854775807
    > reset -1
    rejected bad-command: expected a decimal number from 0 to 9223372036854775807
    > RESET 0
    rejected bad-command: expected append, open, close, finish, reset, report, limit or end
    > # a comment
    rejected bad-command: expected append, open, close, finish, reset, report, limit or end
    > end
    matched batch=1
    > end 1
    rejected bad-command: expected nothing after end
    matched batch=2
    """
  check_dialogue(four_zones, 1, dialogue)
}

// A caller that waits for each reply would hang if a line were passed over.
test "a line of any bytes gets one reply, unless it's blank" (junk: List<u8>) {
  // Each byte is tried first on a line, where a comment's mark would be.
  rest = junk.filter(byte => byte != '\n')
  var input = List<u8>(), replies = 0
  for first in 0..256 {
    if first == '\n' { continue }
    line = concat([[u8(first)], rest])
    input.extend(concat([line, "\n"]))
    if not line.all(byte => byte is ' ' | '\t' | '\r' | 0x0c) { replies += 1 }
  }

  // The first line is `ready`, and the last ends the batch.
  printed = run_tool(three_zones, input).stdout.lines()
  expect printed.size == 1 + replies + 1
}

test "an empty input has no batch" {
  check_dialogue(four_zones, 0, "ready zones=4 zone-size=16384 capacity=12288 block-size=4096")
}

test "the end of the input ends a batch only if one has begun" {
  one_batch = CommandResult {
    stdout: "{three_zones_ready}ok zone=0 state=empty pointer=0\nmatched batch=1\n",
  }

  expect run_tool(three_zones, "reset 0") == one_batch
  expect run_tool(three_zones, "reset 0\r\nend\r\n\r\n") == one_batch
  expect run_tool(three_zones, "end\nend\n").stdout
    == "{three_zones_ready}matched batch=1\nmatched batch=2\n"
}

test "a last batch that has only a rejected line is still compared" {
  line = each("erase 1", "reset 3", "append 0 512 512")
  expect run_tool(three_zones, line).stdout.ends_with("\nmatched batch=1\n")
  expect run_tool(three_zones, "end\n{line}\n").stdout.ends_with("\nmatched batch=2\n")
}

test "a report begins a batch, and asks the device nothing" {
  (line, reply) = each(
    ("report", "active open=none closed=none"),
    ("report 2", "ok zone=2 state=empty pointer=8192"),
  )

  expect run_tool(three_zones, line)
    == CommandResult { stdout: "{three_zones_ready}{reply}\nmatched batch=1\n" }
  expect sent_to_device().is_empty() and Devices.report.calls.size == 1
}
