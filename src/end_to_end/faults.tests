// A device that differs from the mirror or refuses a change, and input that can't be read.
import system { Stdin }
import server/scenarios { CommandResult }
import ../device { Devices }
import ../mirror { Zone }
import ../status
import ./runner { run_tool, three_zones, three_zones_ready }

with scenarios

test "a mismatch names each zone that differs, and ends the session" {
  Devices.report.answer_next([
    Zone { state: :empty, pointer: 0 },
    Zone { state: :empty, pointer: 4096 },
    Zone { state: :full, pointer: 10240 },
  ])
  replies = """
    ok zone=0 state=open pointer=512
    mismatch batch=1 zone=0 mirror-state=open mirror-pointer=512 device-state=empty device-pointer=0
    mismatch batch=1 zone=2 mirror-state=empty mirror-pointer=8192 device-state=full device-pointer=10240
    """

  // The batch ends with the input, or with an `end` that has more after it.
  expect run_tool(three_zones, "append 0 0 512\n" + each("", "end\nreset 0\n")) == CommandResult {
    exit_code: 3,
    stdout: "{three_zones_ready}{replies}\n",
    stderr: "zonetrack: the device differs from the mirror after batch 1\n",
  }

  expect Devices.reset never called
}

test "a mismatch is found in a later batch, whatever came before it" {
  untouched = [0, 4096, 8192].map(start => Zone { state: :empty, pointer: start })
  var moved = copy untouched
  moved[1] = Zone { state: :open, pointer: 4608 }
  Devices.report.answer_next(untouched)
  Devices.report.answer_next(moved)

  first_batch = each("", "reset 0\n", "reset 3\n", "erase 1\n")
  second_batch = each("end\n", "reset 0\n", "reset 3\n", "erase 1\n")
  outcome = run_tool(three_zones, "{first_batch}end\n{second_batch}")
  expect outcome.exit_code == 3
  expect outcome.stdout.lines().last()
    == "mismatch batch=2 zone=1 mirror-state=empty mirror-pointer=4096 device-state=open device-pointer=4608"
  expect outcome.stderr == "zonetrack: the device differs from the mirror after batch 2\n"
}

test "a command that the device refuses gets no ok, and ends the session" {
  refusal = status.invalid_write
  command = each("append 0 0 512", "finish 0", "reset 0")
  if command.starts_with("append") { Devices.append.answer_next(refusal) }
  if command.starts_with("finish") { Devices.finish.answer_next(refusal) }
  if command.starts_with("reset") { Devices.reset.answer_next(refusal) }

  expect run_tool(three_zones, "\n{command}\nreset 1\n") == CommandResult {
    exit_code: 3,
    stdout: three_zones_ready,
    stderr: "zonetrack: the device refused line 2, which the mirror accepted: \"status 0xbc\"\n",
  }

  expect Devices.reset(zone: 1) never called
}

test "an open or a close that the device refuses gets no ok, and ends the session" {
  refusal = status.invalid_transition
  verb = each("open", "close")
  if verb == "open" { Devices.open_zone.answer_next(refusal) }
  if verb == "close" { Devices.close_zone.answer_next(refusal) }

  expect run_tool(three_zones, "append 0 0 512\n{verb} 0\nreset 1\n") == CommandResult {
    exit_code: 3,
    stdout: "{three_zones_ready}ok zone=0 state=open pointer=512\n",
    stderr: "zonetrack: the device refused line 2, which the mirror accepted: \"status 0xbf\"\n",
  }
}

test "a limit that the device refuses gets no reply, and ends the session" {
  Devices.set_limits.answer_next(status.invalid_field)
  expect run_tool(three_zones, "limit {each("open", "active")} 1\nreset 1\n") == CommandResult {
    exit_code: 3,
    stdout: three_zones_ready,
    stderr: "zonetrack: the device refused line 1, which the mirror accepted: \"status 0x02\"\n",
  }
}

test "a refused command's line number counts every kind of line before it" {
  Devices.finish.answer_next(status.out_of_range)
  expect run_tool(three_zones, "reset 0\nreset 3\nerase 1\n\nend\nfinish 0\n").stderr
    == "zonetrack: the device refused line 6, which the mirror accepted: \"status 0x80\"\n"
}

test "input that can't be read ends the session with 2" {
  replied = each("", "ok zone=0 state=empty pointer=0\n")
  var reads = List<Stdin.read>()
  if not replied.is_empty() { reads.push(:ok(copy "reset 0\n".bytes)) }
  reads.push(:failed(:denied))

  expect run_tool(three_zones, "reset 1\n", reads) == CommandResult {
    exit_code: 2,
    stdout: "{three_zones_ready}{replied}",
    stderr: "zonetrack: \"standard input\": access is denied\n",
  }
}
