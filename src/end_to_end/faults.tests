// A device that differs from the mirror or refuses a change, and input that can't be read.
import glue
import system { Stdin }
import server/scenarios { CommandResult }
import ../device { Devices }
import ../mirror { Zone }
import ../status
import ./runner { run_tool, three_zones, three_zones_ready }

with scenarios

test "a mismatch names each zone that differs, and ends the session" {
  Devices.report.answer_next([
    Zone { state: :empty, pointer: 0 },
    Zone { state: :empty, pointer: 4096 },
    Zone { state: :full, pointer: 10240 },
  ])
  replies = """
    ok zone=0 state=open pointer=512
    mismatch batch=1 zone=0 mirror-state=open mirror-pointer=512 device-state=empty device-pointer=0
    mismatch batch=1 zone=2 mirror-state=empty mirror-pointer=8192 device-state=full device-pointer=10240
    """

  // The batch ends with the input, or with an `end` that has more after it.
  expect run_tool(three_zones, "append 0 0 512\n" + each("", "end\nreset 0\n")) == CommandResult {
    exit_code: 3,
    stdout: "{three_zones_ready}{replies}\n",
    stderr: "zonetrack: the device differs from the mirror after batch 1\n",
  }

  expect Devices.reset never called
}

test "a mismatch is found in a later batch, whatever came before it" {
  untouched = [0, 4096, 8192].map(start => Zone { state: :empty, pointer: start })
  var moved = copy untouched
  moved[1] = Zone { state: :open, pointer: 4608 }
  Devices.report.answer_next(untouched)
  Devices.report.answer_next(moved)

  first_batch = each("", "reset 0\n", "reset 3\n", "erase 1\n")
  second_batch = each("end\n", "reset 0\n", "reset 3\n", "erase 1\n")
  outcome = run_tool(three_zones, "{first_batch}end\n{second_batch}")
  expect outcome.exit_code == 3
  expect outcome.stdout.lines().last()
    == "mismatch batch=2 zone=1 mirror-state=empty mirror-pointer=4096 device-state=open device-pointer=4608"
  expect outcome.stderr == "zonetrack: the device differs from the mirror after batch 2\n"
}

// Each change is refused on the line after any `earlier` one.
table RefusedChange | earlier: Str       | line: Str        | refusal: glue.LibraryError {
  append            | "\n"               | "append 0 0 512" | status.invalid_write
  open              | "append 0 0 512\n" | "open 0"         | status.invalid_transition
  close             | "append 0 0 512\n" | "close 0"        | status.invalid_transition
  finish            | "\n"               | "finish 0"       | status.invalid_write
  reset             | "\n"               | "reset 0"        | status.invalid_write
  limit_open        | ""                 | "limit open 1"   | status.invalid_field
  limit_active      | ""                 | "limit active 1" | status.invalid_field
}

test "a change that the device refuses gets no reply, and ends the session" {
  change = each(RefusedChange.all)
  match change {
    :append => Devices.append.answer_next(change.refusal)
    :open => Devices.open_zone.answer_next(change.refusal)
    :close => Devices.close_zone.answer_next(change.refusal)
    :finish => Devices.finish.answer_next(change.refusal)
    :reset => Devices.reset.answer_next(change.refusal)
    :limit_open | :limit_active => Devices.set_limits.answer_next(change.refusal)
  }

  replied = if change.earlier.is_blank() { "" } else { "ok zone=0 state=open pointer=512\n" }
  line_number = if change.earlier.is_empty() { 1 } else { 2 }
  expect run_tool(three_zones, "{change.earlier}{change.line}\nreset 1\n") == CommandResult {
    exit_code: 3,
    stdout: "{three_zones_ready}{replied}",
    stderr: "zonetrack: the device refused line {line_number}, which the mirror accepted:"
      + " \"{change.refusal.message}\"\n",
  }

  expect Devices.reset(zone: 1) never called
}

test "a refused command's line number counts every kind of line before it" {
  Devices.finish.answer_next(status.out_of_range)
  expect run_tool(three_zones, "reset 0\nreset 3\nerase 1\n\nend\nfinish 0\n").stderr
    == "zonetrack: the device refused line 6, which the mirror accepted: \"status 0x80\"\n"
}

test "input that can't be read ends the session with 2" {
  replied = each("", "ok zone=0 state=empty pointer=0\n")
  var reads = List<Stdin.read>()
  if not replied.is_empty() { reads.push(:ok(copy "reset 0\n".bytes)) }
  reads.push(:failed(:denied))

  expect run_tool(three_zones, "reset 1\n", reads) == CommandResult {
    exit_code: 2,
    stdout: "{three_zones_ready}{replied}",
    stderr: "zonetrack: \"standard input\": access is denied\n",
  }
}
