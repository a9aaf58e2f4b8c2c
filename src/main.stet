// zonetrack --zones N --zone-size BYTES --capacity BYTES [--block-size BYTES]
//           [--max-open N] [--max-active N]
//
// Reads commands from standard input, and answers each one on standard output.
import cli
import io
import system { Stdout }
import ./device { Devices }
import ./geometry { Geometry, Positive }
import ./limits { Limits, ValidLimits }
import ./protocol
import ./session { DeviceFault, Session }
import ./tracker { Tracker }

// No change reaches the device without passing the mirror's rules.
claim never uses Devices.append except [Tracker.apply]
claim never uses Devices.open_zone except [Tracker.apply]
claim never uses Devices.close_zone except [Tracker.apply]
claim never uses Devices.finish except [Tracker.apply]
claim never uses Devices.reset except [Tracker.apply]
claim never uses Devices.set_limits except [Tracker.apply]

// Nothing is changed unless a line asks for it.
claim never uses Tracker.apply except [Session.answer]

const exit_rejected: u8 = 1
const exit_bad_options: u8 = 2
const exit_unreadable_input: u8 = 2
const exit_device_fault: u8 = 3
const exit_lost_output: u8 = 101

// Checks commands on their way to a simulated zoned device. Standard input has one on each line:
// "append ZONE OFFSET LENGTH", "open ZONE", "close ZONE", "finish ZONE", "reset ZONE",
// "report ZONE", "report" to list the open and closed zones, "limit open N" or "limit active N" to
// change a limit, or "end" to end a batch.
data Options {
  zones: Positive,              // how many zones the device has
  zone_size: Positive,          // the distance from one zone's start to the next
  capacity: Positive,           // how much of each zone can be written
  block_size: Positive = 4096,  // the unit of writing
  max_open: Positive?,          // how many zones can be open at once
  max_active: Positive?,        // how many zones can be open or closed at once
}

Options is cli.Cli {
  zone_size as "--zone-size BYTES",
  capacity as "--capacity BYTES",
  block_size as "--block-size BYTES"
}

fn track(geometry: Geometry, limits: ValidLimits) -> u8 {
  claim before Session.new(shape, given) {
    shape == geometry and given == limits and Session.new never called
  }

  // The last batch is ended after the last line, and nothing is answered after a device's fault.
  claim if succeeds { Session.end_input returned _ and Session.answer never failed }
  claim before Session.answer {
    Session.answer never failed and Session.end_input never called
  }

  // Neither kind of failure is mistaken for the other, or for the end of the input.
  claim (fails DeviceFault(_)) == (Session.answer failed _ or Session.end_input failed _)
  claim if succeeds { io.each_stdin_line never failed }

  claim if succeeds {
    Stdout.flush called and (result == 101) == (Stdout.flush returned :failed(_))
  }

  claim if succeeds and result != 101 {
    any Session.end_input(ended) returned _ {
      result == if ended.has_rejected { 1 } else { 0 }
    }
  }

  var session = Session(geometry, limits)
  Console.print(protocol.ready(geometry, limits))
  io.each_stdin_line(line => session.answer(line))
  session.end_input()

  // The runtime only reports lost output if main returns 0, so a rejection would hide it.
  if Stdout.flush() is :failed(_) {
    return io.report(exit_lost_output, "zonetrack: couldn't write its standard output")
  }

  if session.has_rejected { exit_rejected } else { 0 }
}

fn describe(fault: DeviceFault) -> LogLine {
  match fault {
    :refused(line_number, status) =>
      "the device refused line {line_number}, which the mirror accepted: {status}"
    :mismatch(batch) => "the device differs from the mirror after batch {batch}"
  }
}

fn main() -> u8 {
  claim before track(shape, given) {
    any cli.read<Options> returned asked {
      shape.zone_count == asked.zones
        and shape.zone_size == asked.zone_size
        and shape.capacity == asked.capacity
        and shape.block_size == asked.block_size
        and given.max_open == asked.max_open
        and given.max_active == asked.max_active
    }
  }

  claim every cli.read<Options> returned asked {
    (track called)
      == (Geometry(asked.zones, asked.zone_size, asked.capacity, asked.block_size) succeeds
        and Limits { max_open: asked.max_open, max_active: asked.max_active }.validate() succeeds)
  }

  // README.md's exit codes, as numbers, so that a slip in a constant shows too.
  claim every track returned code { result == code }
  claim every track failed failure {
    result == match failure {
      DeviceFault(_) => 3
      io.Error(_) => 2
    }
  }

  options = cli.read<Options>("zonetrack") catch e { return cli.report(e) }
  Options { zones, zone_size, capacity, block_size, max_open, max_active } = options
  geometry = Geometry(zones, zone_size, capacity, block_size) catch problem {
    return io.report(exit_bad_options, "zonetrack: {problem.message}")
  }

  limits = Limits { max_open, max_active }.validate() catch _ {
    return io.report(exit_bad_options, "zonetrack: --max-open can't exceed --max-active")
  }

  track(geometry, limits) catch failure {
    match failure {
      DeviceFault(fault) => io.report(exit_device_fault, "zonetrack: {describe(fault)}")
      io.Error(error) => io.report(exit_unreadable_input, "zonetrack: {error}")
    }
  }
}
