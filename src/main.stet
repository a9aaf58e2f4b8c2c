// zonetrack --zones N --zone-size BYTES --capacity BYTES [--block-size BYTES]
import cli
import io
import ./geometry { Geometry, Positive }

const exit_bad_usage: u8 = 2

// Checks appends, finishes and resets on their way to a simulated zoned device.
data Options {
  zones: Positive,              // how many zones the device has
  zone_size: Positive,          // the distance from one zone's start to the next
  capacity: Positive,           // how much of each zone can be written
  block_size: Positive = 4096,  // the unit of writing
}

Options is cli.Cli {
  zone_size as "--zone-size BYTES",
  capacity as "--capacity BYTES",
  block_size as "--block-size BYTES"
}

fn main() -> u8 {
  options = cli.read<Options>("zonetrack") catch e { return cli.report(e) }
  geometry = Geometry(
    options.zones, options.zone_size, options.capacity, options.block_size,
  ) catch problem {
    return io.report(exit_bad_usage, "zonetrack: {problem.message}")
  }

  Console.print("ready {geometry}")
  0
}
