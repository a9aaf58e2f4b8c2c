// The options, and the `ready` line that repeats them.
import server/scenarios { CommandResult }
import ./runner { run_tool, three_zones, three_zones_ready }

with scenarios

test "the first line gives the geometry" {
  expect run_tool(three_zones) == CommandResult { stdout: three_zones_ready }
  expect run_tool("--zones 1 --zone-size 8192 --capacity 4096").stdout
    == "ready zones=1 zone-size=8192 capacity=4096 block-size=4096\n"
}

test "the first line ends with the limits that were given" {
  most = Int.max_value()
  (options, shown) = each(
    ("--max-open {most}", "max-open={most}"),
    ("--max-active {most}", "max-active={most}"),
    ("--max-active 2 --max-open 1", "max-open=1 max-active=2"),
  )

  expect run_tool("{three_zones} {options}")
    == CommandResult { stdout: "{three_zones_ready.trim()} {shown}\n" }
}

test "an impossible geometry is refused" {
  expect run_tool("--zones 1 --zone-size 4096 --capacity 8192") == CommandResult {
    exit_code: 2,
    stderr: "zonetrack: the capacity must be smaller than the zone size\n",
  }

  expect run_tool("--zones 0 --zone-size 8192 --capacity 4096").exit_code == 2
  expect run_tool("--zones 1 --zone-size 8192 --capacity 4096 --block-size 0").exit_code == 2
}

test "a refused geometry names the size that's at fault" {
  (options, message) = each(
    (
      "--zones 1 --zone-size 9000 --capacity 4096",
      "the zone size must be a multiple of the block size",
    ),
    (
      "--zones 1 --zone-size 8192 --capacity 4000",
      "the capacity must be a multiple of the block size",
    ),
    (
      "--zones {1 << 50} --zone-size 8192 --capacity 4096",
      "the device must be smaller than 2^63 bytes",
    ),
  )

  expect run_tool(options) == CommandResult { exit_code: 2, stderr: "zonetrack: {message}\n" }
}

test "a bad limit is refused, and its option is named" {
  option = each("--max-open", "--max-active")
  value = each("0", "-1", "9223372036854775808", "many", "")
  outcome = run_tool("{three_zones} {option} {value}", "report\n")
  expect outcome.exit_code == 2 and outcome.stdout == ""
  expect outcome.stderr.lines()[0].contains(option)
}

test "max-open can't exceed max-active" {
  expect run_tool("{three_zones} --max-open 3 --max-active 2", "report\n")
    == CommandResult { exit_code: 2, stderr: "zonetrack: --max-open can't exceed --max-active\n" }
}

test "a bad size is reported before limits that cross" {
  options = "--zones 4 --zone-size 16384 --capacity 16384 --max-open 3 --max-active 2"
  expect run_tool(options, "report\n") == CommandResult {
    exit_code: 2,
    stderr: "zonetrack: the capacity must be smaller than the zone size\n",
  }
}
