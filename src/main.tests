// These tests run the real main on a simulated machine.
import server/scenarios { CommandResult, run_command }

const small = "--zones 3 --zone-size 4096 --capacity 2048 --block-size 512"
const ready = "ready zones=3 zone-size=4096 capacity=2048 block-size=512\n"

fn with_tool(scene: fn()) { scenarios.run(main, autostart: false, scene) }

test "the first line gives the geometry" with scenarios {
  with_tool(() => {
    expect run_command(small) == CommandResult { stdout: ready }
    expect run_command("--zones 1 --zone-size 8192 --capacity 4096").stdout
      == "ready zones=1 zone-size=8192 capacity=4096 block-size=4096\n"
  })
}

test "an impossible geometry is refused" with scenarios {
  with_tool(() => {
    expect run_command("--zones 1 --zone-size 4096 --capacity 8192") == CommandResult {
      exit_code: 2,
      stderr: "zonetrack: the capacity must be smaller than the zone size\n",
    }

    expect run_command("--zones 0 --zone-size 8192 --capacity 4096").exit_code == 2
    expect run_command("--zones 1 --zone-size 8192 --capacity 4096 --block-size 0").exit_code == 2
  })
}
