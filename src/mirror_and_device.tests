// Behind the mirror, a device that ignored a limit would never be found out. So here each gets
// every change, whatever the other said.
import random
import ./device { Device }
import ./geometry { Geometry }
import ./limits { Limits, ValidLimits }
import ./mirror { Change, Mirror }

const first_limits: List<ValidLimits> = [
  Limits { max_open: 1 },
  Limits { max_open: 2 },
  Limits { max_active: 1 },
  Limits { max_active: 2 },
  Limits { max_open: 1, max_active: 2 },
  Limits { max_open: 2, max_active: 2 },
  Limits { max_open: 2, max_active: 3 },
]

fn send(edit device: Device, change: Change, before: Limits) {
  match change {
    :append(zone, offset, length) => device.append(zone, offset, length)
    :open(zone) => device.open_zone(zone)
    :close(zone) => device.close_zone(zone)
    :finish(zone) => device.finish(zone)
    :reset(zone) => device.reset(zone)
    :limit(:open, limit) => device.set_limits(Limits { ..before, max_open: limit })
    :limit(:active, limit) => device.set_limits(Limits { ..before, max_active: limit })
  }
}

test "the device refuses just what the mirror does" (seed: u64) {
  var rng = random.new(seed)
  geometry = Geometry(4, 3, 2, 1)
  given = first_limits[rng.below(first_limits.size)]
  var mirror = Mirror(geometry, given), device = Device.open(geometry, given)

  for step in 0..400 {
    zone = rng.below(4)
    limit = rng.below(5)
    var choices: List<Change> = [:open(zone), :close(zone), :finish(zone), :reset(zone)]
    for length in 0..=2 {
      choices.push(:append(zone, mirror.zones[zone].pointer, length))
    }

    // The limits stay as they were given for 200 steps, and then they change too.
    if step >= 200 { choices += [:limit(:open, limit), :limit(:active, limit)] }
    change = choices[rng.below(choices.size)]

    before = mirror.limits
    var mirror_refused = false, device_refused = false
    mirror.apply(change) catch _ { mirror_refused = true }
    send(edit device, change, before) catch _ { device_refused = true }

    expect device_refused == mirror_refused
    expect device.report(geometry) == mirror.zones
  }
}
