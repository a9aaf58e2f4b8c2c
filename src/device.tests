// These tests call the real Go library, with no mirror in front of it.
import sim
import tasks
import ./status

fn small_geometry() -> Geometry { Geometry(3, 4096, 2048, 512) }

fn small_device(limits: Limits = Limits {}) -> Device { Device.open(small_geometry(), limits) }

test "the device follows appends, finishes and resets" {
  var device = small_device()
  device.append(0, 0, 2048)
  device.append(1, 4096, 512)
  device.append(2, 8192, 0)
  expect device.report(small_geometry()) == [
    Zone { state: :full, pointer: 2048 },
    Zone { state: :open, pointer: 4608 },
    Zone { state: :empty, pointer: 8192 },
  ]

  device.reset(0)
  device.finish(1)
  expect device.report(small_geometry())[..2]
    == [Zone { state: :empty, pointer: 0 }, Zone { state: :finished, pointer: 4608 }]
}

test "the device follows opens and closes" {
  var device = small_device()
  device.open_zone(0)
  device.append(1, 4096, 512)
  device.close_zone(1)
  device.append(1, 4608, 0)
  device.open_zone(2)
  device.close_zone(2)
  expect device.report(small_geometry()) == [
    Zone { state: :open, pointer: 0 },
    Zone { state: :closed, pointer: 4608 },
    Zone { state: :empty, pointer: 8192 },
  ]
}

test "the device answers each mistake with a bare status, and changes nothing" {
  var device = small_device()
  device.append(0, 0, 2048)
  device.finish(2)
  before = device.report(small_geometry())

  expect device.append(1, 4096, each(100, -512)) fails status.invalid_field
  expect device.append(1, 4096, 2560) fails status.boundary_error
  expect device.append(0, 2048, 512) fails status.zone_is_full
  expect device.append(2, 8192, 512) fails status.zone_is_full
  expect device.append(1, 4608, 512) fails status.invalid_write
  expect device.append(3, 12288, 512) fails status.out_of_range
  expect device.open_zone(each(0, 2)) fails status.invalid_transition
  expect device.close_zone(each(0..3)) fails status.invalid_transition
  expect device.open_zone(3) fails status.out_of_range
  expect device.close_zone(-1) fails status.out_of_range
  expect device.finish(-1) fails status.out_of_range
  expect device.reset(3) fails status.out_of_range
  expect device.report(small_geometry()) == before
}

test "the device keeps its limits by itself" {
  var device = small_device(Limits { max_open: 1, max_active: 2 })
  length = each(512, 1536, 2048)
  device.append(0, 0, 512)
  expect device.open_zone(1) fails status.too_many_open
  expect device.append(1, 4096, length) fails status.too_many_open

  device.close_zone(0)
  device.open_zone(1)
  device.open_zone(1)
  expect device.open_zone(0) fails status.too_many_open
  expect device.append(0, 512, 1536) fails status.too_many_open
  expect device.open_zone(2) fails status.too_many_active
  expect device.append(2, 8192, length) fails status.too_many_active
  device.append(2, 8192, 0)
  expect device.report(small_geometry()) == [
    Zone { state: :closed, pointer: 512 },
    Zone { state: :open, pointer: 4096 },
    Zone { state: :empty, pointer: 8192 },
  ]
}

test "the device frees a zone's room at once, and only once" {
  var device = small_device(Limits { max_open: 1, max_active: 1 })
  device.open_zone(0)
  match each(0..4) {
    0 => device.append(0, 0, 2048)
    1 => device.close_zone(0)
    2 => device.finish(0)
    else => device.reset(0)
  }

  device.open_zone(1)
  device.finish(0)
  device.reset(0)
  expect device.open_zone(2) fails status.too_many_active
}

test "the device goes by new limits, whether they're its first, higher or lower" {
  var device = small_device()
  device.append(0, 0, 512)
  before = device.report(small_geometry())
  device.set_limits(Limits { max_open: 1 })
  expect device.report(small_geometry()) == before
  expect device.open_zone(1) fails status.too_many_open

  device.set_limits(Limits { max_open: 2, max_active: 3 })
  device.open_zone(1)
  device.close_zone(0)
  device.set_limits(Limits { max_open: 2, max_active: 2 })
  expect device.open_zone(2) fails status.too_many_active
  device.open_zone(0)
}

test "the device refuses limits that it couldn't keep, and goes by its old ones" {
  var device = Device.open(Geometry(5, 4096, 2048, 512), Limits { max_open: 3, max_active: 4 })
  device.append(0, 0, 512)
  device.close_zone(0)
  device.open_zone(1)
  device.open_zone(2)

  too_low = each(0, -1)
  expect device.set_limits(Limits { max_open: too_low, max_active: 5 }) fails status.invalid_field
  expect device.set_limits(Limits { max_active: 0 }) fails status.invalid_field
  expect device.set_limits(Limits { max_open: 6, max_active: 5 }) fails status.invalid_field
  expect device.set_limits(Limits { max_open: 2, max_active: 2 }) fails status.too_many_active
  expect device.set_limits(Limits { max_open: 1, max_active: 5 }) fails status.too_many_open

  device.open_zone(3)
  expect device.open_zone(0) fails status.too_many_open
  expect device.open_zone(4) fails status.too_many_active
}

fn report_with_first_zone_full(believed: Geometry) -> List<Zone> {
  var device = small_device()
  device.append(0, 0, 2048)
  device.report(believed)
}

// The device's pointers look wild to a caller that believes in another geometry.
test "a report with a pointer outside its zone's capacity, or a missing zone, is stopped" {
  sim.allow_panics(1)
  expect tasks.isolated(() => report_with_first_zone_full(small_geometry())).size == 3

  past_capacity = Geometry(3, 4096, 1536, 512)
  before_start = Geometry(3, 4608, 2048, 512)
  zone_missing = Geometry(4, 4096, 2048, 512)
  believed = each(past_capacity, before_start, zone_missing)
  expect tasks.isolated(() => report_with_first_zone_full(believed)) fails tasks.StopReport {
    reason: :panic,
    ..,
  }
}

// With blocks of one byte, the second zone's pointer can be put anywhere from 10 to 18.
fn report_after_writing(length: Int, believed: Geometry) -> List<Zone> {
  var device = Device.open(Geometry(2, 10, 8, 1), Limits {})
  device.append(1, 10, length)
  device.report(believed)
}

test "a pointer may be at either end of its zone's capacity, but not one byte outside it" {
  sim.allow_panics(1)
  believed = Geometry(2, 12, 4, 1)
  expect report_after_writing(2, believed)[1].pointer == 12
  expect report_after_writing(6, believed)[1].pointer == 16

  length = each(1, 7)
  expect tasks.isolated(() => report_after_writing(length, believed)) fails tasks.StopReport {
    reason: :panic,
    ..,
  }
}
