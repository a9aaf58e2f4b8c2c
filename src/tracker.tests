// These tests use the real Go device, apart from the answers that they set.
import ./status

fn small_tracker(limits: ValidLimits = Limits {}) -> Tracker {
  Tracker(Geometry(3, 4096, 2048, 512), limits)
}

test "a zone's reset reaches the device before its next append" {
  var tracker = small_tracker()
  tracker.apply(:finish(0))
  tracker.apply(:finish(1))
  expect tracker.apply(:append(1, 4096, 512)) fails Rejection.zone_finished

  tracker.apply(:reset(0))
  tracker.apply(:append(0, 0, 512))
  expect tracker.apply(:append(1, 4096, 512)) fails Rejection.zone_finished
  tracker.apply(:reset(1))
  tracker.apply(:append(1, 4096, 512))

  expect Devices.append.calls.size == 2
  expect before Devices.append(_, written) { Devices.reset(zone: written) returned _ }
  expect tracker.compare().is_empty()
}

test "a rejected command never reaches the device" {
  var tracker = small_tracker()
  expect tracker.apply(:append(0, 512, 512)) fails Rejection.ahead_of_pointer(512, 0)
  expect tracker.apply(:open(3)) fails Rejection.no_such_zone(3)
  expect tracker.apply(:close(0)) fails Rejection.not_open(:empty)
  expect tracker.apply(:finish(3)) fails Rejection.no_such_zone(3)
  expect tracker.apply(:reset(3)) fails Rejection.no_such_zone(3)
  expect tracker.apply(:limit(:open, 0)) fails Rejection.zero_limit

  expect Devices.append never called
  expect Devices.open_zone never called
  expect Devices.close_zone never called
  expect Devices.finish never called
  expect Devices.reset never called
  expect Devices.set_limits never called
}

test "a write or a finish that the device drops shows in the comparison" {
  var tracker = small_tracker()
  Devices.append.answer_next(())
  Devices.finish.answer_next(())
  tracker.apply(:append(0, 0, 512))
  tracker.apply(:append(1, 4096, 512))
  tracker.apply(:finish(2))

  expect tracker.compare() == [
    Difference {
      number: 0,
      mirrored: Zone { state: :open, pointer: 512 },
      reported: Zone { state: :empty, pointer: 0 },
    },
    Difference {
      number: 2,
      mirrored: Zone { state: :finished, pointer: 8192 },
      reported: Zone { state: :empty, pointer: 8192 },
    },
  ]
}

test "an open or a close that the device drops shows in the comparison" {
  var tracker = small_tracker()
  Devices.open_zone.answer_next(())
  Devices.close_zone.answer_next(())
  tracker.apply(:open(0))
  tracker.apply(:append(1, 4096, 512))
  tracker.apply(:close(1))

  expect tracker.compare() == [
    Difference {
      number: 0,
      mirrored: Zone { state: :open, pointer: 0 },
      reported: Zone { state: :empty, pointer: 0 },
    },
    Difference {
      number: 1,
      mirrored: Zone { state: :closed, pointer: 4608 },
      reported: Zone { state: :open, pointer: 4608 },
    },
  ]
}

test "the device's refusal is passed on" {
  var tracker = small_tracker()
  Devices.append.answer_next(status.invalid_write)
  Devices.finish.answer_next(status.out_of_range)
  Devices.reset.answer_next(status.invalid_field)
  expect tracker.apply(:append(0, 0, 512)) fails status.invalid_write
  expect tracker.apply(:finish(1)) fails status.out_of_range
  expect tracker.apply(:reset(2)) fails status.invalid_field
}

// The device is asked directly, since the mirror would refuse first.
test "the device goes by a changed limit, and keeps the other" {
  var tracker = small_tracker(Limits { max_active: 2 })
  tracker.apply(:append(0, 0, 512))
  tracker.apply(:limit(:open, 1))
  expect tracker.device.open_zone(1) fails status.too_many_open

  tracker.apply(:close(0))
  tracker.apply(:open(1))
  expect tracker.device.open_zone(2) fails status.too_many_active
  tracker.apply(:limit(:active, 3))
  expect tracker.device.open_zone(2) fails status.too_many_open
  expect tracker.compare().is_empty()
}
