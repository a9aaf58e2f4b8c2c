// Three zones of eight blocks, four of which are writable. Zone 1 is written from 4096 to 6144.
fn small_mirror(limits: ValidLimits = Limits {}) -> Mirror {
  Mirror(Geometry(3, 4096, 2048, 512), limits)
}

test "appends take a zone from empty through open to full" {
  var mirror = small_mirror()
  expect mirror.zone(1) == Zone { state: :empty, pointer: 4096 }
  mirror.append(1, 4096, 1536)
  expect mirror.zone(1) == Zone { state: :open, pointer: 5632 }
  mirror.append(1, 5632, 512)
  expect mirror.zone(1) == Zone { state: :full, pointer: 6144 }
}

test "each mistake has its own reason" {
  var mirror = small_mirror()
  mirror.append(1, 4096, 512)
  expect mirror.append(3, 12288, 512) fails :no_such_zone(3)
  expect mirror.append(1, 4609, 512) fails :misaligned_offset(4609, 512)
  expect mirror.append(1, 4096, 512) fails :behind_pointer(4096, 4608)
  expect mirror.append(1, 5120, 512) fails :ahead_of_pointer(5120, 4608)
  expect mirror.append(1, 4608, 100) fails :misaligned_length(100, 512)
  expect mirror.append(1, 4608, 2048) fails :past_capacity(2048, 1536)
  expect mirror.finish(3) fails :no_such_zone(3)
  expect mirror.reset(3) fails :no_such_zone(3)
}

test "a full zone takes nothing until it's reset" {
  var mirror = small_mirror()
  mirror.append(1, 4096, 2048)
  expect mirror.append(1, each(4096, 6144), each(0, 512)) fails :zone_full
  mirror.reset(1)
  expect mirror.zone(1) == Zone { state: :empty, pointer: 4096 }
  mirror.append(1, 4096, 512)
}

test "a finished zone keeps its pointer, and takes nothing until it's reset" {
  var mirror = small_mirror()
  written = each(0, 512, 2048)
  mirror.append(1, 4096, written)
  mirror.finish(1)
  mirror.finish(1)
  expect mirror.zone(1) == Zone { state: :finished, pointer: 4096 + written }
  expect mirror.append(1, 4096 + written, each(0, 512)) fails :zone_finished
  mirror.reset(1)
  mirror.append(1, 4096, 512)
}

test "an append of no bytes changes nothing" {
  var mirror = small_mirror()
  mirror.append(1, 4096, 0)
  expect mirror == small_mirror()
}

test "a huge length doesn't overflow" {
  var mirror = small_mirror()
  huge = Int.max_value() - 511
  expect mirror.append(1, 4096, huge) fails :past_capacity(huge, 2048)
}

test "a zone that's opened and closed with nothing written is empty again" {
  var mirror = small_mirror()
  mirror.open_zone(1)
  mirror.open_zone(1)
  mirror.append(1, 4096, 0)
  expect mirror.zone(1) == Zone { state: :open, pointer: 4096 }
  mirror.close_zone(1)
  expect mirror == small_mirror()
}

test "a closed zone keeps its pointer, until an open or some bytes open it again" {
  var mirror = small_mirror()
  mirror.append(1, 4096, 512)
  mirror.close_zone(1)
  mirror.close_zone(1)
  mirror.append(1, 4608, 0)
  expect mirror.append(1, 4096, 512) fails :behind_pointer(4096, 4608)
  expect mirror.zone(1) == Zone { state: :closed, pointer: 4608 }

  length = each(0, 512)
  if length == 0 { mirror.open_zone(1) } else { mirror.append(1, 4608, length) }
  expect mirror.zone(1) == Zone { state: :open, pointer: 4608 + length }
}

test "a full or finished zone can't be opened, and only an active one can be closed" {
  var mirror = small_mirror()
  mirror.append(0, 0, 2048)
  mirror.finish(1)
  expect mirror.open_zone(0) fails :zone_full
  expect mirror.open_zone(1) fails :zone_finished
  expect mirror.open_zone(3) fails :no_such_zone(3)
  expect mirror.close_zone(0) fails :not_open(:full)
  expect mirror.close_zone(1) fails :not_open(:finished)
  expect mirror.close_zone(2) fails :not_open(:empty)
  expect mirror.close_zone(3) fails :no_such_zone(3)
}

// Both limits are used up: zone 0 is closed, zone 1 is open, and zone 2 is empty.
fn crowded_mirror() -> Mirror {
  var mirror = small_mirror(Limits { max_open: 1, max_active: 2 })
  mirror.append(0, 0, 512)
  mirror.close_zone(0)
  mirror.append(1, 4096, 512)
  mirror
}

test "an open needs room, and so does an append, even one that fills its zone" {
  var mirror = crowded_mirror()
  expect mirror.open_zone(0) fails :too_many_open(1)
  expect mirror.append(0, 512, each(512, 1536)) fails :too_many_open(1)
  expect mirror.open_zone(2) fails :too_many_active(2)
  expect mirror.append(2, 8192, each(512, 2048)) fails :too_many_active(2)
  expect mirror == crowded_mirror()
}

test "an open zone needs no more room, and nor does an append of no bytes" {
  var mirror = crowded_mirror()
  mirror.open_zone(1)
  mirror.append(0, 512, 0)
  mirror.append(2, 8192, 0)
  expect mirror == crowded_mirror()
  mirror.append(1, 4608, 512)
}

test "the limits come after every other reason" {
  var mirror = crowded_mirror()
  expect mirror.append(2, 8193, 512) fails :misaligned_offset(8193, 512)
  expect mirror.append(0, 0, 512) fails :behind_pointer(0, 512)
  expect mirror.append(2, 8704, 512) fails :ahead_of_pointer(8704, 8192)
  expect mirror.append(2, 8192, 100) fails :misaligned_length(100, 512)
  expect mirror.append(2, 8192, 2560) fails :past_capacity(2560, 2048)
  mirror.finish(2)
  expect mirror.open_zone(2) fails :zone_finished
}

test "filling, finishing or resetting a zone frees its room at once" {
  var mirror = crowded_mirror()
  match each(0..3) {
    0 => mirror.append(1, 4608, 1536)
    1 => mirror.finish(1)
    else => mirror.reset(1)
  }

  expect mirror.open_zone(2) succeeds
}

test "a closed zone is still active" {
  var mirror = crowded_mirror()
  mirror.close_zone(1)
  expect mirror.open_zone(2) fails :too_many_active(2)
  mirror.open_zone(0)
}

test "a raised limit makes room at once, and leaves the other limit and the zones alone" {
  var mirror = crowded_mirror()
  mirror.set_limit(:active, 3)
  expect mirror.open_zone(2) fails :too_many_open(1)
  mirror.set_limit(:open, 2)
  expect mirror.limits == Limits { max_open: 2, max_active: 3 }
  expect mirror.geometry == crowded_mirror().geometry
  expect mirror.zones == crowded_mirror().zones

  mirror.open_zone(2)
  expect mirror.open_zone(0) fails :too_many_open(2)
}

test "a limit can be set to just what's in use, but no lower" {
  var mirror = small_mirror()
  for zone in 0..3 { mirror.append(zone, zone * 4096, 512) }
  mirror.close_zone(0)
  before = copy mirror
  expect mirror.set_limit(:open, 1) fails :limit_below_use(:open, 2)
  expect mirror.set_limit(:active, each(1, 2)) fails :limit_below_use(:active, 3)
  expect mirror == before

  mirror.set_limit(:open, 2)
  mirror.set_limit(:active, 3)
  expect mirror.open_zone(0) fails :too_many_open(2)
}

test "a limit of 0 is rejected first, and then limits that cross, before what's in use" {
  var mirror = small_mirror(Limits { max_open: 2, max_active: 2 })
  mirror.open_zone(0)
  mirror.open_zone(1)
  before = copy mirror
  expect mirror.set_limit(each(LimitKind.all), 0) fails :zero_limit
  expect mirror.set_limit(:open, 3) fails :open_exceeds_active
  expect mirror.set_limit(:active, 1) fails :open_exceeds_active
  expect mirror == before
}
