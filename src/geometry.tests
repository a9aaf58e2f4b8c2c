test "zones lie a zone size apart, and are writable up to their capacity" {
  geometry = Geometry(3, 4096, 3072, 512)
  expect geometry.start(0) == 0 and geometry.limit(0) == 3072
  expect geometry.start(2) == 8192 and geometry.limit(2) == 11264
}

expect Geometry(1, 4096, 4096, 512) fails :capacity_too_large
expect Geometry(1, 4096, 4608, 512) fails :capacity_too_large
expect Geometry(1, 4000, 3072, 512) fails :zone_size_unaligned
expect Geometry(1, 4096, 3000, 512) fails :capacity_unaligned
expect Geometry(2, 1 << 62, 512, 512) fails :device_too_large
expect Geometry(1, Int.max_value(), Int.max_value() - 1, 1).limit(0) == Int.max_value() - 1

test "max-open may equal max-active, but not exceed it" {
  expect Geometry(1, 4096, 3072, 512, max_open: 3, max_active: 2) fails :max_open_too_large
  expect Geometry(1, 4096, 3072, 512, max_open: 2, max_active: 2) succeeds
  expect Geometry(1, 4096, 3072, 512, max_open: Int.max_value()) succeeds
  expect Geometry(1, 4096, 3072, 512, max_active: 1) succeeds
}
