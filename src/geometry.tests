test "zones lie a zone size apart, and are writable up to their capacity" {
  geometry = Geometry(3, 4096, 3072, 512)
  expect geometry.start(0) == 0 and geometry.capacity_end(0) == 3072
  expect geometry.start(2) == 8192 and geometry.capacity_end(2) == 11264
}

expect Geometry(1, 4096, 4096, 512) fails :capacity_too_large
expect Geometry(1, 4096, 4608, 512) fails :capacity_too_large
expect Geometry(1, 4000, 3072, 512) fails :zone_size_unaligned
expect Geometry(1, 4096, 3000, 512) fails :capacity_unaligned
expect Geometry(2, 1 << 62, 512, 512) fails :device_too_large
expect Geometry(1, Int.max_value(), Int.max_value() - 1, 1).capacity_end(0) == Int.max_value() - 1
