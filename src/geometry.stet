// The shape of a zoned device, which never changes. Every size is in bytes, and every offset counts
// bytes from the device's start. Zones are numbered from 0.

pub type Natural = Int where it >= 0
pub type Positive = Int where it >= 1

pub data Geometry {
  zone_count: Positive,
  zone_size: Positive,
  capacity: Positive,
  block_size: Positive,
}
  where capacity < zone_size,
    zone_size % block_size == 0,
    capacity % block_size == 0,
    zone_count.checked_mul(zone_size) is not none

pub table Problem     | message: LogLine {
  capacity_too_large  | "the capacity must be smaller than the zone size"
  zone_size_unaligned | "the zone size must be a multiple of the block size"
  capacity_unaligned  | "the capacity must be a multiple of the block size"
  device_too_large    | "the device must be smaller than 2^63 bytes"
}

pub fn Geometry.new(
  zone_count: Positive,
  zone_size: Positive,
  capacity: Positive,
  block_size: Positive,
) -> Geometry {
  claim succeeds
    == (capacity < zone_size
      and zone_size % block_size == 0
      and capacity % block_size == 0
      and zone_count * zone_size <= Int.max_value())

  claim if succeeds {
    result.zone_count == zone_count
      and result.zone_size == zone_size
      and result.capacity == capacity
      and result.block_size == block_size
  }

  claim never panics

  if capacity >= zone_size { fail Problem.capacity_too_large }
  if zone_size % block_size != 0 { fail Problem.zone_size_unaligned }
  if capacity % block_size != 0 { fail Problem.capacity_unaligned }
  if zone_count.checked_mul(zone_size) is none { fail Problem.device_too_large }

  Geometry { zone_count, zone_size, capacity, block_size }
}

pub fn Geometry.start(self, zone: Natural) -> Natural {
  require zone < @zone_count
  claim result == zone * @zone_size

  zone * @zone_size
}

// The offset at which a zone's writable capacity ends.
pub fn Geometry.capacity_end(self, zone: Natural) -> Natural {
  require zone < @zone_count
  claim result == zone * @zone_size + @capacity

  @start(zone) + @capacity
}
