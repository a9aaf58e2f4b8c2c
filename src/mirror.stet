// The write pointer and state of every zone, and the limits on them.
//
// Each change has a file in mirror/, with its code and then the terms that state its rule:
// `allows_…` says when it's accepted, `bears_out_…` that a rejection's reason is true, and
// `shows_…` what it leaves in the mirror. The terms call none of the code, so that one slip can't
// change both.
part mirror/append, mirror/open, mirror/close, mirror/finish, mirror/reset, mirror/limit

import ./geometry { Geometry, Natural }
import ./limits { LimitKind, Limits, ValidLimits }

// A closed zone is partly written, and has been set aside. An open or closed zone is active.
pub type State = empty | open | closed | full | finished
pub data Zone { state: State, pointer: Int }

pub type Change =
  | append(zone: Natural, offset: Natural, length: Natural)
  | open(zone: Natural)
  | close(zone: Natural)
  | finish(zone: Natural)
  | reset(zone: Natural)
  | limit(LimitKind, limit: Natural)

pub type Rejection =
  | no_such_zone(zone_count: Natural)
  | zone_finished
  | zone_full
  | misaligned_offset(offset: Int, block_size: Int)
  | behind_pointer(offset: Int, pointer: Int)
  | ahead_of_pointer(offset: Int, pointer: Int)
  | misaligned_length(length: Int, block_size: Int)
  | past_capacity(length: Int, room: Int)
  | not_open(State)
  | too_many_active(limit: Int)
  | too_many_open(limit: Int)
  | zero_limit
  | open_exceeds_active
  | limit_below_use(LimitKind, in_use: Int)

// The counts are kept so that checking a limit takes no longer when there are more zones.
pub type Mirror {
  pub readonly geometry: Geometry,
  pub readonly limits: ValidLimits,
  pub readonly zones: List<Zone>,
  open_count: Int = 0,
  closed_count: Int = 0,
}
  claim @zones.size == @geometry.zone_count
  claim every number, zone in @zones {
    is_sound(zone, number * @geometry.zone_size, @geometry.capacity)
  }
  claim @open_count == count_in(@zones, :open) and @closed_count == count_in(@zones, :closed)

  // No limit is ever exceeded.
  claim if @limits.max_open is some(limit) { count_in(@zones, :open) <= limit }
  claim if @limits.max_active is some(limit) { count_active(@zones) <= limit }

pub fn Mirror.new(geometry: Geometry, limits: ValidLimits) -> Mirror {
  claim result.geometry == geometry and result.limits == limits
  claim every zone in result.zones { zone.state == :empty }

  zones = List.filled_by(geometry.zone_count, number => empty_zone(geometry, number))
  Mirror { geometry, limits, zones }
}

// These claims are the rule for every change. One that's about a single kind is in that kind's
// file.
pub fn Mirror.apply(edit self, change: Change) {
  claim succeeds == (old self).allows(change)
  claim if fails reason { (old self).bears_out(reason, change) and self == old self }
  claim if succeeds { @shows(old self, change) }
  claim never panics

  match change {
    :append(number, offset, length) => @append(number, offset, length)
    :open(number) => @open_zone(number)
    :close(number) => @close_zone(number)
    :finish(number) => @finish(number)
    :reset(number) => @reset(number)
    :limit(kind, limit) => @set_limit(kind, limit)
  }
}

fn empty_zone(geometry: Geometry, number: Natural) -> Zone {
  Zone { state: :empty, pointer: geometry.start(number) }
}

fn Mirror.check_exists(self, number: Natural) {
  if number >= @zones.size { fail Rejection.no_such_zone(@zones.size) }
}

pub fn Mirror.zone(self, number: Natural) -> Zone {
  @check_exists(number)
  @zones[number]
}

// The numbers of the zones that are in a state, in rising order.
pub fn Mirror.zones_in(self, state: State) -> List<Int> {
  claim result == range_list(0, @zones.size).filter(number => @zones[number].state == state)

  var numbers = List<Int>()
  for number, zone in @zones {
    if zone.state == state { numbers.push(number) }
  }

  numbers
}

// Every change to a zone comes through here, so that the counts follow it.
fn Mirror.put(edit self, number: Natural, zone: Zone) {
  proved require number < @zones.size
  proved require is_sound(zone, number * @geometry.zone_size, @geometry.capacity)
  proved require if zone.state == :open { @has_room(@zones[number].state) }
  proved require if zone.state == :closed { @zones[number].state is :open | :closed }

  was = @zones[number].state
  if was == :open { @open_count -= 1 }
  if was == :closed { @closed_count -= 1 }
  if zone.state == :open { @open_count += 1 }
  if zone.state == :closed { @closed_count += 1 }
  @zones[number] = zone
}

// The rest are terms for claims. The first three pick the rule that goes with a change.
pub spec fn Mirror.allows(self, change: Change) -> Bool {
  match change {
    :append(number, offset, length) => @allows_append(number, offset, length)
    :open(number) => @allows_open(number)
    :close(number) => @allows_close(number)
    :finish(number) | :reset(number) => @has_zone(number)
    :limit(kind, limit) => @allows_limit(kind, limit)
  }
}

pub spec fn Mirror.bears_out(self, reason: Rejection, change: Change) -> Bool {
  match change {
    :append(number, offset, length) => @bears_out_append(reason, number, offset, length)
    :open(number) => @bears_out_open(reason, number)
    :close(number) => @bears_out_close(reason, number)
    :finish(number) | :reset(number) => @bears_out_missing(reason, number)
    :limit(kind, limit) => @bears_out_limit(reason, kind, limit)
  }
}

pub spec fn Mirror.shows(self, before: Mirror, change: Change) -> Bool {
  match change {
    :append(number, _, length) =>
      @shows_append(before, number, length) and @differs_only_at(before, number)
    :open(number) => @shows_open(before, number) and @differs_only_at(before, number)
    :close(number) => @shows_close(before, number) and @differs_only_at(before, number)
    :finish(number) => @shows_finish(before, number) and @differs_only_at(before, number)
    :reset(number) => @shows_reset(number) and @differs_only_at(before, number)
    :limit(kind, limit) => @shows_limit(before, kind, limit)
  }
}

pub spec fn Mirror.has_zone(self, number: Int) -> Bool { 0 <= number < @zones.size }

spec fn count_in(zones: [Zone], state: State) -> Int { zones.count(zone => zone.state == state) }

spec fn count_active(zones: [Zone]) -> Int { count_in(zones, :open) + count_in(zones, :closed) }

// The pointer is within the zone's capacity, and the state says truly where it is.
spec fn is_sound(zone: Zone, start: Int, capacity: Int) -> Bool {
  start <= zone.pointer <= start + capacity and match zone.state {
    :empty => zone.pointer == start
    :open => zone.pointer < start + capacity
    :closed => start < zone.pointer < start + capacity
    :full => zone.pointer == start + capacity
    :finished => true
  }
}

// Whether the zone doesn't exist, and the rejection says so with the true number of zones.
pub spec fn Mirror.bears_out_missing(self, reason: Rejection, number: Int) -> Bool {
  not @has_zone(number) and reason is :no_such_zone(count) and count == @zones.size
}

// Whether every pointer is where it was, and every full or finished zone still is so.
spec fn Mirror.keeps_written(self, before: Mirror) -> Bool {
  @zones.size == before.zones.size and every number, was in before.zones {
    @zones[number].pointer == was.pointer
      and if was.state is :full | :finished { @zones[number].state == was.state }
  }
}

spec fn Mirror.differs_only_at(self, before: Mirror, number: Int) -> Bool {
  @geometry == before.geometry
    and @limits == before.limits
    and @zones.size == before.zones.size
    and every other in 0..@zones.size { other == number or @zones[other] == before.zones[other] }
}
