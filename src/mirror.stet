// The write pointer and state of every zone, and the rules for changing them.
import ./geometry { Geometry, Natural }
import ./limits { LimitKind, Limits, ValidLimits }

// A closed zone is partly written, and has been set aside. An open or closed zone is active.
pub type State = empty | open | closed | full | finished
pub data Zone { state: State, pointer: Int }

pub type Rejection =
  | no_such_zone(zone_count: Natural)
  | zone_finished
  | zone_full
  | misaligned_offset(offset: Int, block_size: Int)
  | behind_pointer(offset: Int, pointer: Int)
  | ahead_of_pointer(offset: Int, pointer: Int)
  | misaligned_length(length: Int, block_size: Int)
  | past_capacity(length: Int, room: Int)
  | not_open(State)
  | too_many_active(limit: Int)
  | too_many_open(limit: Int)
  | zero_limit
  | open_exceeds_active
  | limit_below_use(LimitKind, in_use: Int)

// The counts are kept so that checking a limit takes no longer when there are more zones.
pub type Mirror {
  pub readonly geometry: Geometry,
  pub readonly limits: ValidLimits,
  pub readonly zones: List<Zone>,
  open_count: Int = 0,
  closed_count: Int = 0,
}
  claim @zones.size == @geometry.zone_count
  claim every number, zone in @zones {
    is_sound(zone, number * @geometry.zone_size, @geometry.capacity)
  }
  claim @open_count == count_in(@zones, :open) and @closed_count == count_in(@zones, :closed)

  // No limit is ever exceeded.
  claim if @limits.max_open is some(limit) { count_in(@zones, :open) <= limit }
  claim if @limits.max_active is some(limit) { count_active(@zones) <= limit }

spec fn count_in(zones: [Zone], state: State) -> Int { zones.count(zone => zone.state == state) }

spec fn count_active(zones: [Zone]) -> Int { count_in(zones, :open) + count_in(zones, :closed) }

// The pointer is within the zone's capacity, and the state says truly where it is.
spec fn is_sound(zone: Zone, start: Int, capacity: Int) -> Bool {
  start <= zone.pointer <= start + capacity and match zone.state {
    :empty => zone.pointer == start
    :open => zone.pointer < start + capacity
    :closed => start < zone.pointer < start + capacity
    :full => zone.pointer == start + capacity
    :finished => true
  }
}

// Whether the limits would still be kept if a zone that's in this state were opened.
spec fn Mirror.has_room(self, state: State) -> Bool {
  open_after = count_in(@zones, :open) + if state == :open { 0 } else { 1 }
  active_after = count_active(@zones) + if state is :open | :closed { 0 } else { 1 }

  (if @limits.max_open is some(limit) { open_after <= limit })
    and (if @limits.max_active is some(limit) { active_after <= limit })
}

// SPEC.md's conditions for an append, and room for the zone if the append opens it.
pub spec fn Mirror.allows(self, number: Int, offset: Int, length: Int) -> Bool {
  0 <= number < @zones.size
    and @zones[number].state is :empty | :open | :closed
    and offset == @zones[number].pointer
    and length % @geometry.block_size == 0
    and offset + length <= number * @geometry.zone_size + @geometry.capacity
    and (length == 0 or @has_room(@zones[number].state))
}

pub spec fn Mirror.allows_open(self, number: Int) -> Bool {
  0 <= number < @zones.size
    and @zones[number].state is :empty | :open | :closed
    and @has_room(@zones[number].state)
}

pub spec fn Mirror.allows_close(self, number: Int) -> Bool {
  0 <= number < @zones.size and @zones[number].state is :open | :closed
}

spec fn Mirror.in_use(self, kind: LimitKind) -> Int {
  if kind == :open { count_in(@zones, :open) } else { count_active(@zones) }
}

// Whether both limits would be set, with max-open the larger.
spec fn Mirror.would_cross(self, kind: LimitKind, limit: Int) -> Bool {
  match kind {
    :open => @limits.max_active is some(active) and limit > active
    :active => @limits.max_open is some(open) and open > limit
  }
}

pub spec fn Mirror.allows_limit(self, kind: LimitKind, limit: Int) -> Bool {
  limit >= 1 and not @would_cross(kind, limit) and @in_use(kind) <= limit
}

// Whether everything that a rejection says is true of this append.
pub spec fn Mirror.bears_out(
  self,
  reason: Rejection,
  number: Int,
  offset: Int,
  length: Int,
) -> Bool {
  if not (0 <= number < @zones.size) { return @bears_out_missing(reason, number) }
  zone = @zones[number]
  block = @geometry.block_size
  left = number * @geometry.zone_size + @geometry.capacity - zone.pointer

  match reason {
    :no_such_zone(_) | :not_open(_) => false
    :zero_limit | :open_exceeds_active | :limit_below_use(_, _) => false
    :zone_finished => zone.state == :finished
    :zone_full => zone.state == :full
    :misaligned_offset(at, size) => at == offset and size == block and offset % block != 0
    :behind_pointer(at, pointer) => at == offset and pointer == zone.pointer and offset < pointer
    :ahead_of_pointer(at, pointer) => at == offset and pointer == zone.pointer and offset > pointer
    :misaligned_length(n, size) => n == length and size == block and length % block != 0
    :past_capacity(n, room) => n == length and room == left and length > room
    :too_many_active(_) | :too_many_open(_) => length > 0 and @bears_out_open(reason, number)
  }
}

// A limit is only blamed if the zone needs one more of its places, and all of them are taken.
pub spec fn Mirror.bears_out_open(self, reason: Rejection, number: Int) -> Bool {
  if not (0 <= number < @zones.size) { return @bears_out_missing(reason, number) }
  state = @zones[number].state

  match reason {
    :zone_finished => state == :finished
    :zone_full => state == :full
    :too_many_active(limit) => state == :empty
      and @limits.max_active is some(given)
      and limit == given
      and count_active(@zones) == given
    :too_many_open(limit) => state is :empty | :closed
      and @limits.max_open is some(given)
      and limit == given
      and count_in(@zones, :open) == given
    else => false
  }
}

pub spec fn Mirror.bears_out_close(self, reason: Rejection, number: Int) -> Bool {
  if not (0 <= number < @zones.size) { return @bears_out_missing(reason, number) }
  reason is :not_open(state) and state == @zones[number].state and state != :open
}

// The reason is true, and no earlier one is.
pub spec fn Mirror.bears_out_limit(self, reason: Rejection, kind: LimitKind, limit: Int) -> Bool {
  if limit == 0 { return reason == :zero_limit }
  if @would_cross(kind, limit) { return reason == :open_exceeds_active }
  reason is :limit_below_use(named, count)
    and named == kind
    and count == @in_use(kind)
    and count > limit
}

// Whether the zone doesn't exist, and the rejection says so with the true number of zones.
pub spec fn Mirror.bears_out_missing(self, reason: Rejection, number: Int) -> Bool {
  not (0 <= number < @zones.size) and reason is :no_such_zone(count) and count == @zones.size
}

// These three say what an accepted change has made of its zone.
pub spec fn Mirror.shows_append(self, before: Mirror, number: Int, length: Int) -> Bool {
  if not (0 <= number < @zones.size and number < before.zones.size) { return false }
  zone = @zones[number]
  is_filled = zone.pointer == number * @geometry.zone_size + @geometry.capacity

  zone.pointer == before.zones[number].pointer + length
    and if length == 0 {
      zone.state == before.zones[number].state
    } else if is_filled {
      zone.state == :full
    } else {
      zone.state == :open
    }
}

pub spec fn Mirror.shows_open(self, before: Mirror, number: Int) -> Bool {
  if not (0 <= number < @zones.size and number < before.zones.size) { return false }
  @zones[number].pointer == before.zones[number].pointer and @zones[number].state == :open
}

pub spec fn Mirror.shows_close(self, before: Mirror, number: Int) -> Bool {
  if not (0 <= number < @zones.size and number < before.zones.size) { return false }
  zone = @zones[number]
  is_written = zone.pointer > number * @geometry.zone_size

  zone.pointer == before.zones[number].pointer
    and if is_written { zone.state == :closed } else { zone.state == :empty }
}

// Whether that limit has been set, and the other limit, the sizes and every zone are as they were.
pub spec fn Mirror.shows_limit(self, before: Mirror, kind: LimitKind, limit: Int) -> Bool {
  @geometry == before.geometry
    and @zones == before.zones
    and is_set(@limits, before.limits, kind, limit)
}

pub spec fn is_set(limits: Limits, before: Limits, kind: LimitKind, limit: Int) -> Bool {
  match kind {
    :open => limits.max_open == limit and limits.max_active == before.max_active
    :active => limits.max_active == limit and limits.max_open == before.max_open
  }
}

// Whether every pointer is where it was, and every full or finished zone still is so.
spec fn Mirror.keeps_written(self, before: Mirror) -> Bool {
  @zones.size == before.zones.size and every number, was in before.zones {
    @zones[number].pointer == was.pointer
      and if was.state is :full | :finished { @zones[number].state == was.state }
  }
}

pub spec fn Mirror.differs_only_at(self, before: Mirror, number: Int) -> Bool {
  @geometry == before.geometry
    and @limits == before.limits
    and @zones.size == before.zones.size
    and every other in 0..@zones.size { other == number or @zones[other] == before.zones[other] }
}

pub fn Mirror.new(geometry: Geometry, limits: ValidLimits) -> Mirror {
  claim result.geometry == geometry and result.limits == limits
  claim every zone in result.zones { zone.state == :empty }

  zones = List.filled_by(geometry.zone_count, number => empty_zone(geometry, number))
  Mirror { geometry, limits, zones }
}

fn empty_zone(geometry: Geometry, number: Natural) -> Zone {
  Zone { state: :empty, pointer: geometry.start(number) }
}

fn Mirror.check_exists(self, number: Natural) {
  if number >= @zones.size { fail Rejection.no_such_zone(@zones.size) }
}

pub fn Mirror.zone(self, number: Natural) -> Zone {
  @check_exists(number)
  @zones[number]
}

// The numbers of the zones that are in a state, in rising order.
pub fn Mirror.zones_in(self, state: State) -> List<Int> {
  claim result == range_list(0, @zones.size).filter(number => @zones[number].state == state)

  var numbers = List<Int>()
  for number, zone in @zones {
    if zone.state == state { numbers.push(number) }
  }

  numbers
}

fn check_writable(state: State) {
  match state {
    :finished => fail Rejection.zone_finished
    :full => fail Rejection.zone_full
    :empty | :open | :closed => {}
  }
}

// Fails with the first limit that leaves no room to open a zone that's in this state.
fn Mirror.check_room(self, state: State) {
  if state == :empty and @limits.max_active is some(limit) {
    if @open_count + @closed_count >= limit { fail Rejection.too_many_active(limit) }
  }

  if state is :empty | :closed and @limits.max_open is some(limit) {
    if @open_count >= limit { fail Rejection.too_many_open(limit) }
  }
}

// Fails with the first rule that an append would break.
fn Mirror.check_append(self, number: Natural, offset: Natural, length: Natural) {
  zone = @zone(number)
  check_writable(zone.state)

  block_size = @geometry.block_size
  if offset != zone.pointer {
    if offset % block_size != 0 { fail Rejection.misaligned_offset(offset, block_size) }
    if offset < zone.pointer { fail Rejection.behind_pointer(offset, zone.pointer) }
    fail Rejection.ahead_of_pointer(offset, zone.pointer)
  }

  if length % block_size != 0 { fail Rejection.misaligned_length(length, block_size) }
  room = @geometry.capacity_end(number) - zone.pointer
  if length > room { fail Rejection.past_capacity(length, room) }

  // Any bytes open the zone, even if they then fill it.
  if length > 0 { @check_room(zone.state) }
}

// Every change to a zone comes through here, so that the counts follow it.
fn Mirror.put(edit self, number: Natural, zone: Zone) {
  proved require number < @zones.size
  proved require is_sound(zone, number * @geometry.zone_size, @geometry.capacity)
  proved require if zone.state == :open { @has_room(@zones[number].state) }
  proved require if zone.state == :closed { @zones[number].state is :open | :closed }

  was = @zones[number].state
  if was == :open { @open_count -= 1 }
  if was == :closed { @closed_count -= 1 }
  if zone.state == :open { @open_count += 1 }
  if zone.state == :closed { @closed_count += 1 }
  @zones[number] = zone
}

pub fn Mirror.append(edit self, number: Natural, offset: Natural, length: Natural) {
  claim succeeds == (old self).allows(number, offset, length)
  claim if fails reason { (old self).bears_out(reason, number, offset, length) }
  claim if fails { self == old self }
  claim if succeeds { @zones[number].pointer == offset + length }
  claim if succeeds { @shows_append(old self, number, length) }
  claim @differs_only_at(old self, number)
  claim never panics

  // Nothing that was written is overwritten, and nothing spills into another zone.
  claim if succeeds { (old @zones)[number].pointer <= offset }
  claim if succeeds {
    number * @geometry.zone_size <= offset and offset + length < (number + 1) * @geometry.zone_size
  }

  @check_append(number, offset, length)
  if length == 0 { return }  // An empty or closed zone stays so.

  pointer = offset + length
  state: State = if pointer == @geometry.capacity_end(number) { :full } else { :open }
  @put(number, Zone { state, pointer })
}

pub fn Mirror.open_zone(edit self, number: Natural) {
  claim succeeds == (old self).allows_open(number)
  claim if fails reason {
    (old self).bears_out_open(reason, number) and self == old self
  }

  claim if succeeds { @shows_open(old self, number) }
  claim @differs_only_at(old self, number)
  claim @keeps_written(old self)
  claim never panics

  zone = @zone(number)
  check_writable(zone.state)
  @check_room(zone.state)
  @put(number, Zone { ..zone, state: :open })
}

pub fn Mirror.close_zone(edit self, number: Natural) {
  claim succeeds == (old self).allows_close(number)
  claim if fails reason {
    (old self).bears_out_close(reason, number) and self == old self
  }

  claim if succeeds { @shows_close(old self, number) }
  claim @differs_only_at(old self, number)
  claim @keeps_written(old self)
  claim never panics

  zone = @zone(number)
  if zone.state is not :open | :closed { fail Rejection.not_open(zone.state) }

  state: State = if zone.pointer == @geometry.start(number) { :empty } else { :closed }
  @put(number, Zone { ..zone, state })
}

pub fn Mirror.finish(edit self, number: Natural) {
  claim succeeds == (number < @zones.size)
  claim if fails { self == old self }
  claim if succeeds {
    @zones[number] == Zone { ..(old @zones)[number], state: :finished }
  }

  claim @differs_only_at(old self, number)
  claim never panics

  zone = @zone(number)
  @put(number, Zone { ..zone, state: :finished })
}

pub fn Mirror.reset(edit self, number: Natural) {
  claim succeeds == (number < @zones.size)
  claim if fails { self == old self }
  claim if succeeds {
    @zones[number].state == :empty and @zones[number].pointer == number * @geometry.zone_size
  }

  claim @differs_only_at(old self, number)
  claim never panics

  @check_exists(number)
  @put(number, empty_zone(@geometry, number))
}

pub fn Mirror.set_limit(edit self, kind: LimitKind, limit: Natural) {
  claim succeeds == (old self).allows_limit(kind, limit)
  claim if fails reason {
    (old self).bears_out_limit(reason, kind, limit) and self == old self
  }

  claim if succeeds { @shows_limit(old self, kind, limit) }
  claim @keeps_written(old self)
  claim never panics

  if limit == 0 { fail Rejection.zero_limit }
  limits = @limits.with_limit(kind, limit).validate() catch _ { fail Rejection.open_exceeds_active }

  // A limit is never exceeded and nothing closes by itself, so the zones have to be freed first.
  in_use = if kind == :open { @open_count } else { @open_count + @closed_count }
  if in_use > limit { fail Rejection.limit_below_use(kind, in_use) }

  @limits = limits
}
