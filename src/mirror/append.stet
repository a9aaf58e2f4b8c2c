// `append` moves a zone's write pointer on.
part of mirror

fn Mirror.append(edit self, number: Natural, offset: Natural, length: Natural) {
  // Nothing that was written is overwritten, and nothing spills into another zone.
  claim if succeeds { (old @zones)[number].pointer <= offset }
  claim if succeeds {
    number * @geometry.zone_size <= offset and offset + length < (number + 1) * @geometry.zone_size
  }

  @check_append(number, offset, length)
  if length == 0 { return }  // An empty or closed zone stays so.

  pointer = offset + length
  state: State = if pointer == @geometry.capacity_end(number) { :full } else { :open }
  @put(number, Zone { state, pointer })
}

// Fails with the first rule that an append would break.
fn Mirror.check_append(self, number: Natural, offset: Natural, length: Natural) {
  zone = @zone(number)
  check_writable(zone.state)

  block_size = @geometry.block_size
  if offset != zone.pointer {
    if offset % block_size != 0 { fail Rejection.misaligned_offset(offset, block_size) }
    if offset < zone.pointer { fail Rejection.behind_pointer(offset, zone.pointer) }
    fail Rejection.ahead_of_pointer(offset, zone.pointer)
  }

  if length % block_size != 0 { fail Rejection.misaligned_length(length, block_size) }
  room = @geometry.capacity_end(number) - zone.pointer
  if length > room { fail Rejection.past_capacity(length, room) }

  // Any bytes open the zone, even if they then fill it.
  if length > 0 { @check_room(zone.state) }
}

// SPEC.md's conditions for an append, and room for the zone if the append opens it.
spec fn Mirror.allows_append(self, number: Int, offset: Int, length: Int) -> Bool {
  @has_zone(number)
    and @zones[number].state is :empty | :open | :closed
    and offset == @zones[number].pointer
    and length % @geometry.block_size == 0
    and offset + length <= number * @geometry.zone_size + @geometry.capacity
    and (length == 0 or @has_room(@zones[number].state))
}

// Whether everything that a rejection says is true of this append.
spec fn Mirror.bears_out_append(
  self,
  reason: Rejection,
  number: Int,
  offset: Int,
  length: Int,
) -> Bool {
  if not @has_zone(number) { return @bears_out_missing(reason, number) }
  zone = @zones[number]
  block = @geometry.block_size
  left = number * @geometry.zone_size + @geometry.capacity - zone.pointer

  match reason {
    :no_such_zone(_) | :not_open(_) => false
    :zero_limit | :open_exceeds_active | :limit_below_use(_, _) => false
    :zone_finished => zone.state == :finished
    :zone_full => zone.state == :full
    :misaligned_offset(at, size) => at == offset and size == block and offset % block != 0
    :behind_pointer(at, pointer) => at == offset and pointer == zone.pointer and offset < pointer
    :ahead_of_pointer(at, pointer) => at == offset and pointer == zone.pointer and offset > pointer
    :misaligned_length(n, size) => n == length and size == block and length % block != 0
    :past_capacity(n, room) => n == length and room == left and length > room
    :too_many_active(_) | :too_many_open(_) => length > 0 and @bears_out_open(reason, number)
  }
}

spec fn Mirror.shows_append(self, before: Mirror, number: Int, length: Int) -> Bool {
  if not (@has_zone(number) and before.has_zone(number)) { return false }
  zone = @zones[number]
  is_filled = zone.pointer == number * @geometry.zone_size + @geometry.capacity

  zone.pointer == before.zones[number].pointer + length
    and if length == 0 {
      zone.state == before.zones[number].state
    } else if is_filled {
      zone.state == :full
    } else {
      zone.state == :open
    }
}
