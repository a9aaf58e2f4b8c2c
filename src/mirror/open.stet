// `open` makes a zone open, if the limits leave room. So does an append that has any bytes.
part of mirror

fn Mirror.open_zone(edit self, number: Natural) {
  claim @keeps_written(old self)

  zone = @zone(number)
  check_writable(zone.state)
  @check_room(zone.state)
  @put(number, Zone { ..zone, state: :open })
}

fn check_writable(state: State) {
  match state {
    :finished => fail Rejection.zone_finished
    :full => fail Rejection.zone_full
    :empty | :open | :closed => {}
  }
}

// Fails with the first limit that leaves no room to open a zone that's in this state.
fn Mirror.check_room(self, state: State) {
  if state == :empty and @limits.max_active is some(limit) {
    if @open_count + @closed_count >= limit { fail Rejection.too_many_active(limit) }
  }

  if state is :empty | :closed and @limits.max_open is some(limit) {
    if @open_count >= limit { fail Rejection.too_many_open(limit) }
  }
}

spec fn Mirror.allows_open(self, number: Int) -> Bool {
  @has_zone(number)
    and @zones[number].state is :empty | :open | :closed
    and @has_room(@zones[number].state)
}

// Whether the limits would still be kept if a zone that's in this state were opened.
spec fn Mirror.has_room(self, state: State) -> Bool {
  open_after = count_in(@zones, :open) + if state == :open { 0 } else { 1 }
  active_after = count_active(@zones) + if state is :open | :closed { 0 } else { 1 }

  (if @limits.max_open is some(limit) { open_after <= limit })
    and (if @limits.max_active is some(limit) { active_after <= limit })
}

// A limit is only blamed if the zone needs one more of its places, and all of them are taken.
spec fn Mirror.bears_out_open(self, reason: Rejection, number: Int) -> Bool {
  if not @has_zone(number) { return @bears_out_missing(reason, number) }
  state = @zones[number].state

  match reason {
    :zone_finished => state == :finished
    :zone_full => state == :full
    :too_many_active(limit) => state == :empty
      and @limits.max_active is some(given)
      and limit == given
      and count_active(@zones) == given
    :too_many_open(limit) => state is :empty | :closed
      and @limits.max_open is some(given)
      and limit == given
      and count_in(@zones, :open) == given
    else => false
  }
}

spec fn Mirror.shows_open(self, before: Mirror, number: Int) -> Bool {
  if not (@has_zone(number) and before.has_zone(number)) { return false }
  @zones[number].pointer == before.zones[number].pointer and @zones[number].state == :open
}
