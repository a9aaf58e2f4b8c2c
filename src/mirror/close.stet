// `close` sets an active zone aside, or makes it empty if nothing is written in it.
part of mirror

fn Mirror.close_zone(edit self, number: Natural) {
  claim @keeps_written(old self)

  zone = @zone(number)
  if zone.state is not :open | :closed { fail Rejection.not_open(zone.state) }

  state: State = if zone.pointer == @geometry.start(number) { :empty } else { :closed }
  @put(number, Zone { ..zone, state })
}

spec fn Mirror.allows_close(self, number: Int) -> Bool {
  @has_zone(number) and @zones[number].state is :open | :closed
}

spec fn Mirror.bears_out_close(self, reason: Rejection, number: Int) -> Bool {
  if not @has_zone(number) { return @bears_out_missing(reason, number) }
  reason is :not_open(state) and state == @zones[number].state and state != :open
}

spec fn Mirror.shows_close(self, before: Mirror, number: Int) -> Bool {
  if not (@has_zone(number) and before.has_zone(number)) { return false }
  zone = @zones[number]
  is_written = zone.pointer > number * @geometry.zone_size

  zone.pointer == before.zones[number].pointer
    and if is_written { zone.state == :closed } else { zone.state == :empty }
}
