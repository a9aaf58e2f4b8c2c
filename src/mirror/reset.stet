// `reset` makes a zone empty. Any zone that exists can be reset.
part of mirror

fn Mirror.reset(edit self, number: Natural) {
  @check_exists(number)
  @put(number, empty_zone(@geometry, number))
}

spec fn Mirror.shows_reset(self, number: Int) -> Bool {
  if not @has_zone(number) { return false }
  @zones[number].pointer == number * @geometry.zone_size and @zones[number].state == :empty
}
