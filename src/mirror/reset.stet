// `reset` makes a zone empty. Any zone that exists can be reset.
part of mirror

pub fn Mirror.reset(edit self, number: Natural) {
  claim succeeds == (old self).has_zone(number)
  claim if fails { self == old self }
  claim if succeeds { @shows_reset(number) }
  claim @differs_only_at(old self, number)
  claim never panics

  @check_exists(number)
  @put(number, empty_zone(@geometry, number))
}

pub spec fn Mirror.shows_reset(self, number: Int) -> Bool {
  if not @has_zone(number) { return false }
  @zones[number].pointer == number * @geometry.zone_size and @zones[number].state == :empty
}
