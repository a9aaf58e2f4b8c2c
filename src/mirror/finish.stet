// `finish` ends a zone's appends. Any zone that exists can be finished.
part of mirror

pub fn Mirror.finish(edit self, number: Natural) {
  claim succeeds == (old self).has_zone(number)
  claim if fails { self == old self }
  claim if succeeds { @shows_finish(old self, number) }
  claim @differs_only_at(old self, number)
  claim never panics

  zone = @zone(number)
  @put(number, Zone { ..zone, state: :finished })
}

pub spec fn Mirror.shows_finish(self, before: Mirror, number: Int) -> Bool {
  if not (@has_zone(number) and before.has_zone(number)) { return false }
  @zones[number].pointer == before.zones[number].pointer and @zones[number].state == :finished
}
