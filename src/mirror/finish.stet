// `finish` ends a zone's appends. Any zone that exists can be finished.
part of mirror

fn Mirror.finish(edit self, number: Natural) {
  zone = @zone(number)
  @put(number, Zone { ..zone, state: :finished })
}

spec fn Mirror.shows_finish(self, before: Mirror, number: Int) -> Bool {
  if not (@has_zone(number) and before.has_zone(number)) { return false }
  @zones[number].pointer == before.zones[number].pointer and @zones[number].state == :finished
}
