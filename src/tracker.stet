// A device together with its mirror. Every change goes through the mirror's rules first.
import ./device { Device, Devices }
import ./geometry { Geometry, Natural }
import ./limits { LimitKind, ValidLimits }
import ./mirror { Mirror, Rejection, Zone }

// A change fails with a Rejection if the mirror refuses it, and the tracker can go on. If the
// device refuses it, that's a glue.LibraryError, and the mirror is no longer to be trusted.
pub type Tracker { pub readonly mirror: Mirror, device: Device }

pub data Difference { number: Int, mirrored: Zone, reported: Zone }

pub fn Tracker.open(geometry: Geometry, limits: ValidLimits) -> Tracker {
  claim result.mirror.geometry == geometry and result.mirror.limits == limits
  claim every zone in result.mirror.zones { zone.state == :empty }
  claim before Devices.open(shape, given) { shape == geometry and given == limits }

  Tracker { mirror: Mirror(geometry, limits), device: Device.open(geometry, limits) }
}

pub fn Tracker.append(edit self, number: Natural, offset: Natural, length: Natural) {
  claim before Devices.append(_, sent_zone, sent_offset, sent_length) {
    (old @mirror).allows_append(number, offset, length)
      and sent_zone == number
      and sent_offset == offset
      and sent_length == length
  }

  claim Devices.append.calls.size
    == if (old @mirror).allows_append(number, offset, length) { 1 } else { 0 }
  claim never uses Devices except [Devices.append]
  claim succeeds == (Devices.append returned _)

  claim (fails Rejection(_)) == not (old @mirror).allows_append(number, offset, length)
  claim if fails Rejection(reason) {
    (old @mirror).bears_out_append(reason, number, offset, length) and @mirror == old @mirror
  }

  claim if succeeds { @mirror.shows_append(old @mirror, number, length) }
  claim @mirror.differs_only_at(old @mirror, number)

  @mirror.append(number, offset, length)
  @device.append(number, offset, length)
}

pub fn Tracker.open_zone(edit self, number: Natural) {
  claim before Devices.open_zone(_, sent_zone) { sent_zone == number }
  claim Devices.open_zone.calls.size == if (old @mirror).allows_open(number) { 1 } else { 0 }
  claim never uses Devices except [Devices.open_zone]
  claim succeeds == (Devices.open_zone returned _)

  claim (fails Rejection(_)) == not (old @mirror).allows_open(number)
  claim if fails Rejection(reason) {
    (old @mirror).bears_out_open(reason, number) and @mirror == old @mirror
  }

  claim if succeeds { @mirror.shows_open(old @mirror, number) }
  claim @mirror.differs_only_at(old @mirror, number)

  @mirror.open_zone(number)
  @device.open_zone(number)
}

pub fn Tracker.close_zone(edit self, number: Natural) {
  claim before Devices.close_zone(_, sent_zone) { sent_zone == number }
  claim Devices.close_zone.calls.size == if (old @mirror).allows_close(number) { 1 } else { 0 }
  claim never uses Devices except [Devices.close_zone]
  claim succeeds == (Devices.close_zone returned _)

  claim (fails Rejection(_)) == not (old @mirror).allows_close(number)
  claim if fails Rejection(reason) {
    (old @mirror).bears_out_close(reason, number) and @mirror == old @mirror
  }

  claim if succeeds { @mirror.shows_close(old @mirror, number) }
  claim @mirror.differs_only_at(old @mirror, number)

  @mirror.close_zone(number)
  @device.close_zone(number)
}

pub fn Tracker.finish(edit self, number: Natural) {
  claim before Devices.finish(_, sent_zone) { sent_zone == number }
  claim Devices.finish.calls.size == if (old @mirror).has_zone(number) { 1 } else { 0 }
  claim never uses Devices except [Devices.finish]
  claim succeeds == (Devices.finish returned _)

  claim (fails Rejection(_)) == not (old @mirror).has_zone(number)
  claim if fails Rejection(reason) {
    (old @mirror).bears_out_missing(reason, number) and @mirror == old @mirror
  }

  claim if succeeds { @mirror.shows_finish(old @mirror, number) }
  claim @mirror.differs_only_at(old @mirror, number)

  @mirror.finish(number)
  @device.finish(number)
}

pub fn Tracker.reset(edit self, number: Natural) {
  claim before Devices.reset(_, sent_zone) { sent_zone == number }
  claim Devices.reset.calls.size == if (old @mirror).has_zone(number) { 1 } else { 0 }
  claim never uses Devices except [Devices.reset]
  claim succeeds == (Devices.reset returned _)

  claim (fails Rejection(_)) == not (old @mirror).has_zone(number)
  claim if fails Rejection(reason) {
    (old @mirror).bears_out_missing(reason, number) and @mirror == old @mirror
  }

  claim if succeeds { @mirror.shows_reset(number) }
  claim @mirror.differs_only_at(old @mirror, number)

  @mirror.reset(number)
  @device.reset(number)
}

pub fn Tracker.set_limit(edit self, kind: LimitKind, limit: Natural) {
  claim every Devices.set_limits(_, sent) returned _ { sent == @mirror.limits }
  claim Devices.set_limits.calls.size == if (old @mirror).allows_limit(kind, limit) { 1 } else { 0 }
  claim never uses Devices except [Devices.set_limits]
  claim succeeds == (Devices.set_limits returned _)

  claim (fails Rejection(_)) == not (old @mirror).allows_limit(kind, limit)
  claim if fails Rejection(reason) {
    (old @mirror).bears_out_limit(reason, kind, limit) and @mirror == old @mirror
  }

  claim if succeeds { @mirror.shows_limit(old @mirror, kind, limit) }

  @mirror.set_limit(kind, limit)
  @device.set_limits(@mirror.limits)
}

// Asks the device about every zone, since a faulty one may move a zone that nobody touched.
pub fn Tracker.compare(self) -> List<Difference> {
  claim before Devices.report(_, geometry) { geometry == @mirror.geometry }
  claim last Devices.report returned reported and result.is_empty() == (reported == @mirror.zones)
  claim last Devices.report returned reported and lists_differences(result, @mirror.zones, reported)

  differences(@mirror.zones, @device.report(@mirror.geometry))
}

// Whether `found` has every zone that differs and no other, once each and in order, with both of
// its values.
pub spec fn lists_differences(found: [Difference], mirrored: [Zone], reported: [Zone]) -> Bool {
  mirrored.size == reported.size
    and every difference in found {
      0 <= difference.number < mirrored.size
        and difference.mirrored == mirrored[difference.number]
        and difference.reported == reported[difference.number]
        and difference.mirrored != difference.reported
    }
    and found.map(difference => difference.number)
      == range_list(0, mirrored.size).filter(number => mirrored[number] != reported[number])
}

fn differences(mirrored: [Zone], reported: [Zone]) -> List<Difference> {
  require mirrored.size == reported.size
  claim result.is_empty() == (mirrored == reported)
  claim lists_differences(result, mirrored, reported)

  var found = List<Difference>()
  for number, zone in mirrored {
    if zone != reported[number] {
      found.push(Difference { number, mirrored: zone, reported: reported[number] })
    }
  }

  found
}
