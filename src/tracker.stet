// A device together with its mirror. Every change goes through the mirror's rules first.
import ./device { Device, Devices }
import ./geometry { Geometry }
import ./limits { Limits, ValidLimits }
import ./mirror { Change, Mirror, Rejection, Zone, has_new_limit }

pub type Tracker { pub readonly mirror: Mirror, device: Device }

pub data Difference { number: Int, mirrored: Zone, reported: Zone }

pub fn Tracker.new(geometry: Geometry, limits: ValidLimits) -> Tracker {
  claim result.mirror.geometry == geometry and result.mirror.limits == limits
  claim every zone in result.mirror.zones { zone.state == :empty }
  claim before Devices.open(shape, given) { shape == geometry and given == limits }

  Tracker { mirror: Mirror(geometry, limits), device: Device.open(geometry, limits) }
}

// A change fails with a Rejection if the mirror refuses it, and the tracker can go on. If the
// device refuses it, that's a glue.LibraryError, and the mirror is no longer to be trusted.
pub fn Tracker.apply(edit self, change: Change) {
  spec before = old @mirror
  spec is_allowed = before.allows(change)

  // The device is sent just this change, once, and only if the mirror's rules allow it.
  claim changes_sent() == if is_allowed { 1 } else { 0 }
  claim never uses Devices except [
    Devices.append,
    Devices.open_zone,
    Devices.close_zone,
    Devices.finish,
    Devices.reset,
    Devices.set_limits,
  ]

  claim before Devices.append(_, zone, offset, length) {
    is_allowed and change == :append(zone, offset, length)
  }

  claim before Devices.open_zone(_, zone) { is_allowed and change == :open(zone) }
  claim before Devices.close_zone(_, zone) { is_allowed and change == :close(zone) }
  claim before Devices.finish(_, zone) { is_allowed and change == :finish(zone) }
  claim before Devices.reset(_, zone) { is_allowed and change == :reset(zone) }
  claim before Devices.set_limits(_, sent) {
    is_allowed and change is :limit(kind, limit) and has_new_limit(sent, before.limits, kind, limit)
  }

  claim succeeds == has_device_taken(change, @mirror.limits)
  claim (fails Rejection(_)) == not is_allowed
  claim if fails Rejection(reason) { before.bears_out(reason, change) and @mirror == before }
  claim if is_allowed { @mirror.shows(before, change) }

  @mirror.apply(change)
  match change {
    :append(zone, offset, length) => @device.append(zone, offset, length)
    :open(zone) => @device.open_zone(zone)
    :close(zone) => @device.close_zone(zone)
    :finish(zone) => @device.finish(zone)
    :reset(zone) => @device.reset(zone)
    :limit(_, _) => @device.set_limits(@mirror.limits)
  }
}

pub spec fn changes_sent() -> Int {
  Devices.append.calls.size
    + Devices.open_zone.calls.size
    + Devices.close_zone.calls.size
    + Devices.finish.calls.size
    + Devices.reset.calls.size
    + Devices.set_limits.calls.size
}

pub spec fn has_device_refused() -> Bool {
  Devices.append failed _
    or Devices.open_zone failed _
    or Devices.close_zone failed _
    or Devices.finish failed _
    or Devices.reset failed _
    or Devices.set_limits failed _
}

// Whether the device has accepted a change of this kind. For a limit, it has taken these limits.
pub spec fn has_device_taken(change: Change, limits: Limits) -> Bool {
  match change {
    :append(_, _, _) => Devices.append returned _
    :open(_) => Devices.open_zone returned _
    :close(_) => Devices.close_zone returned _
    :finish(_) => Devices.finish returned _
    :reset(_) => Devices.reset returned _
    :limit(_, _) => any Devices.set_limits(_, sent) returned _ { sent == limits }
  }
}

// Asks the device about every zone, since a faulty one may move a zone that nobody touched.
pub fn Tracker.compare(self) -> List<Difference> {
  claim before Devices.report(_, geometry) { geometry == @mirror.geometry }
  claim last Devices.report returned reported and result.is_empty() == (reported == @mirror.zones)
  claim last Devices.report returned reported and lists_differences(result, @mirror.zones, reported)

  differences(@mirror.zones, @device.report(@mirror.geometry))
}

// Whether `found` has every zone that differs and no other, once each and in order, with both of
// its values.
pub spec fn lists_differences(found: [Difference], mirrored: [Zone], reported: [Zone]) -> Bool {
  mirrored.size == reported.size
    and every difference in found {
      0 <= difference.number < mirrored.size
        and difference.mirrored == mirrored[difference.number]
        and difference.reported == reported[difference.number]
        and difference.mirrored != difference.reported
    }
    and found.map(difference => difference.number)
      == range_list(0, mirrored.size).filter(number => mirrored[number] != reported[number])
}

fn differences(mirrored: [Zone], reported: [Zone]) -> List<Difference> {
  require mirrored.size == reported.size
  claim result.is_empty() == (mirrored == reported)
  claim lists_differences(result, mirrored, reported)

  var found = List<Difference>()
  for number, zone in mirrored {
    if zone != reported[number] {
      found.push(Difference { number, mirrored: zone, reported: reported[number] })
    }
  }

  found
}
