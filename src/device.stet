// The simulated zoned device. The Go package in zonedev/ owns it, and device.go answers the port.
import glue
import ./geometry { Geometry }
import ./limits { Limits }
import ./mirror { Zone }

pub foreign type Device

pub port Devices {
  Device.open(geometry: Geometry, limits: Limits) -> Device

  Device.append(edit self, zone: Int, offset: Int, length: Int) fails glue.LibraryError
  Device.open_zone(edit self, zone: Int) fails glue.LibraryError
  Device.close_zone(edit self, zone: Int) fails glue.LibraryError
  Device.finish(edit self, zone: Int) fails glue.LibraryError
  Device.reset(edit self, zone: Int) fails glue.LibraryError
  Device.set_limits(edit self, limits: Limits) fails glue.LibraryError

  // Lists every zone in order. The geometry is only for the guards. It's the caller's own, so that
  // a device can't excuse a wild pointer by also misreporting its capacity.
  Device.report(self, geometry: Geometry) readonly -> List<Zone>
    guarded claim result.size == geometry.zone_count
    guarded claim every number, zone in result {
      geometry.start(number) <= zone.pointer <= geometry.capacity_end(number)
    }
}
