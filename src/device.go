// The Go side of device.stet. stet adds its types and a main function to this package.
package main

import "zonetrack/zonedev"

// Device needs no lock, since the calls that change it are declared with `edit self`.
type Device struct{ simulated *zonedev.Device }

var states = [...]State{
	zonedev.Empty:    StateEmpty,
	zonedev.Open:     StateOpen,
	zonedev.Closed:   StateClosed,
	zonedev.Full:     StateFull,
	zonedev.Finished: StateFinished,
}

func DeviceOpen(geometry Geometry, limits Limits) *Device {
	return &Device{zonedev.New(zonedev.Config{
		ZoneCount: geometry.ZoneCount,
		ZoneSize:  geometry.ZoneSize,
		Capacity:  geometry.Capacity,
		BlockSize: geometry.BlockSize,
		MaxOpen:   limits.MaxOpen,
		MaxActive: limits.MaxActive,
	})}
}

func (d *Device) Append(zone Int, offset Int, length Int) error {
	return d.simulated.Append(zone, offset, length)
}

func (d *Device) OpenZone(zone Int) error { return d.simulated.Open(zone) }

func (d *Device) CloseZone(zone Int) error { return d.simulated.Close(zone) }

func (d *Device) Finish(zone Int) error { return d.simulated.Finish(zone) }

func (d *Device) Reset(zone Int) error { return d.simulated.Reset(zone) }

func (d *Device) SetLimits(limits Limits) error {
	return d.simulated.SetLimits(limits.MaxOpen, limits.MaxActive)
}

func (d *Device) Report(_ Geometry) []Zone {
	zones := make([]Zone, d.simulated.ZoneCount())
	for number := range zones {
		condition, pointer := d.simulated.Describe(number)
		zones[number] = Zone{State: states[condition], Pointer: pointer}
	}
	return zones
}
