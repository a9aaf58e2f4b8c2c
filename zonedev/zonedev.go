// Package zonedev simulates the write rules of a zoned storage device. It keeps each zone's write
// pointer and condition, but no data. Like a real device, it answers a mistake with a bare status.
package zonedev

import "fmt"

// Status is why a command was refused. The numbers are those of NVMe's zoned namespaces.
type Status uint8

const (
	InvalidField      Status = 0x02
	OutOfRange        Status = 0x80
	BoundaryError     Status = 0xb8
	ZoneIsFull        Status = 0xb9
	InvalidWrite      Status = 0xbc
	TooManyActive     Status = 0xbd
	TooManyOpen       Status = 0xbe
	InvalidTransition Status = 0xbf
)

func (s Status) Error() string { return fmt.Sprintf("status 0x%02x", uint8(s)) }

type Condition uint8

const (
	Empty Condition = iota
	Open
	Closed
	Full
	Finished
)

func (c Condition) isActive() bool { return c == Open || c == Closed }

// Config gives a device's shape, in bytes. BlockSize must divide ZoneSize and Capacity.
type Config struct {
	ZoneCount, ZoneSize, Capacity, BlockSize int

	// How many zones may be open, and how many open or closed. Nil means that there's no limit.
	MaxOpen, MaxActive *int
}

type zone struct {
	writtenBlocks int
	condition     Condition
}

// A Device may be read by several goroutines at once, but a change needs it to itself.
type Device struct {
	config Config
	zones  []zone
	counts [Finished + 1]int // how many zones are in each condition
}

// New returns a device whose zones are all empty.
func New(config Config) *Device {
	d := &Device{config: config, zones: make([]zone, config.ZoneCount)}
	d.counts[Empty] = config.ZoneCount
	return d
}

func (d *Device) ZoneCount() int { return len(d.zones) }

// Describe returns a zone's condition, and its write pointer in bytes from the device's start.
// The zone must exist.
func (d *Device) Describe(number int) (Condition, int) {
	z := d.zones[number]
	return z.condition, number*d.config.ZoneSize + z.writtenBlocks*d.config.BlockSize
}

// Append writes length bytes at offset, which must be the zone's write pointer.
func (d *Device) Append(number, offset, length int) error {
	z, err := d.find(number)
	if err != nil {
		return err
	}

	condition, pointer := d.Describe(number)
	blocks := length / d.config.BlockSize
	freeBlocks := d.config.Capacity/d.config.BlockSize - z.writtenBlocks
	switch {
	case length < 0 || length%d.config.BlockSize != 0:
		return InvalidField
	case condition == Full || condition == Finished:
		return ZoneIsFull
	case offset != pointer:
		return InvalidWrite
	case blocks > freeBlocks:
		return BoundaryError
	case blocks == 0:
		return nil
	}

	// A write opens its zone first, even if it then fills it.
	if err := d.Open(number); err != nil {
		return err
	}
	z.writtenBlocks += blocks
	if blocks == freeBlocks {
		d.move(z, Full)
	}
	return nil
}

// Open makes a zone open, unless it's full or finished, or the limits leave no room for it.
func (d *Device) Open(number int) error {
	z, err := d.find(number)
	if err != nil {
		return err
	}
	switch {
	case z.condition == Full || z.condition == Finished:
		return InvalidTransition
	case z.condition == Empty && isUsedUp(d.config.MaxActive, d.counts[Open]+d.counts[Closed]):
		return TooManyActive
	case z.condition != Open && isUsedUp(d.config.MaxOpen, d.counts[Open]):
		return TooManyOpen
	}
	d.move(z, Open)
	return nil
}

// Close sets an active zone aside. It's empty again if nothing was written in it.
func (d *Device) Close(number int) error {
	z, err := d.find(number)
	if err != nil {
		return err
	}
	if !z.condition.isActive() {
		return InvalidTransition
	}
	if z.writtenBlocks == 0 {
		d.move(z, Empty)
	} else {
		d.move(z, Closed)
	}
	return nil
}

// Finish ends a zone's appends, and leaves its write pointer where it is.
func (d *Device) Finish(number int) error {
	z, err := d.find(number)
	if err != nil {
		return err
	}
	d.move(z, Finished)
	return nil
}

// Reset makes a zone empty.
func (d *Device) Reset(number int) error {
	z, err := d.find(number)
	if err != nil {
		return err
	}
	z.writtenBlocks = 0
	d.move(z, Empty)
	return nil
}

// SetLimits replaces both limits, where nil means no limit. It changes no zone, so it refuses a
// limit that the zones in use already exceed.
func (d *Device) SetLimits(maxOpen, maxActive *int) error {
	switch {
	case isExceeded(maxOpen, 1) || isExceeded(maxActive, 1):
		return InvalidField
	case maxOpen != nil && isExceeded(maxActive, *maxOpen):
		return InvalidField
	case isExceeded(maxActive, d.counts[Open]+d.counts[Closed]):
		return TooManyActive
	case isExceeded(maxOpen, d.counts[Open]):
		return TooManyOpen
	}
	d.config.MaxOpen, d.config.MaxActive = maxOpen, maxActive
	return nil
}

// move is the only place where a zone's condition changes, so that the counts stay true.
func (d *Device) move(z *zone, to Condition) {
	d.counts[z.condition]--
	d.counts[to]++
	z.condition = to
}

func isUsedUp(limit *int, count int) bool { return limit != nil && count >= *limit }

func isExceeded(limit *int, count int) bool { return limit != nil && count > *limit }

func (d *Device) find(number int) (*zone, error) {
	if number < 0 || number >= len(d.zones) {
		return nil, OutOfRange
	}
	return &d.zones[number], nil
}
