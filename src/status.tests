// The device's refusals, under their names in zonedev.go, for tests to expect or to set as answers.
import glue

pub const invalid_field = glue.LibraryError { message: "status 0x02" }
pub const out_of_range = glue.LibraryError { message: "status 0x80" }
pub const boundary_error = glue.LibraryError { message: "status 0xb8" }
pub const zone_is_full = glue.LibraryError { message: "status 0xb9" }
pub const invalid_write = glue.LibraryError { message: "status 0xbc" }
pub const too_many_active = glue.LibraryError { message: "status 0xbd" }
pub const too_many_open = glue.LibraryError { message: "status 0xbe" }
pub const invalid_transition = glue.LibraryError { message: "status 0xbf" }
