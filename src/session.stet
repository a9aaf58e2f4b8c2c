// One run of the tool: answers each line, and compares the mirror with the device after each batch.
import glue
import ./geometry { Geometry }
import ./mirror { Rejection }
import ./protocol { Command }
import ./tracker { Tracker }

pub type Session {
  tracker: Tracker,
  line_number: Int = 0,
  batches_ended: Int = 0,
  is_in_batch: Bool = false,
  pub readonly has_rejected: Bool = false,
}

// These end the session, since a mirror that the device contradicts would give false answers.
pub type DeviceFault = refused(line_number: Int, status: Text) | mismatch(batch: Int)

pub fn Session.open(geometry: Geometry) -> Session { Session { tracker: Tracker.open(geometry) } }

pub fn Session.answer(edit self, line: [u8]) {
  @line_number += 1
  parsed = protocol.parse(line) catch problem { return @reject(protocol.unreadable(problem)) }
  command = parsed else return

  @run(command) catch failure {
    match failure {
      Rejection(reason) => @reject(protocol.rejected(reason))
      glue.LibraryError(error) => fail DeviceFault.refused(@line_number, error.message)
      DeviceFault(fault) => fail fault
    }
  }
}

// The end of the input also ends a batch, so that no change goes uncompared.
pub fn Session.close(edit self) {
  if @is_in_batch { @end_batch() }
}

fn Session.run(edit self, command: Command) {
  @is_in_batch = true
  changed = match command {
    :append(zone, offset, length) => {
      @tracker.append(zone, offset, length)
      zone
    }
    :finish(zone) => {
      @tracker.finish(zone)
      zone
    }
    :reset(zone) => {
      @tracker.reset(zone)
      zone
    }
    :end_batch => return @end_batch()
  }

  Console.print(protocol.accepted(changed, @tracker.mirror.zones[changed]))
}

fn Session.reject(edit self, reply: Str) {
  @is_in_batch = true
  @has_rejected = true
  Console.print(reply)
}

fn Session.end_batch(edit self) {
  @is_in_batch = false
  @batches_ended += 1

  differences = @tracker.compare()
  for difference in differences {
    Console.print(protocol.mismatched(@batches_ended, difference))
  }

  if not differences.is_empty() { fail DeviceFault.mismatch(@batches_ended) }

  Console.print(protocol.matched(@batches_ended))
}
