// One run of the tool: answers each line, and compares the mirror with the device after each batch.
import glue
import ./device { Devices }
import ./geometry { Geometry }
import ./mirror { Rejection }
import ./protocol { Command }
import ./tracker { Tracker }

pub type Session {
  tracker: Tracker,
  line_number: Int = 0,
  batches_ended: Int = 0,
  is_in_batch: Bool = false,
  pub readonly has_rejected: Bool = false,
}

// These end the session, since a mirror that the device contradicts would give false answers.
pub type DeviceFault = refused(line_number: Int, status: Text) | mismatch(batch: Int)

// The device was asked, and the session goes on only if it equals the mirror. Then the one reply is
// `matched`. Otherwise there's a `mismatch` for each zone that differs, and nothing else.
spec fn Session.has_compared(self, goes_on: Bool) -> Bool {
  replies = Console.print.calls.map(call => call.args.t)

  last Devices.report returned reported
    and goes_on == (reported == @tracker.mirror.zones)
    and last Tracker.compare returned differences
    and tracker.lists_differences(differences, @tracker.mirror.zones, reported)
    and if goes_on {
      replies == [protocol.matched(@batches_ended)]
    } else {
      replies == differences.map(difference => protocol.mismatched(@batches_ended, difference))
    }
}

pub fn Session.open(geometry: Geometry) -> Session { Session { tracker: Tracker.open(geometry) } }

pub fn Session.answer(edit self, line: [u8]) {
  // `end` always compares. Any other line but a blank one, even a bad one, leaves a batch begun.
  claim if protocol.parse(line) returns some(:end_batch) {
    @has_compared(succeeds) and not @is_in_batch
  } else if protocol.parse(line) returns none {
    @is_in_batch == old @is_in_batch
  } else {
    @is_in_batch
  }

  @line_number += 1
  parsed = protocol.parse(line) catch problem { return @reject(protocol.unreadable(problem)) }
  command = parsed else return

  @run(command) catch failure {
    match failure {
      Rejection(reason) => @reject(protocol.rejected(reason))
      glue.LibraryError(error) => fail DeviceFault.refused(@line_number, error.message)
      DeviceFault(fault) => fail fault
    }
  }
}

// The end of the input also ends a batch, so that no change goes uncompared.
pub fn Session.close(edit self) {
  claim if old @is_in_batch {
    @has_compared(succeeds)
  } else {
    succeeds and Console.print never called
  }

  if @is_in_batch { @end_batch() }
}

fn Session.run(edit self, command: Command) {
  claim @is_in_batch == (command != :end_batch)
  claim if command == :end_batch {
    @has_compared(succeeds) and (succeeds or fails DeviceFault(_))
  }

  @is_in_batch = true
  changed = match command {
    :append(zone, offset, length) => {
      @tracker.append(zone, offset, length)
      zone
    }
    :finish(zone) => {
      @tracker.finish(zone)
      zone
    }
    :reset(zone) => {
      @tracker.reset(zone)
      zone
    }
    :end_batch => return @end_batch()
  }

  Console.print(protocol.accepted(changed, @tracker.mirror.zones[changed]))
}

fn Session.reject(edit self, reply: Str) {
  @is_in_batch = true
  @has_rejected = true
  Console.print(reply)
}

fn Session.end_batch(edit self) {
  claim @has_compared(succeeds)
  claim @tracker.mirror == old @tracker.mirror

  @is_in_batch = false
  @batches_ended += 1

  differences = @tracker.compare()
  for at, difference in differences {
    invariant Console.print.calls.map(call => call.args.t)
      == differences[..at].map(shown => protocol.mismatched(@batches_ended, shown))

    Console.print(protocol.mismatched(@batches_ended, difference))
  }

  if not differences.is_empty() { fail DeviceFault.mismatch(@batches_ended) }

  Console.print(protocol.matched(@batches_ended))
}
