// One run of the tool: answers each line, and compares the mirror with the device after each batch.
import glue
import ./device { Devices }
import ./geometry { Geometry, Natural }
import ./limits { ValidLimits }
import ./mirror { Mirror, Rejection }
import ./protocol { Command }
import ./tracker { Tracker }

pub type Session {
  tracker: Tracker,
  line_number: Int = 0,
  batches_ended: Int = 0,
  is_in_batch: Bool = false,
  pub readonly has_rejected: Bool = false,
}

// These end the session, since a mirror that the device contradicts would give false answers.
pub type DeviceFault = refused(line_number: Int, status: Text) | mismatch(batch: Int)

// The spec functions below are terms for the claims on `answer` and `close`.
spec fn replies() -> [Text] { Console.print.calls.map(call => call.args.t) }

spec fn changes_sent() -> Int {
  Devices.append.calls.size
    + Devices.open_zone.calls.size
    + Devices.close_zone.calls.size
    + Devices.finish.calls.size
    + Devices.reset.calls.size
    + Devices.set_limits.calls.size
}

spec fn has_device_refused() -> Bool {
  Devices.append failed _
    or Devices.open_zone failed _
    or Devices.close_zone failed _
    or Devices.finish failed _
    or Devices.reset failed _
    or Devices.set_limits failed _
}

// Whether the command is a change or a report that the mirror's rules allow.
spec fn is_allowed(command: Command, before: Mirror) -> Bool {
  match command {
    :append(zone, offset, length) => before.allows_append(zone, offset, length)
    :open(zone) => before.allows_open(zone)
    :close(zone) => before.allows_close(zone)
    :finish(zone) | :reset(zone) | :report(zone) => before.has_zone(zone)
    :report_active => true
    :limit(kind, limit) => before.allows_limit(kind, limit)
    :end_batch => false
  }
}

spec fn is_rejected(line: [u8], before: Mirror) -> Bool {
  protocol.parse(line) fails
    or protocol.parse(line) returns some(command)
      and command != :end_batch
      and not is_allowed(command, before)
}

spec fn is_true_reason(reason: Rejection, command: Command, before: Mirror) -> Bool {
  match command {
    :append(zone, offset, length) => before.bears_out_append(reason, zone, offset, length)
    :open(zone) => before.bears_out_open(reason, zone)
    :close(zone) => before.bears_out_close(reason, zone)
    :finish(zone) | :reset(zone) | :report(zone) => before.bears_out_missing(reason, zone)
    :limit(kind, limit) => before.bears_out_limit(reason, kind, limit)
    :report_active | :end_batch => false
  }
}

// The device took the change, the mirror shows it in that zone alone, and the one reply is `ok`.
// A report's one reply is what the mirror holds. So is a limit's, and the device took just that.
spec fn Session.has_carried_out(self, command: Command, before: Mirror) -> Bool {
  match command {
    :append(zone, _, length) => Devices.append returned _
      and @has_confirmed(zone, before)
      and @tracker.mirror.shows_append(before, zone, length)
    :open(zone) => Devices.open_zone returned _
      and @has_confirmed(zone, before)
      and @tracker.mirror.shows_open(before, zone)
    :close(zone) => Devices.close_zone returned _
      and @has_confirmed(zone, before)
      and @tracker.mirror.shows_close(before, zone)
    :finish(zone) => Devices.finish returned _
      and @has_confirmed(zone, before)
      and @tracker.mirror.shows_finish(before, zone)
    :reset(zone) => Devices.reset returned _
      and @has_confirmed(zone, before)
      and @tracker.mirror.shows_reset(zone)
    :report(zone) => @has_confirmed(zone, before)
    :report_active =>
      replies() == [protocol.active(before.zones_in(:open), before.zones_in(:closed))]
    :limit(kind, limit) => @has_sent_limits()
      and @tracker.mirror.shows_limit(before, kind, limit)
      and replies() == [protocol.new_limits(@tracker.mirror.limits)]
    :end_batch => false
  }
}

spec fn Session.has_confirmed(self, zone: Natural, before: Mirror) -> Bool {
  before.has_zone(zone)
    and @tracker.mirror.differs_only_at(before, zone)
    and replies() == [protocol.accepted(zone, @tracker.mirror.zones[zone])]
}

spec fn Session.has_sent_limits(self) -> Bool {
  any Devices.set_limits(_, sent) returned _ { sent == @tracker.mirror.limits }
}

// The device was asked, and the session goes on only if it equals the mirror. Then the one reply is
// `matched`. Otherwise there's a `mismatch` for each zone that differs, and nothing else.
spec fn Session.has_compared(self, goes_on: Bool) -> Bool {
  last Devices.report returned reported
    and goes_on == (reported == @tracker.mirror.zones)
    and last Tracker.compare returned differences
    and tracker.lists_differences(differences, @tracker.mirror.zones, reported)
    and if goes_on {
      replies() == [protocol.matched(@batches_ended)]
    } else {
      replies() == differences.map(difference => protocol.mismatched(@batches_ended, difference))
    }
}

pub fn Session.open(geometry: Geometry, limits: ValidLimits) -> Session {
  claim result.tracker.mirror.geometry == geometry and result.tracker.mirror.limits == limits
  claim every zone in result.tracker.mirror.zones { zone.state == :empty }
  claim not result.is_in_batch and not result.has_rejected and result.batches_ended == 0

  Session { tracker: Tracker.open(geometry, limits) }
}

pub fn Session.answer(edit self, line: [u8]) {
  spec before = old @tracker.mirror
  spec is_change = protocol.parse(line) returns some(command)
    and command is not :report(_) | :report_active
    and is_allowed(command, before)

  // `end` always compares. Any other line but a blank one, even a bad one, leaves a batch begun.
  claim if protocol.parse(line) returns some(:end_batch) {
    @has_compared(succeeds) and not @is_in_batch
  } else if protocol.parse(line) returns none {
    @is_in_batch == old @is_in_batch
  } else {
    @is_in_batch
  }

  // The device gets the line's own command, once, and only if the mirror's rules allow it.
  claim changes_sent() == if is_change { 1 } else { 0 }
  claim before Devices.append(_, zone, offset, length) {
    protocol.parse(line) returns some(command) and command == :append(zone, offset, length)
  }

  claim before Devices.open_zone(_, zone) {
    protocol.parse(line) returns some(command) and command == :open(zone)
  }

  claim before Devices.close_zone(_, zone) {
    protocol.parse(line) returns some(command) and command == :close(zone)
  }

  claim before Devices.finish(_, zone) {
    protocol.parse(line) returns some(command) and command == :finish(zone)
  }

  claim before Devices.reset(_, zone) {
    protocol.parse(line) returns some(command) and command == :reset(zone)
  }

  claim before Devices.set_limits { protocol.parse(line) returns some(:limit(_, _)) }

  claim if not is_change { @tracker.mirror == before }

  // Each line gets the reply that it's owed, and no other.
  claim if protocol.parse(line) returns none { succeeds and Console.print never called }
  claim if protocol.parse(line) fails problem {
    succeeds and replies() == [protocol.unreadable(problem)]
  }

  claim if protocol.parse(line) returns some(command) and command != :end_batch {
    if not is_allowed(command, before) {
      succeeds
        and any Session.run failed Rejection(reason) {
          is_true_reason(reason, command, before) and replies() == [protocol.rejected(reason)]
        }
    } else if succeeds {
      @has_carried_out(command, before)
    } else {
      is_change and has_device_refused() and Console.print never called
    }
  }

  claim @has_rejected == (old @has_rejected or is_rejected(line, before))

  @line_number += 1
  parsed = protocol.parse(line) catch problem { return @reject(protocol.unreadable(problem)) }
  command = parsed else return

  @run(command) catch failure {
    match failure {
      Rejection(reason) => @reject(protocol.rejected(reason))
      glue.LibraryError(error) => fail DeviceFault.refused(@line_number, error.message)
      DeviceFault(fault) => fail fault
    }
  }
}

// The end of the input also ends a batch, so that no change goes uncompared.
pub fn Session.close(edit self) {
  claim if old @is_in_batch {
    @has_compared(succeeds)
  } else {
    succeeds and Console.print never called
  }

  claim @tracker.mirror == old @tracker.mirror and @has_rejected == old @has_rejected

  if @is_in_batch { @end_batch() }
}

fn Session.run(edit self, command: Command) {
  claim @is_in_batch == (command != :end_batch)
  claim if command == :end_batch {
    @has_compared(succeeds) and (succeeds or fails DeviceFault(_))
  }

  @is_in_batch = true
  changed = match command {
    :append(zone, offset, length) => {
      @tracker.append(zone, offset, length)
      zone
    }
    :open(zone) => {
      @tracker.open_zone(zone)
      zone
    }
    :close(zone) => {
      @tracker.close_zone(zone)
      zone
    }
    :finish(zone) => {
      @tracker.finish(zone)
      zone
    }
    :reset(zone) => {
      @tracker.reset(zone)
      zone
    }
    :report(zone) => return Console.print(protocol.accepted(zone, @tracker.mirror.zone(zone)))
    :report_active => return Console.print(
      protocol.active(@tracker.mirror.zones_in(:open), @tracker.mirror.zones_in(:closed))
    )
    :limit(kind, limit) => {
      @tracker.set_limit(kind, limit)
      return Console.print(protocol.new_limits(@tracker.mirror.limits))
    }
    :end_batch => return @end_batch()
  }

  Console.print(protocol.accepted(changed, @tracker.mirror.zones[changed]))
}

fn Session.reject(edit self, reply: Str) {
  @is_in_batch = true
  @has_rejected = true
  Console.print(reply)
}

fn Session.end_batch(edit self) {
  claim @has_compared(succeeds)
  claim @tracker.mirror == old @tracker.mirror

  @is_in_batch = false
  @batches_ended += 1

  differences = @tracker.compare()
  for at, difference in differences {
    invariant replies()
      == differences[..at].map(shown => protocol.mismatched(@batches_ended, shown))

    Console.print(protocol.mismatched(@batches_ended, difference))
  }

  if not differences.is_empty() { fail DeviceFault.mismatch(@batches_ended) }

  Console.print(protocol.matched(@batches_ended))
}
