// One run of the tool: answers each line, and compares the mirror with the device after each batch.
import glue
import ./device { Devices }
import ./geometry { Geometry, Natural }
import ./limits { ValidLimits }
import ./mirror { Change, Mirror, Rejection }
import ./protocol { Line }
import ./tracker { Tracker }

pub type Session {
  tracker: Tracker,
  line_number: Int = 0,
  batches_ended: Int = 0,
  is_in_batch: Bool = false,
  pub readonly has_rejected: Bool = false,
}

// These end the session, since a mirror that the device contradicts would give false answers.
pub type DeviceFault = refused(line_number: Int, status: Text) | mismatch(batch: Int)

pub fn Session.new(geometry: Geometry, limits: ValidLimits) -> Session {
  claim result.tracker.mirror.geometry == geometry and result.tracker.mirror.limits == limits
  claim every zone in result.tracker.mirror.zones { zone.state == :empty }
  claim not result.is_in_batch and not result.has_rejected and result.batches_ended == 0

  Session { tracker: Tracker(geometry, limits) }
}

pub fn Session.answer(edit self, text: [u8]) {
  spec before = old @tracker.mirror
  spec line = protocol.parse(text)
  spec is_change = line is :change(change) and before.allows(change)

  // The device gets the line's own change, once, and only if the mirror's rules allow it.
  claim before Tracker.apply(_, sent) { line == :change(sent) }
  claim tracker.changes_sent() == if is_change { 1 } else { 0 }
  claim if not is_change { @tracker.mirror == before }

  // Each line gets the reply that it's owed, and no other.
  claim if line == :blank { succeeds and Console.print never called }
  claim if line is :bad(problem) { succeeds and replies() == [protocol.bad_command(problem)] }
  claim if line == :end_batch { @has_compared(succeeds) }
  claim if line is :change(_) | :report(_) | :report_active {
    if is_rejected(line, before) {
      succeeds
        and any Session.run failed Rejection(reason) {
          is_true_reason(reason, line, before) and replies() == [protocol.rejected(reason)]
        }
    } else if succeeds {
      @has_carried_out(line, before)
    } else {
      is_change and tracker.has_device_refused() and Console.print never called
    }
  }

  // Any line but a blank one or `end`, even a bad one, leaves a batch begun.
  claim @is_in_batch == if line == :blank { old @is_in_batch } else { line != :end_batch }
  claim @has_rejected == (old @has_rejected or is_rejected(line, before))

  @line_number += 1
  @run(protocol.parse(text)) catch failure {
    match failure {
      Rejection(reason) => @reject(protocol.rejected(reason))
      glue.LibraryError(error) => fail DeviceFault.refused(@line_number, error.message)
      DeviceFault(fault) => fail fault
    }
  }
}

// The end of the input also ends a batch, so that no change goes uncompared.
pub fn Session.end_input(edit self) {
  claim if old @is_in_batch {
    @has_compared(succeeds)
  } else {
    succeeds and Console.print never called
  }

  claim @tracker.mirror == old @tracker.mirror and @has_rejected == old @has_rejected

  if @is_in_batch { @end_batch() }
}

fn Session.run(edit self, line: Line) {
  claim if line != :blank { @is_in_batch == (line != :end_batch) }
  claim if line == :end_batch {
    @has_compared(succeeds) and (succeeds or fails DeviceFault(_))
  }

  if line is not :blank | :end_batch { @is_in_batch = true }

  match line {
    :blank => {}
    :bad(problem) => @reject(protocol.bad_command(problem))
    :change(change) => {
      @tracker.apply(change)
      Console.print(@confirmation(change))
    }
    :report(zone) => Console.print(protocol.accepted(zone, @tracker.mirror.zone(zone)))
    :report_active => Console.print(
      protocol.active(@tracker.mirror.zones_in(:open), @tracker.mirror.zones_in(:closed))
    )
    :end_batch => @end_batch()
  }
}

// The reply to a change that has been made.
fn Session.confirmation(self, change: Change) -> Text {
  match change {
    :append(zone, _, _) | :open(zone) | :close(zone) | :finish(zone) | :reset(zone) =>
      protocol.accepted(zone, @tracker.mirror.zones[zone])
    :limit(_, _) => protocol.new_limits(@tracker.mirror.limits)
  }
}

fn Session.reject(edit self, reply: Str) {
  @has_rejected = true
  Console.print(reply)
}

fn Session.end_batch(edit self) {
  claim @has_compared(succeeds)
  claim @tracker.mirror == old @tracker.mirror

  @is_in_batch = false
  @batches_ended += 1

  differences = @tracker.compare()
  for at, difference in differences {
    invariant replies()
      == differences[..at].map(shown => protocol.mismatched(@batches_ended, shown))

    Console.print(protocol.mismatched(@batches_ended, difference))
  }

  if not differences.is_empty() { fail DeviceFault.mismatch(@batches_ended) }

  Console.print(protocol.matched(@batches_ended))
}

// The rest are terms for the claims above.
spec fn replies() -> [Text] { Console.print.calls.map(call => call.args.t) }

spec fn is_rejected(line: Line, before: Mirror) -> Bool {
  match line {
    :bad(_) => true
    :change(change) => not before.allows(change)
    :report(zone) => not before.has_zone(zone)
    :blank | :report_active | :end_batch => false
  }
}

spec fn is_true_reason(reason: Rejection, line: Line, before: Mirror) -> Bool {
  match line {
    :change(change) => before.bears_out(reason, change)
    :report(zone) => before.bears_out_missing(reason, zone)
    :blank | :bad(_) | :report_active | :end_batch => false
  }
}

// The device took a change, and the mirror shows it. The one reply is what the mirror now holds.
spec fn Session.has_carried_out(self, line: Line, before: Mirror) -> Bool {
  match line {
    :change(change) => tracker.has_device_taken(change, @tracker.mirror.limits)
      and @tracker.mirror.shows(before, change)
      and @has_confirmed(change)
    :report(zone) => @has_shown(zone)
    :report_active =>
      replies() == [protocol.active(before.zones_in(:open), before.zones_in(:closed))]
    :blank | :bad(_) | :end_batch => false
  }
}

spec fn Session.has_confirmed(self, change: Change) -> Bool {
  match change {
    :append(zone, _, _) | :open(zone) | :close(zone) | :finish(zone) | :reset(zone) =>
      @has_shown(zone)
    :limit(_, _) => replies() == [protocol.new_limits(@tracker.mirror.limits)]
  }
}

spec fn Session.has_shown(self, zone: Natural) -> Bool {
  @tracker.mirror.has_zone(zone)
    and replies() == [protocol.accepted(zone, @tracker.mirror.zones[zone])]
}

// The device was asked, and the session goes on only if it equals the mirror. Then the one reply is
// `matched`. Otherwise there's a `mismatch` for each zone that differs, and nothing else.
spec fn Session.has_compared(self, goes_on: Bool) -> Bool {
  last Devices.report returned reported
    and goes_on == (reported == @tracker.mirror.zones)
    and last Tracker.compare returned differences
    and tracker.lists_differences(differences, @tracker.mirror.zones, reported)
    and if goes_on {
      replies() == [protocol.matched(@batches_ended)]
    } else {
      replies() == differences.map(difference => protocol.mismatched(@batches_ended, difference))
    }
}
