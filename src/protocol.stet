// The lines that the developer's program sends, and the replies that it gets.
import ./geometry { Geometry, Natural }
import ./limits { Limits }
import ./mirror { Change, Rejection, Zone }
import ./tracker { Difference }

pub type Line =
  | blank
  | bad(BadCommand)
  | change(Change)
  | report(zone: Natural)
  | report_active
  | end_batch

pub table BadCommand | message: Str {
  unknown            | "expected append, open, close, finish, reset, report, limit or end"
  append_usage       | "expected append ZONE OFFSET LENGTH"
  open_usage         | "expected open ZONE"
  close_usage        | "expected close ZONE"
  finish_usage       | "expected finish ZONE"
  reset_usage        | "expected reset ZONE"
  report_usage       | "expected report or report ZONE"
  limit_usage        | "expected limit open N or limit active N"
  end_usage          | "expected nothing after end"
  bad_number         | "expected a decimal number from 0 to 9223372036854775807"
}

pub fn parse(text: [u8]) -> Line {
  claim never panics
  claim terminates

  parse_words(text.utf8_lossy().words().list()) catch problem { :bad(problem) }
}

fn parse_words(words: [Str]) -> Line {
  match words {
    [] => :blank
    ["append", zone, offset, length] =>
      :change(:append(number(zone), number(offset), number(length)))
    ["open", zone] => :change(:open(number(zone)))
    ["close", zone] => :change(:close(number(zone)))
    ["finish", zone] => :change(:finish(number(zone)))
    ["reset", zone] => :change(:reset(number(zone)))
    ["report", zone] => :report(number(zone))
    ["report"] => :report_active
    ["limit", "open", limit] => :change(:limit(:open, number(limit)))
    ["limit", "active", limit] => :change(:limit(:active, number(limit)))
    ["end"] => :end_batch
    ["append", ..] => fail BadCommand.append_usage
    ["open", ..] => fail BadCommand.open_usage
    ["close", ..] => fail BadCommand.close_usage
    ["finish", ..] => fail BadCommand.finish_usage
    ["reset", ..] => fail BadCommand.reset_usage
    ["report", ..] => fail BadCommand.report_usage
    ["limit", ..] => fail BadCommand.limit_usage
    ["end", ..] => fail BadCommand.end_usage
    else => fail BadCommand.unknown
  }
}

fn number(word: Str) -> Natural {
  digits = word.parse_digits(10) else fail BadCommand.bad_number
  Natural.of(digits) else fail BadCommand.bad_number
}

pub fn ready(geometry: Geometry, limits: Limits) -> Text {
  var text = "ready zones={geometry.zone_count} zone-size={geometry.zone_size}"
    + " capacity={geometry.capacity} block-size={geometry.block_size}"
  if limits.max_open is some(limit) { text.add(" max-open={limit}") }
  if limits.max_active is some(limit) { text.add(" max-active={limit}") }
  text
}

pub fn accepted(zone_number: Int, zone: Zone) -> Text {
  "ok zone={zone_number} state={zone.state.name} pointer={zone.pointer}"
}

pub fn active(open: [Int], closed: [Int]) -> Text {
  "active open={listed(open)} closed={listed(closed)}"
}

fn listed(zones: [Int]) -> Text {
  if zones.is_empty() { "none" } else { zones.map(zone => "{zone}").join(",") }
}

pub fn new_limits(limits: Limits) -> Text {
  "limits max-open={limit_or_none(limits.max_open)} max-active={limit_or_none(limits.max_active)}"
}

fn limit_or_none(limit: Int?) -> Text {
  if limit is some(zones) { "{zones}" } else { "none" }
}

// Programs match on the word before the colon, so those words mustn't change.
pub fn rejected(reason: Rejection) -> Text {
  claim never panics
  claim terminates

  "rejected " + match reason {
    :no_such_zone(zone_count) => "no-such-zone: the zones are 0 to {zone_count - 1}"
    :zone_finished => "zone-finished: reset the zone before appending to it"
    :zone_full => "zone-full: reset the zone before appending to it"
    :misaligned_offset(offset, block_size) =>
      "misaligned-offset: offset {offset} isn't a multiple of the block size {block_size}"
    :behind_pointer(offset, pointer) =>
      "behind-pointer: offset {offset} is before the write pointer {pointer}"
    :ahead_of_pointer(offset, pointer) =>
      "ahead-of-pointer: offset {offset} is after the write pointer {pointer}"
    :misaligned_length(length, block_size) =>
      "misaligned-length: length {length} isn't a multiple of the block size {block_size}"
    :past_capacity(length, room) =>
      "past-capacity: length {length} is more than the {room} bytes left in the zone"
    :not_open(state) => "not-open: the zone is {state.name}"
    :too_many_active(limit) =>
      "too-many-active: the limit is {limit}, so finish or reset an active zone"
    :too_many_open(limit) =>
      "too-many-open: the limit is {limit}, so close, finish or reset an open zone"
    :zero_limit => "bad-limit: a limit must be at least 1"
    :open_exceeds_active => "bad-limit: max-open can't exceed max-active"
    :limit_below_use(:open, in_use) =>
      "bad-limit: {in_use} zones are open, so close, finish or reset some first"
    :limit_below_use(:active, in_use) =>
      "bad-limit: {in_use} zones are active, so finish or reset some first"
  }
}

pub fn bad_command(problem: BadCommand) -> Text { "rejected bad-command: {problem.message}" }

pub fn matched(batch: Int) -> Text { "matched batch={batch}" }

pub fn mismatched(batch: Int, difference: Difference) -> Text {
  Difference { number: zone, mirrored, reported } = difference
  "mismatch batch={batch} zone={zone}"
    + " mirror-state={mirrored.state.name} mirror-pointer={mirrored.pointer}"
    + " device-state={reported.state.name} device-pointer={reported.pointer}"
}
