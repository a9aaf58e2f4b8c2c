expect parse("append 1 4096 512") == :change(:append(1, 4096, 512))
expect parse(" \tfinish   02 ") == :change(:finish(2))
expect parse("reset 9223372036854775807") == :change(:reset(Int.max_value()))
expect parse("report 2") == :report(2)
expect parse(" report ") == :report_active
expect parse("end") == :end_batch
expect parse("") == :blank and parse(" \t") == :blank

expect parse("write 1 0 512") == :bad(:unknown)
expect parse("APPEND 1 0 512") == :bad(:unknown)
expect parse([0xff, ' ', '1']) == :bad(:unknown)
expect parse("append 1 4096") == :bad(:append_usage)
expect parse("append 1 4096 512 512") == :bad(:append_usage)
expect parse("finish") == :bad(:finish_usage)
expect parse("reset 1 2") == :bad(:reset_usage)
expect parse("report 1 2") == :bad(:report_usage)
expect parse("end 1") == :bad(:end_usage)

test "a limit's words are checked before its number" {
  rest = each("", "1", "open", "open x x", "active 1 2", "closed 1", "OPEN 1", "zones x", "1 open")
  expect parse("limit {rest}") == :bad(:limit_usage)
}

test "a number is decimal digits that fit in 63 bits" {
  word = each("-512", "+512", "0x200", "4k", "1.0", "9223372036854775808", "18446744073709552128")
  expect parse("append 0 0 {word}") == :bad(:bad_number)
  expect parse("append 0 {word} 0") == :bad(:bad_number)
  expect parse("append {word} 0 0") == :bad(:bad_number)
  expect parse("open {word}") == :bad(:bad_number)
  expect parse("close {word}") == :bad(:bad_number)
  expect parse("finish {word}") == :bad(:bad_number)
  expect parse("reset {word}") == :bad(:bad_number)
  expect parse("report {word}") == :bad(:bad_number)
  expect parse("limit open {word}") == :bad(:bad_number)
  expect parse("limit active {word}") == :bad(:bad_number)
}

test "a command reads back with any numbers" (
  zone: Natural,
  offset: Natural,
  length: Natural,
  limit: Natural,
) {
  expect parse("append {zone} {offset} {length}") == :change(:append(zone, offset, length))
  expect parse("open {zone}") == :change(:open(zone))
  expect parse("close {zone}") == :change(:close(zone))
  expect parse("finish {zone}") == :change(:finish(zone))
  expect parse("reset {zone}") == :change(:reset(zone))
  expect parse("report {zone}") == :report(zone)
  expect parse("limit open {limit}") == :change(:limit(:open, limit))
  expect parse("limit active {limit}") == :change(:limit(:active, limit))
}

table Verb | operands: Int | usage: Str {
  append   | 3             | "append ZONE OFFSET LENGTH"
  open     | 1             | "open ZONE"
  close    | 1             | "close ZONE"
  finish   | 1             | "finish ZONE"
  reset    | 1             | "reset ZONE"
  end      | 0             | "nothing after end"
}

test "a command with too few or too many numbers is told its own usage" (numbers: List<Natural>) {
  verb = each(Verb.all)
  line = verb.name + numbers.map(operand => " {operand}").join("")
  parsed = parse(line)
  if parsed is :bad(problem) {
    expect numbers.size != verb.operands
    expect bad_command(problem) == "rejected bad-command: expected {verb.usage}"
  } else {
    expect numbers.size == verb.operands and parsed != :blank
  }
}

expect accepted(1, Zone { state: :open, pointer: 4608 }) == "ok zone=1 state=open pointer=4608"
expect active([0, 3], []) == "active open=0,3 closed=none"
expect active([], [12]) == "active open=none closed=12"

test "a rejection gives the numbers that broke the rule" {
  expect rejected(:no_such_zone(3)) == "rejected no-such-zone: the zones are 0 to 2"
  expect rejected(:zone_finished) == "rejected zone-finished: reset the zone before appending to it"
  expect rejected(:zone_full) == "rejected zone-full: reset the zone before appending to it"
  expect rejected(:misaligned_offset(7, 512))
    == "rejected misaligned-offset: offset 7 isn't a multiple of the block size 512"
  expect rejected(:behind_pointer(0, 512))
    == "rejected behind-pointer: offset 0 is before the write pointer 512"
  expect rejected(:ahead_of_pointer(1024, 512))
    == "rejected ahead-of-pointer: offset 1024 is after the write pointer 512"
  expect rejected(:misaligned_length(100, 512))
    == "rejected misaligned-length: length 100 isn't a multiple of the block size 512"
  expect rejected(:past_capacity(1024, 512))
    == "rejected past-capacity: length 1024 is more than the 512 bytes left in the zone"
  expect rejected(:not_open(:finished)) == "rejected not-open: the zone is finished"
  expect rejected(:too_many_active(3))
    == "rejected too-many-active: the limit is 3, so finish or reset an active zone"
  expect rejected(:too_many_open(2))
    == "rejected too-many-open: the limit is 2, so close, finish or reset an open zone"
}

test "a rejected limit is told what's wrong with it" {
  expect rejected(:zero_limit) == "rejected bad-limit: a limit must be at least 1"
  expect rejected(:open_exceeds_active) == "rejected bad-limit: max-open can't exceed max-active"
  expect rejected(:limit_below_use(:open, 2))
    == "rejected bad-limit: 2 zones are open, so close, finish or reset some first"
  expect rejected(:limit_below_use(:active, 3))
    == "rejected bad-limit: 3 zones are active, so finish or reset some first"
}
