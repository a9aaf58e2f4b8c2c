// A plain model of the whole command, for tests to compare it with. It's written from SPEC.md,
// README.md and NOTES.md, and calls none of the program's code.

pub table ZoneCount | value: Int {
  one               | 1
  two               | 2
  three             | 3
  many              | 1500
}

pub table BlockSize | value: Int {
  byte              | 1
  odd               | 3
  sector            | 512
  page              | 4096
  huge              | 1 << 48
}

pub type Blocks = Int where 1 <= it <= 4
pub type HalfBlocks = Int where 0 <= it <= 10

// A zone is its capacity and then a gap that can't be written.
pub data Shape { zone_count: ZoneCount, block_size: BlockSize, capacity: Blocks, gap: Blocks }

pub table GivenLimits | max_open: Int? | max_active: Int? {
  unlimited           | none           | none
  one_open            | 1              | none
  two_open            | 2              | none
  one_active          | none           | 1
  two_active          | none           | 2
  one_of_one          | 1              | 1
  one_of_two          | 1              | 2
  two_of_two          | 2              | 2
  two_of_most         | 2              | Int.max_value()
}

pub table NewLimit | value: Int {
  zero             | 0
  one              | 1
  two              | 2
  three            | 3
  most             | Int.max_value()
}

// With so few zones to choose from, steps often name the same one.
pub type Target = first | second | last | past_last

pub table BadLine | text: Str {
  unknown         | "erase 0"
  upper_case      | "RESET 0"
  too_few_words   | "append 0 0"
  too_many_words  | "finish 0 0"
  negative        | "reset -1"
  too_large       | "reset 9223372036854775808"
  two_reported    | "report 0 1"
  other_limit     | "limit closed 1"
  no_limit        | "limit open none"
  end_with_more   | "end 1"
}

pub table BlankLine | text: Str {
  empty             | ""
  spaces            | " \t "
  carriage_return   | "\r"
}

// Most appends are aimed relative to the pointer, so that many are accepted.
pub type Step =
  | write_blocks(Target, Blocks)
  | write_at_pointer(Target, length: HalfBlocks)
  | write_anywhere(Target, offset: HalfBlocks, length: HalfBlocks)
  | write_at_other_pointer(Target, other: Target)
  | open(Target)
  | close(Target)
  | finish(Target)
  | reset(Target)
  | report(Target)
  | report_all
  | limit_open(NewLimit)
  | limit_active(NewLimit)
  | end
  | bad(BadLine)
  | blank(BlankLine)

pub type Model {
  zone_count: Int,
  zone_size: Int,
  capacity: Int,
  block_size: Int,
  limits: GivenLimits,  // those that the options give
  max_open: Int?,
  max_active: Int?,
  written: Map<Int, Int> = Map(),
  opened: Set<Int> = Set(),  // the zones that are open now
  finished: Set<Int> = Set(),
  is_in_batch: Bool = false,
  pub readonly input: Text = "",
  pub readonly replies: List<Text>,        // each up to any colon
  pub readonly accepted: List<Text> = [],  // the changes that the device is owed
  pub readonly batches: Int = 0,
  pub readonly has_rejected: Bool = false,
}

pub fn Model.new(shape: Shape, limits: GivenLimits) -> Model {
  zone_count = shape.zone_count.value
  block_size = shape.block_size.value
  capacity = shape.capacity * block_size
  zone_size = capacity + shape.gap * block_size
  var ready =
    "ready zones={zone_count} zone-size={zone_size} capacity={capacity} block-size={block_size}"
  if limits.max_open is some(limit) { ready.add(" max-open={limit}") }
  if limits.max_active is some(limit) { ready.add(" max-active={limit}") }
  Model {
    zone_count,
    zone_size,
    capacity,
    block_size,
    limits,
    max_open: limits.max_open,
    max_active: limits.max_active,
    replies: [ready],
  }
}

pub fn Model.options(self) -> Text {
  var options = "--zones {@zone_count} --zone-size {@zone_size} --capacity {@capacity}"
  if @limits.max_active is some(limit) { options.add(" --max-active {limit}") }
  if @limits.max_open is some(limit) { options.add(" --max-open {limit}") }
  "{options} --block-size {@block_size}"
}

pub fn Model.take_step(edit self, step: Step) {
  match step {
    :write_blocks(target, blocks) => {
      zone = @number(target)
      @append(zone, @pointer(zone), blocks * @block_size)
    }
    :write_at_pointer(target, length) => {
      zone = @number(target)
      @append(zone, @pointer(zone), @bytes(length))
    }
    :write_anywhere(target, offset, length) => {
      zone = @number(target)
      @append(zone, zone * @zone_size + @bytes(offset), @bytes(length))
    }
    :write_at_other_pointer(target, other) =>
      @append(@number(target), @pointer(@number(other)), @block_size)
    :open(target) => @open(@number(target))
    :close(target) => @close(@number(target))
    :finish(target) => @finish(@number(target))
    :reset(target) => @reset(@number(target))
    :report(target) => @report(@number(target))
    :report_all => @reply("report", "active open={@listed("open")} closed={@listed("closed")}")
    :limit_open(limit) => @limit("limit open {limit.value}", limit.value, @max_active)
    :limit_active(limit) => @limit("limit active {limit.value}", @max_open, limit.value)
    :end => {
      @input.add("end\n")
      @end_batch()
    }
    :bad(line) => @reject(line.text, "bad-command")
    :blank(line) => @input.add("{line.text}\n")
  }
}

pub fn Model.end_input(edit self) {
  if @is_in_batch { @end_batch() }
}

fn Model.number(self, target: Target) -> Int {
  match target {
    :first => 0
    :second => 1
    :last => @zone_count - 1
    :past_last => @zone_count
  }
}

fn Model.bytes(self, half_blocks: HalfBlocks) -> Int { half_blocks * @block_size / 2 }

fn Model.used(self, zone: Int) -> Int { @written.get(zone) else 0 }

fn Model.pointer(self, zone: Int) -> Int { zone * @zone_size + @used(zone) }

fn Model.state(self, zone: Int) -> Text {
  if @finished.has(zone) { return "finished" }
  if @used(zone) == @capacity { return "full" }
  if @opened.has(zone) { return "open" }
  if @used(zone) == 0 { "empty" } else { "closed" }
}

fn Model.zones_in(self, state: Str) -> List<Int> {
  touched = Set.of(@written.keys()).union(@opened)
  touched.keys().filter(zone => @state(zone) == state).sorted()
}

fn Model.listed(self, state: Str) -> Text {
  var text = ""
  for zone in @zones_in(state) { text.add(",{zone}") }
  text.strip_prefix(",") else "none"
}

fn Model.has_too_many_active(self, zone: Int) -> Bool {
  @state(zone) == "empty" and @max_active == @zones_in("open").size + @zones_in("closed").size
}

fn Model.has_too_many_open(self, zone: Int) -> Bool {
  (@state(zone) == "empty" or @state(zone) == "closed") and @max_open == @zones_in("open").size
}

fn Model.append(edit self, zone: Int, offset: Int, length: Int) {
  line = "append {zone} {offset} {length}"
  for (is_broken, reason) in [
    (zone >= @zone_count, "no-such-zone"),
    (@finished.has(zone), "zone-finished"),
    (@used(zone) == @capacity, "zone-full"),
    (offset % @block_size != 0, "misaligned-offset"),
    (offset < @pointer(zone), "behind-pointer"),
    (offset > @pointer(zone), "ahead-of-pointer"),
    (length % @block_size != 0, "misaligned-length"),
    (@used(zone) + length > @capacity, "past-capacity"),
    (length > 0 and @has_too_many_active(zone), "too-many-active"),
    (length > 0 and @has_too_many_open(zone), "too-many-open"),
  ] {
    if is_broken { return @reject(line, reason) }
  }

  @written[zone] = @used(zone) + length
  if length > 0 { @opened.add(zone) }
  if @used(zone) == @capacity { @opened.swap_remove(zone) }
  @accept(line, zone)
}

fn Model.open(edit self, zone: Int) {
  line = "open {zone}"
  for (is_broken, reason) in [
    (zone >= @zone_count, "no-such-zone"),
    (@finished.has(zone), "zone-finished"),
    (@used(zone) == @capacity, "zone-full"),
    (@has_too_many_active(zone), "too-many-active"),
    (@has_too_many_open(zone), "too-many-open"),
  ] {
    if is_broken { return @reject(line, reason) }
  }

  @opened.add(zone)
  @accept(line, zone)
}

fn Model.close(edit self, zone: Int) {
  line = "close {zone}"
  if zone >= @zone_count { return @reject(line, "no-such-zone") }
  if @state(zone) != "open" and @state(zone) != "closed" { return @reject(line, "not-open") }
  @opened.swap_remove(zone)
  @accept(line, zone)
}

fn Model.finish(edit self, zone: Int) {
  if zone >= @zone_count { return @reject("finish {zone}", "no-such-zone") }
  @opened.swap_remove(zone)
  @finished.add(zone)
  @accept("finish {zone}", zone)
}

fn Model.reset(edit self, zone: Int) {
  if zone >= @zone_count { return @reject("reset {zone}", "no-such-zone") }
  @opened.swap_remove(zone)
  @finished.swap_remove(zone)
  @written[zone] = 0
  @accept("reset {zone}", zone)
}

fn Model.report(edit self, zone: Int) {
  if zone >= @zone_count { return @reject("report {zone}", "no-such-zone") }
  @show("report {zone}", zone)
}

// Takes the limits that the line would leave, if they make sense and the zones are within them.
fn Model.limit(edit self, line: Str, max_open: Int?, max_active: Int?) {
  open = @zones_in("open").size
  active = open + @zones_in("closed").size
  for is_broken in [
    max_open == 0 or max_active == 0,
    max_open is some(most_open) and max_active is some(most_active) and most_open > most_active,
    max_open is some(most_open) and open > most_open,
    max_active is some(most_active) and active > most_active,
  ] {
    if is_broken { return @reject(line, "bad-limit") }
  }

  @max_open = max_open
  @max_active = max_active
  @reply(line, both_limits(max_open, max_active))
  @accepted.push(both_limits(max_open, max_active))
}

pub fn both_limits(max_open: Int?, max_active: Int?) -> Text {
  open = max_open.map(limit => "{limit}") else "none"
  active = max_active.map(limit => "{limit}") else "none"
  "limits max-open={open} max-active={active}"
}

fn Model.accept(edit self, line: Str, zone: Int) {
  @show(line, zone)
  @accepted.push(line)
}

fn Model.show(edit self, line: Str, zone: Int) {
  @reply(line, "ok zone={zone} state={@state(zone)} pointer={@pointer(zone)}")
}

fn Model.reject(edit self, line: Str, reason: Str) {
  @reply(line, "rejected {reason}")
  @has_rejected = true
}

fn Model.reply(edit self, line: Str, reply: Str) {
  @input.add("{line}\n")
  @replies.push(reply)
  @is_in_batch = true
}

fn Model.end_batch(edit self) {
  @batches += 1
  @replies.push("matched batch={@batches}")
  @is_in_batch = false
}
