// The tests in this folder run the real main on a simulated machine, with the real Go device apart
// from any answers that they set. These are the helpers that they share.
import system { Stdin }
import server/scenarios { CommandResult, run_command }
import ../device { Devices }
import ../main
import ./model { both_limits }

pub const three_zones = "--zones 3 --zone-size 4096 --capacity 2048 --block-size 512"
pub const three_zones_ready = "ready zones=3 zone-size=4096 capacity=2048 block-size=512\n"
pub const four_zones = "--zones 4 --zone-size 16384 --capacity 12288"

// Any `first_reads` are what reading standard input gives, before it gets to `input`.
pub fn run_tool(options: Str, input: [u8] = [], first_reads: [Stdin.read] = []) -> CommandResult {
  var outcome = CommandResult {}
  scenarios.run(main.main, autostart: false, () => {
    for answer in first_reads { Stdin.read.answer_next(answer) }
    outcome = run_command(options, input: input)
  })

  outcome
}

// Checks a session that's written as a dialogue. A line that begins with ">" is sent, and the
// others are the output.
pub fn check_dialogue(options: Str, exit_code: u8, dialogue: Str) {
  var input = "", stdout = ""
  for line in dialogue.lines() {
    if line.strip_prefix(">") is some(sent) {
      input.add("{sent.trim_prefix(" ")}\n")
    } else {
      stdout.add("{line}\n")
    }
  }

  expect run_tool(options, input) == CommandResult { exit_code, stdout }
}

// The changes that the device has been sent, in order, written as commands. New limits are
// written as their reply.
pub fn sent_to_device() -> List<Text> {
  appends = Devices.append.calls.map(call => {
    (call.start_index, "append {call.args.zone} {call.args.offset} {call.args.length}")
  })

  opens = Devices.open_zone.calls.map(call => (call.start_index, "open {call.args.zone}"))
  closes = Devices.close_zone.calls.map(call => (call.start_index, "close {call.args.zone}"))
  finishes = Devices.finish.calls.map(call => (call.start_index, "finish {call.args.zone}"))
  resets = Devices.reset.calls.map(call => (call.start_index, "reset {call.args.zone}"))
  limits = Devices.set_limits.calls.map(call => {
    (call.start_index, both_limits(call.args.limits.max_open, call.args.limits.max_active))
  })

  changes = appends + opens + closes + finishes + resets + limits
  changes.sorted_by(sent => sent.0).map(sent => sent.1)
}
