// Generated sessions, whose replies and calls of the device are compared with those of model.tests.
import random
import server/scenarios
import ../device { Devices }
import ./model { GivenLimits, Model, NewLimit, Shape, Step, Target }
import ./runner { run_tool, sent_to_device }

with scenarios

fn check_against_model(shape: Shape, limits: GivenLimits, steps: [Step]) {
  var model = Model(shape, limits)
  for step in steps { model.take_step(step) }
  model.end_input()

  outcome = run_tool(model.options(), model.input)
  expect outcome.stdout.lines().map(line => "{line.cut(':').0}") == model.replies
  expect outcome.exit_code == if model.has_rejected { 1 } else { 0 }
  expect outcome.stderr == ""
  expect sent_to_device() == model.accepted
  expect Devices.report.calls.size == model.batches
}

// Generated steps seldom close a written zone while a limit is used up. These keep taking room and
// freeing it, with any `extra` steps mixed in.
fn busy_steps(seed: u64, extra: [Step]) -> List<Step> {
  var choices: List<Step> = [:report_all, :end]
  choices.extend(extra)
  for target in [Target.first, :second, :last] {
    choices += [:write_blocks(target, 1), :write_blocks(target, 2), :write_at_pointer(target, 0)]
    choices += [:open(target), :close(target), :close(target), :finish(target), :reset(target)]
  }

  var rng = random.new(seed)
  List.filled_by(100, _ => choices[rng.below(choices.size)])
}

test "the program agrees with the model when there are no limits at first" (
  shape: Shape,
  steps: List<Step>,
) {
  check_against_model(shape, :unlimited, steps)
}

test "the program agrees with the model when its limits are often used up" (
  shape: Shape,
  limits: GivenLimits,
  steps: List<Step>,
  seed: u64,
) {
  check_against_model(shape, limits, busy_steps(seed, []) + steps)
}

test "the program agrees with the model while its limits keep changing" (
  shape: Shape,
  limits: GivenLimits,
  seed: u64,
) {
  var changes = List<Step>()
  for limit in NewLimit.all { changes += [:limit_open(limit), :limit_active(limit)] }
  check_against_model(shape, limits, busy_steps(seed, changes))
}
