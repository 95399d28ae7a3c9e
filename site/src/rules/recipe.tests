import ./picture { Picture }

test "only steps that come together are merged" {
  var steps = List<Step>()
  for step in [Step.roll(200), :roll(300), :slice(2), :slice(3), :roll(400)] {
    add_step(edit steps, step)
  }

  expect steps == [:roll(300), :slice(5), :roll(400)]
}

test "a full recipe takes no new step, though its last can go on" {
  var steps = List.filled(max_steps - 1, Step.pinch(:star)) + [:slice(1)]
  add_step(edit steps, :slice(1))
  expect add_step(edit steps, :roll(500)) fails Refusal.too_cold
  expect steps.last() == :slice(2)
}

test "a step that can't be taken is skipped" {
  stages = follow(Batch(Picture(Drawing {}).weigh()), [:roll(500), :roll(200), :slice(1)])
  expect stages.map(stage => (stage.before.rod.length, stage.after.rod.length))
    == [(120, 500), (500, 492)]
}
