import ./drawing { Drawing }
import ./picture { Picture }
import ./recipe { moves_on }

test "a step that can't be taken is skipped" {
  moves = moves_on(:b, [:slice(1)]) + moves_on(:a, [:roll(500), :roll(200), :slice(1)])
  followed = follow(Batch([Picture(Drawing {}).weigh()]), moves)
  expect followed.taken == [false, true, false, true]
  expect followed.stages.map(stage => (stage.before.rod(:a).length, stage.after.rod(:a).length))
    == [(120, 500), (500, 492)]
}
