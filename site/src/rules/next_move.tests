import ./recipe { moves_on }

fn merged(moves: [Move]) -> List<Move> {
  var kept = List<Move>()
  for move in moves { add_move(edit kept, move) }
  kept
}

test "only steps that come together are merged" {
  expect merged(moves_on(:a, [:roll(200), :roll(300), :slice(2), :slice(3), :roll(400)]))
    == moves_on(:a, [:roll(300), :slice(5), :roll(400)])
}

test "steps on different rods aren't merged" {
  moves = moves_on(:a, [:roll(200)])
    + moves_on(:b, [:roll(300), :slice(2)])
    + moves_on(:a, [:slice(3), :roll(400)])
  expect merged(moves) == moves
}

test "a full recipe takes no new step, though its last can go on" {
  var moves = moves_on(:a, List.filled(max_steps - 1, Step.pinch(:star)) + [:slice(1)])
  add_move(edit moves, Move { rod: :a, step: :slice(1) })
  expect add_move(edit moves, Move { rod: :a, step: :roll(500) }) fails Refusal.too_many_steps
  expect add_move(edit moves, Move { rod: :b, step: :slice(1) }) fails Refusal.too_many_steps
  expect moves.last()?.step == :slice(2)
}
