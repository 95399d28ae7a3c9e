import ./picture { Picture }

fn merged(moves: [Move]) -> List<Move> {
  var kept = List<Move>()
  for move in moves { add_move(edit kept, move) }
  kept
}

test "only steps that come together are merged" {
  expect merged(moves_on(:a, [:roll(200), :roll(300), :slice(2), :slice(3), :roll(400)]))
    == moves_on(:a, [:roll(300), :slice(5), :roll(400)])
}

test "steps on different rods aren't merged" {
  moves = moves_on(:a, [:roll(200)])
    + moves_on(:b, [:roll(300), :slice(2)])
    + moves_on(:a, [:slice(3), :roll(400)])
  expect merged(moves) == moves
}

test "a full recipe takes no new step, though its last can go on" {
  var moves = moves_on(:a, List.filled(max_steps - 1, Step.pinch(:star)) + [:slice(1)])
  add_move(edit moves, Move { rod: :a, step: :slice(1) })
  expect add_move(edit moves, Move { rod: :a, step: :roll(500) }) fails Refusal.too_many_steps
  expect add_move(edit moves, Move { rod: :b, step: :slice(1) }) fails Refusal.too_many_steps
  expect moves.last()?.step == :slice(2)
}

test "a step that can't be taken is skipped" {
  moves = moves_on(:b, [:slice(1)]) + moves_on(:a, [:roll(500), :roll(200), :slice(1)])
  stages = follow(Batch([Picture(Drawing {}).weigh()]), moves)
  expect stages.map(stage => (stage.before.rod(:a).length, stage.after.rod(:a).length))
    == [(120, 500), (500, 492)]
}

fn first_weights(rods: Size, moves: [Move]) -> List<Int> {
  start_of(List.filled(rods, Picture(Drawing {}).weigh()), moves).rods.map(it => it.sugar.total())
}

test "each rod is exactly a kilogram, alone or in company" {
  moves = moves_on(:a, each(List<Step>(), [:roll(5000)], [:slice(14)]))
  expect first_weights(1, moves) == [1_000_000]
  expect first_weights(2, moves) == [1_000_000, 1_000_000]
}

test "an old save loses no step, alone or with a rod added, even after a roll to the very limit" {
  pad = Picture(Drawing {}).weigh()
  pads = List.filled(each(1, 2), pad)
  for count in 1..=13 {
    cut = follow(Batch([pad]), moves_on(:a, [:slice(count)]))[0].after.rod(:a)
    moves = moves_on(:a, [:slice(count), :roll(cut.longest()), :slice(3)])
    expect follow(start_of(pads, moves), moves).size == 3
  }
}

test "a save that needs the old weight keeps it, even if it has a step that was never taken" {
  // What's left of exactly a kilogram only stretches to 1,129 mm.
  moves = moves_on(:a, [:slice(13), :roll(1130), each(Step.pack(:lime), :roll(200))])
  expect first_weights(1, moves[..2]) == [1_000_136] and first_weights(1, moves) == [1_000_136]
  expect first_weights(1, moves_on(:a, [:slice(13), :roll(1129)])) == [1_000_000]
}
