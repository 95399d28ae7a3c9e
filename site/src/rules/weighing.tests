import ./batch { Step }
import ./drawing { Drawing }
import ./picture { Picture }
import ./recipe { moves_on }

fn first_weights(rods: Size, moves: [Move]) -> List<Int> {
  start_of(List.filled(rods, Picture(Drawing {}).weigh()), moves).rods.map(it => it.sugar.total())
}

test "each rod is exactly a kilogram, alone or in company" {
  moves = moves_on(:a, each(List<Step>(), [:roll(5000)], [:slice(14)]))
  expect first_weights(1, moves) == [1_000_000]
  expect first_weights(2, moves) == [1_000_000, 1_000_000]
}

test "an old save loses no step, alone or with a rod added, even after a roll to the very limit" {
  pad = Picture(Drawing {}).weigh()
  pads = List.filled(each(1, 2), pad)
  for count in 1..=13 {
    cut = follow(Batch([pad]), moves_on(:a, [:slice(count)])).stages[0].after.rod(:a)
    moves = moves_on(:a, [:slice(count), :roll(cut.longest()), :slice(3)])
    expect follow(start_of(pads, moves), moves).stages.size == 3
  }
}

test "a save that needs the old weight keeps it, even if it has a step that was never taken" {
  // What's left of exactly a kilogram only stretches to 1,129 mm.
  moves = moves_on(:a, [:slice(13), :roll(1130), each(Step.pack(:lime), :roll(200))])
  expect first_weights(1, moves[..2]) == [1_000_136] and first_weights(1, moves) == [1_000_136]
  expect first_weights(1, moves_on(:a, [:slice(13), :roll(1129)])) == [1_000_000]
}
