import random
import ./batch { Batch, Step }
import ./bundle { Pose }
import ./drawing { Drawing }
import ./face { Jacket }
import ./flavor { Flavor }
import ./recipe { moves_on }
import ./samples { bundle_of }

// Each rod has a filler of its own, by which it can be told whatever its letter is.
fn recipe_of(rods: Size, moves: [Move]) -> Recipe {
  Recipe { drawings: List.filled_by(rods, i => Drawing { filler: Flavor.all[i] }), moves }
}

fn pads_of(made: Recipe) -> List<Sugar> {
  made.drawings.map(it => {
    var pad = Sugar()
    pad.add(it.filler, 1_000_136)
    pad
  })
}

fn less(take made: Recipe, removed: Letter) -> Recipe {
  remove_rod(edit made, pads_of(made), removed)
  made
}

fn outcome(made: Recipe) -> Batch {
  start = start_of(pads_of(made), made.moves)
  follow(start, made.moves).stages.last()?.after else start
}

fn sizes(made: Recipe) -> List<(Int, Int)> {
  outcome(made).rods.map(it => (it.length, it.sugar.total()))
}

test "the rods after a removed one move up a letter, in the ring and the center of a bundle too" {
  made = recipe_of(
    4,
    moves_on(:b, [:slice(1)])
      + moves_on(:c, [:roll(900), bundle_of("ACCD", center: :cut(:d, :mirrored))]),
  )
  expect less(made, :b) == Recipe {
    drawings: [made.drawings[0], made.drawings[2], made.drawings[3]],
    moves: moves_on(:b, [:roll(900), bundle_of("ABBC", center: :cut(:c, :mirrored))]),
  }
}

test "two rolls or two cuts that a removal leaves together stay two steps" {
  (first, second) = each((Step.roll(240), Step.roll(480)), (:slice(1), :slice(2)))
  made = recipe_of(2, moves_on(:a, [first]) + moves_on(:b, [first]) + moves_on(:a, [second]))
  expect less(made, :b).moves == moves_on(:a, [first, second])
}

test "the only rod can't be removed, and nor can one that has a piece in another's bundle" {
  expect less(recipe_of(1, []), :a) fails Refusal.only_rod
  bundled = each(bundle_of("AAB"), bundle_of("AAA", center: :cut(:b, :upright)))
  made = recipe_of(2, moves_on(:a, [:roll(480), bundled]))
  expect less(made, :b) fails Refusal.in_bundle(:b, 4, :a)
}

test "what a removed rod took from another goes back, even if that was used up" {
  made = recipe_of(2, moves_on(:b, [:roll(480), bundle_of("ABAB")]))
  expect sizes(made)[0] == (0, 0) and sizes(less(made, :b)) == [(120, 1_000_000)]
}

test "a removal is refused if the sugar that would go back would cost another rod a step" {
  // This leaves A 10 cm long, where it would be 12.
  borrowing = moves_on(:b, [:roll(240), bundle_of("BBBBBB", center: :cut(:a, :upright))])
  expect less(
    recipe_of(2, borrowing + moves_on(:a, [:slice(1), :roll(112)])),
    :b,
  ) fails Refusal.costs_a_step(:b, 6, :a)
  expect sizes(less(recipe_of(2, borrowing + moves_on(:a, [:slice(1), :roll(113)])), :b))
    == [(113, 933_334)]
}

test "a saved step that couldn't be taken doesn't come to life" {
  moves = moves_on(:b, [:roll(1920), :slice(120)])
    + moves_on(:a, [:slice(1), :roll(480), bundle_of("AABC")])
    + moves_on(:c, [:roll(240)])
  expect less(recipe_of(2, moves), :b).moves == moves_on(:a, [:roll(480)])
}

test "a rod that needs the old weight keeps it, and the others have it only while that one stays" {
  made = recipe_of(2, moves_on(:b, [:slice(13), :roll(1130)]))
  expect sizes(less(made, :a)) == [sizes(made)[1]]
  expect sizes(made)[0] == (120, 1_000_136) and sizes(less(made, :b)) == [(120, 1_000_000)]
}

// Its bundles are of one rod or two.
fn any_recipe(edit dice: random.Rng) -> Recipe {
  rods = 2 + dice.below(5)
  var made = recipe_of(rods, [])
  for _ in 0..30 {
    (own, other) = (Letter.all[dice.below(rods)], Letter.all[dice.below(rods)])
    copies = List.filled_by(3 + dice.below(4), _ => Piece.cut(own, Pose.all[dice.below(3)]))
    step: Step = match dice.below(6) {
      0 | 1 => :roll(outcome(made).rod(own).length.clamp(10, 1000) * (11 + dice.below(20)) / 10)
      2 => :slice(1 + dice.below(12))
      3 => :wrap(Jacket { flavor: :licorice, stripe: :licorice })
      4 => :bundle(Bundle { ring: copies, center: :cut(other, :upright) })
      else => :bundle(Bundle { ring: copies + [:cut(other, :mirrored)], center: :plain(:licorice) })
    }

    var trial = outcome(made)
    trial.apply(own, step) catch _ { continue }
    made.moves.push(Move { rod: own, step })
  }

  made
}

// A step, with each rod called by its filler in place of its letter.
data Told { rod: Flavor, pieces: List<(Flavor, Pose?)> = [], step: Step? = none }

fn told(made: Recipe) -> List<Told> {
  made.moves.map(move => {
    rod = made.drawings[Int(move.rod)].filler
    :bundle(placed) = move.step else return Told { rod, step: move.step }
    Told {
      rod,
      pieces: placed.pieces().map(piece => match piece {
        :cut(source, pose) => (made.drawings[Int(source)].filler, some(pose))
        :plain(flavor) => (flavor, none)
      }),
    }
  })
}

fn has_piece(step: Told, source: Flavor) -> Bool {
  step.pieces.any(((flavor, pose)) => flavor == source and pose is not none)
}

test "in any recipe, the others keep their steps, and one that shares no sugar can always go" {
  var dice = random.new(1), ways = Map<Text, Int>()
  for _ in 0..200 {
    made = any_recipe(edit dice)
    for i, drawn in made.drawings {
      others = told(made).filter(it => it.rod != drawn.filler)
      has_given = others.any(it => has_piece(it, drawn.filler))
      has_taken = told(made).any(it => {
        it.rod == drawn.filler
          and made.drawings.any(other => other != drawn and has_piece(it, other.filler))
      })

      after = less(made, Letter.all[i]) catch reason {
        expect if has_given { reason is :in_bundle(_, _, _) } else { has_taken }
        ways.get_or_insert(if has_given { "in a bundle" } else { "costs a step" }, 0) += 1
        continue
      }

      ways.get_or_insert(if has_taken { "gives back" } else { "shares none" }, 0) += 1
      expect not has_given and after.drawings == made.drawings.filter(it => it != drawn)
      expect told(after) == others
      expect follow(start_of(pads_of(after), after.moves), after.moves).stages.size == others.size
      expect outcome(after).put_in.amount(drawn.filler) == 0
      if not has_taken {
        expect sizes(after) == sizes(made)[..i] + sizes(made)[i + 1..]
      }
    }
  }

  expect ways.size == 4 and ways.all((_, count) => count >= 10)
}
