import ./batch { Move }
import ./flavor { Flavor }
import ./recipe { moves_on }
import ./squeeze { bundle_of }

// Each of these letters stands for a drawing of its own.
fn rods(drawn: Str, moves: [Move] = []) -> Recipe {
  Recipe { drawings: drawn.bytes.map(it => Drawing { filler: Flavor.all[it - 'p'] }), moves }
}

// The letter that each of the first recipe's rods has in the second.
fn traced(before: Recipe, after: Recipe) -> Text {
  first = Lineup(before.drawings.size)
  var caught_up = copy first
  caught_up.catch_up(before, after)
  Letter.all[..before.drawings.size]
    .map(it => caught_up.letter(first.tag(it))?.label else "-")
    .join("")
}

test "rods are followed through another tab's removal, and through its Undo" {
  expect ["qr", "pr", "pq", "r"].map(it => traced(rods("pqr"), rods(it)))
    == ["-AB", "A-B", "AB-", "--A"]
  expect ["spq", "psq", "pqs"].map(it => traced(rods("pq"), rods(it))) == ["BC", "AC", "AB"]
}

test "a removal is noticed even if a rod has been added since" {
  expect traced(rods("pqr"), rods("prs")) == "A-B"
}

test "a rod that has changed is the same rod, unless one has also gone" {
  expect traced(rods("pq"), rods("qq")) == "AB" and traced(rods("pq"), rods("stu")) == "AB"
  expect traced(rods("pqr"), rods("ps")) == "A--"
}

test "rods with the same drawing are told apart by their steps" {
  (first, second) = (Step.roll(240), Step.roll(480))
  before = rods("pp", moves: moves_on(:a, [first]) + moves_on(:b, [second, bundle_of("BBB")]))
  expect traced(before, rods("p", moves: moves_on(:a, [second, bundle_of("AAA")]))) == "-A"
}

test "drawing on one of two blank rods moves neither" {
  expect traced(rods("pp"), rods("qp")) == "AB" and traced(rods("pp"), rods("pq")) == "AB"
}
