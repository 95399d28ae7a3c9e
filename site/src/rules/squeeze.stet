// Squeezing a bundle, which is the only way that sugar moves from one rod to another.
import ./bundle { Bundle }
import ./flavor { Flavor }
import ./letter { Letter }
import ./rod { Refusal, Rod }
import ./sugar { Milligrams, Sugar, grains_a_milligram, sum_of }

// `fresh` is the sugar of the plain ropes.
pub data Squeezed { rods: List<Rod>, fresh: Sugar, offcuts: Sugar }

// Fails with the reason if this rod can't be worked or bundled.
pub fn check_usable(rods: [Rod], named: Letter) {
  found = rods.get(Int(named)) else fail Refusal.gone(named)
  if found.is_used_up() { fail Refusal.used_up(named) }
}

// The bundle takes the place of the chosen rod.
pub fn squeeze(rods: [Rod], chosen: Letter, placed: Bundle) -> Squeezed {
  for named in Letter.all {
    if placed.count_of(named) > 0 { check_usable(rods, named) }
  }

  if placed.count_of(chosen) == 0 { fail Refusal.no_copies }
  piece = grains_a_piece(rods, placed)
  parts = List.filled_by(rods.size, i => {
    named = Letter.all[i]
    rods[i].divide(named, placed.count_of(named) * piece, named != chosen)
  })

  fresh = plain_ropes(placed, piece / grains_a_milligram)
  var gathered = sum_of(parts.map(it => it.given)), left = parts.map(it => it.rest)
  gathered.add_all(fresh)
  own = rods[Int(chosen)]
  left[Int(chosen)] = Rod.squeezed(gathered, own.length_of(piece), own.shape.bundled(placed))
  Squeezed { rods: left, fresh, offcuts: sum_of(parts.map(it => it.offcut)) }
}

// All pieces weigh the same, so the rod that has the least to spare for each decides.
fn grains_a_piece(rods: [Rod], placed: Bundle) -> Int {
  Letter.all
      .filter(named => placed.count_of(named) > 0)
      .map(named => rods[Int(named)].grains() / placed.count_of(named))
      .min()
    else panic("the chosen rod is in the bundle")
}

fn plain_ropes(placed: Bundle, weight: Milligrams) -> Sugar {
  claim every flavor: Flavor {
    result.amount(flavor) == weight * placed.pieces().count(piece => piece == :plain(flavor))
  }

  claim result.weight() == weight * placed.pieces().count(piece => piece is :plain(_))

  var fresh = Sugar()
  for piece in placed.pieces() {
    if piece is :plain(flavor) { fresh.add(flavor, weight) }
  }

  fresh
}
