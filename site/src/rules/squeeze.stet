// Squeezing a bundle, which is the only way that sugar moves from one rod to another.
import ./bundle { Bundle, Piece }
import ./flavor { Flavor }
import ./letter { Letter }
import ./refusal { Refusal }
import ./rod { Rod }
import ./rulebook { RodGauge, after_bundle, count_at, has_pieces, least_a_piece, piece_weight }
import ./sugar { Milligrams, Sugar, grains_a_milligram }

part squeeze_proof

// `fresh` is the sugar of the plain ropes.
pub data Squeezed { rods: List<Rod>, fresh: Sugar, offcuts: Sugar }

// Fails with the reason if this rod can't be worked or bundled.
pub fn check_usable(rods: [Rod], named: Letter) {
  found = rods.get(Int(named)) else fail Refusal.gone(:step(named))
  if found.is_used_up() { fail Refusal.used_up(named) }
}

// The bundle takes the place of the chosen rod.
pub fn squeeze(rods: [Rod], chosen: Letter, placed: Bundle) -> Squeezed {
  require rods.size <= Letter.all.size

  // It does what the rulebook says.
  spec due = after_bundle(gauges(rods), chosen, placed)
  claim succeeds
    == (has_pieces(gauges(rods), chosen, placed)
      and due.all(it => it.fits())
      and (due.get(Int(chosen))?.length else 0) > 0)
  claim if succeeds { gauges(result.rods) == due }
  claim if succeeds {
    every flavor: Flavor {
      result.fresh.amount(flavor)
        == piece_weight(gauges(rods), placed) / 360_360
          * placed.pieces().count(it => it == :plain(flavor))
    }
  }

  // No sugar is made, lost or used twice.
  claim if succeeds {
    every flavor: Flavor {
      result.rods.sum(it => it.sugar.amount(flavor)) + result.offcuts.amount(flavor)
        == rods.sum(it => it.sugar.amount(flavor)) + result.fresh.amount(flavor)
    }
  }

  // No rod is left thinner, and the others only give.
  claim if succeeds {
    result.rods.size == rods.size and every i, now in result.rods {
      now.sugar.weight() * rods[i].length >= rods[i].sugar.weight() * now.length
        and (i == Int(chosen) or has_only_given(rods[i], now, count_at(placed, i)))
    }
  }

  for named in Letter.all {
    if placed.count_of(named) > 0 { check_usable(rods, named) }
  }

  if placed.count_of(chosen) == 0 { fail Refusal.no_copies }
  prove has_pieces(gauges(rods), chosen, placed)
  piece = grains_a_piece(rods, placed) else panic("the chosen rod is in the bundle")
  prove every i, it in rods {
    i == Int(chosen) or due[i] == it.gauge().less(count_at(placed, i) * piece)
  }

  var divided = divide_all(rods, chosen, placed, piece)
  fresh = plain_ropes(placed, piece / grains_a_milligram)
  divided.given.add_all(fresh)
  prove divided.given.weight() == rulebook.bundle_weight(rods.size, placed, piece)
  proof weighs_more_than_a_piece(rods.size, placed, piece)
  own = rods[Int(chosen)]
  length = own.length_of(piece)
  proof rod.is_no_thinner(own.sugar.weight(), own.length, piece, divided.given.weight(), length)
  prove due[Int(chosen)]
    == RodGauge { weight: divided.given.weight(), length, shape: own.shape.bundled(placed) }
  prove every i, it in divided.rests { i == Int(chosen) or due[i] == it.gauge() }
  divided.rests[Int(chosen)] = Rod.squeezed(divided.given, length, own.shape.bundled(placed))
  Squeezed { rods: divided.rests, fresh, offcuts: divided.offcuts }
}

// All pieces weigh the same, so the rod that has the least to spare for each decides.
fn grains_a_piece(rods: [Rod], placed: Bundle) -> Int? {
  require rods.size <= Letter.all.size
  proved require every i, it in rods { count_at(placed, i) == 0 or it.length > 0 }
  claim result == least_a_piece(gauges(rods), placed)
  claim if result is some(piece) { piece >= grains_a_milligram }

  var least: Int? = none
  for i, source in rods {
    invariant least == least_a_piece(gauges(rods)[..i], placed)

    count = placed.count_of(Letter.all[i])
    if count == 0 { continue }
    offered = source.grains() / count
    least = min(offered, least else offered)
  }

  least
}

// What's left of each rod, what they give between them, and their offcuts.
data Divided { rests: List<Rod>, given: Sugar, offcuts: Sugar }

fn divide_all(rods: [Rod], chosen: Letter, placed: Bundle, piece: Int) -> Divided {
  require rods.size <= Letter.all.size
  proved require piece > 0 and placed.count_of(chosen) > 0
  proved require every i, it in rods { count_at(placed, i) * piece <= it.sugar.weight() * 360_360 }
  claim succeeds == every i, it in rods {
    i == Int(chosen) or it.gauge().less(count_at(placed, i) * piece).fits()
  }

  claim if succeeds { are_divided(rods, result, chosen, placed, piece) }

  var divided = Divided { rests: [], given: Sugar(), offcuts: Sugar() }
  for at, source in rods {
    invariant are_divided(rods[..at], divided, chosen, placed, piece)

    named = Letter.all[at]
    parts = source.divide(named, placed.count_of(named) * piece, named != chosen)
    divided.rests.push(parts.rest)
    divided.given.add_all(parts.given)
    divided.offcuts.add_all(parts.offcut)
  }

  divided
}

fn plain_ropes(placed: Bundle, weight: Milligrams) -> Sugar {
  claim every flavor: Flavor {
    result.amount(flavor) == weight * placed.pieces().count(piece => piece == :plain(flavor))
  }

  claim result.weight() == weight * placed.pieces().count(piece => piece is :plain(_))

  var fresh = Sugar()
  for piece in placed.pieces() {
    if piece is :plain(flavor) { fresh.add(flavor, weight) }
  }

  fresh
}
