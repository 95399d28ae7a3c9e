// What the claims in squeeze.stet are stated with, and their lemmas. None of this runs.
part of squeeze

spec fn gauges(rods: [Rod]) -> [RodGauge] { rods.map(it => it.gauge()) }

spec fn has_only_given(earlier: Rod, now: Rod, count: Int) -> Bool {
  now.shape == earlier.shape
    and (count > 0 or now == earlier)
    and every flavor: Flavor { now.sugar.amount(flavor) <= earlier.sugar.amount(flavor) }
}

// Between them, the parts have all that these rods had, and each rod has given its pieces' weight.
spec fn are_divided(
  rods: [Rod],
  divided: Divided,
  chosen: Letter,
  placed: Bundle,
  piece: Int,
) -> Bool {
  divided.rests.size == rods.size
    and divided.given.weight()
      == range_list(0, rods.size).sum(i => count_at(placed, i) * piece / 360_360)
    and (every i, rest in divided.rests {
      is_rest_of(rods[i], rest, count_at(placed, i), piece, i != Int(chosen))
    })
    and every flavor: Flavor {
      rods.sum(it => it.sugar.amount(flavor))
        == divided.rests.sum(it => it.sugar.amount(flavor))
          + divided.given.amount(flavor)
          + divided.offcuts.amount(flavor)
    }
}

spec fn is_rest_of(whole: Rod, rest: Rod, count: Int, piece: Int, is_kept: Bool) -> Bool {
  if is_kept {
    rest.gauge() == whole.gauge().less(count * piece)
      and has_only_given(whole, rest, count)
      and rest.sugar.weight() * whole.length >= whole.sugar.weight() * rest.length
  } else {
    every flavor: Flavor { rest.sugar.amount(flavor) == 0 }
  }
}

// A bundle has at least three pieces, so however their weights are rounded, it outweighs one.
proof fn weighs_more_than_a_piece(rod_count: Int, placed: Bundle, piece: Int) {
  require 0 <= rod_count <= 6 and piece >= 360_360
  require every named: Letter { placed.count_of(named) == 0 or Int(named) < rod_count }
  claim rulebook.bundle_weight(rod_count, placed, piece) * 360_360 >= piece

  spec each = piece / 360_360
  spec pieces = placed.pieces()
  gives_enough(rod_count, placed, piece)
  prove every it in pieces { it is :plain(_) or is_among_first(it, rod_count) }
  prove pieces.count(it => is_among_first(it, rod_count)) + pieces.count(it => it is :plain(_)) >= 3
  prove rulebook.bundle_weight(rod_count, placed, piece) >= 3 * each
}

spec fn is_among_first(piece: Piece, rod_count: Int) -> Bool {
  piece is :cut(named, _) and Int(named) < rod_count
}

proof fn gives_enough(rod_count: Int, placed: Bundle, piece: Int) {
  require 0 <= rod_count <= 6 and piece >= 0
  claim range_list(0, rod_count).sum(i => count_at(placed, i) * piece / 360_360)
    >= placed.pieces().count(it => is_among_first(it, rod_count)) * (piece / 360_360)

  if rod_count > 0 {
    spec last = rod_count - 1
    gives_enough(last, placed, piece)
    prove placed.pieces().count(it => is_among_first(it, rod_count))
      == placed.pieces().count(it => is_among_first(it, last)) + count_at(placed, last)
  }
}
