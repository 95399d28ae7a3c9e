import random
import ./batch { Batch, Step }
import ./bundle { Piece, Pose }
import ./face { Jacket }
import ./samples { bundle_of }
import ./sugar { sum_of }

fn heap(flavor: Flavor, weight: Int) -> Sugar {
  var made = Sugar()
  made.add(flavor, weight)
  made
}

fn kilogram() -> Sugar { sum_of([heap(:cherry, 300_000), heap(:vanilla, 700_000)]) }

fn sizes(batch: Batch) -> List<(Int, Int)> { batch.rods.map(it => (it.length, it.sugar.total())) }

test "a plain rope in a bundle weighs as much as one copy" {
  var batch = Batch([kilogram()])
  batch.apply(:a, :roll(1000))
  ring = List.filled(4, Piece.cut(:a, :upright)) + [:plain(:lime)]
  made = squeeze(batch.rods, :a, Bundle { ring, center: :plain(:lime) })
  expect (made.fresh.amount(:lime), made.fresh.total(), made.offcuts.total())
    == (500_000, 500_000, 0)
  expect made.rods.map(it => (it.length, it.sugar.total(), it.sugar.amount(:cherry)))
    == [(250, 1_500_000, 300_000)]
}

test "a bundle is refused if it has no copies, or would be too thick or too short" {
  var batch = Batch([kilogram(), kilogram()])
  ropes = Bundle { ring: List.filled(3, Piece.plain(:lime)) }
  expect batch.apply(:a, :bundle(ropes)) fails Refusal.no_copies
  expect batch.apply(:a, bundle_of("BBB")) fails Refusal.no_copies
  expect batch.apply(:a, bundle_of("AAAAAA")) fails Refusal.too_thick
  expect batch.apply(
    :a,
    bundle_of("A".repeat(12), center: :cut(:a, :upright)),
  ) fails Refusal.too_short
  expect batch == Batch([kilogram(), kilogram()])
}

test "another rod gives its flavors in proportion, and no weight is rounded before a length" {
  var batch = Batch([heap(:mint, 1_000_000), kilogram()])
  batch.apply(:a, :roll(240))
  batch.apply(:a, bundle_of("AAAAAA", center: :cut(:b, :upright)))
  expect sizes(batch) == [(40, 1_166_666), (100, 833_334)]
  expect (batch.rod(:a).sugar.amount(:cherry), batch.rod(:b).sugar.amount(:cherry))
    == (50_000, 250_000)
}

test "a rod with a centimeter left is kept, and one with less is used up and can't be used again" {
  (weight, left, offcuts) = each((1_100_000, (10, 100_000), 0), (1_100_001, (0, 0), 99_999))
  var batch = Batch([heap(:mint, weight), heap(:lime, 1_200_000)])
  batch.apply(:a, :roll(900))
  batch.apply(:a, bundle_of("AABB"))
  expect (sizes(batch)[1], batch.offcuts.total()) == (left, offcuts)
  if offcuts > 0 {
    expect batch.apply(:a, bundle_of("AAB")) fails Refusal.used_up(:b)
    expect batch.apply(
      :b,
      each(Step.roll(100), :pinch(:star), :slice(1), bundle_of("AAB")),
    ) fails Refusal.used_up(:b)
  }

  expect batch.apply(:a, bundle_of("AAC")) fails Refusal.gone(:step(:c))
}

test "a bundle is refused if it would leave another rod a hair over 200 mm across" {
  var batch = Batch([kilogram(), heap(:lime, 47_123 * 120)])
  batch.apply(:a, :roll(900))
  expect batch.apply(:a, bundle_of("AAB")) fails Refusal.left_too_thick(:b)
}

// The ticket's words, with a piece's weight as the fraction `top / bottom`. It gives each rod's
// length and weight and then the offcuts, or none for a refusal.
fn model(was: [(Int, Int)], chosen: Int, pieces: [Piece]) -> (List<(Int, Int)>, Int)? {
  counts = Letter.all.map(named => pieces.count(it => it is :cut(source, _) and source == named))
  if counts[chosen] == 0 { return none }
  var top = was[chosen].1, bottom = counts[chosen]
  for i, count in counts {
    if count == 0 { continue }
    if i >= was.size or was[i].0 == 0 { return none }
    if was[i].1 * bottom < top * count { (top, bottom) = (was[i].1, count) }
  }

  var now = was.list(), offcuts = 0, weight = top / bottom * (pieces.size - counts.sum())
  for i, (long, heavy) in was {
    if counts[i] == 0 { continue }
    given = counts[i] * top / bottom
    weight += given
    now[i] = (long * (heavy * bottom - counts[i] * top) / (heavy * bottom), heavy - given)
    if i == chosen or now[i].0 < 10 {
      offcuts += heavy - given
      now[i] = (0, 0)
    }
  }

  now[chosen] = (was[chosen].0 * top / (bottom * was[chosen].1), weight)
  if now[chosen].0 < 10 or now.any(((long, heavy)) => heavy > 47_123 * long) { return none }
  (now, offcuts)
}

fn any_piece(rods: Int, edit dice: random.Rng) -> Piece {
  if dice.below(6) == 0 { return :plain(Flavor.all[dice.below(10)]) }
  :cut(Letter.all[dice.below(rods)], Pose.all[dice.below(3)])
}

test "long sessions of bundles agree with a plain model, and lose no sugar" {
  var dice = random.new(1), squeezed = 0
  for _ in 0..300 {
    count = 1 + dice.below(6)
    var batch =
      Batch(List.filled_by(count, i => heap(Flavor.all[i], 200_000 + dice.below(3_000_000))))
    for _ in 0..12 {
      chosen = Letter.all[dice.below(count)]
      for step in [
        Step.roll(200 + dice.below(2000)),
        :slice(1 + dice.below(20)),
        :wrap(Jacket { flavor: :grape, stripe: :lime }),
      ] {
        if dice.below(2) == 0 {
          batch.apply(chosen, step) catch _ { continue }
        }
      }

      sources = 1 + dice.below(min(count + 1, 6))
      ring = List.filled_by(3 + dice.below(10), _ => any_piece(sources, edit dice))
      center: Piece? = if dice.below(3) == 0 { none } else { any_piece(sources, edit dice) }
      placed = Bundle { ring, center }
      (expected, before) =
        (model(sizes(batch), Int(chosen), placed.pieces()), batch.offcuts.total())
      batch.apply(chosen, :bundle(placed)) catch _ {
        expect expected is none
        continue
      }

      squeezed += 1
      expect expected == (sizes(batch), batch.offcuts.total() - before)
      places = batch.rods.map(it => it.sugar) + batch.tray.map(it => it.sugar) + [batch.offcuts]
      expect sum_of(places) == batch.put_in
    }
  }

  expect squeezed > 400
}
