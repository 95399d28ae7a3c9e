// The smallest mark that can be drawn is a fine dot, which is 0.09% of the pad. These follow one
// from every part of the pad into the cut face.
import ../shapes/mold { Mold }
import ../shapes/point { Point }
import ./batch { Batch, Step }
import ./bundle { Bundle, Piece, Pose }
import ./drawing { Drawing, is_on_pad, pad_center, pad_size }
import ./examples { Example }
import ./face { Face, Jacket }
import ./letter { Letter }
import ./picture { Picture, cell_count }
import ./sugar { Sugar }
import ./tracer { Tracer }

// The share of the face that shows each cell of a rod's pad, found from about this many specks.
fn shares_of(cut: Face, drawn_on: Letter, specks: F64) -> List<F64> {
  (edge, tracer) = (cut.shape.outline(), Tracer(cut))
  spacing = (edge.area() / specks).sqrt()
  last = (edge.radius() / spacing).ceil().to_int_clamped()
  var hits = List.filled(cell_count, 0), inside = 0
  for row in -last..=last {
    for column in -last..=last {
      spot = edge.spot_at((Point { x: F64(column), y: F64(row) } * spacing).rotated(0.1))
      if spot.reach > 1.0 { continue }
      inside += 1
      if tracer.source_of(spot) is :drawn(rod, cell) and rod == drawn_on { hits[cell] += 1 }
    }
  }

  hits.map(count => F64(count) / F64(inside))
}

// The cells of a fine dot that are on the pad.
fn dot_at(x: Int, y: Int) -> List<Int> {
  var cells = List<Int>()
  for dy in -6..=6 {
    for dx in -6..=6 {
      if dx * dx + dy * dy <= 36 and is_on_pad(x + dx, y + dy) {
        cells.push((y + dy) * pad_size + x + dx)
      }
    }
  }

  cells
}

// The drawing is all licorice, which no step adds, so the rod's licorice is what was drawn.
fn drawn_sugar() -> Sugar { Picture(Drawing { filler: :licorice }).weigh() }

fn batch_after(steps: [Step]) -> Batch {
  var batch = Batch([drawn_sugar()])
  for step in steps { batch.apply(:a, step) }
  batch
}

// The dots overlap, and between them cover the pad.
fn expect_every_dot_to_keep_its_share(made: Batch, drawn_on: Letter = :a) {
  rod = made.rod(:a)
  drawn = F64(rod.sugar.amount(:licorice)) / F64(rod.sugar.total())
  share_a_cell = drawn / F64(drawn_sugar().total() / 8)
  shares = shares_of(made.face(:a), drawn_on, 4.0 / share_a_cell)
  for y in 7..pad_size by 8 {
    for x in 7..pad_size by 8 {
      if not is_on_pad(x, y) { continue }
      dot = dot_at(x, y)
      kept = dot.sum(cell => shares[cell]) / (share_a_cell * F64(dot.size))
      expect 0.875 < kept < 1.125
    }
  }
}

fn copies(count: Size) -> List<Piece> { List.filled_by(count, i => Piece.cut(:a, Pose.all[i % 3])) }

const jacket = Step.wrap(Jacket { flavor: :lime, stripe: :mint })

test "a fine dot keeps its share through a pinch, and then a jacket or a packing" {
  set_time_limit(120s)
  finish: List<Step> = each([], [jacket], [:pack(:lime)], [jacket, :pack(:lime), jacket])
  expect_every_dot_to_keep_its_share(batch_after([Step.pinch(each(Mold.all[1..]))] + finish))
}

test "a fine dot keeps its share in every size and shape of bundle" {
  set_time_limit(120s)
  form = each(Mold.all)
  pinch: List<Step> = if form == :round { [] } else { [:pinch(form)] }
  placed = Bundle { ring: copies(each(3..=12)), center: each(none, some(Piece.plain(:lime))) }
  expect_every_dot_to_keep_its_share(batch_after(pinch + [:roll(3000), :bundle(placed)]))
}

test "a fine dot keeps its share in a bundle's only copy, whichever seat that has" {
  set_time_limit(120s)
  var pieces = List.filled(6, Piece.plain(:lime))
  pieces[each(0..6)] = :cut(:a, each(Pose.all))
  placed = Bundle { ring: pieces[..5], center: pieces[5] }
  expect_every_dot_to_keep_its_share(batch_after([:roll(3000), :bundle(placed)]))
}

test "a fine dot keeps its share when a bundle is pinched, wrapped, packed or bundled again" {
  set_time_limit(120s)
  first = Step.bundle(Bundle { ring: copies(each(3, 8, 12)), center: :plain(:lemon) })
  second = Step.bundle(Bundle { ring: copies(4), center: :cut(:a, :upright) })
  finish: List<Step> = each(
    [:pinch(:star)],
    [:pinch(:round)],
    [jacket],
    [:pack(:lime)],
    [second],
    [:pack(:lime), :pinch(:heart), second, :pack(:mint)],
  )
  expect_every_dot_to_keep_its_share(batch_after([Step.roll(5000), first] + finish))
}

test "a fine dot on any rod keeps its share through the steps of each example" {
  set_time_limit(240s)
  made = each(Example.all).recipe()
  for i in 0..made.drawings.size {
    var pads = List.filled(made.drawings.size, Picture(Drawing {}).weigh())
    pads[i] = drawn_sugar()
    var batch = Batch(pads)
    for move in made.moves { batch.apply(move.rod, move.step) }
    expect_every_dot_to_keep_its_share(batch, drawn_on: Letter.all[i])
  }
}

test "the face shows every cell that's weighed, and no other" {
  set_time_limit(120s)
  flower = Step.bundle(Bundle { ring: copies(3) })
  steps: List<Step> = each([], [:pinch(:star)], [jacket], [:roll(3000), flower])
  for cell, share in shares_of(batch_after(steps).face(:a), :a, 2_000_000.0) {
    (x, y) = (cell % pad_size, cell / pad_size)
    expect (x, y, share > 0.0) == (x, y, is_on_pad(x, y))
  }
}
