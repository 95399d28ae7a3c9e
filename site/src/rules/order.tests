// These walk clockwise around a bundle in a cut face, and note what they pass over.
import math { tau }
import ../shapes/mold { Mold }
import ../shapes/outline { Outline }
import ../shapes/point { Point }
import ../shapes/rosette { Rosette }
import ./batch { Batch, Step }
import ./bundle { Bundle, Piece, Pose }
import ./drawing { Drawing, pad_size }
import ./face { Face, Jacket }
import ./flavor { Flavor }
import ./letter { Letter }
import ./picture { Picture }
import ./tracer { Source, Tracer }

// A plain rope's flavor depends on its seat, so that no two neighbors are alike. Vanilla is kept
// for jackets and packing.
const seat_flavors: List<Flavor> = [
  :bubblegum, :cherry, :orange, :lemon, :lime, :mint, :blueberry, :grape, :licorice, :cherry,
  :lemon, :mint,
]

const jacket = Step.wrap(Jacket { flavor: :vanilla, stripe: :vanilla })

// A seat with no pose has a plain rope.
fn ring_of(poses: [Pose?]) -> List<Piece> {
  List.filled_by(poses.size, seat => {
    if poses[seat] is some(pose) { Piece.cut(:a, pose) } else { :plain(seat_flavors[seat]) }
  })
}

fn face_after(form: Mold, steps: [Step]) -> Face {
  var batch = Batch([Picture(Drawing {}).weigh()])
  batch.apply(:a, :roll(5000))
  if form != :round { batch.apply(:a, :pinch(form)) }
  for step in steps { batch.apply(:a, step) }
  batch.face(:a)
}

// Only the strips on each side of the drawing's middle column have names, since a walk may go
// anywhere near a copy's sides.
fn name_of(source: Source) -> Text {
  match source {
    :added(flavor) => flavor.name
    :drawn(_, cell) => {
      (x, y) = (cell % pad_size - 199, cell / pad_size - 199)
      if x == 0 or x.abs() > 40 { return "" }
      "{if y < 0 { "top" } else { "bottom" }} {if x < 0 { "left" } else { "right" }}"
    }
  }
}

// What's passed on the way around, from `start` radians, with a name for each run of sugar.
fn walk(start: F64, name_toward: fn(Point) -> Text) -> List<Text> {
  var met = List<Text>()
  for step in 0..2000 {
    name = name_toward(Point.toward(start + tau * (F64(step) + 0.5) / 2000.0))
    if met.last() != name { met.push(name) }
  }

  met.filter(name => name != "")
}

// This keeps nine tenths of the way out to the bundle's edge, which may be inside other layers.
fn walk_near_edge(cut: Face) -> List<Text> {
  (edge, tracer) = (cut.shape.outline(), Tracer(cut))
  walk(0.0, direction => {
    var inside = 0.0, outside = 1.0 / edge.spot_at(direction).reach
    for _ in 0..12 {
      middle = (inside + outside) / 2.0
      is_outside = tracer.source_of(edge.spot_at(direction * middle)) == :added(:vanilla)
      if is_outside { outside = middle } else { inside = middle }
    }

    name_of(tracer.source_of(edge.spot_at(direction * (0.9 * inside))))
  })
}

// The outer end of a piece, from left to right.
table outer_end(piece: Piece) -> (Text, Text) {
  :cut(_, :upright)     => ("top left", "top right")
  :cut(_, :mirrored)    => ("top right", "top left")
  :cut(_, :upside_down) => ("bottom right", "bottom left")
  :plain(flavor)        => (flavor.name, flavor.name)
}

// The walk starts in the middle of the first piece, and so ends there too.
fn expected_walk(ring: [Piece]) -> List<Text> {
  middle = ring[1..].flat_map(piece => {
    (left, right) = outer_end(piece)
    if piece is :plain(_) { List.filled(1, left) } else { [left, right] }
  })

  [outer_end(ring[0]).1] + middle + [outer_end(ring[0]).0]
}

// No part of this repeats, or reads the same backward.
const mixed_poses: List<Pose?> = [
  :upright, none, :mirrored, :upside_down, none, none, :mirrored, :mirrored, none, :upright,
  :upside_down, none,
]

test "every size and shape of ring has its copies in order, each the way round that it was placed" {
  set_time_limit(120s)
  ring = ring_of(mixed_poses[..each(3..=12)])
  center = each(none, some(Piece.plain(:lime)), some(Piece.cut(:a, :upright)))
  cut = face_after(each(Mold.all), [:bundle(Bundle { ring, center })])
  expect walk_near_edge(cut) == expected_walk(ring)
}

test "a bundle keeps its order when it's pinched, wrapped, packed, rolled or sliced" {
  set_time_limit(120s)
  ring = ring_of(mixed_poses[..each(3, 7, 11, 12)])
  pinch = Step.pinch(each(Mold.all))
  finish: List<Step> = each(
    [pinch],
    [jacket, pinch, :slice(3)],
    [:pack(:vanilla), jacket, :roll(5000)],
    [:pinch(:star), :pack(:vanilla), :pinch(:heart), jacket],
  )
  cut = face_after(:triangle, [Step.bundle(Bundle { ring, center: :plain(:lime) })] + finish)
  expect walk_near_edge(cut) == expected_walk(ring)
}

type Seating = List<Pose?> where 3 <= it.size <= 12

test "any ring is met in the order that it was placed" (poses: Seating, form: Mold, last: Mold) {
  set_time_limit(120s)
  ring = ring_of(poses)
  cut = face_after(form, [:bundle(Bundle { ring, center: :cut(:a, :upright) }), :pinch(last)])
  expect walk_near_edge(cut) == expected_walk(ring)
}

// This goes closely around one point, where a copy's sugar is all from the bottom of the drawing.
fn walk_around(center: Point, start: F64, cut: Face) -> List<Text> {
  (edge, tracer) = (cut.shape.outline(), Tracer(cut))
  walk(start, direction => name_of(tracer.source_of(edge.spot_at(center + direction * 0.04))))
}

test "in a bundle of bundles, each copy has the whole inner ring, in order" {
  set_time_limit(120s)
  inner_size = each(3, 8, 11, 12)
  inner =
    ring_of(List.filled_by(inner_size, seat => if seat == 1 { some(Pose.upright) } else { none }))
  outer = ring_of(mixed_poses[..each(4, 11, 12)])
  placed = Bundle { ring: outer, center: :cut(:a, :upright) }
  cut = face_after(:round, [:bundle(Bundle { ring: inner }), :bundle(placed)])
  rest = seat_flavors[2..inner_size].map(flavor => Text(flavor.name))
  in_order = ["bubblegum", "bottom left", "bottom right"] + rest + ["bubblegum"]
  expect walk_around(Point {}, 0.0, cut) == in_order

  petal_center = Rosette(:round, outer.size, true).petal_center
  for seat, piece in outer {
    outward = tau * F64(seat) / F64(outer.size)
    around = petal_center.rotated(outward)
    match piece {
      :cut(_, :upright) => expect walk_around(around, outward, cut) == in_order
      :cut(_, :mirrored) => expect walk_around(around, outward, cut) == in_order.reversed()
      :cut(_, :upside_down) => expect walk_around(around, outward + tau / 2.0, cut) == in_order
      :plain(flavor) => expect walk_around(around, outward, cut) == [flavor.name]
    }
  }
}

test "a ring of any size has each piece from the rod that was placed there, the way round chosen" {
  set_time_limit(120s)
  (size, chosen) = (each(3..=12), each(Letter.c, :e))
  sources: List<Letter> = [:e, :c, :a, :f, :b, :c, :d, :a, :e, :b, :f, :d]
  ring = List.filled_by(size, seat => Piece.cut(sources[seat], Pose.all[seat * seat / 2 % 3]))
  var batch = Batch(List.filled(6, Picture(Drawing {}).weigh()))
  batch.apply(chosen, :roll(5000))
  batch.apply(chosen, :bundle(Bundle { ring, center: :cut(:d, :upright) }))
  cut = batch.face(chosen)
  expect walk_near_edge(cut) == expected_walk(ring)

  (edge, tracer) = (cut.shape.outline(), Tracer(cut))
  rods = walk(0.0, direction => match tracer.source_of(edge.spot_at(direction * 0.7)) {
    :drawn(rod, _) => Text(rod.label)
    :added(flavor) => Text(flavor.name)
  })

  in_order = sources[..size].map(it => Text(it.label))
  expect rods == in_order + (if in_order.last() == "E" { [] } else { ["E"] })
  expect tracer.source_of(edge.spot_at(Point {})) is :drawn(:d, _)
}
