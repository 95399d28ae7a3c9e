import math { tau }
import ../shapes/point { Point }
import ./drawing { Drawing }
import ./face { Face }
import ./picture { Picture }
import ./samples { jumbo_dot }

fn flower_of(placed: Bundle, tip: Mold) -> Face {
  Face { layers: [(:a, :bundled(tip, placed))], shape: :flower(tip, placed.ring.size) }
}

// The flavor at each point of a grid that's inside the face.
pub fn specks(cut: Face, arts: [Picture]) -> List<(Point, Flavor)> {
  (edge, tracer) = (cut.shape.outline(), Tracer(cut))
  var found = List<(Point, Flavor)>()
  for row in -120..120 {
    for column in -120..120 {
      // The grid is at a slant, so that no straight edge runs along one of its rows.
      point = Point { x: F64(column) / 70.0, y: F64(row) / 70.0 }.rotated(0.1)
      spot = edge.spot_at(point)
      if spot.reach > 1.0 { continue }
      match tracer.source_of(spot) {
        :drawn(rod, cell) => found.push((point, arts[Int(rod)].flavor_at(cell)))
        :added(flavor) => found.push((point, flavor))
      }
    }
  }

  found
}

fn middle_of(points: [Point]) -> Point {
  Point { x: points.sum(point => point.x), y: points.sum(point => point.y) } / F64(points.size)
}

test "going around a bundle meets its pieces in the order that they were placed" {
  flavors = Flavor.all[..each(3..=10)].reversed()
  cut = flower_of(Bundle { ring: flavors.map(flavor => Piece.plain(flavor)) }, each(Mold.all))
  (edge, tracer) = (cut.shape.outline(), Tracer(cut))
  var met = List<Source>()
  for degree in 0..360 {
    source = tracer.source_of(edge.spot_at(Point.toward(F64(degree).to_radians()) * 0.5))
    if met.last() != source { met.push(source) }
  }

  // The walk starts in the middle of the first piece, and so ends there too.
  expect met == (flavors + [flavors[0]]).map(flavor => Source.added(flavor))
}

test "each copy shows the drawing once, in the pose that it was placed in" {
  top_right = jumbo_dot(:cherry, x: 290, y: 110)
  ring: List<Piece> = [
    :cut(:a, :upright), :cut(:a, :mirrored), :plain(:lime), :cut(:a, :upside_down),
  ]
  cut = flower_of(Bundle { ring }, :round)
  found = specks(cut, [Picture(Drawing { ropes: [top_right] })])
  petal_center = Rosette(:round, 4, false).petal_center

  for seat, expected in ["right, outward", "left, outward", "none", "left, inward"] {
    turned_up = found
      .filter(speck => speck.1 == :cherry)
      .map(speck => speck.0.rotated(-tau * F64(seat) / 4.0))
    dot = turned_up.filter(point => -point.y > point.x.abs())
    if expected == "none" {
      expect dot.is_empty()
      continue
    }

    offset = middle_of(dot) - petal_center
    side = if offset.x > 0.0 { "right" } else { "left" }
    expect "{side}, {if offset.y < 0.0 { "outward" } else { "inward" }}" == expected

    // The dot is 4.9% of the drawing, and this piece is a quarter of the bundle.
    expect (F64(dot.size) / F64(found.size) - 0.049 / 4.0).abs() < 0.001
  }
}

test "a copy in the center is the right way up" {
  ring = List.filled(each(3..=12), Piece.plain(:lime))
  cut = flower_of(Bundle { ring, center: :cut(:a, :upright) }, :round)
  bottom_left = jumbo_dot(:cherry, x: 110, y: 290)
  dot = specks(cut, [Picture(Drawing { ropes: [bottom_left] })]).filter(speck => speck.1 == :cherry)
  expect not dot.is_empty() and dot.all(speck => speck.0.x < 0.0 and speck.0.y > 0.0)
}

test "packing a shape leaves all of it showing, and fills only what's outside it" {
  form = each(Mold.all)
  (bare, packed) =
    (Tracer(Face {}), Tracer(Face { layers: [(:a, :packed(:pinched(form), :lemon))] }))
  edge = form.outline().scaled(1.0 / form.outline().radius())
  for step in -49..50 {
    for reach in [0.313, 0.991] {
      spot = Spot { turn: F64(step) / 50.0, reach }
      expect packed.source_of(packed.circle.spot_at(edge.point_at(spot))) == bare.source_of(spot)
    }

    outside = edge.point_at(Spot { turn: F64(step) / 50.0, reach: 1.01 })
    expect packed.source_of(packed.circle.spot_at(outside)) == :added(:lemon)
  }
}
