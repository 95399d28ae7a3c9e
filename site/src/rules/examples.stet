// Finished recipes, to look at and to take apart.
import ../shapes/point { Point }
import ./bundle { Bundle, Piece }
import ./drawing { Cell, Drawing, Rope, Thickness, nearest_cell, pad_center }
import ./face { Jacket }
import ./flavor { Flavor }
import ./recipe { Recipe, moves_on, one_rod }

pub table Example | label: Str {
  strawberry      | "Strawberry blossom"
  citrus          | "Orange wheel"
  kaleidoscope    | "Kaleidoscope"
  panda           | "Panda"
  flower          | "Smiling flower"
}

pub fn Example.recipe(self) -> Recipe {
  match self {
    :strawberry => strawberry()
    :citrus => citrus()
    :kaleidoscope => kaleidoscope()
    :panda => panda()
    :flower => flower()
  }
}

fn strawberry() -> Recipe {
  berry = line(:cherry, :jumbo, [
    (199, 306), (150, 250), (126, 180), (160, 160), (238, 160), (272, 180), (248, 250), (199, 306),
    (199, 200),
  ])
  leaves = line(:mint, :medium, [
    (130, 118), (199, 108), (160, 150), (199, 112), (199, 156), (199, 112), (238, 150), (199, 108),
    (268, 118), (199, 108), (202, 78), (216, 56),
  ])
  seeds = [
    (128, 186), (176, 198), (222, 198), (270, 186), (150, 240), (199, 248), (248, 240), (176, 292),
    (222, 292),
  ].map(((x, y)) => line(:lemon, :fine, [(x, y), (x, y + 10)]))
  one_rod(drawing: Drawing { ropes: [berry, leaves] + seeds }, steps: [
    :wrap(Jacket { flavor: :bubblegum, stripe: :bubblegum }),
    :roll(900),
    :slice(14),
    :pinch(:heart),
    :bundle(Bundle { ring: copies(5), center: :plain(:lemon) }),
    :slice(3),
    :pack(:mint),
    :wrap(Jacket { flavor: :lime, stripe: :vanilla }),
    :roll(800),
    :slice(9),
  ])
}

fn citrus() -> Recipe {
  pulp = [(90, 110), (160, 70), (238, 70), (308, 110)].map(((x, y)) => line(:lemon, :fine, [
    (x, y),
    ((x + pad_center) / 2, y + 120),
  ]))
  pip = line(:vanilla, :medium, [(199, 260), (199, 296)])
  one_rod(drawing: Drawing { ropes: pulp + [pip], filler: :orange }, steps: [
    :wrap(Jacket { flavor: :vanilla, stripe: :vanilla }),
    :roll(1200),
    :pinch(:triangle),
    :bundle(Bundle { ring: copies(9) }),
    :pack(:vanilla),
    :wrap(Jacket { flavor: :orange, stripe: :orange }),
    :roll(500),
    :slice(7),
    :roll(1500),
    :slice(20),
  ])
}

fn kaleidoscope() -> Recipe {
  ropes: List<Rope> = [
    arc(:blueberry, :jumbo, (60, 150), 120, 10, 170),
    arc(:vanilla, :medium, (60, 150), 120, 10, 170),
    arc(:bubblegum, :thick, (340, 300), 110, 220, 380),
    line(:lemon, :jumbo, [(190, 380)]),
    line(:orange, :jumbo, [(320, 80)]),
    line(:lemon, :thick, [(320, 80)]),
    line(:cherry, :thick, [(40, 150)]),
  ]
  pair: List<Piece> = [:cut(:a, :upright), :cut(:a, :mirrored)]
  one_rod(drawing: Drawing { ropes, filler: :grape }, steps: [
    :roll(1200),
    :pinch(:triangle),
    :bundle(Bundle { ring: pair + pair + pair }),
    :roll(700),
    :slice(12),
    :pinch(:leaf),
    :bundle(Bundle { ring: copies(6), center: :cut(:a, :upright) }),
    :wrap(Jacket { flavor: :vanilla, stripe: :vanilla }),
    :roll(240),
    :slice(5),
  ])
}

fn panda() -> Recipe {
  left_side: List<Rope> = [
    line(:licorice, :jumbo, [(108, 108)]),
    line(:vanilla, :jumbo, [
      (199, 140), (150, 152), (116, 190), (108, 230), (124, 266), (160, 286), (199, 290),
      (180, 210),
    ]),
  ]
  features: List<Rope> = [
    line(:licorice, :thick, [(152, 196), (138, 218)]),
    line(:vanilla, :fine, [(152, 198)]),
    line(:bubblegum, :medium, [(114, 264), (128, 266)]),
    line(:licorice, :medium, [(193, 246)]),
    arc(:licorice, :fine, (180, 268), 19, 80, 240),
  ]
  one_rod(
    drawing: Drawing { ropes: both_sides(left_side) + both_sides(features), filler: :lime },
    steps: [
      :wrap(Jacket { flavor: :mint, stripe: :vanilla }),
      :roll(400),
      :slice(5),
      :pinch(:square),
      :roll(640),
      :slice(7),
      :pinch(:heart),
      :roll(900),
      :slice(10),
    ],
  )
}

// Rod A is a petal, B a leaf and C the face that they go around.
fn flower() -> Recipe {
  edges = [(Flavor.vanilla, Thickness.jumbo), (:cherry, :thick)].flat_map(((flavor, width)) => [
    arc(flavor, width, (143, 160), 48, -130, 70),
    line(flavor, width, [(106, 191), (199, 290)]),
  ])
  heart = both_sides(edges) + both_sides([line(:cherry, :jumbo, [(143, 160), (195, 225)])])
  veins = [line(:mint, :medium, [(199, 398), (199, 40)])]
    + both_sides([150, 235, 320].map(y => line(:mint, :medium, [(199, y), (50 + y / 8, y - 105)])))
  smile = [arc(:licorice, :medium, (199, 205), 95, 120, 240)] + both_sides([
    line(:bubblegum, :thick, [(62, 218), (76, 218)]),
    line(:licorice, :thick, [(134, 128), (134, 152)]),
    line(:vanilla, :fine, [(140, 124)]),
  ])
  pair: List<Piece> = [:cut(:a, :upright), :cut(:b, :upright)]
  Recipe {
    drawings: [
      Drawing { ropes: heart, filler: :bubblegum },
      Drawing { ropes: veins, filler: :lime },
      Drawing { ropes: smile, filler: :lemon },
    ],
    moves: moves_on(:c, [:wrap(Jacket { flavor: :orange, stripe: :orange }), :roll(700), :slice(6)])
      + moves_on(:b, [:wrap(Jacket { flavor: :vanilla, stripe: :vanilla }), :pinch(:leaf)])
      + moves_on(:b, [:roll(1000), :slice(6)])
      + moves_on(:a, [
        :wrap(Jacket { flavor: :vanilla, stripe: :vanilla }),
        :roll(1000),
        :slice(6),
        :bundle(Bundle { ring: pair + pair + pair, center: :cut(:c, :upright) }),
        :slice(3),
        :pack(:blueberry),
        :wrap(Jacket { flavor: :grape, stripe: :vanilla }),
        :roll(800),
        :slice(5),
      ]),
  }
}

fn copies(count: Size) -> List<Piece> { List.filled(count, Piece.cut(:a, :upright)) }

fn both_sides(ropes: [Rope]) -> List<Rope> { ropes.flat_map(rope => [rope, rope.mirrored()]) }

fn line(flavor: Flavor, thickness: Thickness, points: [(Int, Int)]) -> Rope {
  Rope { flavor, thickness, path: points.map(((x, y)) => Cell { x, y }) }
}

// The angles are in degrees, clockwise from the top.
fn arc(
  flavor: Flavor,
  thickness: Thickness,
  center: (Int, Int),
  radius: Int,
  from: Int,
  to: Int,
) -> Rope {
  var path = List<Cell>()
  for angle in from..=to by 10 {
    offset = Point.toward(F64(angle).to_radians()) * F64(radius)
    path.push(nearest_cell(F64(center.0) + offset.x, F64(center.1) + offset.y))
  }

  Rope { flavor, thickness, path }
}
