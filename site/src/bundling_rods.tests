// Whole sessions that bundle pieces of several rods, whose figures were worked out by hand.
import math { tau }
import test_tabs { BrowserTab, css }
import ./helpers {
  arrange, choose_earlier, chosen_rod, color_at, drag, earlier_candies, flavor_under_gloss,
  forecast, make_the_pair, measures, open_with, press_each, saved_in, sugar_table, toasts_shown,
  use_tool,
}
import ./paint/tray
import ./rules/flavor { Flavor }
import ./rules/picture { Picture }
import ./rules/recipe { Recipe }
import ./rules/stages { follow }
import ./rules/weighing { start_of }
import ./shapes/mold { Mold }
import ./shapes/point { Point }
import ./shapes/rosette { Rosette }

with test_tabs

const alternating = "A, B, A, B, A, B"

fn open_pair() -> BrowserTab {
  tab = open_with(Recipe {})
  make_the_pair(tab)
  tab
}

fn measures_of(tab: BrowserTab, rod: Str) -> Text {
  tab.click(rod)
  measures(tab)
}

fn seen_at(tab: BrowserTab, canvas: Str, at: Point) -> Flavor? {
  flavor_under_gloss(color_at(tab, canvas, at.x, at.y))
}

// Where a point of a flower is in the enlarged face, if the flower has the area of a unit circle.
fn in_face(point: Point, petals: Int) -> Point {
  Point { x: 50.0, y: 48.8 } + point * (44.0 / Rosette(:round, petals, false).outline().radius())
}

fn middle_of(seat: Int, flower: Rosette) -> Point {
  flower.petal_center.rotated(tau * F64(seat) / F64(flower.count))
}

test "six of A around one of B take a sixth of B, and Undo gives it back" {
  set_time_limit(120s)
  tab = open_pair()
  tab.click("Twice as long")
  arrange(tab, "A, A, A, A, A, A", "Rod B")
  expect forecast(tab) == "157 mm × 4 cm"
  tab.click("Squeeze together")
  expect measures(tab) == "157 mm across, 4 cm long, 1,167 g"
  expect measures_of(tab, "Rod B") == "84 mm across, 10 cm long, 833 g"
  expect sugar_table(tab)[2] == "Mint 1,000 g 167 g 833 g 0 g 0 g"
  tab.click("Undo")
  expect measures(tab) == "84 mm across, 12 cm long, 1,000 g"
}

test "a stroke on a used-up rod shows in just its own pieces, in the bundle and in every sweet" {
  set_time_limit(240s)
  tab = open_pair()
  tab.click("Half as wide")
  arrange(tab, alternating, "Nothing")
  expect forecast(tab) == "103 mm × 16 cm. Rod B would be used up."
  tab.click("Squeeze together")
  expect measures(tab) == "103 mm across, 16 cm long, 2,000 g"
  use_tool(tab, "Slice", "Cut six")
  expect sugar_table(tab)[1..]
    == ["Cherry 1,000 g 700 g 0 g 300 g 0 g", "Mint 1,000 g 700 g 0 g 300 g 0 g"]
  tab.click("Rod B, used up")
  use_tool(tab, "Roll", "Twice as long")
  expect toasts_shown(tab) == ["Rod B is used up. You can still draw on it."]
  press_each(tab, "Rope: Licorice, Jumbo")
  drag(tab, "#pad", [(50.0, 35.0), (50.0, 65.0)])
  expect measures(tab) == "Used up"
  expect measures_of(tab, "Rod A") == "103 mm across, 11.2 cm long, 1,400 g"

  made = saved_in(tab)
  start = start_of(made.drawings.map(it => Picture(it).weigh()), made.moves)
  sweets = tray.lay_out(follow(start, made.moves).stages[2].after.tray)
  expect sweets.size == 6
  for seat, flavor in [Flavor.cherry, :licorice, :cherry, :licorice, :cherry, :licorice] {
    middle = middle_of(seat, Rosette(:round, 6, false))
    expect seen_at(tab, "#face", in_face(middle, 6)) == flavor
    for sweet in sweets {
      at = sweet.center + middle.rotated(sweet.angle) * (sweet.width / 2.0)
      expect seen_at(tab, "#tray", at * (100.0 / tray.size)) == flavor
    }
  }
}

test "six of B around one of A are too thick until A is rolled, and leave most of A as offcuts" {
  set_time_limit(120s)
  tab = open_pair()
  arrange(tab, "B, B, B, B, B, B", "Rod A")
  tab.click("Squeeze together")
  expect toasts_shown(tab) == ["That would be too thick to handle. Roll the rod thinner first."]
  expect measures_of(tab, "Rod B") == "84 mm across, 12 cm long, 1,000 g"
  press_each(tab, "Rod A, Roll, Twice as long, Bundle")
  expect forecast(tab) == "157 mm × 4 cm, with 833 g of offcuts. Rod B would be used up."
  tab.click("Squeeze together")
  expect measures(tab) == "157 mm across, 4 cm long, 1,167 g"
  expect sugar_table(tab)[1..]
    == ["Cherry 1,000 g 167 g 0 g 0 g 833 g", "Mint 1,000 g 1,000 g 0 g 0 g 0 g"]
}

test "what's left of B is kept if it's a centimeter long, and otherwise goes to the offcuts" {
  set_time_limit(120s)
  (cut, rod_a, label, rod_b, mint) = each(
    (
      "Cut six",
      "14.4 cm long, 1,800 g",
      "Rod B",
      "84 mm across, 1.2 cm long, 100 g",
      "Mint 1,000 g 900 g 100 g 0 g 0 g",
    ),
    (
      "Cut one",
      "15.7 cm long, 1,967 g",
      "Rod B, used up",
      "Used up",
      "Mint 1,000 g 983 g 0 g 0 g 17 g",
    ),
  )
  tab = open_pair()
  tab.click("Half as wide")
  use_tool(tab, "Slice", cut)
  arrange(tab, alternating, "Nothing")
  tab.click("Squeeze together")
  expect measures(tab) == "103 mm across, {rod_a}" and measures_of(tab, label) == rod_b
  expect sugar_table(tab)[2] == mint
}

// The flavors that are met on the way across the face from one point to another.
fn met_between(tab: BrowserTab, from: Point, to: Point) -> List<Flavor> {
  var met = List<Flavor>()
  for step in 0..=30 {
    flavor = seen_at(tab, "#face", in_face(from.blend(to, F64(step) / 30.0), 6)) else continue
    if met.last() != flavor { met.push(flavor) }
  }

  met
}

test "a piece keeps the face that its rod had then, and a later piece has the rod's new jacket" {
  set_time_limit(240s)
  flower = Rosette(:round, 6, true)
  tab = open_pair()
  tab.click("Twice as long")
  arrange(tab, "A, A, A, A, A, A", "Rod B")
  press_each(tab, "Squeeze together, Rod B, Wrap, Sugar: Grape, Plain jacket, Rod A")

  expect met_between(tab, Point {}, middle_of(3, flower)) == [:mint, :cherry]
  press_each(tab, "Roll, Half as wide, Half as wide, Bundle, Squeeze together")

  expect measures(tab) == "104 mm across, 10.6 cm long, 1,361 g"
  expect sugar_table(tab)[1..] == [
    "Cherry 1,000 g 1,000 g 0 g 0 g 0 g",
    "Mint 1,000 g 329 g 671 g 0 g 0 g",
    "Grape 167 g 32 g 134 g 0 g 0 g",
  ]
  for seat in 0..6 {
    expect met_between(tab, Point {}, middle_of(seat, flower)) == [:mint, :grape, :cherry, :mint]
  }

  expect measures_of(tab, "Rod B") == "92 mm across, 8 cm long, 806 g"
}

// Each letter's strokes, and then places that tell it from the others and from its mirror image.
data Glyph { path: List<(F64, F64)>, inked: List<(F64, F64)>, bare: List<(F64, F64)> }

const love = [
  Glyph {
    path: [(32.0, 25.0), (32.0, 75.0), (70.0, 75.0)],
    inked: [(32.0, 50.0), (50.0, 75.0)],
    bare: [(68.0, 50.0), (50.0, 25.0)],
  },
  Glyph {
    path: [(30.0, 25.0), (70.0, 25.0), (70.0, 75.0), (30.0, 75.0), (30.0, 25.0)],
    inked: [(30.0, 50.0), (70.0, 50.0), (50.0, 25.0), (50.0, 75.0)],
    bare: [(50.0, 50.0)],
  },
  Glyph {
    path: [(27.0, 25.0), (50.0, 77.0), (73.0, 25.0)],
    inked: [(27.0, 25.0), (73.0, 25.0), (50.0, 75.0)],
    bare: [(50.0, 25.0), (27.0, 75.0)],
  },
  Glyph {
    path: [
      (70.0, 25.0), (32.0, 25.0), (32.0, 50.0), (58.0, 50.0), (32.0, 50.0), (32.0, 75.0),
      (70.0, 75.0),
    ],
    inked: [(32.0, 38.0), (50.0, 50.0), (50.0, 25.0)],
    bare: [(68.0, 38.0), (68.0, 62.0)],
  },
]

// Where a place on a pad has got to, if its rod is an upright petal of four.
fn in_petal(seat: Int, on_pad: (F64, F64)) -> Point {
  flower = Rosette(:round, 4, true)
  spot = Mold.round.outline().spot_at(Point { x: on_pad.0 - 50.0, y: on_pad.1 - 50.0 } / 50.0)
  in_face((flower.petal_center + flower.petal.point_at(spot)).rotated(tau * F64(seat) / 4.0), 4)
}

fn expect_love(tab: BrowserTab, canvas: Str) {
  for seat, glyph in love {
    for place in glyph.inked + glyph.bare {
      flavor: Flavor = if glyph.inked.has(place) { :blueberry } else { :vanilla }
      expect (seat, place, seen_at(tab, canvas, in_petal(seat, place)))
        == (seat, place, some(flavor))
    }
  }
}

test "four rods spell LOVE clockwise, and come back from the earlier candies as they were" {
  set_time_limit(240s)
  tab = open_with(Recipe {})
  tab.click("Thick")
  for i, glyph in love {
    if i > 0 { tab.click("Add a rod") }
    drag(tab, "#pad", glyph.path)
  }

  press_each(tab, "Rod A, Half as wide")
  arrange(tab, "A, B, C, D", "A plain rope")
  tab.click("Squeeze together")
  expect measures(tab) == "94 mm across, 48 cm long, 5,000 g" and tab.count(css(".used-up")) == 3
  expect_love(tab, "#face")

  made = saved_in(tab)
  tab.click("Start blank")
  tab.reload()
  expect earlier_candies(tab) == ["4 ropes, 2 steps"]
  tab.click("Earlier candies")
  for seat, glyph in love {
    // This picture fills its canvas, where the face has a margin.
    at = (in_petal(seat, glyph.inked[0]) - Point { x: 50.0, y: 48.8 }) * (50.0 / 44.0)
    expect seen_at(tab, ".candies canvas", at + Point { x: 50.0, y: 50.0 }) == :blueberry
  }

  expect seen_at(tab, ".candies canvas", Point { x: 50.0, y: 50.0 }) == :lemon
  tab.press("escape")
  choose_earlier(tab, 0)
  expect saved_in(tab) == made and chosen_rod(tab) == "Rod A" and tab.count(css(".used-up")) == 3
  expect_love(tab, "#face")
}
