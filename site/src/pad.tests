import random
import test_tabs { BrowserTab, css }
import ./helpers {
  color_at, drag, flavor_at, flavor_under_gloss, open_example, open_with, point, press_each,
  rod_gone, rope_counts, saved_in, toasts_shown,
}
import ./rules/drawing { Cell, Drawing, max_ropes }
import ./rules/examples { Example }
import ./rules/picture { Picture }
import ./rules/recipe { Recipe, one_rod }
import ./rules/samples { fine_dots, pair, trio }
import ./shapes/point as plane { Point }

with test_tabs

fn ropes_on(tab: BrowserTab) -> Text { tab.name_of(css("#pad")).replace("The pad, with ", "") }

test "a stroke becomes a rope, and a new filler goes around it and not over it" {
  tab = open_with(Recipe {})
  tab.click("Rope: Cherry")
  tab.click("Thick")
  drag(tab, "#pad", [(30.0, 40.0), (70.0, 40.0)])
  tab.click("Filler: Mint")
  tab.reload()
  expect flavor_at(tab, "#pad", 50.0, 44.0) == :cherry
  expect flavor_at(tab, "#pad", 50.0, 48.0) == :mint
}

test "a mirrored dot is two ropes, which are undone together and lifted off apart" {
  tab = open_with(Recipe {})
  tab.click("Mirror")
  drag(tab, "#pad", [(25.0, 50.0)])
  expect flavor_at(tab, "#pad", 75.0, 50.0) == :blueberry
  tab.press("ctrl+z")
  expect ropes_on(tab) == "0 ropes" and tab.is_disabled("Undo")
  tab.press("ctrl+shift+z")
  tab.click("Lift a rope")
  drag(tab, "#pad", [(50.0, 50.0)])
  expect ropes_on(tab) == "2 ropes"
  drag(tab, "#pad", [(25.0, 50.0)])
  expect flavor_at(tab, "#pad", 25.0, 50.0) == :vanilla
  expect flavor_at(tab, "#pad", 75.0, 50.0) == :blueberry
  tab.click("Clear the pad")
  expect ropes_on(tab) == "0 ropes"
}

test "a stroke that's let go off the pad ends there" {
  tab = open_with(Recipe {})
  drag(tab, "#pad", [(50.0, 50.0), (140.0, 50.0)])
  point(tab, "#pad", 50.0, 20.0)
  expect flavor_at(tab, "#pad", 90.0, 50.0) == :blueberry
  expect flavor_at(tab, "#pad", 50.0, 20.0) == :vanilla
}

test "a second finger draws nothing, and an interrupted stroke leaves nothing" {
  tab = open_with(Recipe {})
  tab.finger_down(css("#pad"), 150.0, 150.0)
  tab.finger_down(css("#pad"), 100.0, 100.0, finger: 2)
  tab.finger_up(finger: 2)
  expect flavor_at(tab, "#pad", 51.0, 51.0) == :blueberry
  tab.cancel_touch()
  expect ropes_on(tab) == "0 ropes" and flavor_at(tab, "#pad", 51.0, 51.0) == :vanilla
}

const pad_full = "The pad is full. Lift some ropes off to make room."

test "a full pad says so" {
  tab = open_with(one_rod(drawing: Drawing { ropes: fine_dots(max_ropes - 1) }))
  drag(tab, "#pad", [(50.0, 50.0)])
  drag(tab, "#pad", [(60.0, 60.0)])
  expect ropes_on(tab) == "150 ropes"
  expect toasts_shown(tab) == [pad_full]
}

test "with room for one more rope, neither a dot nor its mirror image is laid" {
  tab = open_with(one_rod(drawing: Drawing { ropes: fine_dots(149) }))
  tab.click("Mirror")
  drag(tab, "#pad", [(25.0, 50.0)])
  expect ropes_on(tab) == "149 ropes" and toasts_shown(tab) == [pad_full]
  tab.click("Mirror")
  drag(tab, "#pad", [(25.0, 50.0)])
  expect ropes_on(tab) == "150 ropes" and toasts_shown(tab) == []
}

test "the 150 ropes are shared by all the rods" {
  tab = open_with(Recipe { drawings: [Drawing {}, Drawing { ropes: fine_dots(149) }] })
  for x in [40.0, 60.0] { drag(tab, "#pad", [(x, 50.0)]) }
  expect rope_counts(tab) == [1, 149]
  expect toasts_shown(tab) == ["Between them, the pads are full. Lift some ropes off to make room."]
}

// This has each thickness, a dot, sharp bends, a rope that doubles back, and ropes that cross.
fn tangle() -> Drawing {
  strokes: List<(Flavor, Thickness, List<(Int, Int)>)> = [
    (:cherry, :jumbo, [(90, 120), (260, 90), (300, 220)]),
    (:mint, :thick, [(20, 230), (200, 130), (150, 330), (398, 300)]),
    (:licorice, :fine, [(70, 70), (330, 330), (200, 200), (320, 150), (240, 370)]),
    (:grape, :medium, [(90, 300)]),
    (:orange, :medium, [(140, 40), (150, 220), (160, 40)]),
  ]
  Drawing {
    ropes: strokes.map(((flavor, width, path)) => {
      Rope { flavor, thickness: width, path: path.map(((x, y)) => Cell { x, y }) }
    }),
    filler: :lemon,
  }
}

fn is_one_flavor_around(art: Picture, x: Int, y: Int, reach: Int) -> Bool {
  offsets = List.filled_by(2 * reach + 1, i => i - reach)
  offsets.all(dy => offsets.all(dx => {
    art.flavor_at((y + dy) * 399 + x + dx) == art.flavor_at(y * 399 + x)
  }))
}

test "the pad and the cut face both show the sugar that's weighed, close up to every edge" {
  set_time_limit(120s)
  art = Picture(tangle())
  tab = open_with(one_rod(drawing: tangle()))
  var seen = Set<Flavor>()
  for y in 10..390 by 7 {
    for x in 10..390 by 7 {
      // These cells are three or four from an edge, which is just clear of its shading.
      if (x - 199).pow(2) + (y - 199).pow(2) > 188 * 188 { continue }
      if not is_one_flavor_around(art, x, y, 2) or is_one_flavor_around(art, x, y, 4) { continue }
      (across, down) = (F64(x - 199) / 199.0, F64(y - 199) / 199.0)
      on_pad = color_at(tab, "#pad", 50.0 + 49.875 * across, 50.0 + 49.875 * down)
      in_face = color_at(tab, "#face", 50.0 + 44.0 * across, 48.8 + 44.0 * down)
      weighed = art.flavor_at(y * 399 + x)
      expect (x, y, flavor_under_gloss(on_pad), flavor_under_gloss(in_face))
        == (x, y, some(weighed), some(weighed))
      seen.add(weighed)
    }
  }

  expect seen.size == 6
}

test "a very long stroke carries on in a second rope, with no gap between them" {
  set_time_limit(480s)
  tab = open_with(Recipe {})
  tab.click("Fine")

  // A finger slides in eight moves. It scribbles until its rope has room for just seven more, so
  // the second rope begins on the way from left to right.
  side = tab.bounding_box(css("#pad")).width
  tab.finger_down(css("#pad"), 0.2 * side, 0.6 * side)
  for i in 0..max_bends / 8 - 1 {
    tab.finger_move(css("#pad"), 0.2 * side, (if i % 2 == 0 { 0.48 } else { 0.6 }) * side)
  }

  tab.finger_move(css("#pad"), 0.8 * side, 0.6 * side)
  tab.finger_move(css("#pad"), 0.8 * side, 0.4 * side)
  tab.finger_up()
  [first, second] = saved_in(tab).drawings[0].ropes else panic("there should be two ropes")
  expect (first.path.size, second.path.size) == (max_bends, 10)
  expect first.path.last() == second.path[0]
  expect (second.flavor, second.thickness) == (:blueberry, :fine)
  for (x, y) in [(20.0, 50.0), (50.0, 60.0), (76.0, 60.0), (80.0, 50.0)] {
    expect flavor_at(tab, "#pad", x, y) == :blueberry
    expect flavor_at(tab, "#face", 6.0 + 0.88 * x, 4.8 + 0.88 * y) == :blueberry
  }
}

test "a stroke that goes around the outside of the pad leaves nothing on its rim" {
  tab = open_with(Recipe {})
  drag(tab, "#pad", [(50.0, 50.0), (50.0, 130.0), (160.0, 130.0), (160.0, -20.0)])
  expect flavor_at(tab, "#pad", 50.0, 90.0) == :blueberry
  expect flavor_at(tab, "#pad", 98.5, 50.0) == :vanilla
}

test "a quick stroke off the pad keeps its direction" {
  tab = open_with(Recipe {})
  drag(tab, "#pad", [(50.0, 50.0), (250.0, 100.0)])
  expect flavor_at(tab, "#pad", 90.0, 60.0) == :blueberry
  expect flavor_at(tab, "#pad", 80.0, 80.0) == :vanilla
}

fn distance_to_line(spot: Point, from: Point, to: Point) -> F64 {
  (line, offset) = (to - from, spot - from)
  share = (offset.x * line.x + offset.y * line.y) / (line.x * line.x + line.y * line.y)
  (spot - from.blend(to, share.clamp(0.0, 1.0))).length()
}

test "wherever the pointer goes, there's rope within its reach and nowhere else" {
  set_time_limit(120s)
  var dice = random.new(1)
  tab = open_with(Recipe {})

  // At this width the pad is centered, and has room on every side.
  tab.resize(750, 1000)
  for width in Thickness.all {
    tab.click(width.label)
    for _ in 0..4 {
      path = [(40.0, 60.0)]
        + List.filled_by(5, _ => (170.0 * dice.float() - 35.0, 170.0 * dice.float() - 30.0))
      drag(tab, "#pad", path)
      art = Picture(saved_in(tab).drawings[0])
      bends = path.map(((x, y)) => Point { x: 3.99 * x - 0.5, y: 3.99 * y - 0.5 })
      for y in 0..399 by 2 {
        for x in 0..399 by 2 {
          spot = Point { x: F64(x), y: F64(y) }
          distances = List.filled_by(5, i => distance_to_line(spot, bends[i], bends[i + 1]))
          beyond = (distances.min() else panic("there are five")) - F64(width.radius)

          // A bend is put on the nearest cell.
          if not is_on_pad(x, y) or beyond.abs() < 1.0 { continue }
          expect (x, y, art.flavor_at(y * 399 + x) == :blueberry) == (x, y, beyond < 0.0)
        }
      }

      tab.click("Undo")
    }
  }
}

test "a stroke stays with the rod that it was begun on" {
  tab = open_with(Recipe { drawings: pair })
  point(tab, "#pad", 50.0, 50.0)
  tab.pointer_down()
  tab.press_in("Rod A", "right")
  expect flavor_at(tab, "#face", 50.0, 49.0) == :mint
  tab.pointer_up()
  expect rope_counts(tab) == [1, 0]
}

test "a stroke follows its rod to a new letter" {
  tab = open_with(Recipe { drawings: trio })
  press_each(tab, "Remove this rod, Rod B")
  point(tab, "#pad", 50.0, 50.0)
  tab.pointer_down()
  tab.press("ctrl+z")
  tab.pointer_up()
  expect rope_counts(tab) == [0, 0, 1]
}

test "a stroke is refused if Undo goes to another candy under it, even with one rod" {
  set_time_limit(120s)
  tab = open_with(Recipe {})
  tab.click("Filler: Mint")
  open_example(tab, "Panda")
  point(tab, "#pad", 50.0, 50.0)
  tab.pointer_down()
  tab.press("ctrl+z")
  tab.pointer_up()
  expect toasts_shown(tab) == [rod_gone]
  expect saved_in(tab) == one_rod(drawing: Drawing { filler: :mint })
  tab.click("Redo")
  expect saved_in(tab) == Example.panda.recipe() and ropes_on(tab) == "14 ropes"
  expect tab.texts(css(".tray-panel p"))[0].starts_with("22 sweets, ")
}
