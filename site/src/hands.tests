import test_tabs { css }
import ./helpers { drag, flavor_at, measures, open_with, point, settle, toasts_shown }
import ./rules/recipe { Recipe }

with test_tabs

test "rolling gives the size that its button promised, and keeps the weight" {
  tab = open_with(Recipe {})
  expect tab.texts(css(".sizes small")) == ["75 mm × 15 cm", "59 mm × 24 cm", "42 mm × 48 cm"]
  tab.click("Half as wide")
  expect measures(tab) == "42 mm across, 48 cm long, 1,000 g"
  for _ in 0..3 { tab.click("Half as wide") }
  expect measures(tab) == "13 mm across, 500 cm long, 1,000 g"
  expect toasts_shown(tab) == ["The rod won't stretch any further. Bundle it, or slice it."]
}

test "rubbing there and back is one roll, which shows as it goes" {
  tab = open_with(Recipe {})
  point(tab, "#rod", 25.0, 50.0)
  tab.pointer_down()
  point(tab, "#rod", 75.0, 50.0)
  expect measures(tab) == "71 mm across, 17 cm long, 1,000 g"
  point(tab, "#rod", 25.0, 50.0)
  tab.pointer_up()
  expect measures(tab) == "59 mm across, 24 cm long, 1,000 g"
  tab.click("Undo")
  expect measures(tab) == "84 mm across, 12 cm long, 1,000 g"
}

test "a click on the rod, or a rub that's interrupted, doesn't roll it" {
  tab = open_with(Recipe {})
  drag(tab, "#rod", [(50.0, 50.0)])
  tab.finger_down(css("#rod"), 100.0, 100.0)
  tab.finger_move(css("#rod"), 400.0, 100.0)
  tab.cancel_touch()
  expect measures(tab) == "84 mm across, 12 cm long, 1,000 g" and tab.is_disabled("Undo")
}

test "pinching changes the shape alone, and packing then fills only the gaps" {
  tab = open_with(Recipe {})
  tab.click("Pinch")
  tab.click("Triangle")
  settle()
  expect measures(tab) == "84 mm across, 12 cm long, 1,000 g"
  expect flavor_at(tab, "#face", 22.0, 66.0) is none
  tab.click("Wrap")
  tab.click("Sugar: Grape")
  tab.click("Pack the gaps")
  settle()
  expect flavor_at(tab, "#face", 22.0, 66.0) == :grape
  expect flavor_at(tab, "#face", 50.0, 85.0) == :vanilla
  tab.click("Pack the gaps")
  expect toasts_shown(tab) == ["A round rod has no gaps to pack. Pinch it or bundle it first."]
}

test "a striped jacket adds a fifth to the rod, in two flavors" {
  tab = open_with(Recipe {})
  tab.click("Wrap")
  tab.click("Stripes: Mint")
  tab.click("Striped jacket")
  settle()
  expect measures(tab) == "92 mm across, 12 cm long, 1,200 g"
  expect flavor_at(tab, "#face", 50.0, 90.5) == :cherry
  expect flavor_at(tab, "#face", 60.8, 89.0) == :mint
}
