import test_tabs { BrowserTab }
import ../helpers { color_at, flavor_at, measures, open_with, point }
import ../rules/recipe { Recipe }

with test_tabs

test "a stroke shows in the rod's face, in the same place, before it's finished" {
  tab = open_with(Recipe {})
  expect measures(tab) == "84 mm across, 12 cm long, 1,000 g"
  tab.click("Jumbo")
  point(tab, "#pad", 30.0, 70.0)
  tab.pointer_down()
  expect flavor_at(tab, "#face", 32.0, 67.0) == :blueberry
  expect flavor_at(tab, "#face", 68.0, 67.0) == :vanilla
  expect flavor_at(tab, "#face", 32.0, 33.0) == :vanilla
}

// The bench is 620 units by 250, and a straight rod lies 111 from its top.
fn is_rod_at(tab: BrowserTab, x: F64, above: F64) -> Bool {
  color_at(tab, "#rod", x / 6.2, (111.0 - above) / 2.5).a == 255
}

test "a rod that's rolled is drawn thinner and longer, to the same scale" {
  tab = open_with(Recipe {})

  // At 1.6 units a millimeter, it has a radius of 67, and its far end is at 410.
  expect is_rod_at(tab, 250.0, 63.0) and not is_rod_at(tab, 250.0, 71.0)
  expect is_rod_at(tab, 405.0, 0.0) and not is_rod_at(tab, 415.0, 0.0)
  tab.click("Twice as long")

  // Now those are 48 and 539.
  expect is_rod_at(tab, 250.0, 44.0) and not is_rod_at(tab, 250.0, 52.0)
  expect is_rod_at(tab, 534.0, 0.0) and not is_rod_at(tab, 544.0, 0.0)
}
