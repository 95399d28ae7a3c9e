import test_tabs
import ../helpers { flavor_at, measures, open_with, point }
import ../rules/recipe { Recipe }

with test_tabs

test "a stroke shows in the rod's face, in the same place, before it's finished" {
  tab = open_with(Recipe {})
  expect measures(tab) == "84 mm across, 12 cm long, 1,000 g"
  tab.click("Jumbo")
  point(tab, "#pad", 30.0, 70.0)
  tab.pointer_down()
  expect flavor_at(tab, "#face", 32.0, 67.0) == :blueberry
  expect flavor_at(tab, "#face", 68.0, 67.0) == :vanilla
  expect flavor_at(tab, "#face", 32.0, 33.0) == :vanilla
}
