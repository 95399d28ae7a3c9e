import test_tabs { css }
import ../helpers { drag, flavor_at, measures, open_with, toasts_shown }
import ../rules/recipe { Recipe, one_rod }

with test_tabs

test "what the tray gains, the rod loses, until only its end is left" {
  tab = open_with(Recipe {})
  expect tab.is_visible("Slice the rod, and the sweets land here.")
  tab.click("Slice")
  tab.click("Cut six")
  expect tab.texts(css(".tray-panel p")) == ["6 sweets, 400 g"]
  expect measures(tab) == "84 mm across, 7.2 cm long, 600 g"
  tab.click("Cut all 7")
  expect tab.texts(css(".tray-panel p")) == ["13 sweets, 867 g"]
  tab.click("Cut one")
  expect toasts_shown(tab) == ["The rod is too short for that. Roll it longer first."]
}

test "a long rod fills the tray and no more" {
  tab = open_with(one_rod(steps: [:roll(1920)]))
  tab.click("Slice")
  tab.click("Cut all 120")
  tab.click("Cut one")
  expect tab.texts(css(".tray-panel p")) == ["120 sweets, 500 g"]
  expect toasts_shown(tab) == ["There isn't room on the tray for that many."]
}

test "a slice is drawn to scale, and shows a stroke that's made after it was cut" {
  tab = open_with(one_rod(steps: [:roll(480), :slice(1), :pinch(:star), :pack(:mint)]))
  tab.click("Jumbo")
  drag(tab, "#pad", [(50.0, 50.0)])
  expect flavor_at(tab, "#tray", 50.0, 49.0) == :blueberry

  // It's 42 mm across, and 120 mm of tray is 89% of the canvas, so its edge is at 65.6.
  expect flavor_at(tab, "#tray", 64.5, 49.0) == :vanilla
  expect flavor_at(tab, "#tray", 67.0, 49.0) is none
}
