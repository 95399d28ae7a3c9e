import test_tabs { BrowserTab, css }
import ./helpers { drag, flavor_at, measures, open_with, settle }
import ./rules/recipe { Recipe }

with test_tabs

// The flavors at the top, right, bottom, left and center.
fn compass(tab: BrowserTab, canvas: Str) -> Text {
  [(50.0, 24.0), (75.0, 49.0), (50.0, 74.0), (25.0, 49.0), (50.0, 49.0)]
    .map(((x, y)) => "{flavor_at(tab, canvas, x, y)?.name else "none"}")
    .join(" ")
}

test "the preview and the rod both have the pieces that were placed, in their order" {
  set_time_limit(120s)
  tab = open_with(Recipe { steps: [:roll(1000)] })
  tab.click("Bundle")
  for name in ["Cherry", "Mint", "Grape"] {
    tab.click("Plain rope: {name}")
    tab.click("Add: {name}")
  }

  for _ in 0..5 { tab.click("Remove piece 1") }
  tab.click("Plain rope: Lemon")
  expect compass(tab, "#preview") == "vanilla cherry mint grape lemon"
  tab.drag(css(".seat b", text: "1"), css(".seat b", text: "3"))
  settle()
  expect compass(tab, "#preview") == "cherry mint vanilla grape lemon"
  tab.click("Squeeze together")
  settle()
  expect compass(tab, "#face") == "cherry mint vanilla grape lemon"
  expect measures(tab) == "65 mm across, 100 cm long, 5,001 g"
}

test "a bundle of copies alone is shorter and thicker, and weighs the same" {
  tab = open_with(Recipe { steps: [:roll(840)] })
  tab.click("Bundle")
  tab.type("Center", "A copy")
  tab.click("Squeeze together")
  expect measures(tab) == "84 mm across, 12 cm long, 1,000 g"
}

test "a rod that hasn't been rolled is too thick to bundle, and is left as it was" {
  tab = open_with(Recipe {})
  tab.click("Bundle")
  tab.click("Squeeze together")
  expect tab.is_visible("That would be too thick to handle. Roll the rod thinner first.")
  expect tab.is_disabled("Undo")
}

test "a ring has from three pieces to twelve" {
  tab = open_with(Recipe {})
  tab.click("Bundle")
  for _ in 0..3 { tab.click("Remove piece 1") }
  expect tab.is_disabled("Remove piece 1")
  for _ in 0..9 { tab.click("Add: Mirrored") }
  expect tab.is_disabled("Add: Copy")
}
