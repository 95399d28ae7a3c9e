import test_tabs { BrowserTab, css, open_tab }
import ./helpers { drag, flavor_at, open_with, point }
import ./rules/drawing { Drawing, max_ropes }
import ./rules/recipe { Recipe }

with test_tabs

fn ropes_on(tab: BrowserTab) -> Text { tab.name_of(css("#pad")).replace("The pad, with ", "") }

test "a stroke becomes a rope, and a new filler goes around it and not over it" {
  tab = open_with(Recipe {})
  tab.click("Rope: Cherry")
  tab.click("Thick")
  drag(tab, "#pad", [(30.0, 40.0), (70.0, 40.0)])
  tab.click("Filler: Mint")
  tab.reload()
  expect flavor_at(tab, "#pad", 50.0, 44.0) == :cherry
  expect flavor_at(tab, "#pad", 50.0, 48.0) == :mint
}

test "a mirrored dot is two ropes, which are undone together and lifted off apart" {
  tab = open_with(Recipe {})
  tab.click("Mirror")
  drag(tab, "#pad", [(25.0, 50.0)])
  expect flavor_at(tab, "#pad", 75.0, 50.0) == :blueberry
  tab.press("ctrl+z")
  expect ropes_on(tab) == "0 ropes" and tab.is_disabled("Undo")
  tab.press("ctrl+shift+z")
  tab.click("Lift a rope")
  drag(tab, "#pad", [(50.0, 50.0)])
  expect ropes_on(tab) == "2 ropes"
  drag(tab, "#pad", [(25.0, 50.0)])
  expect flavor_at(tab, "#pad", 25.0, 50.0) == :vanilla
  expect flavor_at(tab, "#pad", 75.0, 50.0) == :blueberry
  tab.click("Clear the pad")
  expect ropes_on(tab) == "0 ropes"
}

test "a stroke that's let go off the pad ends there" {
  tab = open_with(Recipe {})
  drag(tab, "#pad", [(50.0, 50.0), (140.0, 50.0)])
  point(tab, "#pad", 50.0, 20.0)
  expect flavor_at(tab, "#pad", 90.0, 50.0) == :blueberry
  expect flavor_at(tab, "#pad", 50.0, 20.0) == :vanilla
}

test "a second finger draws nothing, and an interrupted stroke leaves nothing" {
  tab = open_with(Recipe {})
  tab.finger_down(css("#pad"), 150.0, 150.0)
  tab.finger_down(css("#pad"), 100.0, 100.0, finger: 2)
  tab.finger_up(finger: 2)
  expect flavor_at(tab, "#pad", 51.0, 51.0) == :blueberry
  tab.cancel_touch()
  expect ropes_on(tab) == "0 ropes" and flavor_at(tab, "#pad", 51.0, 51.0) == :vanilla
}

test "a full pad says so" {
  dot = Rope { flavor: :lime, thickness: :fine, path: [Cell { x: 99, y: 99 }] }
  tab = open_with(Recipe { drawing: Drawing { ropes: List.filled(max_ropes - 1, dot) } })
  drag(tab, "#pad", [(50.0, 50.0)])
  drag(tab, "#pad", [(60.0, 60.0)])
  expect ropes_on(tab) == "150 ropes"
  expect tab.is_visible("The pad is full. Lift some ropes off to make room.")
}

test "Undo doesn't erase what another tab has drawn" {
  first = open_with(Recipe {})
  drag(first, "#pad", [(50.0, 50.0)])
  drag(open_tab("/"), "#pad", [(30.0, 30.0)])
  expect ropes_on(first) == "2 ropes" and first.is_disabled("Undo")
}
